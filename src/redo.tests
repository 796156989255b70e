import bytes
import io
import system { FakeDisk }
import ./ledger { Record, Transaction }
import ./page_file { Identity, PageFile }

with Fs, Disk, FileInfo, FileControl = FakeDisk.new()

type History { known: Ledger, writer: log.Writer, positions: List<Position> = [] }

fn History.add(edit self, record: Record) {
  @known.apply(@writer.add(bytes.encode(record)), record)
}

// A log in which a table's one file has "gauze" set to 0, 1 and then 2, each in its own segment.
fn history() -> History {
  io.make_folders("log")
  var made = History { known: Ledger(7), writer: log.open("log", 7, 0, segment_size: 1) }
  made.add(:created("stock", 1))
  for count in 0..3 {
    position = made.writer.end
    made.positions.push(position)
    made.add(:changed(Change {
      file: 0,
      key: "gauze",
      value: "{count}",
      digest: made.known.files[0].latest.after(position, "gauze", "{count}").digest,
      transaction: Transaction { number: 1, name: "order" },
      purpose: :work(none),
      previous: none,
    }))
  }

  made.writer.sync()
  made
}

fn History.file_after(self, changes: Int) -> PageFile {
  var file = page_file.create("stock.0", Identity { database: 7, name: "stock.0" })
  for count in 0..changes { file.apply(@positions[count], "gauze", "{count}") }
  file
}

// Returns the value that the file ends with, or its trouble.
fn History.outcome(self, take file: PageFile, flush_size: Size = 1000) -> Text {
  segments = log.Segments.find("log", 7)
  from = start_for(segments, @known.files[0], file.version)
  var slots = Map<FileNumber, Slot>()
  slots[0] = :present(file)
  catch_up(edit slots, @known, segments, Map.of_pairs([(0, from)]), flush_size)
  if slots[0] is :away(trouble) { return "{trouble}" }
  slots[0].attempt((edit caught_up) => caught_up.get("gauze") else "no row") else "failed"
}

fn remove_segment(start: Position) { io.remove("log/{start.zero_pad(18)}.log") }

test "a file catches up from any version" {
  made = history()
  expect made.outcome(made.file_after(each(0..4)), flush_size: each(1, 1000)) == "2"
}

test "a file with another history is refused" {
  made = history()
  var file = made.file_after(1)
  file.apply(made.positions[each(1, 2)] + each(0, 1), "gauze", "from the other site")
  expect made.outcome(file) == "{Trouble.diverged}"
}

test "a file doesn't skip log that's discarded" {
  made = history()
  remove_segment(0)
  remove_segment(made.positions[0])
  expect made.outcome(made.file_after(0)) == "{Trouble.too_old}"
  expect made.outcome(made.file_after(1)) == "2"
}

test "a file doesn't skip a hole in the log" {
  made = history()
  remove_segment(made.positions[1])
  expect made.outcome(made.file_after(1)) == "{Trouble.log_damaged(made.positions[1])}"
}

test "a table with a change to undo is closed, unless that transaction is running" {
  made = history()
  stock = made.known.tables["stock"]
  running: Set<Size> = Set.of([1])
  expect availability.is_open(stock, made.known, [:present(made.file_after(3))], running)
  expect not availability.is_open(stock, made.known, [:present(made.file_after(3))], Set())
  expect not availability.is_open(stock, made.known, [:present(made.file_after(2))], running)
  expect not availability.is_open(stock, made.known, [:away(:missing)], running)
}

test "a hole in the log blocks only the files that start before it" {
  var made = history()
  made.add(:created("ward", 1))
  late = made.writer.end
  made.add(:changed(Change {
    file: 1,
    key: "beds",
    value: "4",
    digest: Version.empty().after(late, "beds", "4").digest,
    transaction: Transaction { number: 1, name: "order" },
    purpose: :work(none),
    previous: none,
  }))

  made.writer.sync()
  remove_segment(made.positions[1])

  var slots = Map<FileNumber, Slot>()
  slots[0] = :present(made.file_after(1))
  slots[1] = :present(page_file.create("ward.0", Identity { database: 7, name: "ward.0" }))
  starts: Map<FileNumber, Position> = Map.of_pairs([(0, made.positions[0]), (1, late)])
  catch_up(edit slots, made.known, log.Segments.find("log", 7), starts, 1000)
  expect slots[0] is :away(:log_damaged(_)) and slots[1] is :present(_)
}
