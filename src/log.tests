import io
import system { FakeDisk }

with Fs, Disk, FileInfo, FileControl = FakeDisk.new()

const first_segment = "log/000000000000000000.log"

fn reopen(known_end: Position = 0, segment_size: Size = 1000) -> Writer {
  io.make_folders("log")
  open("log", 7, known_end, segment_size)
}

fn records_in(writer: Writer) -> List<Text> {
  var records = List<Text>()
  if writer.end > 0 {
    writer.segments.read(0, writer.end - 1, (_, record) => {
      records.push(record.utf8_lossy())
      true
    })
  }

  records
}

fn add_and_sync(edit writer: Writer, records: [Str]) {
  for record in records { _ = writer.add(record) }
  writer.sync()
}

test "records read back in order and by position" (records: List<Text>, segment_size: u8) {
  var writer = reopen(segment_size: segment_size)
  positions = records.map(record => writer.add(record))
  for at, position in positions { expect writer.record_at(position) == records[at].bytes }
  writer.sync()
  expect records_in(reopen()) == records
}

test "a power cut keeps what was synced, and no part of a record" {
  var writer = reopen(segment_size: 30)
  add_and_sync(edit writer, ["a"])
  Disk.power_loss_after = each(0..12)
  is_synced = {
    add_and_sync(edit writer, ["b", "c", "d"])
    true
  } catch _ {
    false
  }

  Disk.restart(each(0..10))

  var reopened = reopen()
  kept = records_in(reopened)
  expect kept.size >= if is_synced { 4 } else { 1 }
  expect "abcd".starts_with(kept.join("")) and kept.all(record => record.size == 1)
  add_and_sync(edit reopened, ["e"])
  expect records_in(reopen()) == kept + ["e"]
}

test "a record that's read back after a failed sync is then really on the disk" {
  var writer = reopen()
  add_and_sync(edit writer, ["a"])
  Fs.failing_syncs = 1
  expect add_and_sync(edit writer, ["b".repeat(5000)]) fails io.Error { .. }

  var reopened = reopen()
  add_and_sync(edit reopened, ["c"])
  Disk.restart(each(0..4))
  expect records_in(reopen()) == ["a", "b".repeat(5000), "c"]
}

test "damage to a synced record isn't taken for a torn end" {
  var writer = reopen()
  add_and_sync(edit writer, ["a"])
  add_and_sync(edit writer, ["b"])
  if each(false, true) { io.remove("log/mark") }
  at = each(0..18)
  Fs.files[first_segment][at] ^= 1
  expect reopen() fails Damaged { position: 0 }
}

test "a log that has lost its end or a segment is refused" {
  var writer = reopen(segment_size: 1)
  add_and_sync(edit writer, ["a", "b", "c"])
  expect reopen(known_end: 55) fails Damaged { position: 54 }
  io.remove("log/000000000000000018.log")
  expect records_in(reopen(known_end: 54)) fails Damaged { position: 18 }
}

test "discarding keeps the record at the position, and all after it" {
  var writer = reopen(segment_size: 30)
  add_and_sync(edit writer, ["a", "b", "c", "d", "e"])
  position = each(0..=90)
  writer.discard_before(position)
  expect reopen(known_end: 90).segments.start() == position / 36 * 36
}

test "a log whose synced end is cut off or damaged is refused, and left as it is" {
  var writer = reopen()
  add_and_sync(edit writer, ["a"])
  add_and_sync(edit writer, ["b"])
  at = each(0..36)
  if each(false, true) {
    Fs.files[first_segment].truncate(at)
  } else {
    Fs.files[first_segment][at] ^= 1
  }

  found = io.read(first_segment)
  expect reopen() fails Damaged { position: at / 18 * 18 }
  expect io.read(first_segment) == found
}

test "another database's log isn't taken for a torn end" {
  var writer = reopen()
  add_and_sync(edit writer, ["a"])
  expect open("log", 8, 0, 1000) fails Damaged { position: 0 }
  expect records_in(reopen()) == ["a"]
}

test "a log with no mark, or a torn one, opens and gets a new one" {
  var writer = reopen()
  add_and_sync(edit writer, ["a"])
  if each(false, true) { io.remove("log/mark") } else { Fs.files["log/mark"][20] ^= 1 }

  writer = reopen(known_end: each(0, 18))
  add_and_sync(edit writer, ["b"])
  Fs.files[first_segment].truncate(18)
  expect reopen() fails Damaged { position: 18 }
}

// A run that adds a record, and in which one change to the disk fails.
fn add_with_fault(record: Str, failing_change: Int, known_end: Position, segment_size: Size) {
  Fs.failing_changes = [failing_change]
  {
    var writer = reopen(known_end, segment_size)
    add_and_sync(edit writer, [record])
  } catch io.Error(_) {}

  Fs.failing_changes = []
}

test "the loss of the newest segment is noticed, even after a fault and a power cut" {
  Disk.garbles_torn_writes = true
  var writer = reopen(segment_size: 50)
  add_and_sync(edit writer, ["a", "b", "c"])
  add_with_fault("d", each(0..12), known_end: 54, segment_size: 50)
  writer = reopen(known_end: 54, segment_size: 50)
  add_and_sync(edit writer, ["e"])
  Disk.restart(each(0..6))

  newest: Path = "log/000000000000000054.log"
  io.rename(newest, "elsewhere")
  expect reopen(known_end: 54) fails Damaged { position: 54 }
  io.rename("elsewhere", newest)
  expect records_in(reopen(known_end: 54)).last() == "e"
}

test "a record that's synced after two runs have failed survives a power cut" {
  var writer = reopen()
  add_and_sync(edit writer, ["a"])
  add_with_fault("b", each(0..4), known_end: 18, segment_size: 1000)
  add_with_fault("c", each(0..12), known_end: 18, segment_size: 1000)
  writer = reopen(known_end: 18)
  add_and_sync(edit writer, ["d"])
  synced = records_in(writer)
  Disk.restart(each(0..6))
  expect records_in(reopen(known_end: 18)) == synced
}

test "a damaged or misplaced record in an earlier segment isn't skipped" {
  var writer = reopen(segment_size: 1)
  add_and_sync(edit writer, ["a", "b", "c"])
  middle = "log/000000000000000018.log"
  if each(false, true) {
    at = each(0..18)
    Fs.files[middle][at] ^= 1
  } else {
    misplaced = io.read(first_segment)
    Fs.files[middle] = misplaced
  }

  expect records_in(reopen()) fails Damaged { position: 18 }
  expect reopen().record_at(18) fails Damaged { position: 18 }
}

test "a segment that shrinks as the log is opened is refused" {
  var writer = reopen()
  add_and_sync(edit writer, ["a", "b"])
  contents = io.read(first_segment)
  expect writer.segments.end_of_whole(0, contents[..5], from: 18) fails Damaged { position: 5 }
}

test "a log that's synced but for a torn end opens with no room and no reserve" {
  var writer = reopen()
  add_and_sync(edit writer, ["a".repeat(5000)])
  Fs.free_bytes = 10
  expect add_and_sync(edit writer, ["b"]) fails io.Error { reason: :full, .. }

  expect records_in(reopen()) == ["a".repeat(5000)]
  Disk.restart(each(0..4))
  expect records_in(reopen()) == ["a".repeat(5000)]
}
