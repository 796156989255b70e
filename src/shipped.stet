// The saved log, which a backup's folder keeps in shipped/. It has copies of the log's segments,
// and an index that says which of them count, and how far. The index is saved last, by one rename,
// so the saved log is whole whenever its writer stops, and a reader needs no lock.
import bytes { Bytes }
import io
import ./frames
import ./ledger { Ledger }
import ./log { Position, Segments }

// `known` is what the log before `end` adds up to, and that has every commit up to `as_of`.
pub data Index { starts: List<Position>, end: Position, known: Ledger, as_of: Moment }
Index is Bytes { is_saved = true }

// The same of a database's own log. That much is synced, so it can be read while others add more.
pub data Snapshot { segments: Segments, end: Position, known: Ledger, as_of: Moment }

// This file of the saved log isn't all there, as while the folder is being copied.
pub data Incomplete { name: Text }

Incomplete is Shown {
  fn text(self) -> LogLine { "the saved log's {@name} is missing or cut short" }
}

pub data DamagedIndex {}

DamagedIndex is Shown {
  fn text(self) -> LogLine { "the saved log's index is damaged or cut short" }
}

// The part of the log that one segment holds.
data Span { start: Position, end: Position }

fn Index.spans(self) -> List<Span> {
  List.filled_by(@starts.size, at => Span {
    start: @starts[at],
    end: @starts.get(at + 1) else @end,
  })
}

fn Index.segments(self, folder: Path) -> Segments { Segments(folder, @known.database, @starts) }

fn Snapshot.index(self, take starts: List<Position>) -> Index {
  Index { starts, end: @end, known: @known, as_of: @as_of }
}

fn folder_in(backup: Path) -> Path { "{backup}/shipped" }
fn index_path(folder: Path) -> Path { "{folder}/index" }

// Returns true if any part of a saved log is there.
pub fn exists(backup: Path) -> Bool {
  log.has_files(folder_in(backup)) or io.exists(index_path(folder_in(backup)))
}

pub fn load(backup: Path) -> Index {
  file = io.open(index_path(folder_in(backup))) catch io.Error { reason: :missing, .. } {
    fail Incomplete { name: "index" }
  }

  contents = file.read_all()
  frame = frames.read(contents) else fail DamagedIndex {}
  bytes.try_decode<Index>(frame.body) else fail DamagedIndex {}
}

fn Span.incomplete(self) -> Incomplete { Incomplete { name: log.segment_name(@start) } }

// A segment's file may go on past its span, with what a later ship has added.
fn read_span(saved: Segments, span: Span) -> List<u8> {
  file = io.open(saved.path(span.start)) catch io.Error { reason: :missing, .. } {
    fail span.incomplete()
  }

  file.read_exact(0, span.end - span.start) else fail span.incomplete()
}

// Copies the segments to a database's log folder. Any damage in them is left for their readers.
pub fn copy_out(backup: Path, index: Index, to: Path) {
  (saved, copies) = (index.segments(folder_in(backup)), index.segments(to))
  for span in index.spans() { io.save(copies.path(span.start), read_span(saved, span)) }
}

fn save_index(folder: Path, index: Index) {
  io.save(index_path(folder), frames.wrap(bytes.encode(index)))
}

// Copies a span as it is. What's lost of it becomes damage of the same size, which then blocks only
// the files that it would have blocked in the database.
fn copy_span(live: Segments, span: Span, to: Segments) {
  var contents = live.bytes_between(span.start, span.end)
  contents.grow_to(span.end - span.start, 0)
  io.save(to.path(span.start), contents)
}

fn save_in(folder: Path, live: Snapshot, index: Index) {
  saved = index.segments(folder)
  for span in index.spans() {
    copy_span(live.segments, span, saved)
    if saved.damage_between(span.start, span.end) is some(damage) {
      if live.segments.damage_between(span.start, span.end) is none {
        fail io.error(saved.path(span.start), :changed)
      }

      io.print_error("{damage}")
    }
  }

  save_index(folder, index)
}

// Saves the log from `needed` on, as far as the database has it, and drops the rest.
pub fn save(backup: Path, live: Snapshot, needed: Position) {
  first = live.segments.start_to_read(needed)
  index = live.index(live.segments.starts.filter(start => start >= first))

  // A folder's first saved log appears all at once, so that it's never taken for one with a hole.
  folder = folder_in(backup)
  if not io.exists(folder) {
    draft: Path = "{backup}/shipped.partial"
    io.make_folders(draft)
    save_in(draft, live, index)
    io.rename(draft, folder)
  } else {
    save_in(folder, live, index)
  }

  log.remove_segments(folder, keep: index.starts)
}
