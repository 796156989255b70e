// The saved log, which a backup's folder keeps in shipped/. It has copies of the log's segments,
// and an index that says which of them count, and how far. The index is saved last, by one rename,
// so the saved log is whole whenever its writer stops, and a reader needs no lock.
import bytes { Bytes }
import crc
import io
import ./backup_folder { saved_log, saved_log_draft }
import ./frames
import ./ledger { Ledger }
import ./log { Position, Segments }
import ./output { Warn }

// `known` is what the log before `end` adds up to, and that has every commit up to `as_of`.
pub data Index { starts: List<Position>, end: Position, known: Ledger, as_of: Moment }
Index is Bytes { is_saved = true }

// The same of a database's own log. That much is synced, so it can be read while others add more.
pub data Snapshot {
  segments: Segments,
  end: Position,
  known: Ledger,
  held_from: Position?,
  as_of: Moment,
}

// This file of the saved log isn't all there, as while the folder is being copied.
pub data Incomplete { name: Text }

Incomplete is Shown {
  fn text(self) -> LogLine { "the saved log's {@name} is missing or cut short" }
}

pub data DamagedIndex {}

DamagedIndex is Shown {
  fn text(self) -> LogLine { "the saved log's index is damaged or cut short" }
}

// The part of the log that one segment holds.
data Span { start: Position, end: Position }

fn Index.spans(self) -> List<Span> {
  List.filled_by(@starts.size, at => Span {
    start: @starts[at],
    end: @starts.get(at + 1) else @end,
  })
}

fn Index.segments(self, folder: Path) -> Segments { Segments(folder, @known.database, @starts) }

fn Snapshot.index(self, take starts: List<Position>) -> Index {
  Index { starts, end: @end, known: @known, as_of: @as_of }
}

fn index_path(folder: Path) -> Path { "{folder}/index" }

pub fn segments_of(backup: Path, index: Index) -> Segments { index.segments(saved_log(backup)) }

// Returns true if any part of a saved log is there.
pub fn exists(backup: Path) -> Bool {
  claim never uses files except [files.read]

  log.has_segments(saved_log(backup)) or io.exists(index_path(saved_log(backup)))
}

pub fn load(backup: Path) -> Index {
  claim never uses files except [files.read]

  file = io.open(index_path(saved_log(backup))) catch io.Error { reason: :missing, .. } {
    fail Incomplete { name: "index" }
  }

  contents = file.read_all()
  frame = frames.read(contents) else fail DamagedIndex {}
  bytes.try_decode<Index>(frame.body) else fail DamagedIndex {}
}

// These tell one saved log from another, by its index or by its newest segment that isn't empty.
pub fn index_checksum(backup: Path) -> u64? {
  file = io.open(index_path(saved_log(backup))) catch io.Error { reason: :missing, .. } {
    return none
  }

  crc.crc64(0, file.read_all())
}

pub fn newest_checksum(backup: Path) -> u64? {
  folder = saved_log(backup)
  if not log.has_segments(folder) { return none }
  for start in reverse log.segment_starts(folder) {
    contents = io.open(log.segment_path(folder, start)).read_all()
    if not contents.is_empty() { return crc.crc64(0, contents) }
  }

  none
}

fn Span.incomplete(self) -> Incomplete { Incomplete { name: log.segment_name(@start) } }

// A segment's file may go on past its span, with what a later ship has added.
fn read_span(saved: Segments, span: Span) -> List<u8> {
  claim if succeeds { result.size == span.end - span.start }
  claim never uses files except [files.read]

  file = io.open(saved.path(span.start)) catch io.Error { reason: :missing, .. } {
    fail span.incomplete()
  }

  file.read_exact(0, span.end - span.start) else fail span.incomplete()
}

// Copies the segments to a database's log folder. Any damage in them is left for their readers.
pub fn copy_out(backup: Path, index: Index, to: Path) {
  (saved, copies) = (index.segments(saved_log(backup)), index.segments(to))
  for span in index.spans() { io.save(copies.path(span.start), read_span(saved, span)) }
}

fn save_index(folder: Path, index: Index) {
  (path, contents) = (index_path(folder), frames.wrap(bytes.encode(index)))
  io.save(path, contents)
  if io.open(path).read_all() != contents { fail io.error(path, :changed) }
}

fn has_all_of(saved: Segments, span: Span) -> Bool {
  io.stat(saved.path(span.start)) is some(found) and found.size >= span.end - span.start
}

// This goes by the files' sizes, and reads none of them.
pub fn check_complete(backup: Path, index: Index) {
  saved = index.segments(saved_log(backup))
  for span in index.spans() {
    if not has_all_of(saved, span) { fail span.incomplete() }
  }
}

// Copies a span from `from` on, as it is. What's lost of it becomes damage of the same size, which
// then blocks only the files that it would have blocked in the database.
fn copy_span(live: Segments, span: Span, from: Position, to: Segments) {
  var contents = live.bytes_between(from, span.end)
  contents.grow_to(span.end - from, 0)
  if from == span.start { return io.save(to.path(span.start), contents) }

  // What an earlier try left here may have failed to sync, and writing over it wouldn't mend that.
  file = io.open_to_write(to.path(span.start), create: false)
  file.resize(from - span.start)
  file.write_at(from - span.start, contents)
  file.sync()
}

// Adds the log that's new, which has to lead on from the saved log. Returns the new index.
pub fn extend(backup: Path, earlier: Index, live: Snapshot) -> Index {
  // The index only counts the new log once all of that has been read back whole.
  claim if succeeds { save_index(_, result) returned _ }
  claim before save_index(_, saved) {
    saved.end == live.end
      and saved.as_of == live.as_of
      and identical(saved.known, live.known)
      and saved.starts.first_items(earlier.starts.size) == earlier.starts
      and last Segments.damage_between(_, earlier.end, live.end) returned none
  }

  last = earlier.starts.last() else panic("a saved log has a segment")
  added = live.segments.starts.filter(start => start >= earlier.end and start > last)
  index = live.index(earlier.starts + added)
  saved = index.segments(saved_log(backup))
  {
    for span in index.spans().last_items(added.size + 1) {
      from = max(span.start, earlier.end)
      if from < span.end or span.start > last { copy_span(live.segments, span, from, saved) }
    }

    if saved.damage_between(earlier.end, index.end) is some(damage) { fail damage }
  } catch e {
    take_back(saved, Span { start: last, end: earlier.end }, added) catch _ {}
    fail e
  }

  save_index(saved_log(backup), index)
  index
}

// Leaves the saved log's files as they were before a failure. No index counts what this removes.
fn take_back(saved: Segments, last: Span, added: [Position]) {
  for start in added { io.remove(saved.path(start)) }
  file = io.open_to_write(saved.path(last.start), create: false)
  if file.size() > last.end - last.start { file.resize(last.end - last.start) }
}

// Returns how much of a span the earlier saved log has, going by its file's size.
fn part_saved(saved: Segments, earlier: Index?, span: Span) -> Span? {
  had = try (try earlier).spans().first_where(each => each.start == span.start)
  shared = Span { start: span.start, end: min(had.end, span.end) }
  if has_all_of(saved, shared) { shared } else { none }
}

// What the database has discarded is only kept back as far as the first hole.
fn starts_to_keep(folder: Path, live: Snapshot, earlier: Index?) -> List<Position> {
  both = live.index(Set.of((earlier?.starts else []) + live.segments.starts).keys().sorted())
  var starts = List<Position>()
  for span in both.spans() {
    starts.push(span.start)
    if span.start < live.segments.start()
        and part_saved(both.segments(folder), earlier, span) != span {
      starts.clear()
    }
  }

  starts
}

// Copies whatever of a span the folder lacks, or has damaged.
fn mend(saved: Segments, earlier: Index?, span: Span, live: Segments) {
  var from = span.start
  if part_saved(saved, earlier, span) is some(had)
      and saved.damage_between(had.start, had.end) is none {
    if had == span { return }
    from = had.end
  }

  copy_span(live, span, from, saved)
  damage = saved.damage_between(from, span.end) else return
  if live.damage_between(from, span.end) is none { fail io.error(saved.path(span.start), :changed) }
  Warn.line("{damage}")
}

// Gives this folder, which is shipped/ or its draft, what the index lists, and then the index. The
// segments that were there before all stay.
fn write_segments_and_index(folder: Path, live: Snapshot, index: Index, earlier: Index?) {
  saved = index.segments(folder)
  added = index.starts.filter(start => not io.exists(saved.path(start)))
  for span in index.spans() {
    if span.start < live.segments.start() { continue }
    mend(saved, earlier, span, live.segments) catch e {
      // These may have filled the disk.
      for start in added {
        io.remove(saved.path(start)) catch _ {}
      }

      fail e
    }
  }

  save_index(folder, index)
}

// Makes the backup's saved log just what the index lists, and drops any other segments.
fn replace_saved_log(backup: Path, live: Snapshot, index: Index, earlier: Index?) {
  // No segment is dropped until an index that does without it has been saved.
  claim before log.remove_segments(_, keep) {
    save_index(_, index) returned _ and keep == index.starts
  }

  folder = saved_log(backup)

  // A folder's first saved log appears all at once, so that it's never taken for one with a hole.
  if io.exists(folder) {
    write_segments_and_index(folder, live, index, earlier)
  } else {
    draft = saved_log_draft(backup)
    io.make_folders(draft)
    write_segments_and_index(draft, live, index, none)
    io.rename(draft, folder)
  }

  log.remove_segments(folder, keep: index.starts)
}

// For a backup of every file. Its copies need none of the log so far, so that's dropped.
pub fn start_afresh(backup: Path, live: Snapshot) {
  replace_saved_log(backup, live, live.index([live.end]), none)
}

// For a backup that lacks files, whether they're away or weren't named. Nobody knows how old a copy
// of those will turn up, so this saves all the log that the database has, and keeps what leads up
// to it in the `earlier` saved log.
pub fn save_all(backup: Path, live: Snapshot, earlier: Index?) {
  starts = starts_to_keep(saved_log(backup), live, earlier)
  replace_saved_log(backup, live, live.index(starts), earlier)
}

// For a backup that has every file that was named, and continues the `earlier` saved log. That goes
// back far enough for the other files, so this adds no log from before its start, which may be as
// large as they are.
pub fn save_onward(backup: Path, live: Snapshot, earlier: Index) {
  first = earlier.starts.first() else panic("a saved log has a segment")
  starts = starts_to_keep(saved_log(backup), live, earlier).filter(start => start >= first)
  replace_saved_log(backup, live, live.index(starts), earlier)
}
