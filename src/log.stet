// The log that all the page files share. A record's position is its offset in bytes from the very
// first record. The log is stored in segments, each in a file that's named for its first position.
import file_trees
import io
import ./frames
import ./log_mark { Mark }
import ./reserve { Reserve }

pub type Position = Size

// The log has no whole record at a position where it must have one.
pub data Damaged { position: Position }

Damaged is Shown {
  fn text(self) -> LogLine { "the log is damaged or missing at position {@position}" }
}

const max_buffer_size = 1 << 20

// The part of the log that's in files. Records never change once they're synced, so a copy of this
// can read them while another run adds more.
pub type Segments { folder: Path, database: u64, pub readonly starts: List<Position> }

pub fn Segments.new(folder: Path, database: u64, take starts: List<Position>) -> Segments {
  Segments { folder, database, starts }
}

pub fn Segments.find(folder: Path, database: u64) -> Segments {
  Segments { folder, database, starts: segment_starts(folder) }
}

// Returns where each segment in this folder starts, in order, going by their names.
pub fn segment_starts(folder: Path) -> List<Position> {
  io.list_names(folder).filter_map(start_in_name).sorted()
}

pub fn segment_name(start: Position) -> Text { "{start.zero_pad(18)}.log" }
pub fn segment_path(folder: Path, start: Position) -> Path { "{folder}/{segment_name(start)}" }

fn start_in_name(name: Str) -> Position? {
  // No other file is read or removed as if it were a segment.
  claim if result is some(start) { name == segment_name(start) }

  start = try Position.of(try (try name.strip_suffix(".log")).parse_digits(10))
  if name == segment_name(start) { start } else { none }
}

// A save is written to a hidden file that's named for it, which a kill leaves behind.
fn is_half_saved_segment(name: Str) -> Bool {
  file_trees.is_unfinished(name)
    and name.slice(1, 1 + segment_name(0).size) is some(saved)
    and start_in_name(saved) is not none
}

// Returns true if the folder has a segment, whatever state it's in.
pub fn has_segments(folder: Path) -> Bool {
  names = io.list_names(folder) catch io.Error { reason: :missing | :not_folder, .. } {
    return false
  }

  names.any(name => start_in_name(name) is not none)
}

// The same, of a segment or a mark.
pub fn has_files(folder: Path) -> Bool { has_segments(folder) or Mark(folder).exists() }

// Removes the other segments of a log that no database has open, and any that were half saved.
pub fn remove_segments(folder: Path, keep: [Position]) {
  for name in io.list_names(folder) {
    if (start_in_name(name) is some(start) and not keep.has(start)) or is_half_saved_segment(name) {
      io.remove("{folder}/{name}")
    }
  }
}

pub fn Segments.path(self, start: Position) -> Path { segment_path(@folder, start) }

// A record from another place or another database doesn't read back.
fn Segments.salt(self, position: Position) -> u64 { @database ^ u64(position) }

pub fn Segments.start(self) -> Position { @starts.first() else 0 }

// Returns where the segment that should hold this position starts.
pub fn Segments.start_around(self, position: Position) -> Position {
  count = @starts.partition_point(start => start <= position)
  if count == 0 { fail Damaged { position } }
  @starts[count - 1]
}

// Returns these bytes of one segment, unchecked, or as many of them as it has.
pub fn Segments.bytes_between(self, from: Position, end: Position) -> List<u8> {
  start = @start_around(from)
  var contents = List<u8>()
  io.open(@path(start))
    .read_with(at: from - start, max_bytes: end - from, piece => { contents.extend(piece) })

  contents
}

// Returns none if the records from `from` up to `end` are all whole.
pub fn Segments.damage_between(self, from: Position, end: Position) -> Damaged? {
  if from == end { return none }
  @read(from, end - 1, (_, _) => true) catch Damaged(damage) { return damage }
  none
}

// Passes on each record from `from` through `last`, until `visit` returns false.
pub fn Segments.read<E>(
  self,
  from: Position,
  last: Position,
  visit: fn(Position, [u8]) -> Bool fails E | Damaged,
) {
  var position = from
  while position <= last {
    (start, first) = (@start_around(position), position)
    file = io.open(@path(start))
    end = start + file.size()
    if first >= end { fail Damaged { position } }

    // Another run may have just cut off a torn end.
    contents = file.read_exact(first - start, end - first) else continue

    while position <= last and position < end {
      frame = frames.read(contents[position - first..], @salt(position))
        else fail Damaged { position }
      if not visit(position, frame.body) { return }
      position += frame.size
    }
  }
}

fn Segments.record_at(self, position: Position) -> List<u8> {
  start = @start_around(position)
  file = io.open(@path(start))
  head = file.read_exact(position - start, frames.head_size) else fail Damaged { position }
  size = frames.size_of(head, @salt(position)) else fail Damaged { position }
  contents = file.read_exact(position - start, size) else fail Damaged { position }
  frame = frames.read(contents, @salt(position)) else fail Damaged { position }
  copy frame.body
}

// Returns where the whole records in the last segment end, at or after `from`. A power cut can
// only tear what wasn't synced. So if a later record is flagged as the first after a sync, the bad
// one was once on the disk, and stopping there would drop transactions that had committed.
fn Segments.end_of_whole(self, start: Position, contents: [u8], from: Position) -> Position {
  if from > start + contents.size { fail Damaged { position: start + contents.size } }
  var end = from
  while frames.read(contents[end - start..], @salt(end)) is some(frame) { end += frame.size }

  for later in end..start + contents.size {
    if frames.read(contents[later - start..], @salt(later)) is some(frame) and frame.flag {
      fail Damaged { position: end }
    }
  }

  end
}

// Only one Writer may be open on a folder. After an io.Error it must be dropped.
pub type Writer {
  pub readonly segments: Segments,
  pub readonly end: Position,
  pub readonly synced_end: Position,
  pub reserve: Reserve,
  segment_size: Size,
  mark: Mark,
  buffer: List<u8> = [],   // the records just before `end` that aren't written yet
  has_work: Bool = false,  // the buffer has new work, which mustn't use up the reserve
  file: io.File? = none,   // the last segment, once it has been written to
}

// Opens the log, which is known to have been synced up to `known_end`, and cuts off a torn end.
// A log that stops short of `known_end` or of its mark is refused, and left as it is.
pub fn open(folder: Path, database: u64, known_end: Position, segment_size: Size) -> Writer {
  claim if succeeds { result.end >= known_end }
  claim if succeeds { last Mark.load returned reached and result.end >= reached }

  segments = Segments.find(folder, database)
  var mark = Mark(folder), reserve = Reserve(folder, segment_size)
  marked = mark.load()
  least_end = max(known_end, marked)
  start = segments.starts.last() else {
    if least_end > 0 { fail Damaged { position: 0 } }
    return Writer { segments, end: 0, synced_end: 0, segment_size, mark, reserve }
  }

  path = segments.path(start)
  var end: Position = start + io.open(path).size()
  contents = if end > known_end { some(io.read(path)) } else { none }
  if contents is some(found) {
    end = segments.end_of_whole(start, found, max(start, known_end))
  }

  if end < least_end { fail Damaged { position: end } }

  if contents is some(found) {
    if end > least_end {
      // If the last run's sync failed, its bytes read back but no later sync would save them. Only
      // a new file is sure to be on the disk.
      reserve.draw_on(() => io.save(path, found[..end - start]))
    } else {
      file = io.open_to_write(path, create: false)
      file.resize(end - start)
      file.sync()
    }

    if end > marked { reserve.draw_on(() => mark.save(end)) } else if end > 0 { mark.sync() }
  }

  Writer { segments, end, synced_end: end, segment_size, mark, reserve }
}

pub fn Writer.last_segment_size(self) -> Size { @end - (@segments.starts.last() else @end) }

fn Writer.start_segment_if_full(edit self) {
  if @segments.starts.is_empty() or @last_segment_size() >= @segment_size { @start_segment() }
}

// Says that the next record is new work, and readies the segment that it will go in.
pub fn Writer.start_work(edit self) {
  @start_segment_if_full()
  @has_work = true
}

// Adds a record and returns its position. It isn't durable until the next sync.
pub fn Writer.add(edit self, record: [u8]) -> Position {
  @start_segment_if_full()
  position = @end
  frames.add(edit @buffer, record, @segments.salt(position), flag: @synced_end == position)
  @end += frames.head_size + record.size
  if @buffer.size >= max_buffer_size { @write_buffer() }
  position
}

// Makes the next record the first of its segment.
pub fn Writer.start_segment(edit self) {
  if @segments.starts.last() == @end { return }
  @sync()
  path = @segments.path(@end)
  @reserve.draw_on(() => { @file = io.open_to_write(path) })
  @segments.starts.push(@end)
}

fn Writer.write_buffer(edit self) {
  start = @segments.starts.last() else panic("a segment is started before a record is added")
  if @file is none { @file = io.open_to_write(@segments.path(start)) }
  file = @file else panic("the segment was just opened")
  at = @end - @buffer.size - start
  if @has_work {
    file.write_at(at, @buffer)
  } else {
    @reserve.draw_on(() => file.write_at(at, @buffer))
  }

  @buffer.clear()
  @has_work = false
}

pub fn Writer.sync(edit self) {
  claim if succeeds { @synced_end == @end }
  claim if succeeds and old @synced_end != old @end { io.File.sync returned _ }

  // The mark is never ahead of the disk, or a power cut would leave a sound log that's refused.
  claim before Mark.save(_, position) { position == old @end and io.File.sync returned _ }
  claim before Mark.advance(_, position) { position == old @end and io.File.sync returned _ }

  if @synced_end == @end { return }
  @write_buffer()
  file = @file else panic("writing opens the segment")
  file.sync()

  // From a segment's first sync on, its loss has to be noticed even after a power cut.
  is_first = @segments.starts.last() == @synced_end
  @reserve.draw_on(() => if is_first { @mark.save(@end) } else { @mark.advance(@end) })
  @synced_end = @end
}

pub fn Writer.record_at(self, position: Position) -> List<u8> {
  buffer_start = @end - @buffer.size
  if position < buffer_start { return @segments.record_at(position) }
  frame = frames.read(@buffer[position - buffer_start..], @segments.salt(position))
    else panic("only the position of a record is asked for")
  copy frame.body
}

// Discards the segments that end at or before this position, but never the last. The oldest goes
// first, so that a crash leaves no hole.
pub fn Writer.discard_before(edit self, position: Position) {
  claim @segments.start() == old @segments.start() or @segments.start() <= position
  claim before Segments.remove_oldest(segments) {
    segments.starts.size > 1 and segments.starts[1] <= position
  }

  while @segments.starts.size > 1 and @segments.starts[1] <= position { @segments.remove_oldest() }
}

fn Segments.remove_oldest(edit self) {
  io.remove(@path(@starts[0]))
  _ = @starts.remove(0)
}
