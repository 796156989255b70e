// A file that holds room on the log's disk. Even reading or trimming may have to write to the log
// first, so without it a full disk could never be freed. New work is refused unless the reserve is
// large enough to recover from that work, and any other write may have the reserve's room.
//
// It holds what's owed, which is the undo of the running transactions and some spare room, and as
// much again as it would take to save the log's last segment.
//
// Its bytes are never read. They're random, in case the disk compresses.
import io
import random
import ./frames
import ./ledger { FileHistory, Record }

const step = 64 << 10

// Checkpoints and backups take a little of the log's disk, and more for each file.
const spare_room = 256 << 10
const spare_room_per_file = 256

pub type Reserve {
  path: Path,
  segment_size: Size,
  undo_sizes: Map<Size, Size> = Map(),  // the log that it takes to undo each running transaction
  undo_total: Size = 0,
  known_size: Size? = none,  // none until the file has been looked at
}

pub fn Reserve.new(folder: Path, segment_size: Size) -> Reserve {
  Reserve { path: "{folder}/reopen.reserve", segment_size }
}

// What else the sums depend on, as the database stands.
pub data Extent { file_count: Size, last_segment_size: Size }

// How much has to be written to the log's disk before a trim could free any, if this run stops now.
fn Reserve.owed(self, extent: Extent) -> Size {
  @undo_total + spare_room + extent.file_count * spare_room_per_file
}

// Recovery adds what's owed to the log. If it's stopped, the next opening also has to save the last
// segment again, which may end with the record that's `added`. That's only counted up to a
// segment's size, or a huge value would need twice its own room.
fn Reserve.room_to_recover(self, extent: Extent, added: Size = 0) -> Size {
  owed = @owed(extent)
  owed + min(extent.last_segment_size + added + owed, @segment_size + min(added, @segment_size))
}

// Grows to cover a record of new work that's about to be logged, or fails if there's no room.
pub fn Reserve.cover(edit self, work: Record, encoded_size: Size, extent: Extent) {
  if work is :changed(change) {
    // Its undo has all that it has, but for the new value.
    size = frames.head_size + encoded_size - (change.value?.size else 0)
    @undo_sizes.get_or_insert(change.transaction.number, 0) += size
    @undo_total += size
  }

  @grow_to(@room_to_recover(extent, added: encoded_size))
}

// Stops counting the undo of a transaction that has ended.
pub fn Reserve.release(edit self, transaction: Size) {
  @undo_total -= (@undo_sizes.swap_remove(transaction) else 0)
}

// On a full disk, each backup uses up some of the spare room. Backups of only some files may never
// let a trim free any, so they're refused once half of it is left. That half is for a backup of
// every file, which does. Any other share would do that leaves room for a few of those.
pub fn Reserve.leave_room_for_whole_backup(edit self, extent: Extent) {
  @grow_to(@owed(extent) / 2)
}

// A segment's slack keeps it from shrinking and growing for every transaction.
pub fn Reserve.fit_after_commit(edit self, files: [FileHistory], extent: Extent) {
  @shrink(files, @room_to_recover(extent) + @segment_size)
}

// Takes back the room that recovery has used, as far as the disk has it, and gives up any slack.
pub fn Reserve.fit_for_closing(edit self, files: [FileHistory], extent: Extent) {
  @grow_to(@room_to_recover(extent))
  @shrink(files, @room_to_recover(extent))
}

fn Reserve.size(edit self) -> Size {
  size = @known_size else (io.stat(@path)?.size else 0)
  @known_size = size
  size
}

// This takes an eighth more if it can, so that it seldom has to wait for the disk. If the disk
// fills, it keeps the whole steps that it has taken.
fn Reserve.grow_to(edit self, wanted: Size) {
  var size = @size()
  if size >= wanted { return }

  @known_size = none
  file = io.open_to_write(@path)
  var rng = random.new(u64(size))
  while size < wanted + wanted / 8 {
    file.write_at(size, rng.bytes(step)) catch io.Error { reason: :full, .. } {
      file.resize(size)
      break
    }

    size += step
  }

  file.sync()
  @known_size = size
  if size < wanted { fail file.error(:full) }
}

fn Reserve.shrink(edit self, files: [FileHistory], wanted: Size) {
  // A file that's away may have changes to undo, which only the reserve's size remembers.
  if files.any(file => not file.unfinished.is_empty()) { return }

  size = wanted.round_up(step)
  if @size() <= size { return }

  @known_size = none
  io.open_to_write(@path, durable: false).resize(size)
}

// If this finds the disk full, it's given the reserve's room and run again. So it mustn't be a sync
// of earlier writes, which would only seem to work the second time.
pub inline fn Reserve.draw_on(edit self, write: fn() fails io.Error) {
  write() catch io.Error { reason: :full, .. } {
    @known_size = none
    io.remove(@path, durable: false)
    write()
  }
}
