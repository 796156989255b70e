// A file that holds room on the log's disk. Even reading or trimming may have to write to the log
// first, so without it a full disk could never be freed. New work is refused unless the reserve is
// large enough to recover from that work, and any other write may have the reserve's room.
//
// Its bytes are never read. They're random, in case the disk compresses.
import io
import random

const step = 64 << 10

// `known_size` is none until the file has been looked at.
pub type Reserve { path: Path, known_size: Size? = none }

pub fn Reserve.new(folder: Path) -> Reserve { Reserve { path: "{folder}/reopen.reserve" } }

fn Reserve.size(edit self) -> Size {
  size = @known_size else (io.stat(@path)?.size else 0)
  @known_size = size
  size
}

// This takes an eighth more if it can, so that it seldom has to wait for the disk. If the disk
// fills, it keeps the whole steps that it has taken.
pub fn Reserve.grow_to(edit self, wanted: Size) {
  var size = @size()
  if size >= wanted { return }

  @known_size = none
  file = io.open_to_write(@path)
  var rng = random.new(u64(size))
  while size < wanted + wanted / 8 {
    file.write_at(size, rng.bytes(step)) catch io.Error { reason: :full, .. } {
      file.resize(size)
      break
    }

    size += step
  }

  file.sync()
  @known_size = size
  if size < wanted { fail file.error(:full) }
}

pub fn Reserve.shrink_to(edit self, wanted: Size) {
  size = wanted.round_up(step)
  if @size() <= size { return }

  @known_size = none
  io.open_to_write(@path, durable: false).resize(size)
}

// If this finds the disk full, it's given the reserve's room and run again. So it mustn't be a sync
// of earlier writes, which would only seem to work the second time.
pub inline fn Reserve.draw_on(edit self, write: fn() fails io.Error) {
  write() catch io.Error { reason: :full, .. } {
    @known_size = none
    io.remove(@path, durable: false)
    write()
  }
}
