// The mark says how far the log is known to have been on the disk. Without it, a log that has lost
// its end would look like one that never went further. It may be behind, but it's never ahead.
//
// It has two copies, a block apart so that one write can't tear both. The first is durable, and is
// saved seldom. The second is written after every sync of the log, and isn't synced itself.
import io
import ./frames
import ./log { Position }

const second_copy_at = 4096

pub type Mark { path: Path, file: io.File? = none }

pub fn Mark.new(folder: Path) -> Mark { Mark { path: "{folder}/mark" } }

pub fn Mark.exists(self) -> Bool { io.exists(@path) }

fn encode(position: Position) -> List<u8> { frames.wrap(u64(position).le_bytes()) }

fn copy_in(contents: [u8], at: Size) -> Position? {
  frame = try frames.read(try contents.slice(at, contents.size))
  Position.of(try Int.of(try frame.body.le64(0)))
}

// A copy that's missing or torn says nothing, which is position 0.
pub fn Mark.load(self) -> Position {
  contents = io.read(@path) catch io.Error { reason: :missing, .. } { return 0 }
  max(copy_in(contents, 0) else 0, copy_in(contents, second_copy_at) else 0)
}

// This outlasts a power cut.
pub fn Mark.save(edit self, position: Position) {
  @file = none
  io.save(@path, encode(position))
}

// Makes the mark that's there outlast a power cut, and takes no room.
pub fn Mark.sync(self) {
  io.sync(@path)
  io.sync_parent(@path)
}

// This outlasts a kill, and doesn't wait for the disk.
pub fn Mark.advance(edit self, position: Position) {
  if @file is none { @file = io.open_to_write(@path, durable: false) }
  file = @file else panic("the mark was just opened")
  file.write_at(second_copy_at, encode(position))
}
