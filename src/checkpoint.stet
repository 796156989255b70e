// A checkpoint saves the ledger, so that opening the database only has to read the log after it.
import bytes { Bytes }
import io
import ./frames
import ./ledger { Ledger }
import ./log { Position }

// `known` is what the log before `position` adds up to. All of that log is on the disk.
// `held_from` is how far the latest finished backup has let the log be discarded.
pub data Checkpoint { position: Position, known: Ledger, held_from: Position? = none }
Checkpoint is Bytes { is_saved = true }

pub data Damaged {}

Damaged is Shown {
  fn text(self) -> LogLine { "the log's checkpoint is damaged" }
}

pub data Missing {}

Missing is Shown {
  fn text(self) -> LogLine { "the log's checkpoint is missing" }
}

pub fn save(path: Path, saved: Checkpoint) { io.save(path, frames.wrap(bytes.encode(saved))) }

pub fn load(path: Path) -> Checkpoint {
  contents = io.read(path) catch io.Error { reason: :missing, .. } { fail Missing {} }
  frame = frames.read(contents) else fail Damaged {}
  bytes.try_decode<Checkpoint>(frame.body) else fail Damaged {}
}
