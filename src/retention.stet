// How much of the log has to be kept. Any file may be lost at any moment, so the log that its
// latest backup needs is kept whether or not it's missing yet.
import ./availability { Slot }
import ./ledger { FileHistory }
import ./log { Position }

// Returns the earliest record that this file could need, to redo or to undo, or `limit` if that's
// earlier.
pub fn needed_from(file: FileHistory, limit: Position) -> Position {
  claim result <= limit
  claim if file.first_since_backup is some(first) { result <= first }
  claim every _, unfinished in file.unfinished { result <= unfinished.first }

  var earliest = min(file.first_since_backup else limit, limit)
  for _, unfinished in file.unfinished { earliest = min(earliest, unfinished.first) }
  earliest
}

pub fn needed_by_all(files: [FileHistory], limit: Position) -> Position {
  claim result <= limit
  claim every file in files {
    (if file.first_since_backup is some(first) { result <= first })
      and every _, unfinished in file.unfinished { result <= unfinished.first }
  }

  var earliest = limit
  for file in files { earliest = needed_from(file, earliest) }
  earliest
}

// Returns the position before which the log may be discarded. While a file is away that's 0, since
// nobody knows how old a copy of it will turn up.
pub fn keep_from(files: [FileHistory], slots: [Slot], checkpointed: Position) -> Position {
  // Nothing is discarded while a file is away.
  claim if any slot in slots { slot is :away(_) } { result == 0 }

  // Nor is a change that a backup lacks, a change that may have to be undone, or what the next
  // opening reads.
  claim every file in files {
    if file.first_since_backup is some(first) { result <= first }
  }

  claim every file in files {
    every _, unfinished in file.unfinished { result <= unfinished.first }
  }

  claim result <= checkpointed

  if slots.any(slot => slot is :away(_)) { return 0 }
  needed_by_all(files, checkpointed)
}
