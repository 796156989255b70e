// Brings page files forward by repeating their changes from the log, committed or not. It's the
// same after a crash as for a copy from a backup: the file's own version says where to go on from.
import ./availability { Slot, Trouble }
import ./ledger { Change, FileHistory, FileNumber, Ledger }
import ./log { Position, Segments }
import ./version { Version }

fn is_behind(slot: Slot, target: Version) -> Bool {
  slot is :present(file) and file.version.position < target.position
}

// Returns a record's position that's no later than the next change to a file at this version.
pub fn start_for(segments: Segments, history: FileHistory, current: Version) -> Position {
  next_change = if current == history.backed_up and history.first_since_backup is some(first) {
    first
  } else {
    current.position
  }

  segments.starts.last_where(start => start <= next_change) else segments.start()
}

// Says why the log doesn't lead on from this version.
fn mismatch(segments: Segments, current: Version) -> Trouble {
  if current.position < segments.start() { :too_old } else { :diverged }
}

// Returns false if the change doesn't follow from the file's version.
fn repeat(edit slot: Slot, position: Position, change: Change) -> Bool {
  if edit slot is :present(file) and file.version.position < position {
    if file.version.after(position, change.key, change.value).digest != change.digest {
      return false
    }

    file.apply(position, change.key, change.value)
  }

  true
}

// Replays the log from `from` for all these files in one pass. Afterward, each is at the version
// that the ledger has for it, or else is away. The log must be on the disk, since the files are
// flushed whenever they've taken `flush_size` bytes of it.
pub fn catch_up(
  edit slots: Map<FileNumber, Slot>,
  known: Ledger,
  segments: Segments,
  from: Position,
  flush_size: Size,
) {
  var behind = Set.of(slots.keys().filter(at => is_behind(slots[at], known.files[at].latest)))
  var unflushed = 0
  if behind.map(at => known.files[at].latest.position).max() is some(last) {
    segments.read(from, last, (position, encoded) => {
      :changed(change) = ledger.decode(position, encoded) else return true
      if not behind.has(change.file) { return true }

      edit slot = slots[change.file]
      if not repeat(edit slot, position, change) and slot is :present(file) {
        slot = :away(mismatch(segments, file.version))
      }

      if not is_behind(slot, known.files[change.file].latest) {
        _ = behind.swap_remove(change.file)
      }

      unflushed += encoded.size
      if unflushed >= flush_size {
        for _, edit each in slots { _ = each.attempt((edit file) => file.flush()) }
        unflushed = 0
      }

      not behind.is_empty()
    }) catch log.Damaged(damage) {
      for at in behind { slots[at] = :away(:log_damaged(damage.position)) }
    }
  }

  for at, edit slot in slots {
    target = known.files[at].latest
    if slot is :present(file) and file.version != target {
      slot =
        :away(if is_behind(slot, target) { mismatch(segments, file.version) } else { :diverged })
    }
  }
}
