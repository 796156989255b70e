// Brings page files forward by repeating their changes from the log, committed or not. It's the
// same after a crash as for a copy from a backup: the file's own version says where to go on from.
import ./availability { Slot, Trouble }
import ./ledger { Change, FileHistory, FileNumber, Ledger }
import ./log { Position, Segments }
import ./page_file
import ./version { Version }

fn is_behind(slot: Slot, target: Version) -> Bool {
  slot is :present(file) and file.version.position < target.position
}

// Returns a record's position that's no later than the next change to a file at this version.
pub fn start_for(segments: Segments, history: FileHistory, current: Version) -> Position {
  next_change = if current == history.backed_up and history.first_since_backup is some(first) {
    first
  } else {
    current.position
  }

  segments.starts.last_where(start => start <= next_change) else segments.start()
}

// Says why the log doesn't lead on from this version.
fn mismatch(segments: Segments, current: Version) -> Trouble {
  if current.position < segments.start() { :too_old } else { :diverged }
}

// Returns false if the change doesn't follow from the file's version.
fn repeat(edit slot: Slot, position: Position, change: Change) -> Bool {
  // A file that lacks the change gets just that, unless its history differs. Any other is left
  // alone, so no change is made twice, however often recovery starts again.
  claim if old slot is :present(was) and was.version.position < position {
    if was.version.after(position, change.key, change.value).digest == change.digest {
      result
        and slot is :present(now)
        and page_file.has_applied(was, position, change.key, change.value, now)
        and now.version.digest == change.digest
    } else {
      not result and identical(slot, old slot)
    }
  } else {
    result and identical(slot, old slot)
  }

  if edit slot is :present(file) and file.version.position < position {
    if file.version.after(position, change.key, change.value).digest != change.digest {
      return false
    }

    file.apply(position, change.key, change.value)
  }

  true
}

spec fn has_same_files(a: Map<FileNumber, Slot>, b: Map<FileNumber, Slot>) -> Bool {
  every file: FileNumber { a.has(file) == b.has(file) }
}

fn flush_all(edit slots: Map<FileNumber, Slot>) {
  claim has_same_files(slots, old slots)

  for at in slots.keys() { _ = slots[at].attempt((edit file) => file.flush()) }
}

// A file that's behind, and the position from which it needs the log.
data Start { position: Position, file: FileNumber }

// Takes the files that need the log by this position off `waiting`, which has the earliest last.
fn join(edit waiting: List<Start>, edit behind: Set<FileNumber>, position: Position) {
  while waiting.last() is some(next) and next.position <= position {
    behind.add(next.file)
    _ = waiting.pop()
  }
}

// Reads on from where the earliest waiting file starts. Others join as their starts are reached,
// and it stops once none that has joined is behind. So a bad stretch only blocks the files that
// need it.
fn replay(
  edit slots: Map<FileNumber, Slot>,
  edit waiting: List<Start>,
  known: Ledger,
  segments: Segments,
  flush_size: Size,
) {
  claim succeeds
  claim has_same_files(slots, old slots)

  // Only a change that was read from the log is repeated.
  claim before repeat(_, position, change) {
    last ledger.decode(position, _) returned record and record == :changed(change)
  }

  from = waiting.last()?.position else return
  last = waiting.map(start => known.files[start.file].latest.position).max() else return
  var behind = Set<FileNumber>(), unflushed = 0
  join(edit waiting, edit behind, from)
  availability.reading_log(() => segments.read(from, last, (position, encoded) => {
    invariant has_same_files(slots, old slots)

    join(edit waiting, edit behind, position)
    :changed(change) = ledger.decode(position, encoded) else return true
    if not behind.has(change.file) { return true }

    edit slot = slots[change.file]
    if not repeat(edit slot, position, change) and slot is :present(file) {
      slot = :away(mismatch(segments, file.version))
    }

    if not is_behind(slot, known.files[change.file].latest) { _ = behind.swap_remove(change.file) }

    unflushed += encoded.size
    if unflushed >= flush_size {
      flush_all(edit slots)
      unflushed = 0
    }

    not behind.is_empty()
  })) catch trouble {
    for at in behind {
      invariant has_same_files(slots, old slots)

      edit slot = slots[at]
      slot = :away(trouble)
    }
  }
}

// Replays the log for all these files, each from its own start, and reads no record twice.
// Afterward, each is at the version that the ledger has for it, or else is away. The log must be on
// the disk, since the files are flushed whenever they've taken `flush_size` bytes of it.
pub fn catch_up(
  edit slots: Map<FileNumber, Slot>,
  known: Ledger,
  segments: Segments,
  starts: Map<FileNumber, Position>,
  flush_size: Size,
) {
  claim succeeds
  claim every at, slot in slots {
    if slot is :present(file) { known.files.get(at)?.latest == file.version }
  }

  claim has_same_files(slots, old slots)
  claim never uses page_file.PageFile.apply except [repeat]

  // If a file's last change is before the log that's kept, there's nothing to read for it.
  var waiting = List<Start>()
  for file, slot in slots {
    target = known.files[file].latest
    if is_behind(slot, target) and starts[file] <= target.position {
      waiting.push(Start { position: starts[file], file })
    }
  }

  waiting.sort_by(start => -start.position)
  while not waiting.is_empty() {
    replay(edit slots, edit waiting, known, segments, flush_size)
  }

  for at, edit slot in slots {
    target = known.files[at].latest
    if slot is :present(file) and file.version != target {
      slot =
        :away(if is_behind(slot, target) { mismatch(segments, file.version) } else { :diverged })
    }
  }
}
