// Whether a database's log leads on from a saved one. Even a site's own log may not, if it has been
// put back from a mirror that fell behind. The saved log then has rows that exist nowhere else.
import io
import ./frames
import ./ledger { FileHistory, Ledger, Record }
import ./log { Position, Segments }
import ./shipped { Index, Snapshot }
import ./version { Version }

pub type Standing =
  | leads_on
  | gap                // some of the log that would join the two is gone
  | fork               // the saved log has changes that the database's lacks
  | unreadable(Fault)  // the log that's new can't be read, so there may or may not be a fork

pub type Fault = damage(log.Damaged) | disk_error(io.Error)

// Returns false if the file is known not to have been at `seen` when the log ended at `end`.
fn may_have_been_at(history: FileHistory, seen: Version, end: Position) -> Bool {
  is_unchanged_since_backup = (history.first_since_backup else end) >= end
  candidate = if is_unchanged_since_backup { history.backed_up } else { history.latest }
  candidate.position >= end or candidate == seen
}

// This is all that the two ledgers can tell without the log between them.
fn may_lead_on(saved: Index, live: Snapshot) -> Bool {
  if saved.known.database != live.known.database or saved.end > live.end { return false }
  for file, seen in saved.known.files {
    history = live.known.files.get(file) else return false
    if history.name != seen.name or not may_have_been_at(history, seen.latest, saved.end) {
      return false
    }
  }

  true
}

// Returns true if a log that adds up to `known` could have this record next.
fn may_come_next(known: Ledger, position: Position, record: Record) -> Bool {
  match record {
    :changed(change) => {
      history = known.files.get(change.file) else return false
      last = history.unfinished.get(change.transaction.number)?.latest
      history.latest.after(position, change.key, change.value).digest == change.digest
        and if change.purpose is :undo { last is not none } else { last == change.previous }
    }
    :backed_up(file) => file < known.files.size
    :created(_, _) | :committed(_) => true
  }
}

// Returns true if a whole record starts before this position and ends after it.
fn is_inside_a_record(segments: Segments, position: Position) -> Bool {
  var is_inside = false
  segments.read(segments.start_around(position), position - 1, (start, encoded) => {
    is_inside = start + frames.head_size + encoded.size > position
    true
  }) catch log.Damaged(_) {}

  is_inside
}

pub fn compare(saved: Index, live: Snapshot) -> Standing {
  if not may_lead_on(saved, live) { return :fork }

  // If no trim could have discarded what comes next, then its absence is damage.
  is_held = live.held_from is some(held) and held <= saved.end
  if saved.end < live.segments.start() and not is_held { return :gap }

  follow_new_log(saved, live) catch e {
    match e {
      log.Damaged(damage) => Standing.unreadable(:damage(damage))
      io.Error(error) => Standing.unreadable(:disk_error(error))
    }
  }
}

// This reads only the log that's new. A file's digest covers its whole history, so if the saved
// ledger and the new records add up to the database's ledger, the two logs have the same changes.
fn follow_new_log(saved: Index, live: Snapshot) -> Standing {
  var known = copy saved.known, has_followed = true
  if saved.end < live.end {
    live.segments.read(saved.end, live.end - 1, (position, encoded) => {
      record = ledger.decode(position, encoded)
      has_followed = may_come_next(known, position, record)
      if has_followed { known.apply(position, record) }
      has_followed
    }) catch log.Damaged(damage) {
      if saved.end > 0
          and damage.position == saved.end
          and is_inside_a_record(live.segments, saved.end) {
        return :fork
      }

      fail damage
    }
  }

  if has_followed and known == live.known { :leads_on } else { :fork }
}
