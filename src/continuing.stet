// Whether a folder's saved log may be continued. `judge` decides that for ships and backups alike,
// and both are refused a fork. They're meant to differ in what they do about anything else:
//
// - A ship can only add to a saved log, so it stops unless that's whole and the log leads on.
// - A backup brings new copies, and is how a database gets past a gap or damage. So it goes on, and
//   makes the saved log again. It has the database open, so it can also look for a fork that damage
//   hides. Only a disk error stops it.
part of database

// If the log that's new can't be read, `shows_fork` may have another way to tell.
fn judge(
  folder: Path,
  to: Path,
  saved: shipped.Index,
  live: shipped.Snapshot,
  shows_fork: fn(Fault) -> Bool fails io.Error,
) -> Standing {
  standing = lineage.compare(saved, live)

  // One that has been refused stays a fork, until this log is seen to lead on from it.
  is_fork = match standing {
    :leads_on => false
    :fork => true
    :gap => known_forks.has_saved_log(folder, to)
    :unreadable(fault) => shows_fork(fault) or known_forks.has_saved_log(folder, to)
  }

  if is_fork { :fork } else { standing }
}

fn judge_for_ship(
  folder: Path,
  to: Path,
  saved: shipped.Index,
  live: shipped.Snapshot,
) -> Standing {
  known_forks.check_readable(folder)
  judge(folder, to, saved, live, _ => false)
}

// Returns the saved log's index too, unless that's lost or damaged.
fn Database.judge_for_backup(self, to: Path) -> (shipped.Index?, Standing) {
  saved = shipped.load(to) catch shipped.Incomplete(_) | shipped.DamagedIndex(_) {
    return (none, if known_forks.has_remains(@folder, to) { :fork } else { :gap })
  }

  standing = judge(@folder, to, saved, @snapshot(), fault => match fault {
    :damage(_) => not @log_may_include_files_of(saved)
    :disk_error(error) => fail error
  })

  if standing is not :fork {
    shipped.check_complete(to, saved) catch shipped.Incomplete(_) { return (saved, :gap) }
  }

  (saved, standing)
}

// This checks each file's last change in the saved log, as it would a backup's copy.
fn Database.log_may_include_files_of(self, saved: shipped.Index) -> Bool {
  for file, seen in saved.known.files {
    if not @log_may_include(file, seen.latest) { return false }
  }

  true
}

// Refuses a backup if the saved log is a fork.
fn Database.check_saved_log(self, to: Path) -> (shipped.Index?, Standing) {
  // One that's on the list of those refused only passes if this log is seen to lead on from it.
  claim if succeeds {
    last lineage.compare returned :leads_on
      or known_forks.has_saved_log(@folder, to) returned false
      or known_forks.has_remains(@folder, to) returned false
  }

  (saved, standing) = @judge_for_backup(to)
  if standing is :fork { fail Refusal.saved_log_differs }
  (saved, standing)
}

// Remembers all that the folder has and this log lacks, and not just the first that was in the way.
fn Database.remember_refusal(self, to: Path, refusal: Refusal) {
  claim never uses files except [files.read, known_forks.remember]
  claim never uses pages.read

  var copies = List<page_file.Label>()
  for file, history in @known.files {
    path = copy_of(to, history.name)
    label = (page_file.label(path) catch io.Error(_) { none }) else continue
    if not @may_discard(file, path) { copies.push(label) }
  }

  has_forked = refusal is :saved_log_differs or @judge_for_backup(to) is (_, :fork)
  known_forks.remember(@folder, copies, if has_forked { copy to } else { none })
}
