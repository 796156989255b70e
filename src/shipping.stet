// Bringing a backup's saved log up to date. The database is only held to see how far its log goes.
part of database

pub fn ship(folder: Path, to: Path, tuning: Tuning) {
  // It only adds to this site's own folder, and only log that leads on from what's saved there.
  claim before shipped.extend(into, saved, live) {
    last site.check_owner(folder, into) returned _
      and last shipped.load(into) returned loaded
      and identical(loaded, saved)
      and last lineage.compare(saved, live) returned :leads_on
  }

  claim if succeeds { shipped.extend(to, _, _) returned _ }
  claim never uses files except [
    files.read,
    site.wait_if_owner,
    take_snapshot,
    refuse_fork,
    shipped.extend,
  ]

  turn = site.wait_if_owner(folder, to)
  live = take_snapshot(folder, tuning)

  // The folder's first backup may have come, or this site have gone, while this was waiting.
  site.check_owner(folder, to)
  if not turn.is_held() { fail Refusal.nothing_to_ship_to }

  saved = shipped.load(to) catch shipped.Incomplete(_) { fail Refusal.nothing_to_ship_to }
  add_new_log(folder, to, saved, live, tuning) catch io.Error(error) {
    // A trim doesn't wait for a ship.
    start = log.Segments.find(log_folder(folder), live.known.database).start()
    if error.reason is :missing and start > saved.end { fail Refusal.saved_log_behind }
    fail error
  }
}

fn take_snapshot(folder: Path, tuning: Tuning) -> shipped.Snapshot {
  with_open(folder, tuning, (edit db) => {
    db.writer.sync()
    db.snapshot()
  })
}

fn refuse_fork(folder: Path, to: Path, tuning: Tuning) {
  claim fails
  claim never uses files except [open, Database.remember_refusal, Database.close]

  with_open(folder, tuning, (edit db) => db.remember_refusal(to, :saved_log_differs))
  fail Refusal.saved_log_differs
}

fn add_new_log(
  folder: Path,
  to: Path,
  saved: shipped.Index,
  live: shipped.Snapshot,
  tuning: Tuning,
) {
  match judge_for_ship(folder, to, saved, live) {
    :leads_on => {}
    :gap => fail Refusal.saved_log_behind
    :fork => refuse_fork(folder, to, tuning)
    :unreadable(:damage(damage)) => fail damage
    :unreadable(:disk_error(error)) => fail error
  }

  shipped.check_complete(to, saved)
  _ = shipped.extend(to, saved, live)
}
