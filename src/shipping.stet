// Bringing a backup's saved log up to date. The database is only held to see how far its log goes.
part of database

pub fn ship(folder: Path, to: Path, tuning: Tuning) {
  turn = site.wait_if_owner(folder, to)
  live = with_open(folder, tuning, (edit db) => {
    db.writer.sync()
    db.snapshot()
  })

  // The folder's first backup may have come, or this site have gone, while this was waiting.
  site.check_owner(folder, to)
  if turn is none { fail Refusal.nothing_to_ship_to }

  saved = shipped.load(to) catch shipped.Incomplete(_) { fail Refusal.nothing_to_ship_to }
  add_new_log(to, saved, live) catch io.Error(error) {
    // A trim doesn't wait for a ship.
    start = log.Segments.find(log_folder(folder), live.known.database).start()
    if error.reason is :missing and start > saved.end { fail Refusal.saved_log_behind }
    fail error
  }
}

fn add_new_log(to: Path, saved: shipped.Index, live: shipped.Snapshot) {
  match lineage.compare(saved, live) {
    :leads_on => {}
    :gap => fail Refusal.saved_log_behind
    :fork => fail Refusal.saved_log_differs
  }

  shipped.check_complete(to, saved)
  _ = shipped.extend(to, saved, live)
}
