// Making a database, either empty or from a backup's saved log.
//
// A saved log's segments are copied straight to log/, which may be a disk of its own. The
// checkpoint is saved first, as a draft, and gets its name last. While the draft is there, the
// segments are only leftovers, and not a log that has lost its checkpoint.
part of database

fn draft_checkpoint_path(folder: Path) -> Path { "{folder}/log/checkpoint.partial" }

pub data LinkedLog { path: Text }

LinkedLog is Shown {
  fn text(self) -> LogLine {
    "{system.unquoted_line(@path)} is a link that leads out of the database's folder, so mount the disk there"
  }
}

// The program's limits deny such a link, with advice that's only of use to a programmer. So it's
// only followed if it names something else that's in the folder, as one that stays there must.
fn refuse_link_out(folder: Path) {
  link = log_folder(folder)
  if file_details.metadata(link, follow: false)?.kind is not some(:link) { return }

  target = file_details.link_target(link)
  may_stay = io.list_names(folder).any(name => name != "log" and target.split('/').has(name.bytes))
  stays = may_stay and (io.is_within(link, folder) catch io.Error { reason: :denied, .. } { false })
  if not stays { fail LinkedLog { path: link.display() } }
}

// Any one part of a log shows that there's a database, even if it can't be opened.
fn has_log(folder: Path) -> Bool {
  io.exists(checkpoint_path(folder))
    or (log.has_files(log_folder(folder)) and not io.exists(draft_checkpoint_path(folder)))
}

fn remove_leftovers(folder: Path) {
  if not io.exists(draft_checkpoint_path(folder)) { return }
  log.remove_segments(log_folder(folder), keep: [])
  io.remove(draft_checkpoint_path(folder))
}

// Refuses a folder with any part of a database. Nobody else can use it until the result is dropped.
fn take_unused(folder: Path) -> io.File {
  refuse_link_out(folder)
  io.make_folders(log_folder(folder))
  io.make_folders(pages_folder(folder))
  lock = turns.wait_for_turn(log_folder(folder))
  if has_log(folder) or io.list_names(pages_folder(folder)).any(name => name != "lost+found") {
    fail Refusal.folder_in_use
  }

  remove_leftovers(folder)
  lock
}

pub fn create(folder: Path) {
  _lock = take_unused(folder)
  database = Random.bytes(8).le64(0) else panic("eight bytes were asked for")
  checkpoint.save(checkpoint_path(folder), Checkpoint { position: 0, known: Ledger(database) })
}

// Makes a new site that has no page files yet, and returns the time that its log is as of.
pub fn create_from(folder: Path, backup: Path) -> Moment {
  // It only becomes a database once it has all of the saved log, and has lost any old site's id.
  claim before io.rename(_, _, _) {
    take_unused(folder) returned _
      and site.forget_id(folder) returned _
      and last shipped.copy_out(backup, index, _) returned _
      and last checkpoint.save(_, saved) returned _
      and saved.position == index.end
      and identical(saved.known, index.known)
  }

  if not shipped.exists(backup) { fail Refusal.no_saved_log }
  _lock = take_unused(folder)
  loop {
    index = shipped.load(backup)
    draft = draft_checkpoint_path(folder)
    checkpoint.save(draft, Checkpoint { position: index.end, known: index.known })
    shipped.copy_out(backup, index, log_folder(folder)) catch e {
      remove_leftovers(folder)

      // A backup may have finished meanwhile, and dropped what was about to be copied.
      if e is shipped.Incomplete(_) and shipped.load(backup).starts != index.starts { continue }
      fail e
    }

    site.forget_id(folder)
    io.rename(draft, checkpoint_path(folder))
    return index.as_of
  }
}
