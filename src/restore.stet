// Restores one page file at a time. The slow parts, copying it and catching it up, are done in
// restoring/ with the database closed, so that other runs can work meanwhile. That's safe because
// a file that's away gets no new changes, and no log is discarded. One rename then puts it in
// place, and the database recovers it as it would after a crash, undoing its unfinished changes.
import io
import ./availability { Slot, Trouble }
import ./database { Database, Tuning }
import ./ledger { FileNumber, Ledger }
import ./log { Segments }
import ./page_file { Identity, PageFile }
import ./pages
import ./redo
import ./refusal { Refusal }

pub type Outcome = already_there | from_backup | from_log

// Returns the files that these names stand for. A table's name stands for all of its files.
pub fn files_named(known: Ledger, names: [Text]) -> List<FileNumber> {
  var files = List<FileNumber>()
  for name in names {
    if known.tables.get(name) is some(named) {
      for file in named.first_file..named.end_file() { files.push_unique(file) }
    } else {
      file = known.files.find_where(each => each.name == name) else fail Refusal.no_such_file(name)
      files.push_unique(file)
    }
  }

  files
}

// What restoring a file needs to know once the database is closed.
data Plan { file: FileNumber, identity: Identity, known: Ledger, segments: Segments }

// Returns false if the file is there already, and then makes sure that it stays.
fn is_wanted(db: Database, file: FileNumber) -> Bool {
  :away(trouble) = db.slots[file] else {
    db.make_durable(file)
    return false
  }

  if not trouble.may_replace() { fail Refusal.in_the_way(db.known.files[file].name) }
  db.check_place(file)
  true
}

fn cannot_restore(plan: Plan, source: Str, trouble: Trouble) -> Refusal {
  reason = "{source} {trouble.explain()}"
  :cannot_restore(plan.identity.name, reason, is_disk_error: trouble is :failing(_))
}

// Returns none if the backup has no copy, as when the table was created after it.
fn copy_from_backup(plan: Plan, backup: Path, draft: Path) -> PageFile? {
  if not io.exists(backup) { fail io.error(backup, :missing) }
  match Slot.find("{backup}/{plan.identity.name}", plan.identity) {
    :away(:missing) => none
    :away(trouble) => fail cannot_restore(plan, "the backup's copy", trouble)
    :present(saved) => saved.copy_to(draft) catch pages.Damaged(_) {
      fail cannot_restore(plan, "the backup's copy", :damaged)
    }
  }
}

// Leaves at `draft` the file with all its changes, or fails.
fn prepare(plan: Plan, backup: Path?, draft: Path, tuning: Tuning) -> Outcome {
  copied = if backup is some(folder) { copy_from_backup(plan, folder, draft) } else { none }
  outcome: Outcome = if copied is none { :from_log } else { :from_backup }
  file = copied else page_file.create(draft, plan.identity)

  start = redo.start_for(plan.segments, plan.known.files[plan.file], file.version)
  var slots = Map<FileNumber, Slot>()
  slots[plan.file] = :present(file)
  redo.catch_up(
    edit slots,
    plan.known,
    plan.segments,
    Map.of_pairs([(plan.file, start)]),
    tuning.flush_size,
  )
  _ = slots[plan.file].attempt((edit caught_up) => caught_up.flush())

  match (slots[plan.file], outcome) {
    (:present(_), _) => outcome
    (:away(:too_old), :from_log) => fail Refusal.needs_backup(plan.identity.name)
    (:away(trouble), _) => fail cannot_restore(plan, "the copy", trouble)
  }
}

// Returns false if someone has put the file back by hand in the meantime.
fn place(edit db: Database, plan: Plan, draft: Path) -> Bool {
  claim before Database.put_in_place(_, file, _) { Database.check_place(_, file) returned _ }

  if not is_wanted(db, plan.file) { return false }
  db.put_in_place(plan.file, draft)
  if db.slots[plan.file] is :away(trouble) { fail cannot_restore(plan, "it", trouble) }
  true
}

pub fn restore(
  folder: Path,
  file: FileNumber,
  backup: Path?,
  tuning: Tuning = Tuning {},
) -> Outcome {
  // Two runs mustn't share a draft. This lock is never waited for with the database open.
  io.make_folders("{folder}/restoring")
  _lock = io.lock("{folder}/restoring/{file}.lock")

  plan = database.with_open(folder, tuning, (edit db) => {
    if not is_wanted(db, file) { return none }
    identity = db.identity(db.known.files[file].name)
    some(Plan { file, identity, known: db.known, segments: db.writer.segments })
  }) else return :already_there

  draft: Path = "{folder}/restoring/{plan.identity.name}"
  io.remove(draft)
  {
    outcome = prepare(plan, backup, draft, tuning)
    is_placed = database.with_open(folder, tuning, (edit db) => place(edit db, plan, draft))
    if is_placed { return outcome }
  } catch e {
    io.remove(draft)  // It may have filled the disk that the open tables need.
    fail e
  }

  io.remove(draft)
  :already_there
}
