// Restores page files. The slow parts, copying them and catching them up, are done on drafts
// with the database closed, so that other runs can work meanwhile. That's safe because a file
// that's away gets no new changes, and no log is discarded. Each is then put in place by one
// rename, and the database recovers it as it would after a crash, undoing its unfinished changes.
//
// A file that's already there is read in full, also with the database closed.
//
// A table's small files are prepared in batches, or each would cost a whole pass over the log.
import io
import ./availability { Slot, Trouble }
import ./backup_folder { copy_of }
import ./database { Database, Reopener, Tuning }
import ./ledger { FileNumber, Ledger }
import ./log { Position, Segments }
import ./page_file { Identity, PageFile }
import ./pages
import ./redo
import ./refusal { Refusal }

pub type Outcome = already_there | from_backup | from_log

// Each file in a batch holds a lock open.
const max_batch_files = 100

// Returns how many of these files, from the first, make a batch. They're of one table, so that it
// doesn't wait for another's. A kill wastes their copying, so that's kept to about `max_bytes`.
fn batch_size(known: Ledger, files: [FileNumber], backup: Path?, max_bytes: Size) -> Int {
  owner = known.tables.values().first_where(each => each.has_file(files[0]))
    else panic("every file is a table's")

  var total = 0
  for count, file in files {
    if backup is some(folder) {
      // If this fails, so will copying the file, and that's reported in its turn.
      total += (io.stat(copy_of(folder, known.files[file].name)) catch _ { none })?.size else 0
    }

    if count > 0 and (total > max_bytes or not owner.has_file(file)) { return count }
  }

  files.size
}

// What restoring needs to know once the database is closed.
data Plan { wanted: Map<FileNumber, Identity>, known: Ledger, segments: Segments }

fn check_replaceable(db: Database, file: FileNumber, trouble: Trouble) {
  if not trouble.may_replace() { fail Refusal.in_the_way(db.known.files[file].name) }
  db.check_place(file)
}

// A file is `sound` if it's there, and every page that it uses is whole.
type Condition = sound | away

// Reads the whole of a file. One that's damaged is set aside to be restored, and this refuses if
// that can't be done.
fn check_or_set_aside(edit reopener: Reopener, known: Ledger, file: FileNumber) -> Condition {
  claim if succeeds and result is :sound { PageFile.check returned _ }

  // The database is only held for a file that has failed a check without it.
  claim before Reopener.with_open(_, _) { PageFile.check failed _ }

  identity = Identity { database: known.database, name: known.files[file].name }
  :present(found) =
    Slot.find(database.file_path(reopener.folder, identity.name), identity) else return :away

  found.check() catch _ {
    // Another run may have reused its pages meanwhile, so only a check that holds the database
    // counts.
    return reopener.with_open((edit db) => {
      is_whole = db.passes_check(file)
      if db.slots[file] is :away(trouble) {
        if trouble is :failing(_) { fail cannot_restore(identity.name, "it", trouble) }
        check_replaceable(db, file, trouble)
      }

      if is_whole { Condition.sound } else { Condition.away }
    })
  }

  :sound
}

// Plans for the files that are away, and makes sure that the others stay.
fn plan_for(db: Database, files: [FileNumber]) -> Plan {
  var wanted = Map<FileNumber, Identity>()
  for file in files {
    if db.slots[file] is :away(trouble) {
      check_replaceable(db, file, trouble)
      wanted[file] = db.identity(db.known.files[file].name)
    } else {
      db.make_durable(file)
    }
  }

  Plan { wanted, known: db.known, segments: db.writer.segments }
}

fn cannot_restore(name: Str, source: Str, trouble: Trouble) -> Refusal {
  :cannot_restore(name, "{source} {trouble.explain()}", is_disk_error: trouble is :failing(_))
}

// It's among the pages, since they may have their own disk, and a rename can't cross to that.
fn drafts_folder(folder: Path) -> Path { "{folder}/pages/restoring" }
fn draft_path(folder: Path, name: Str) -> Path { "{drafts_folder(folder)}/{name}" }

// Returns none if the backup has no copy, as when the table was created after it.
fn copy_from_backup(identity: Identity, backup: Path, draft: Path) -> PageFile? {
  if not io.exists(backup) { fail io.error(backup, :missing) }
  loop {
    saved = match Slot.find(copy_of(backup, identity.name), identity) {
      :away(:missing) => return none
      :away(trouble) => fail cannot_restore(identity.name, "the backup's copy", trouble)
      :present(found) => found
    }

    return saved.copy_to(draft) catch pages.Damaged(_) {
      // A backup may have replaced it since its header was read.
      saved.confirm() catch _ {
        io.remove(draft)
        continue
      }

      fail cannot_restore(identity.name, "the backup's copy", :damaged)
    }
  }
}

// Leaves a draft of each wanted file, with all its changes, and says where it came from.
fn make_drafts(
  folder: Path,
  plan: Plan,
  backup: Path?,
  tuning: Tuning,
) -> Map<FileNumber, Outcome> {
  var outcomes = Map<FileNumber, Outcome>()
  var slots = Map<FileNumber, Slot>(), starts = Map<FileNumber, Position>()
  for file, identity in plan.wanted {
    draft = draft_path(folder, identity.name)
    io.remove(draft)
    copied = if backup is some(from) { copy_from_backup(identity, from, draft) } else { none }
    outcomes[file] = if copied is none { :from_log } else { :from_backup }
    drafted = copied else page_file.create(draft, identity)
    starts[file] = redo.start_for(plan.segments, plan.known.files[file], drafted.version)
    slots[file] = :present(drafted)
  }

  redo.catch_up(edit slots, plan.known, plan.segments, starts, tuning.flush_size)
  for file, identity in plan.wanted {
    _ = slots[file].attempt((edit caught_up) => caught_up.flush())
    match (slots[file], outcomes[file]) {
      (:present(_), _) => {}
      (:away(:too_old), :from_log) => fail Refusal.needs_backup(identity.name)
      (:away(trouble), _) => fail cannot_restore(identity.name, "the copy", trouble)
    }
  }

  outcomes
}

// Returns false if someone has put the file back by hand in the meantime.
fn place(edit db: Database, file: FileNumber, draft: Path) -> Bool {
  claim before Database.put_in_place(_, placed, _) { Database.check_place(_, placed) returned _ }

  :away(was) = db.slots[file] else {
    db.make_durable(file)
    return false
  }

  check_replaceable(db, file, was)
  db.put_in_place(file, draft)
  if db.slots[file] is :away(trouble) {
    fail cannot_restore(db.known.files[file].name, "it", trouble)
  }

  true
}

// Files that are ready to be put in place. Those that were away have drafts, which are this run's
// for as long as it has the locks.
data Batch {
  files: List<FileNumber>,
  sound: List<FileNumber>,
  plan: Plan,
  outcomes: Map<FileNumber, Outcome>,
  locks: List<io.Lock>,
}

// A disk error in making the drafts. Like a refusal, it may be just one file's trouble, so a
// smaller batch is worth trying. Any other disk error is the database's, and stops the restore.
data DraftFailed { error: io.Error }

// Does all that comes before putting these files in place. If it fails, none has been restored.
fn prepare_batch(
  edit reopener: Reopener,
  known: Ledger,
  files: [FileNumber],
  backup: Path?,
) -> Batch {
  // Any other way of opening the database could keep other commands waiting for the whole batch.
  claim never uses database.open except [Reopener.with_open]

  folder = copy reopener.folder
  sound = files.filter(file => check_or_set_aside(edit reopener, known, file) is :sound)

  // Two runs mustn't share a draft. These are taken in order, and never with the database open.
  locks = files.sorted().map(file => io.lock("{drafts_folder(folder)}/{file}.lock"))

  plan = reopener.with_open((edit db) => plan_for(db, files))
  outcomes = make_drafts(folder, plan, backup, reopener.tuning) catch e {
    remove_drafts(folder, plan)
    match e {
      Refusal(refusal) => fail refusal
      io.Error(error) => fail DraftFailed { error }
    }
  }

  Batch { files, sound, plan, outcomes, locks }
}

// Returns how many of the batch's files are done. That's fewer than all if one has turned out to be
// damaged too late to get a draft.
fn place_batch<E>(
  edit reopener: Reopener,
  known: Ledger,
  batch: Batch,
  done: fn(FileNumber, Outcome) fails E | Refusal | io.Error,
) -> Int {
  // Here too, the commands that are waiting go first each time.
  claim never uses database.open except [Reopener.with_open]

  folder = copy reopener.folder
  with_drafts(folder, batch.plan, () => {
    for count, file in batch.files {
      draft = draft_path(folder, known.files[file].name)
      was_away = batch.plan.wanted.has(file)
      if was_away and reopener.with_open((edit db) => place(edit db, file, draft)) {
        done(file, batch.outcomes[file])
        continue
      }

      // A file that has turned up since the start hasn't been checked yet.
      is_checked = batch.sound.has(file) and not was_away
      if not is_checked and check_or_set_aside(edit reopener, known, file) is :away { return count }
      done(file, :already_there)
    }

    batch.files.size
  })
}

// Removes the drafts that are left afterward. They may have filled the disk that open tables need.
fn with_drafts<E>(folder: Path, plan: Plan, work: fn() -> Int fails E | io.Error) -> Int {
  result = work() catch e {
    remove_drafts(folder, plan)
    fail e
  }

  remove_drafts(folder, plan)
  result
}

fn remove_drafts(folder: Path, plan: Plan) {
  for _, identity in plan.wanted { io.remove(draft_path(folder, identity.name)) }
}

// Restores these tables or files in order, as far as the first that can't be, and passes on each
// file's name once it's in place.
pub fn restore<E>(
  folder: Path,
  names: [Text],
  backup: Path?,
  tuning: Tuning,
  done: fn(Str, Outcome) fails E | Refusal | io.Error,
) {
  var (known, log_size, reopener) = database.with_open(
    folder,
    tuning,
    (edit db) => (copy db.known, db.writer.end - db.writer.segments.start(), db.reopener()),
  )

  files = known.files_named(names)
  io.make_folders(drafts_folder(folder))

  var count = 0, max_files = max_batch_files
  while count < files.size {
    next = files[count..].first_items(max_files)
    size = batch_size(known, next, backup, max(log_size, tuning.flush_size))
    batch = prepare_batch(edit reopener, known, next[..size], backup) catch e {
      match e {
        // Smaller batches restore the files before the bad one, until it's alone and fails.
        Refusal(_) | DraftFailed(_) if size > 1 => {
          max_files = size / 2
          continue
        }
        DraftFailed(draft) => fail draft.error
        else => fail e
      }
    }

    count += place_batch(edit reopener, known, batch, (file, outcome) => {
      done(known.files[file].name, outcome)
    })
  }
}
