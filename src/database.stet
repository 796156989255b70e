// An open database. Opening one recovers as much as the page files that are present allow:
//
// 1. Read the log after the checkpoint, to learn what every file should hold.
// 2. Redo the changes that each present file lacks.
// 3. Undo the unfinished changes in those files. The ledger remembers the rest for a later run.
//
// After any failure but a Refusal, drop the database without closing it, as a crash would.
part creation, transactions, backup, shipping, continuing

import bytes
import file_details
import io
import system
import ./availability { Slot }
import ./backup_folder { copy_of, draft_of }
import ./checkpoint { Checkpoint }
import ./known_forks
import ./ledger { Change, FileCount, FileNumber, Ledger, Purpose, Record, Table, TableName }
import ./ledger { Transaction }
import ./lineage { Fault, Standing }
import ./locks { Locks }
import ./log { Position }
import ./output { Warn }
import ./page_file { Identity, PageFile }
import ./redo
import ./refusal { Refusal }
import ./reserve
import ./retention
import ./scope
import ./shipped
import ./site
import ./stranded
import ./tree { Row }
import ./turns
import ./version { Version }
import ./pages

// Both are in bytes of log. `flush_size` bounds the memory for edits, and the work after a crash.
pub data Tuning { segment_size: Size = 4 << 20, flush_size: Size = 32 << 20 }

pub type Database {
  folder: Path,
  pub readonly known: Ledger,
  pub readonly slots: List<Slot> = [],  // one for each of the ledger's files
  pub readonly writer: log.Writer,
  tuning: Tuning,
  checkpointed: Position,
  pub readonly held_from: Position?,  // no trim passes this, until another backup has finished
  running: Set<Size> = Set(),
  locks: Locks = Locks(),
  next_transaction: Size,
  lock: io.File,
}

fn log_folder(folder: Path) -> Path { "{folder}/log" }
fn checkpoint_path(folder: Path) -> Path { "{folder}/log/checkpoint" }
fn pages_folder(folder: Path) -> Path { "{folder}/pages" }
pub fn file_path(folder: Path, name: Str) -> Path { "{folder}/pages/{name}" }

// A file in which a bad page was found is kept under this name, so that later runs know it too.
fn damaged_path(folder: Path, name: Str) -> Path { "{folder}/pages/{name}.damaged" }

// Waits until no other run has the database open.
pub fn open(folder: Path, tuning: Tuning = Tuning {}) -> Database {
  // Every file that isn't away is ready, so its table waits for no other table's files.
  claim if succeeds {
    result.running.is_empty()
      and result.slots.size == result.known.files.size
      and every file, slot in result.slots { slot is :away(_) or result.is_ready(file) }
  }

  // It gets there by undoing unfinished work, and never by committing it.
  claim never uses Database.record except [Database.undo]

  refuse_link_out(folder)
  if not has_log(folder) { fail Refusal.no_database }
  lock = turns.wait_for_turn(log_folder(folder))
  saved = checkpoint.load(checkpoint_path(folder))
  writer = log.open(log_folder(folder), saved.known.database, saved.position, tuning.segment_size)

  var known = copy saved.known
  if writer.end > saved.position {
    writer.segments.read(saved.position, writer.end - 1, (position, encoded) => {
      known.apply(position, ledger.decode(position, encoded))
      true
    })
  }

  next_transaction = known.next_transaction
  var db = Database {
    folder,
    known,
    writer,
    tuning,
    checkpointed: saved.position,
    held_from: saved.held_from,
    next_transaction,
    lock,
  }

  db.slots = List.filled_by(db.known.files.size, _ => Slot.away(:missing))
  db.recover(List.filled_by(db.slots.size, file => file), saved)
  db
}

// Closes the database even if the request is refused, to keep the work of recovery.
pub fn with_open<T: Owned, E>(
  folder: Path,
  tuning: Tuning,
  work: fn(edit Database) -> T fails E | Refusal | io.Error,
) -> T {
  var db = open(folder, tuning)
  result = work(edit db) catch Refusal(refusal) {
    db.close()
    fail refusal
  }

  db.close()
  result
}

// Opens a database again and again, and each time lets the commands that are waiting go first.
pub type Reopener { pub readonly folder: Path, pub readonly tuning: Tuning, queue: turns.Queue }

pub fn Database.reopener(self) -> Reopener {
  Reopener { folder: @folder, tuning: @tuning, queue: turns.Queue(log_folder(@folder)) }
}

pub fn Reopener.with_open<T: Owned, E>(
  edit self,
  work: fn(edit Database) -> T fails E | Refusal | io.Error,
) -> T {
  @queue.give_way()
  with_open(@folder, @tuning, work)
}

pub fn Database.identity(self, name: Str) -> Identity {
  Identity { database: @known.database, name }
}

fn Database.find_file(self, name: Str) -> Slot {
  slot = Slot.find(file_path(@folder, name), @identity(name))
  if slot is :away(:missing) and io.exists(damaged_path(@folder, name)) { return :away(:damaged) }

  slot
}

// Every file that's present is at the version that the ledger has for it.
spec fn Database.is_in_step(self) -> Bool {
  @slots.size == @known.files.size and every file in 0..@slots.size {
    if @slots[file] is :present(found) { found.version == @known.files[file].latest }
  }
}

// Looks for these files, redoes what they lack, and undoes what's unfinished in them.
fn Database.recover(edit self, files: [FileNumber], saved: Checkpoint) {
  claim if succeeds and (old self).is_in_step() { @is_in_step() }
  claim identical(@running, old @running)
  claim if succeeds {
    every file in files {
      every number: Size { @has_undone(file, number) }
    }
  }

  @catch_up(files, saved)
  for file in files { @undo_all(file) }
}

fn Database.catch_up(edit self, files: [FileNumber], saved: Checkpoint) {
  claim if succeeds and (old self).is_in_step() { @is_in_step() }

  var group = Map<FileNumber, Slot>(), starts = Map<FileNumber, Position>()
  for file in files {
    history = @known.files[file]
    slot = @find_file(history.name)
    at_checkpoint = saved.known.files.get(file)?.latest else Version.empty()
    starts[file] = if slot is :present(found) and found.version.position < at_checkpoint.position {
      redo.start_for(@writer.segments, history, found.version)
    } else {
      saved.position
    }

    group[file] = slot
  }

  redo.catch_up(edit group, @known, @writer.segments, starts, @tuning.flush_size)
  for file in group.keys() {
    invariant every at, slot in group {
      if slot is :present(found) { @known.files.get(at)?.latest == found.version }
    }

    @slots[file] = group.swap_remove(file) else panic("each file is in the group once")
  }
}

fn Database.undo_all(edit self, file: FileNumber) {
  claim if succeeds { @goes_on_from(old self) }
  claim if succeeds {
    every number: Size { @has_undone(file, number) }
  }

  numbers = @known.files[file].unfinished.keys()
  for at, number in numbers {
    invariant every done in numbers[..at] { @has_undone(file, done) }

    @undo(file, number)
  }
}

// A file that's present may not be on the disk yet, if it was copied in by hand, or by a restore
// that was killed just after its rename. One of its two headers may need mending too.
pub fn Database.make_durable(self, file: FileNumber) {
  path = file_path(@folder, @known.files[file].name)
  if @slots[file] is :present(found) {
    found.settle() catch page_file.Incomplete(_) | pages.Damaged(_) {
      fail io.error(path, :changed)
    }
  }

  io.sync_all([path, pages_folder(@folder), @folder])
}

// Reads the whole of a file. Any trouble is dealt with as it is for any other read.
pub fn Database.passes_check(edit self, file: FileNumber) -> Bool {
  claim if succeeds and result { PageFile.check returned _ }

  @attempt(file, (edit found) => found.check()) is not none
}

// Returns false if what's at this path, where a copy of the file belongs, may hold rows that the
// log lacks. Only its header counts, since most of a file that's cut short or damaged could be
// saved.
fn Database.may_discard(self, file: FileNumber, path: Path) -> Bool {
  // It's never another database's or table's file, or one that's ahead of the log.
  claim if succeeds and result {
    last page_file.label(path) returned found
      and if found is some(label) {
        label.identity.database == @known.database
          and label.identity.name == @known.files[file].name
          and (label.version == @known.files[file].latest
            or label.version.position < @known.files[file].latest.position)
      }
  }

  label = page_file.label(path) else return true
  label.identity == @identity(@known.files[file].name) and @log_may_include(file, label.version)
}

// Returns false if a copy at this version has changes that this log lacks, as another site's may.
// A version from before the log that's kept can't be checked, and passes unless it has once failed.
fn Database.log_may_include(self, file: FileNumber, seen: Version) -> Bool {
  history = @known.files[file]
  if seen.position >= history.latest.position { return seen == history.latest }
  if seen == history.backed_up or seen == Version.empty() { return true }
  if seen.position < @writer.segments.start() {
    label = page_file.Label { identity: @identity(history.name), version: seen }
    return not known_forks.has_copy(@folder, label)
  }

  record = @record_at(seen.position) catch log.Damaged(_) { return false }
  record is :changed(change) and change.file == file and change.digest == seen.digest
}

// Refuses if putting a copy in this file's place would destroy one that has to be kept.
pub fn Database.check_place(self, file: FileNumber) {
  claim if succeeds {
    Database.may_discard(_, file, file_path(@folder, @known.files[file].name)) returned true
      and Database.may_discard(
        _,
        file,
        damaged_path(@folder, @known.files[file].name),
      ) returned true
  }

  name = @known.files[file].name
  if not @may_discard(file, file_path(@folder, name)) { fail Refusal.in_the_way(name) }
  if not @may_discard(file, damaged_path(@folder, name)) {
    fail Refusal.in_the_way("{name}.damaged")
  }
}

// Moves a copy into the place of a file that's away, and recovers it.
pub fn Database.put_in_place(edit self, file: FileNumber, from: Path) {
  require @running.is_empty()

  // Any other file may hold rows that exist nowhere else.
  proved require @slots.get(file) is some(:away(:missing | :incomplete | :damaged))

  name = copy @known.files[file].name
  io.make_folders(pages_folder(@folder))
  io.rename(from, file_path(@folder, name))
  io.remove(damaged_path(@folder, name))

  @save_checkpoint()
  @recover([file], Checkpoint { position: @checkpointed, known: @known })
}

fn Database.record(edit self, record: Record) {
  // The ledger only learns what the log has been given, and at the same position.
  claim before Ledger.apply(_, position, applied) {
    applied == record
      and last log.Writer.add(_, encoded) returned at
      and at == position
      and encoded == bytes.encode(record)
  }

  claim if succeeds { Ledger.apply(_, _, record) returned _ }

  encoded = bytes.encode(record)
  if record.is_work() {
    @writer.start_work()
    @writer.reserve.cover(record, encoded.size, @extent())
  }

  position = @writer.add(encoded)
  @known.apply(position, record)
}

fn Database.extent(self) -> reserve.Extent {
  reserve.Extent { file_count: @slots.size, last_segment_size: @writer.last_segment_size() }
}

fn Database.record_at(self, position: Position) -> Record {
  ledger.decode(position, @writer.record_at(position))
}

// Does some work on a page file. If that fails, its table is blocked and the others go on.
fn Database.attempt<T: Owned>(
  edit self,
  file: FileNumber,
  work: fn(edit PageFile) -> T fails page_file.Incomplete | pages.Damaged | io.Error,
) -> T? {
  if @slots[file] is :away(_) { return none }
  result = @slots[file].attempt(work)
  if @slots[file] is :away(trouble) {
    name = @known.files[file].name
    Warn.line("{name} {trouble.explain()}")
    if trouble is :damaged and @may_discard(file, damaged_path(@folder, name)) {
      io.rename(file_path(@folder, name), damaged_path(@folder, name))
    }
  }

  result
}

fn Database.has_edits(self, file: FileNumber) -> Bool {
  @slots[file] is :present(found) and found.has_edits()
}

// Saves every edit to the page files, even of transactions that are still running.
pub fn Database.save_checkpoint(edit self) {
  // The log goes first, or a crash could leave a change in a file with no way to undo it.
  claim before PageFile.flush(_) { log.Writer.sync returned _ }
  claim @goes_on_from(old self)

  @writer.sync()
  for file in 0..@slots.size {
    invariant @goes_on_from(old self)

    _ = @attempt(file, (edit found) => found.flush())
  }

  saved = Checkpoint { position: @writer.end, known: @known, held_from: @held_from }
  path = checkpoint_path(@folder)
  @writer.reserve.draw_on(() => checkpoint.save(path, saved))
  @checkpointed = @writer.end
}

// Leaves nothing for the next run to redo.
pub fn Database.close(take self) {
  if @writer.end > @checkpointed
      or @slots.any(slot => slot is :present(file) and file.has_edits()) {
    @save_checkpoint()
  }

  // If this fails, the next write will be refused, and say why.
  @writer.reserve.fit_for_closing(@known.files, @extent()) catch io.Error(_) {}
}

// Stops as a crash would just after the log was synced, for a recovery drill.
pub fn Database.halt(take self) { @writer.sync() }

pub fn Database.create_table(edit self, name: TableName, file_count: FileCount) {
  if @known.tables.has(name) { fail Refusal.table_exists(name) }

  // An empty file may be left from an earlier try. Any other is from a log that went further.
  names = List.filled_by(file_count, index => ledger.file_name(name, index))
  for each in names {
    match Slot.find(file_path(@folder, each), @identity(each)) {
      :away(:missing) => {}
      :present(file) if file.version == Version.empty() => {}
      else => fail Refusal.in_the_way(each)
    }
  }

  io.make_folders(pages_folder(@folder))
  for each in names {
    @slots.push(:present(page_file.create(file_path(@folder, each), @identity(each))))
  }

  @record(:created(name, file_count))
  @writer.sync()
}

fn Database.blocked(self, name: Str) -> Refusal {
  wanted = @known.tables[name]
  var reasons = List<Text>()
  for file in wanted.first_file..wanted.end_file() {
    if @slots[file] is :away(trouble) {
      reasons.push("{@known.files[file].name} {trouble.explain()}")
    }
  }

  :blocked(name, reasons)
}

pub fn Database.is_open(self, wanted: Table) -> Bool {
  availability.is_open(wanted, @known, @slots, @running)
}

// The file is present, has caught up, and has nothing left to undo.
spec fn Database.is_ready(self, file: Int) -> Bool {
  @slots.get(file) is some(:present(found))
    and @known.files.get(file) is some(history)
    and found.version == history.latest
    and every number, _ in history.unfinished { @running.has(number) }
}

spec fn Database.has_open_table(self, name: Str) -> Bool {
  @known.tables.get(name) is some(named)
    and every file in named.first_file..named.first_file + named.file_count { @is_ready(file) }
}

// Every read and write of rows starts here.
fn Database.open_table(self, name: Str) -> Table {
  claim succeeds == @has_open_table(name)
  claim if succeeds { @known.tables.get(name) == result }

  wanted = @known.tables.get(name) else fail Refusal.no_such_table(name)
  if not @is_open(wanted) { fail @blocked(name) }
  wanted
}
