// Backing up, and discarding the log that backups have made unnecessary. A backup is a folder of
// page files, each whole at some version of its own, and of the log that brings them up to date.
part of database

// Copies these tables or files in order, or every file if there are no names. It passes on each
// file's name once the copy is checked and durable, and leaves out those that are away.
pub fn back_up<E>(
  folder: Path,
  to: Path,
  names: [Text],
  tuning: Tuning,
  done: fn(Str) fails E | Refusal | io.Error,
) {
  // It only succeeds if no file was left out.
  claim if succeeds {
    last Database.back_up(_, to, names) returned left_out and left_out.is_empty()
  }

  loop {
    var turn = site.wait_if_owner(folder, to)
    left_out = with_open(folder, tuning, (edit db) => {
      db.back_up(to, names, edit turn, done) catch Refusal(refusal) {
        if refusal is :saved_log_differs | :in_the_way(_) { db.remember_refusal(to, refusal) }
        fail refusal
      }
    }) catch site.Busy(_) {
      continue  // The folder has only just become this site's, and another command is using it.
    }

    if not names.is_empty() { warn_of_stranded(to) }
    if not left_out.is_empty() { fail Refusal.left_out(left_out) }
    return
  }
}

// A backup with names can succeed without the other files, so nothing else would say that the
// folder is no longer enough by itself. This may read much of the saved log, so it's done with the
// database closed, but still in the backup's turn with the folder.
fn warn_of_stranded(to: Path) {
  for name in stranded.find(to) {
    Warn.line("that folder can't restore {name}, so back it up there")
  }
}

spec fn may_write_log(folder: Path, backup: Path) -> Bool {
  site.own_backup(folder, backup) returned _ and Database.check_saved_log(_, backup) returned _
}

// Returns the names of the files that were left out.
fn Database.back_up<E>(
  edit self,
  to: Path,
  names: [Text],
  edit turn: site.Turn,
  done: fn(Str) fails E | Refusal | io.Error,
) -> List<Text> {
  // Log is only let go of for a file whose copy is in the backup.
  claim before Database.record(_, record) {
    record is :backed_up(file) and Database.back_up_file(_, file, _, to) returned true
  }

  // With names, no other file is copied, or has its rows read but to save what recovery changed.
  claim before Database.back_up_file(_, file, name, _) {
    (old @known).files.get(file)?.name == name
      and (names.is_empty() or any given in names { (old @known).stands_for(given, file) })
  }

  claim never uses pages.read except [Database.back_up_file, Database.save_checkpoint]
  claim never uses PageFile.copy_to except [Database.back_up_file]

  // A wrong name stops it before it makes the folder.
  claim before io.make_folders(_) { names.is_empty() or Ledger.files_named(_, names) returned _ }

  // Unless it says that it has left some out, it has copied every file that was asked for.
  claim if succeeds and result.is_empty() and not names.is_empty() {
    last Ledger.files_named(_, names) returned named
      and every file in named { Database.back_up_file(_, file, _, to) returned true }
  }

  // Nothing is copied into a folder, or counted as backed up, until it's known to be this site's.
  claim before Database.back_up_file(_, _, _, into) {
    site.own_backup(old @folder, into) returned _
  }

  claim if succeeds { site.own_backup(old @folder, to) returned _ }

  // Nor is its saved log touched until then, or until that has been compared with this one.
  claim before shipped.extend(into, _, _) { may_write_log(old @folder, into) }
  claim before shipped.save_all(into, _, _) { may_write_log(old @folder, into) }
  claim before shipped.save_onward(into, _, _) { may_write_log(old @folder, into) }
  claim before shipped.start_afresh(into, _) { may_write_log(old @folder, into) }
  claim before scope.fill_in(into, _) { may_write_log(old @folder, into) }
  claim before scope.note_every_file(into) { may_write_log(old @folder, into) }

  // The saved log is only dropped by a backup that has copied every file.
  claim before shipped.start_afresh(_, _) {
    every file in 0..(old @slots).size { Database.back_up_file(_, file, _, to) returned true }
  }

  // A backup that leaves nothing out has saved the log, and a trim is held to where that ends.
  claim if succeeds and result.is_empty() {
    (last shipped.start_afresh(to, live) returned _ and @held_from == live.end)
      or (not names.is_empty()
        and ((last shipped.save_all(to, whole, _) returned _ and @held_from == whole.end)
          or (last shipped.save_onward(to, rest, _) returned _ and @held_from == rest.end)))
  }

  wanted = if names.is_empty() { @every_file() } else { @known.files_named(names) }
  @take_folder(to, wanted, edit turn)
  (found, standing) = @check_saved_log(to)
  if wanted.size < @slots.size { @writer.reserve.leave_room_for_whole_backup(@extent()) }

  // The folder has to have this backup's own records, so they're logged before it has finished.
  // They mustn't let go of any log until then.
  @hold_log_from(retention.needed_by_all(@known.files, @held_from else @writer.end))

  // The log goes first, or a backup that broke off would leave copies that are ahead of it.
  earlier = if standing is :leads_on and found is some(saved) {
    some(shipped.extend(to, saved, @snapshot()))
  } else {
    found
  }

  scope.fill_in(to, earlier)
  copies = @copy_files(to, wanted, done)

  // A backup that broke off may well be thrown away, so none of it counts until now.
  for file in copies.made { @record(:backed_up(file)) }

  // The log before this point can then be discarded to the byte.
  @writer.start_segment()
  @save_log_for(copies, to, earlier, standing)
  @hold_log_from(@writer.end)
  copies.left_out
}

fn Database.every_file(self) -> List<FileNumber> { List.filled_by(@slots.size, file => file) }

// Refuses unless the folder is this site's, or can become so. The turn is held afterward.
fn Database.take_folder(edit self, to: Path, wanted: [FileNumber], edit turn: site.Turn) {
  if io.is_within(to, @folder) { fail Refusal.backup_inside }
  io.make_folders(to)
  @writer.sync()
  site.own_backup(@folder, to, () => @check_first_backup(to, wanted))
  turn.hold()
}

// No trim passes this position from now on, in this run or a later one.
fn Database.hold_log_from(edit self, position: Position) {
  @held_from = position
  @save_checkpoint()
}

// `left_out` has the names of the files that were wanted, but are away.
data Copies { made: Set<FileNumber> = Set(), left_out: List<Text> = [] }

fn Database.copy_files<E>(
  edit self,
  to: Path,
  wanted: [FileNumber],
  done: fn(Str) fails E | Refusal | io.Error,
) -> Copies {
  var made = Set<FileNumber>(), left_out = List<Text>()
  for at, file in wanted {
    invariant every each in made { Database.back_up_file(_, each, _, to) returned true }
    invariant if left_out.is_empty() {
      every each in wanted[..at] { made.has(each) }
    }

    name = copy @known.files[file].name
    if @back_up_file(file, name, to) {
      made.add(file)
      done(name)
    } else {
      left_out.push(name)
    }
  }

  Copies { made, left_out }
}

// The more that a backup has copied, the less log its folder needs.
fn Database.save_log_for(
  self,
  copies: Copies,
  to: Path,
  earlier: shipped.Index?,
  standing: Standing,
) {
  if @every_file().all(file => copies.made.has(file)) {
    scope.note_every_file(to)
    shipped.start_afresh(to, @snapshot())
  } else if copies.left_out.is_empty() and standing is :leads_on and earlier is some(continued) {
    shipped.save_onward(to, @snapshot(), continued)
  } else {
    shipped.save_all(to, @snapshot(), earlier)
  }
}

fn Database.snapshot(self) -> shipped.Snapshot {
  // Otherwise a power cut could leave the saved log ahead of the database's.
  require @writer.synced_end == @writer.end

  shipped.Snapshot {
    segments: @writer.segments,
    end: @writer.end,
    known: @known,
    held_from: @held_from,
    as_of: Clock.now(),
  }
}

// A backup that's bound to be refused mustn't take a folder from the site whose copies are there.
fn Database.check_first_backup(self, to: Path, wanted: [FileNumber]) {
  if not wanted.is_empty() and wanted.all(file => @slots[file] is :away(_)) {
    fail Refusal.left_out(wanted.map(file => copy @known.files[file].name))
  }

  for file in wanted {
    name = @known.files[file].name
    if @slots[file] is :present(_) and not @may_discard(file, copy_of(to, name)) {
      fail Refusal.in_the_way("the backup's {name}")
    }
  }

  _ = @check_saved_log(to)
}

// Returns false if the file is away.
fn Database.back_up_file(edit self, file: FileNumber, name: Str, to: Path) -> Bool {
  claim if succeeds and result { PageFile.copy_to returned _ and io.rename returned _ }
  claim before PageFile.copy_to(source, _) {
    any PageFile.settle(settled) returned _ { settled.version == source.version }
  }

  claim before io.rename(_, replaced, _) {
    last Database.may_discard(_, file, replaced) returned true
  }

  // It writes, replaces and removes no other file's copy.
  claim never uses files except [
    files.read,
    PageFile.settle,
    PageFile.copy_to,
    io.remove,
    io.rename,
  ]
  claim before PageFile.copy_to(_, path) { identical(path, draft_of(to, name)) }
  claim before io.remove(path, _) { identical(path, draft_of(to, name)) }
  claim before io.rename(from, replaced, _) {
    (identical(from, draft_of(to, name)) and identical(replaced, copy_of(to, name)))
      or identical(replaced, damaged_path(old @folder, (old @known).files[file].name))
  }

  // The file itself mustn't fall back to a version before its backup's.
  _ = @attempt(file, (edit found) => found.settle())
  :present(source) = @slots[file] else return false

  target = copy_of(to, name)
  if not @may_discard(file, target) { fail Refusal.in_the_way("the backup's {name}") }

  draft = draft_of(to, name)
  io.remove(draft)
  _ = source.copy_to(draft) catch e {
    io.remove(draft)
    if not @passes_check(file) { return false }

    // The source is sound, so the fault is where the backup goes.
    match e {
      pages.Damaged(_) => fail io.error(draft, :changed)
      io.Error(error) => fail error
    }
  }

  io.rename(draft, target)
  true
}

// Returns how many bytes of log were discarded.
pub fn Database.trim_log(edit self) -> Int {
  // The log's start doesn't advance while a file is away, and never passes what a file needs.
  claim if any slot in @slots { slot is :away(_) } {
    @writer.segments.start() <= old @writer.segments.start()
  }

  claim @writer.segments.start() == old @writer.segments.start() or every file in @known.files {
    (if file.first_since_backup is some(first) { @writer.segments.start() <= first })
      and every _, unfinished in file.unfinished { @writer.segments.start() <= unfinished.first }
  }

  // Nor does it pass the end of the log that the latest finished backup saved.
  claim if old @held_from is some(held) {
    @writer.segments.start() == old @writer.segments.start() or @writer.segments.start() <= held
  }

  claim before log.Writer.discard_before(_, position) {
    last checkpoint.save(_, saved) returned _ and position <= saved.position
  }

  // The checkpoint that was read may not be on the disk yet, and an older one needs older log.
  @save_checkpoint()

  // Nor may a file's version, if it has caught up from an older backup than its latest.
  for file in 0..@slots.size { _ = @attempt(file, (edit found) => found.settle()) }

  start = @writer.segments.start()
  limit = min(@checkpointed, @held_from else @checkpointed)
  @writer.discard_before(retention.keep_from(@known.files, @slots, limit))
  @writer.segments.start() - start
}
