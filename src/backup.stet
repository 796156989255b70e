// Backing up, and discarding the log that backups have made unnecessary. A backup is a folder of
// page files, each whole at some version of its own.
part of database

// Copies every file that's present, and passes on its name once the copy is checked and durable.
pub fn Database.back_up<E>(edit self, to: Path, done: fn(Str) fails E | Refusal | io.Error) {
  if io.is_within(to, @folder) { fail Refusal.backup_inside }
  io.make_folders(to)
  @save_checkpoint()

  var left_out = List<Text>()
  for file in 0..@slots.size {
    name = copy @known.files[file].name
    if @back_up_file(file, name, to) { done(name) } else { left_out.push(name) }
  }

  // A backup that broke off may well be thrown away, so none of it counts until now.
  for file in 0..@slots.size {
    if @slots[file] is :present(_) { @record(:backed_up(file)) }
  }

  // The log before this point can then be discarded to the byte.
  @writer.start_segment()
  if not left_out.is_empty() { fail Refusal.left_out(left_out) }
}

// Returns false if the file is away.
fn Database.back_up_file(edit self, file: FileNumber, name: Str, to: Path) -> Bool {
  claim before PageFile.copy_to(source, _) {
    any PageFile.settle(settled) returned _ { settled.version == source.version }
  }

  // A copy that's ahead of the log is never replaced, and nor is a whole file of another name or
  // database.
  claim before PageFile.copy_to(_, _) {
    last Slot.find returned found and match found {
      :present(earlier) => earlier.version == (old @known).files[file].latest
        or earlier.version.position < (old @known).files[file].latest.position
      :away(trouble) => trouble is :missing | :incomplete | :damaged
    }
  }

  // The file itself mustn't fall back to a version before its backup's.
  _ = @attempt(file, (edit found) => found.settle())
  :present(source) = @slots[file] else return false

  may_replace = match Slot.find("{to}/{name}", @identity(name)) {
    :present(earlier) => @may_have_been_at(file, earlier.version)
    :away(trouble) => trouble.may_replace()
  }

  if not may_replace { fail Refusal.in_the_way("the backup's {name}") }

  draft: Path = "{to}/{name}.partial"
  io.remove(draft)
  _ = source.copy_to(draft) catch e {
    io.remove(draft)
    if @attempt(file, (edit found) => found.check()) is none { return false }

    // The source is sound, so the fault is where the backup goes.
    match e {
      pages.Damaged(_) => fail io.error(draft, :changed)
      io.Error(error) => fail error
    }
  }

  io.rename(draft, "{to}/{name}")
  true
}

// Returns false if a copy at this version has changes that this log lacks, as another site's may.
// A version from before the log that's kept can't be checked, and passes.
fn Database.may_have_been_at(self, file: FileNumber, seen: Version) -> Bool {
  history = @known.files[file]
  if seen.position >= history.latest.position { return seen == history.latest }
  if seen == history.backed_up or seen == Version.empty() { return true }
  if seen.position < @writer.segments.start() { return true }

  record = @record_at(seen.position) catch log.Damaged(_) { return false }
  record is :changed(change) and change.file == file and change.digest == seen.digest
}

// Returns how many bytes of log were discarded.
pub fn Database.trim_log(edit self) -> Int {
  // The log's start doesn't advance while a file is away, and never passes what a file needs.
  claim if any slot in @slots { slot is :away(_) } {
    @writer.segments.start() <= old @writer.segments.start()
  }

  claim @writer.segments.start() == old @writer.segments.start() or every file in @known.files {
    (if file.first_since_backup is some(first) { @writer.segments.start() <= first })
      and every _, unfinished in file.unfinished { @writer.segments.start() <= unfinished.first }
  }

  claim before log.Writer.discard_before(_, position) {
    last checkpoint.save(_, saved) returned _ and position <= saved.position
  }

  // The checkpoint that was read may not be on the disk yet, and an older one needs older log.
  @save_checkpoint()

  // Nor may a file's version, if it has caught up from an older backup than its latest.
  for file in 0..@slots.size { _ = @attempt(file, (edit found) => found.settle()) }

  start = @writer.segments.start()
  @writer.discard_before(retention.keep_from(@known.files, @slots, @checkpointed))
  @writer.segments.start() - start
}
