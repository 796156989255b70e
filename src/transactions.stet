// Reading and changing rows, and ending a transaction.
part of database

pub fn Database.begin(edit self, name: Str) -> Transaction {
  number = @next_transaction
  @next_transaction += 1
  @running.add(number)
  Transaction { number, name }
}

// Returns true if no running transaction has read or changed anything, as each would hold a lock.
pub fn Database.is_idle(self) -> Bool { @locks.is_empty() }

// The table is open, and this is the file where it keeps the key.
spec fn Database.may_use(self, name: Str, file: FileNumber, key: Str) -> Bool {
  @has_open_table(name) and @known.tables.get(name) is some(named) and file == named.file_for(key)
}

fn Database.read_row(edit self, name: Str, file: FileNumber, key: Str) -> Text? {
  proved require @may_use(name, file, key)
  claim before PageFile.get(found, _) { identical((old @slots).get(file), some(:present(found))) }
  claim if succeeds { last PageFile.get(_, key) returned value and value == result }

  @attempt(file, (edit found) => found.get(key)) else fail @blocked(name)
}

spec fn is_locked(transaction: Transaction, access: locks.Access) -> Bool {
  Locks.acquire(_, transaction, access) returned _
}

pub fn Database.get(edit self, transaction: Transaction, name: Str, key: Str) -> Text? {
  require @running.has(transaction.number)

  // The answer is what was read for this key in this table, which is open.
  claim if succeeds {
    last Database.read_row(_, name, _, key) returned value and value == result
  }

  claim before Database.read_row(_, _, _, _) { is_locked(transaction, :read_row(name, key)) }

  file = @open_table(name).file_for(key)
  @locks.acquire(transaction, :read_row(name, key))
  @read_row(name, file, key)
}

// Passes on a table's rows in order of their keys, by merging those of its files.
pub fn Database.scan<E>(
  edit self,
  transaction: Transaction,
  name: Str,
  visit: fn(Row) fails E | Refusal | io.Error,
) {
  require @running.has(transaction.number)
  claim before PageFile.cursor(_) {
    (old self).has_open_table(name) and is_locked(transaction, :scan(name))
  }

  claim before Database.cursor(_, _, file) {
    (old @known).tables.get(name) is some(named)
      and named.first_file <= file < named.first_file + named.file_count
  }

  wanted = @open_table(name)
  @locks.acquire(transaction, :scan(name))
  files = List.filled_by(wanted.file_count, index => wanted.first_file + index)
  if files.any(file => @has_edits(file)) { @save_checkpoint() }

  var heads = Heap<Head>()
  for file in files {
    cursor = @cursor(name, file)
    @push_next(edit heads, name, file, cursor)
  }

  while heads.pop(comes_before) is some(head) {
    visit(head.row)
    @push_next(edit heads, name, head.file, take head.cursor)
  }
}

fn Database.cursor(edit self, name: Str, file: FileNumber) -> tree.Cursor {
  claim before PageFile.cursor(found) { identical((old @slots).get(file), some(:present(found))) }

  @attempt(file, (edit found) => found.cursor()) else fail @blocked(name)
}

// A file's next row in a scan.
data Head { row: Row, file: FileNumber, cursor: tree.Cursor }

fn comes_before(a: Head, b: Head) -> Bool { a.row.key < b.row.key }

fn Database.push_next(
  edit self,
  edit heads: Heap<Head>,
  name: Str,
  file: FileNumber,
  take cursor: tree.Cursor,
) {
  next = @attempt(file, (edit _) => cursor.next_row()) else fail @blocked(name)
  if next is some(row) { heads.push(Head { row, file, cursor }, comes_before) }
}

// A value of none deletes the row.
pub fn Database.set(edit self, transaction: Transaction, name: Str, key: Str, value: Text?) {
  require @running.has(transaction.number)
  claim before Database.change_row(_, file, changed, _, _, _, _) {
    changed == key
      and (old self).may_use(name, file, key)
      and is_locked(transaction, :write_row(name, key))
  }

  // The change is logged with all that it takes to undo it.
  claim if succeeds { Database.record returned _ }
  claim before Database.record(_, record) {
    record is :changed(change)
      and change.key == key
      and change.value == value
      and change.transaction == transaction
      and (old @known).files.get(change.file) is some(history)
      and last Database.read_row(_, _, file, key) returned earlier
      and file == change.file
      and change.is_work_on(history, earlier)
  }

  file = @open_table(name).file_for(key)
  @locks.acquire(transaction, :write_row(name, key))
  before = @read_row(name, file, key)
  previous = @known.files[file].unfinished.get(transaction.number)?.latest
  @change_row(file, key, value, transaction, :work(before), previous)
}

fn Database.change_row(
  edit self,
  file: FileNumber,
  key: Str,
  value: Text?,
  transaction: Transaction,
  purpose: Purpose,
  previous: Position?,
) {
  claim if succeeds and not (old self).has_undone(file, transaction.number) {
    @goes_on_from(old self)
  }

  // The file and the log get the same change, so redoing it gives the same row and version.
  claim if succeeds { Database.record returned _ }
  claim before Database.record(db, record) {
    (old @slots).get(file) is some(:present(was))
      and db.slots.get(file) is some(:present(now))
      and page_file.has_applied(was, db.writer.end, key, value, now)
      and record == :changed(Change {
        file,
        key,
        value,
        digest: now.version.digest,
        transaction,
        purpose,
        previous,
      })
  }

  edit slot = @slots[file]
  if edit slot is :present(found) {
    found.apply(@writer.end, key, value)
    digest = found.version.digest
    @record(:changed(Change { file, key, value, digest, transaction, purpose, previous }))
  } else {
    panic("only a file that's present is changed")
  }

  if @writer.end - @checkpointed >= @tuning.flush_size { @save_checkpoint() }
}

// The transaction is on the disk when this returns. That only takes the log, so it works even if a
// file has failed since it was changed.
pub fn Database.commit(edit self, transaction: Transaction) {
  require @running.has(transaction.number)
  claim if succeeds { @writer.synced_end == @writer.end }

  // Nothing of it is left to undo in any file, and no other transaction is committed with it.
  claim if succeeds {
    every file in @known.files { not file.unfinished.has(transaction.number) }
  }

  claim before Database.record(_, record) { record == :committed(transaction.number) }

  if @known.files.any(file => file.unfinished.has(transaction.number)) {
    @record(:committed(transaction.number))
  }

  @writer.sync()
  @finish(transaction)
  @writer.reserve.fit_after_commit(@known.files, @extent()) catch io.Error(_) {}
}

// Undoes the transaction in the files that are present. In the others, it's remembered.
pub fn Database.roll_back(edit self, transaction: Transaction) {
  require @running.has(transaction.number)
  claim if succeeds {
    every file in 0..@slots.size { @has_undone(file, transaction.number) }
  }

  claim never uses Database.record except [Database.undo]

  @finish(transaction)
  for file in 0..@slots.size { @undo(file, transaction.number) }
}

fn Database.finish(edit self, transaction: Transaction) {
  _ = @running.swap_remove(transaction.number)
  @locks.release(transaction)
  @writer.reserve.release(transaction.number)
}

// Nothing of the transaction is left in this file, unless the file is away.
spec fn Database.has_undone(self, file: Int, number: Size) -> Bool {
  if @slots.get(file) is some(:present(_)) and @known.files.get(file) is some(history) {
    not history.unfinished.has(number)
  }
}

// What was caught up or undone in `was` still is.
spec fn Database.goes_on_from(self, was: Database) -> Bool {
  @slots.size == was.slots.size
    and (if was.is_in_step() { @is_in_step() })
    and every file: FileNumber {
      every number: Size {
        if was.has_undone(file, number) { @has_undone(file, number) }
      }
    }
}

// Undoes a transaction's changes to one file, latest first, for as long as the file is present.
// Each step is logged, so a run that's killed here leaves the next only the steps that remain.
fn Database.undo(edit self, file: FileNumber, number: Size) {
  claim if succeeds { @has_undone(file, number) and @goes_on_from(old self) }

  // Each step undoes the transaction's latest change that's left in this file.
  claim before Database.record(db, record) {
    record is :changed(change)
      and change.file == file
      and db.known.files.get(file) is some(history)
      and last Database.record_at(_, position) returned :changed(done)
      and history.unfinished.get(number)?.latest == position
      and done.transaction.number == number
      and change.undoes(done)
  }

  while @slots[file] is :present(_) {
    position = @known.files[file].unfinished.get(number)?.latest else return
    record = availability.reading_log(() => @record_at(position)) catch trouble {
      @slots[file] = :away(trouble)
      return
    }

    :changed(change) = record else panic("a chain has only changes")
    :work(before) = change.purpose else panic("an undo is never in a chain")
    if change.file != file or change.transaction.number != number {
      panic("a chain stays in one file and one transaction")
    }

    @change_row(file, change.key, before, change.transaction, :undo, change.previous)
  }
}
