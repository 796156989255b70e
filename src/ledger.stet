// The log's records, and what they add up to: which tables exist, the version that each page file
// should be at, and the unfinished changes in each. None of this needs a page file to be present,
// which is how the work for a missing one is remembered.
import bytes { Bytes }
import crc
import ./log { Position }
import ./refusal { Refusal }
import ./version { Version }

// A table's name is part of its files' names, so it has to suit any file system.
pub type TableName = Text
  where is_table_name(it), "must be 1 to 64 lower-case letters, digits and underscores"

fn is_table_name(text: Str) -> Bool {
  1 <= text.size <= 64 and text.bytes.all(byte => byte is 'a'..='z' | '0'..='9' | '_')
}

pub type FileCount = Int where 1 <= it <= 1000

// Page files are numbered across all tables, in the order that they were created.
pub type FileNumber = Size

// The name is the user's, for reports. Only the number is unique.
pub data Transaction { number: Size, name: Text }

// An undo is logged like any other change, so it's redone after a crash, but it's never undone.
pub type Purpose = work(before: Text?) | undo

// `previous` chains a transaction's changes to one file: it's what to undo after this one.
// `digest` is that of the file's version after the change.
pub data Change {
  file: FileNumber,
  key: Text,
  value: Text?,
  digest: u64,
  transaction: Transaction,
  purpose: Purpose,
  previous: Position?,
}

// This puts back the row that `done` changed, and leads on to the change before that one.
pub spec fn Change.undoes(self, done: Change) -> Bool {
  @purpose is :undo
    and done.purpose == :work(@value)
    and @key == done.key
    and @transaction == done.transaction
    and @previous == done.previous
}

pub type Record =
  | created(name: TableName, file_count: FileCount)
  | changed(Change)
  | committed(transaction: Size)
  | backed_up(file: FileNumber)

// The rest finish or undo work that's already in the log, or let it be discarded.
pub fn Record.is_work(self) -> Bool {
  self is :created(_, _) or (self is :changed(change) and change.purpose is :work(_))
}

pub Record is Bytes { is_saved = true }
claim every record: Record { bytes.try_decode<Record>(bytes.encode(record)) == record }

// The changes of one transaction to one file that are neither committed nor undone.
pub data Unfinished { name: Text, count: Int, first: Position, latest: Position }

// `unfinished` is by the number of the transaction. A file that has never been backed up counts as
// having an empty backup, since the log alone can rebuild it.
pub data FileHistory {
  name: Text,
  latest: Version = Version.empty(),
  backed_up: Version = Version.empty(),
  first_since_backup: Position? = none,
  unfinished: Map<Size, Unfinished> = Map(),
}

// This is new work on a row that held `before`, chained to its transaction's last in the file.
pub spec fn Change.is_work_on(self, history: FileHistory, before: Text?) -> Bool {
  @purpose == :work(before) and @previous == history.unfinished.get(@transaction.number)?.latest
}

pub data Table { first_file: FileNumber, file_count: FileCount }

pub fn Table.end_file(self) -> FileNumber { @first_file + @file_count }

pub fn Table.has_file(self, file: FileNumber) -> Bool { @first_file <= file < @end_file() }

// Saved files depend on this choice, so it can never change.
pub fn Table.file_for(self, key: Str) -> FileNumber {
  claim @first_file <= result < @first_file + @file_count

  @first_file + Int(crc.crc32(0, key)) % @file_count
}

pub fn file_name(table_name: Str, index: Int) -> Text { "{table_name}.{index}" }

pub type Ledger {
  pub readonly database: u64,  // chosen at random, to tell this database's files from another's
  pub readonly tables: Map<Text, Table> = Map(),
  pub readonly files: List<FileHistory> = [],
  pub readonly next_transaction: Size = 1,
}

pub Ledger is Bytes { is_saved = true }

pub fn Ledger.new(database: u64) -> Ledger { Ledger { database } }

pub spec fn Ledger.stands_for(self, name: Str, file: Int) -> Bool {
  if @tables.get(name) is some(named) {
    named.first_file <= file < named.first_file + named.file_count
  } else {
    @files.get(file) is some(history) and history.name == name
  }
}

// These files have the whole of the table, or the one file, that has this name.
spec fn Ledger.is_among(self, name: Str, files: [FileNumber]) -> Bool {
  if @tables.has(name) {
    every file: FileNumber {
      if @stands_for(name, file) { files.has(file) }
    }
  } else {
    any file in files { @stands_for(name, file) }
  }
}

// Returns the files that these names stand for. A table's name stands for all of its files.
pub fn Ledger.files_named(self, names: [Text]) -> List<FileNumber> {
  claim succeeds == every name in names {
    @tables.has(name) or any file in @files { file.name == name }
  }

  // It has all that's named and nothing else, and has no file twice.
  claim if succeeds {
    every name in names { @is_among(name, result) }
  }

  claim if succeeds {
    every file in result {
      any name in names { @stands_for(name, file) }
    }
  }

  claim if succeeds {
    every at, file in result { not result[..at].has(file) }
  }

  var files = List<FileNumber>()
  for name in names {
    if @tables.get(name) is some(named) {
      for file in named.first_file..named.end_file() { files.push_unique(file) }
    } else {
      file = @files.find_where(each => each.name == name) else fail Refusal.no_such_file(name)
      files.push_unique(file)
    }
  }

  files
}

// `now` is what's remembered of a file once it has had this change, if `was` is from before.
pub spec fn has_taken_in(
  was: FileHistory,
  position: Position,
  change: Change,
  now: FileHistory,
) -> Bool {
  number = change.transaction.number
  count = was.unfinished.get(number)?.count else 0
  first = was.unfinished.get(number)?.first else position
  is_work = change.purpose is :work(_)
  next_to_undo = if is_work { some(position) } else { change.previous }

  now.latest == Version { position, digest: change.digest }
    and now.name == was.name
    and now.backed_up == was.backed_up
    and now.unfinished.get(number)?.latest == next_to_undo
    and (if now.unfinished.get(number) is some(left) {
      left.first == first and left.count == if is_work { count + 1 } else { count - 1 }
    })
    and keeps_others(was, number, now)
}

// The same, for a commit.
pub spec fn has_committed(was: FileHistory, number: Size, now: FileHistory) -> Bool {
  identical(now, FileHistory { ..was, unfinished: now.unfinished })
    and not now.unfinished.has(number)
    and keeps_others(was, number, now)
}

pub spec fn keeps_others(was: FileHistory, number: Size, now: FileHistory) -> Bool {
  every other: Size {
    other == number or now.unfinished.get(other) == was.unfinished.get(other)
  }
}

fn FileHistory.add(edit self, position: Position, change: Change) {
  @latest = Version { position, digest: change.digest }
  if @first_since_backup is none { @first_since_backup = position }

  number = change.transaction.number
  edit unfinished = @unfinished.get_or_insert(number, Unfinished {
    name: change.transaction.name,
    count: 0,
    first: position,
    latest: position,
  })

  match (change.purpose, change.previous) {
    (:work(_), _) => (unfinished.count, unfinished.latest) = (unfinished.count + 1, position)
    (:undo, some(next)) => (unfinished.count, unfinished.latest) = (unfinished.count - 1, next)
    (:undo, none) => _ = @unfinished.swap_remove(number)
  }
}

// Takes in the record that's at this position. A running database and recovery both come through
// here, so they can't disagree about what the log means.
pub fn Ledger.apply(edit self, position: Position, record: Record) {
  // A change holds the log for its file, and only a backup of that file lets go of it.
  claim if record is :changed(change) {
    change.file < @files.size
      and @files[change.file].first_since_backup
        == ((old @files).get(change.file)?.first_since_backup else position)
  }

  claim @files.size >= (old @files).size
  claim every at, file in old @files {
    if file.first_since_backup is some(first) and record != :backed_up(at) {
      @files[at].first_since_backup == first
    }
  }

  // Unfinished work is remembered until its transaction commits, or its last change in that very
  // file is undone.
  claim if record is :changed(change) and change.purpose is :work(_) {
    @files[change.file].unfinished.has(change.transaction.number)
  }

  claim every at, file in old @files {
    every number, _ in file.unfinished {
      @files[at].unfinished.has(number)
        or record == :committed(number)
        or (record is :changed(change)
          and change.file == at
          and change.transaction.number == number
          and change.purpose is :undo
          and change.previous is none)
    }
  }

  // Just what's remembered of each file, after each kind of record.
  claim every at, was in old @files {
    match record {
      :changed(change) if change.file == at => has_taken_in(was, position, change, @files[at])
      :committed(number) => has_committed(was, number, @files[at])
      :backed_up(file) if file == at => identical(@files[at], FileHistory {
        ..was,
        backed_up: was.latest,
        first_since_backup: none,
      })
      else => identical(@files[at], was)
    }
  }

  // A new table gets empty files that no other has, and nothing else adds or changes a table.
  claim if record is :created(name, file_count) {
    @tables.get(name) == Table { first_file: (old @files).size, file_count }
      and @files.size == (old @files).size + file_count
      and every other: Text {
        other == name or @tables.get(other) == (old @tables).get(other)
      }
  } else {
    identical(@tables, old @tables) and @files.size == (old @files).size
  }

  claim every at in (old @files).size..@files.size {
    @files[at].latest == Version.empty() and @files[at].unfinished.is_empty()
  }

  // A number that's in the log isn't offered again, or a new commit would keep a crashed run's
  // work.
  claim @next_transaction >= old @next_transaction
  claim if record is :changed(change) { @next_transaction > change.transaction.number }

  match record {
    :created(name, file_count) => {
      @tables[name] = Table { first_file: @files.size, file_count }
      for index in 0..file_count { @files.push(FileHistory { name: file_name(name, index) }) }
    }
    :changed(change) => {
      @files[change.file].add(position, change)
      @next_transaction = max(@next_transaction, change.transaction.number + 1)
    }
    :committed(number) => for edit file in @files { _ = file.unfinished.swap_remove(number) }
    :backed_up(file) => {
      edit history = @files[file]
      (history.backed_up, history.first_since_backup) = (history.latest, none)
    }
  }
}

// Decodes the record that's at this position in the log.
pub fn decode(position: Position, encoded: [u8]) -> Record {
  bytes.try_decode<Record>(encoded) else fail log.Damaged { position }
}
