import io
import system { FakeDisk }

with Fs, Disk, FileInfo, FileControl = FakeDisk.new()

// With a flush_size of 1, every change reaches its page file before it's committed.
fn with_tables(flush_size: Size = 1000) -> Database {
  create("db")
  var db = open("db", Tuning { flush_size })
  db.create_table("stock", 1)
  db.create_table("archive", 1)
  db.set_both("committed", commits: true)
  db
}

fn Database.set_both(edit self, value: Str, commits: Bool) {
  transaction = @begin("order")
  for name in ["stock", "archive", "stock"] { @set(transaction, name, "gauze", value) }
  if commits { @commit(transaction) }
}

fn Database.gauze(edit self, name: Str) -> Text? {
  transaction = @begin("look")
  value = @get(transaction, name, "gauze")
  @commit(transaction)
  value
}

fn crash(take db: Database) -> Database {
  _ = take db
  Disk.restart(each(0..3))
  open("db")
}

test "a crash keeps what was committed, and undoes the rest" {
  var db = with_tables(flush_size: each(1, 1000))
  db.set_both("unfinished", commits: false)
  db = crash(db)
  expect db.gauze("stock") == "committed" and db.gauze("archive") == "committed"
}

test "a rollback puts back changed, deleted and new rows" {
  var db = with_tables(flush_size: each(1, 1000))
  transaction = db.begin("order")
  db.set(transaction, "stock", "gauze", "changed")
  db.set(transaction, "archive", "gauze", none)
  db.set(transaction, "stock", "tape", "new")
  expect db.get(transaction, "archive", "gauze") is none
  db.roll_back(transaction)

  expect db.gauze("stock") == "committed" and db.gauze("archive") == "committed"
  look = db.begin("look")
  expect db.get(look, "stock", "tape") is none
}

test "a missing file's undo waits for it, and leaves later work alone" {
  var db = with_tables(flush_size: 1)
  db.set_both("unfinished", commits: false)
  io.rename("db/pages/archive.0", "elsewhere")
  db = crash(db)
  expect db.gauze("stock") == "committed"
  expect db.gauze("archive") fails Refusal.blocked("archive", ["archive.0 is missing"])

  transaction = db.begin("order")
  db.set(transaction, "stock", "gauze", "later")
  db.commit(transaction)
  db.close()

  io.rename("elsewhere", "db/pages/archive.0")
  db = open("db")
  expect db.gauze("stock") == "later" and db.gauze("archive") == "committed"
}

test "a commit straight after a crash doesn't keep a missing file's unfinished work" {
  var db = with_tables()
  db.save_checkpoint()
  db.set_both("unfinished", commits: false)
  db.halt()
  io.rename("db/pages/archive.0", "elsewhere")

  db = open("db")
  transaction = db.begin("order")
  db.set(transaction, "stock", "gauze", "later")
  db.commit(transaction)
  db.close()

  io.rename("elsewhere", "db/pages/archive.0")
  db = open("db")
  expect db.gauze("archive") == "committed"
}

test "a table isn't created over a file with rows" {
  var db = with_tables(flush_size: 1)
  io.copy_file("db/pages/stock.0", "db/pages/ward.1")
  expect db.create_table("ward", 2) fails Refusal.in_the_way("ward.1")

  var ahead = page_file.create("db/pages/beds.0", db.identity("beds.0"))
  ahead.apply(9000, "gauze", "from a log that went further")
  ahead.flush()
  expect db.create_table("beds", 1) fails Refusal.in_the_way("beds.0")
  expect db.create_table("stock", 1) fails Refusal.table_exists("stock")
}

test "a scan merges a table's files in order, with the transaction's own changes" {
  var db = with_tables()
  db.create_table("ward", 3)
  transaction = db.begin("order")
  keys = List.filled_by(500, number => "key {number}")
  for key in keys { db.set(transaction, "ward", key, "value of {key}") }

  var rows = List<Row>()
  db.scan(transaction, "ward", row => rows.push(row))
  expect rows == keys.sorted().map(key => Row { key, value: "value of {key}" })
}

test "nobody sees or overwrites a change until it's committed" {
  var db = with_tables()
  (ann, bo) = (db.begin("ann"), db.begin("bo"))
  db.set(ann, "stock", "gauze", "ann's")
  expect db.get(bo, "stock", "gauze") fails Refusal.locked("ann")
  expect db.set(bo, "stock", "gauze", none) fails Refusal.locked("ann")
  expect db.scan(bo, "stock", _ => {}) fails Refusal.locked("ann")
  db.commit(ann)
  expect db.get(bo, "stock", "gauze") == "ann's"
}

fn back_up_to(to: Path) {
  back_up("db", to, [], Tuning {}, _ => {})
}

// Commits a value that's then only in the log.
fn commit_and_halt(value: Str) {
  var db = open("db")
  db.set_both(value, commits: true)
  db.halt()
}

// Lets the files catch up, but one change to the disk fails, which may leave a header half written.
fn catch_up_with_fault() {
  db = open("db")
  Fs.failing_changes = [each(0..10)]
  db.close() catch io.Error(_) {}
  Fs.failing_changes = []
}

test "a power cut doesn't put a file behind its backup" {
  with_tables().close()
  commit_and_halt("later")
  catch_up_with_fault()
  back_up_to("saved")
  Disk.restart(0)
  expect page_file.open("db/pages/stock.0").version == page_file.open("saved/stock.0").version
}

test "a power cut doesn't put a file behind the log that a trim kept" {
  with_tables().close()
  back_up_to("monday")
  commit_and_halt("later")
  back_up_to("tuesday")
  io.copy_file("monday/stock.0", "db/pages/stock.0")
  catch_up_with_fault()
  expect with_open("db", Tuning {}, (edit db) => db.trim_log()) > 0

  Disk.restart(0)
  var reopened = open("db")
  expect reopened.gauze("stock") == "later"
}

test "a new table survives a crash" {
  var db = with_tables()
  db.create_table("ward", 1)
  db = crash(db)
  expect db.gauze("ward") is none
}

test "a file that can't be written is blocked for that run, and its commit stands" {
  var db = with_tables()
  Fs.denied = ["db/pages/archive.0"]
  db.save_checkpoint()
  expect db.gauze("archive") fails Refusal.blocked("archive", _)
  expect db.gauze("stock") == "committed"

  Fs.denied = []
  db = crash(db)
  expect db.gauze("archive") == "committed"
}

test "a file that loses an unsynced header during a trim isn't set aside as damaged" {
  with_tables().close()
  commit_and_halt("later")
  catch_up_with_fault()
  var db = open("db")
  Disk.drop_cache()
  _ = db.trim_log()
  db.close()

  db = open("db")
  expect db.gauze("stock") == "later"
}

test "a trim keeps the log that the latest backup's folder lacks, even if it's only new tables" {
  tuning = Tuning { segment_size: 1 }
  with_tables().close()
  back_up_to("saved")
  with_open("db", tuning, (edit db) => {
    for name in ["ward", "beds"] { db.create_table(name, 1) }
    _ = db.trim_log()
  })

  ship("db", "saved", tuning)
  expect shipped.load("saved").known.tables.size == 4
}
