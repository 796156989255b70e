fn change(file: FileNumber, number: Size, purpose: Purpose, previous: Position?) -> Record {
  transaction = Transaction { number, name: "order" }
  :changed(Change { file, key: "gauze", value: "1", digest: 99, transaction, purpose, previous })
}

// Transaction 1 has two changes in file 0 and one in file 2. Transaction 2 has one in file 2.
fn busy_ledger() -> Ledger {
  var ledger = Ledger(7)
  ledger.apply(0, :created("stock", 2))
  ledger.apply(10, :created("archive", 1))
  ledger.apply(20, change(0, 1, :work(none), none))
  ledger.apply(30, change(2, 1, :work(none), none))
  ledger.apply(40, change(2, 2, :work(none), none))
  ledger.apply(50, change(0, 1, :work("1"), 20))
  ledger
}

test "tables get files of their own" {
  ledger = busy_ledger()
  expect ledger.files.map(file => copy file.name) == ["stock.0", "stock.1", "archive.0"]
  expect ledger.tables["archive"].file_for("gauze") == 2
  expect ledger.tables["stock"].file_for("123456789") == 0xcbf43926 % 2
  expect ledger.next_transaction == 3
}

test "names stand for files in the order given, and for each file once" {
  ledger = busy_ledger()
  expect ledger.files_named(["archive", "stock"]) == [2, 0, 1]
  expect ledger.files_named(["stock.1", "archive.0", "stock", "archive"]) == [1, 2, 0]

  wrong = each("ward", "", "stock.", "stock.2", "stock.01", "Stock")
  expect ledger.files_named(["stock", wrong, "beds"]) fails Refusal.no_such_file(wrong)
}

test "a commit finishes its own changes in every file" {
  var ledger = busy_ledger()
  ledger.apply(60, :committed(1))
  expect ledger.files.map(file => file.unfinished.keys()) == [[], [], [2]]
}

test "undoing one file's changes leaves the others remembered" {
  var ledger = busy_ledger()
  ledger.apply(60, change(0, 1, :undo, 20))
  expect ledger.files[0].unfinished[1]
    == Unfinished { name: "order", count: 1, first: 20, latest: 20 }

  ledger.apply(70, change(0, 1, :undo, none))
  expect ledger.files.map(file => file.unfinished.keys()) == [[], [], [1, 2]]
  expect ledger.files.map(file => file.latest.position) == [70, 0, 40]
}

test "a backup of one file moves only that file's starting point" {
  var ledger = busy_ledger()
  ledger.apply(60, :backed_up(0))
  expect ledger.files.map(file => file.first_since_backup) == [none, none, 30]
  ledger.apply(70, change(0, 3, :work("1"), none))
  expect ledger.files[0].first_since_backup == 70 and ledger.files[0].backed_up.position == 50
}

expect ["stock", "ward_7"].all(is_table_name)
expect not ["", "Stock", "a.0", "../a", "a b"].any(is_table_name)
