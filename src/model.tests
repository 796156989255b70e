// Compares the engine with a model that has no files or log, over long random histories of work,
// lost files, restores, backups, trims and power cuts. The sizes are tiny, so that segments roll
// and uncommitted changes reach the page files all the time.
import io
import random
import system { FakeDisk }
import ./database { Database, Tuning }
import ./ledger { Transaction }
import ./refusal { Refusal }
import ./restore

with Fs, Disk, FileInfo, FileControl = FakeDisk.new()

const tuning = Tuning { segment_size: 400, flush_size: 700 }
const tables: List<Text> = ["supplies", "archive"]
const files: List<Text> = ["supplies.0", "archive.0", "archive.1", "archive.2"]

// Rows by table and key. A value of none is a deleted row.
type Rows = Map<(Text, Text), Text?>

type Model { committed: Rows = Map(), missing: Set<Text> = Set(), rng: random.Rng }

fn Model.is_open(self, name: Str) -> Bool { not @missing.any(file => file.starts_with(name)) }

fn Model.expect_same(self) {
  var db = database.open("db", tuning)
  look = db.begin("look")
  for name in tables {
    var rows = List<(Text, Text)>()
    if not @is_open(name) {
      expect db.scan(look, name, _ => {}) fails Refusal.blocked(_, _)
      continue
    }

    db.scan(look, name, row => rows.push((row.key, row.value)))
    var expected = List<(Text, Text)>()
    for (owner, key), stored in @committed {
      if owner == name and stored is some(value) { expected.push((key, value)) }
    }

    expect rows == expected.sorted()
  }

  db.close()
}

data Running { transaction: Transaction, changes: Rows = Map() }

// Two transactions take turns until the run is dropped, as by a kill. A file may go at any time.
fn Model.work(edit self) {
  var db = database.open("db", tuning)
  var running = List.filled_by(2, _ => Running { transaction: db.begin("work") })
  for step in 0..@rng.below(25) {
    turn = @rng.below(2)
    match @rng.below(20) {
      0..=2 => {
        db.commit(running[turn].transaction)
        for row, value in running[turn].changes { @committed[row] = value }
        running[turn] = Running { transaction: db.begin("work") }
      }
      3 => {
        db.roll_back(running[turn].transaction)
        running[turn] = Running { transaction: db.begin("work") }
      }
      4 if step > 10 => @lose_a_file()
      else => @change_a_row(edit db, edit running, turn)
    }
  }
}

fn Model.change_a_row(edit self, edit db: Database, edit running: List<Running>, turn: Int) {
  (name, key) = (tables[@rng.below(2)], "key {@rng.below(12)}")
  value: Text? = match @rng.below(8) {
    0 | 1 => none
    2 => "{@rng.below(1000)}".repeat(1500)
    else => "{@rng.below(1000)}"
  }

  is_locked = running[1 - turn].changes.has((name, key))
  db.set(running[turn].transaction, name, key, value) catch Refusal(refusal) {
    expect if refusal is :locked(_) { is_locked } else { not @is_open(name) }
    return
  }

  expect not is_locked
  running[turn].changes[(name, key)] = value
}

fn Model.lose_a_file(edit self) {
  name = files[@rng.below(files.size)]
  io.remove("db/pages/{name}")
  @missing.add(name)
}

// Runs something that mustn't change any row, and often cuts the power in the middle of it.
fn Model.with_power_cut<E>(edit self, work: fn() fails E) {
  if @rng.below(2) == 0 {
    work()
    return
  }

  Disk.power_loss_after = @rng.below(50)
  work() catch _ {}
  Disk.restart(@rng.below(1000))
}

// Restores some of the files, which may or may not be missing, in any order.
fn Model.restore_some(edit self) {
  var names = copy files
  @rng.shuffle(edit names)
  names.truncate(1 + @rng.below(names.size))
  @with_power_cut(() => restore.restore("db", names, "saved", tuning, (_, _) => {}))
  @missing.retain(name => not Fs.files.has("db/pages/{name}"))
}

fn back_up() {
  database.back_up("db", "saved", tuning, _ => {}) catch Refusal.left_out(_) {}
}

fn trim() {
  _ = database.with_open("db", tuning, (edit db) => db.trim_log())
}

test "any history leaves exactly the committed rows" (seed: u64) {
  set_time_limit(120s)
  database.create("db")
  io.make_folders("saved")
  database.with_open("db", tuning, (edit db) => {
    db.create_table("supplies", 1)
    db.create_table("archive", 3)
  })

  var model = Model { rng: random.new(seed) }
  for _ in 0..40 {
    match model.rng.below(13) {
      0..=3 => model.work()
      4 => model.lose_a_file()
      5..=8 => model.restore_some()
      9 => model.with_power_cut(back_up)
      10 => model.with_power_cut(trim)
      11 => model.with_power_cut(() => database.open("db", tuning).close())
      else => model.expect_same()
    }
  }

  // At the end every file is lost, and they come back in a random order.
  model.expect_same()
  for name in files { io.remove("db/pages/{name}") }
  model.missing = Set.of(files)
  while not model.missing.is_empty() {
    model.restore_some()
    model.expect_same()
  }
}
