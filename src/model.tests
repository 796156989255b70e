// Compares the engine with a model that has no files or log, over long random histories of work,
// lost files, restores, backups, trims and power cuts. The sizes are tiny, so that segments roll
// and uncommitted changes reach the page files all the time.
import io
import random
import system { FakeDisk }
import tasks
import ./database { Database, Tuning }
import ./ledger { Transaction }
import ./refusal { Refusal }
import ./restore
import ./shipped

with Fs, Disk, FileInfo, FileControl = FakeDisk.new()

const tuning = Tuning { segment_size: 400, flush_size: 700 }
const tables: List<Text> = ["supplies", "archive"]
const files: List<Text> = ["supplies.0", "archive.0", "archive.1", "archive.2"]

// Rows by table and key. A value of none is a deleted row.
type Rows = Map<(Text, Text), Text?>

type Model { committed: Rows = Map(), missing: Set<Text> = Set(), rng: random.Rng }

fn Model.is_open(self, name: Str) -> Bool { not @missing.any(file => file.starts_with(name)) }

fn Model.expect_same(self, site: Path = "db") {
  var db = database.open(site, tuning)
  look = db.begin("look")
  for name in tables {
    var rows = List<(Text, Text)>()
    if not @is_open(name) {
      expect db.scan(look, name, _ => {}) fails Refusal.blocked(_, _)
      continue
    }

    db.scan(look, name, row => rows.push((row.key, row.value)))
    var expected = List<(Text, Text)>()
    for (owner, key), stored in @committed {
      if owner == name and stored is some(value) { expected.push((key, value)) }
    }

    expect rows == expected.sorted()
  }

  db.close()
}

data Running { transaction: Transaction, changes: Rows = Map() }

// Two transactions take turns until the run is dropped, as by a kill. A file may go at any time.
fn Model.work(edit self) {
  var db = database.open("db", tuning)
  var running = List.filled_by(2, _ => Running { transaction: db.begin("work") })
  for step in 0..@rng.below(25) {
    turn = @rng.below(2)
    match @rng.below(20) {
      0..=2 => {
        db.commit(running[turn].transaction)
        for row, value in running[turn].changes { @committed[row] = value }
        running[turn] = Running { transaction: db.begin("work") }
      }
      3 => {
        db.roll_back(running[turn].transaction)
        running[turn] = Running { transaction: db.begin("work") }
      }
      4 if step > 10 => @lose_a_file()
      else => @change_a_row(edit db, edit running, turn)
    }
  }
}

fn Model.change_a_row(edit self, edit db: Database, edit running: List<Running>, turn: Int) {
  (name, key) = (tables[@rng.below(2)], "key {@rng.below(12)}")
  value: Text? = match @rng.below(8) {
    0 | 1 => none
    2 => "{@rng.below(1000)}".repeat(1500)
    else => "{@rng.below(1000)}"
  }

  is_locked = running[1 - turn].changes.has((name, key))
  db.set(running[turn].transaction, name, key, value) catch Refusal(refusal) {
    expect if refusal is :locked(_) { is_locked } else { not @is_open(name) }
    return
  }

  expect not is_locked
  running[turn].changes[(name, key)] = value
}

fn Model.lose_a_file(edit self) {
  name = files[@rng.below(files.size)]
  io.remove("db/pages/{name}")
  @missing.add(name)
}

// Runs something that mustn't change any row, and often cuts the power in the middle of it.
fn Model.with_power_cut<E>(edit self, work: fn() fails E) {
  if @rng.below(2) == 0 {
    work()
    return
  }

  Disk.power_loss_after = @rng.below(50)
  work() catch _ {}
  Disk.restart(@rng.below(1000))
}

// Restores some of the files, which may or may not be missing, in any order.
fn Model.restore_some(edit self) {
  var names = copy files
  @rng.shuffle(edit names)
  names.truncate(1 + @rng.below(names.size))
  @with_power_cut(() => restore.restore("db", names, "saved", tuning, (_, _) => {}))
  @missing.retain(name => not Fs.files.has("db/pages/{name}"))
}

// Half of the backups have no names. The others have any, in any order, and maybe twice.
fn Model.choose_names(edit self) -> List<Text> {
  if @rng.below(2) == 0 { return [] }
  choices = tables + files
  List.filled_by(1 + @rng.below(3), _ => copy choices[@rng.below(choices.size)])
}

fn is_named(file: Str, names: [Text]) -> Bool {
  names.is_empty() or names.any(name => file == name or file.starts_with("{name}."))
}

fn other_copies(folder: Path, names: [Text]) -> List<List<u8>?> {
  files.filter(file => not is_named(file, names)).map(file => copy Fs.files.get("{folder}/{file}"))
}

fn Model.back_up(edit self) {
  names = @choose_names()
  before = other_copies("saved", names)
  @with_power_cut(() => {
    database.back_up("db", "saved", names, tuning, _ => {}) catch Refusal.left_out(_) {}
  })

  expect other_copies("saved", names) == before
}

fn trim() {
  _ = database.with_open("db", tuning, (edit db) => db.trim_log())
}

fn create_tables() {
  database.create("db")
  io.make_folders("saved")
  database.with_open("db", tuning, (edit db) => {
    db.create_table("supplies", 1)
    db.create_table("archive", 3)
  })
}

test "any history leaves exactly the committed rows" (seed: u64) {
  set_time_limit(120s)
  create_tables()

  var model = Model { rng: random.new(seed) }
  for _ in 0..40 {
    match model.rng.below(13) {
      0..=3 => model.work()
      4 => model.lose_a_file()
      5..=8 => model.restore_some()
      9 => model.back_up()
      10 => model.with_power_cut(trim)
      11 => model.with_power_cut(() => database.open("db", tuning).close())
      else => model.expect_same()
    }
  }

  // At the end every file is lost, and they come back in a random order.
  model.expect_same()
  for name in files { io.remove("db/pages/{name}") }
  model.missing = Set.of(files)
  while not model.missing.is_empty() {
    model.restore_some()
    model.expect_same()
  }
}

// What a backup folder should give. `moments` has the rows at each time that its log may be as of,
// which is several if a power cut has stopped a ship or a backup.
data Folder {
  path: Path,
  moments: List<(Moment, Rows)> = [],
  has_log: Bool = false,
  is_enough: Bool = false,  // it has to bring back every file
  can_go_on: Bool = false,  // a ship has to work
  is_latest: Bool = false,  // a trim can't change that
}

// Returns true if the work finished.
fn Model.write_to<E>(edit self, edit folder: Folder, work: fn() fails E) -> Bool {
  _ = tasks.sleep(1h)
  now = (Clock.now(), copy @committed)
  var has_finished = false
  @with_power_cut(() => {
    work()
    has_finished = true
  })

  if has_finished { folder.moments.clear() }
  folder.moments.push(now)
  has_finished
}

fn Model.back_up_to(edit self, edit folder: Folder, edit other: Folder) {
  (path, names) = (copy folder.path, @choose_names())
  before = other_copies(path, names)
  var lacks_files = not files.all(file => is_named(file, names))
  has_finished = @write_to(edit folder, () => {
    database.back_up("db", path, names, tuning, _ => {}) catch Refusal.left_out(_) {
      lacks_files = true
    }
  })

  expect other_copies(path, names) == before
  folder.is_enough = (has_finished and not lacks_files) or (folder.is_enough and folder.can_go_on)
  other.is_latest = false

  // A backup that has no files doesn't take a new folder.
  if has_finished and shipped.exists(path) {
    (folder.has_log, folder.can_go_on, folder.is_latest) = (true, true, true)
  }
}

fn Model.ship_to(edit self, edit folder: Folder) {
  path = copy folder.path
  _ = @write_to(edit folder, () => database.ship("db", path, tuning)) catch Refusal(refusal) {
    expect not folder.can_go_on and refusal is :saved_log_behind | :nothing_to_ship_to
    false
  }
}

// Restores each file that can be, and returns the rest.
fn restore_from(site: Path, backup: Path) -> Set<Text> {
  Set.of(files.filter(name => {
    restore.restore(site, [copy name], backup, tuning, (_, _) => {}) catch Refusal(_) {
      return true
    }

    false
  }))
}

fn Model.drill(self, folder: Folder) {
  if not folder.has_log { return }
  io.remove_tree("site")
  as_of = database.create_from("site", folder.path)
  (_, committed) = folder.moments.last_where(((time, _)) => time <= as_of)
    else panic("the saved log is older than the last that was reported")

  missing = restore_from("site", folder.path)
  expect missing.is_empty() or not folder.is_enough
  Model { committed, missing, rng: @rng }.expect_same("site")
}

test "after any history, a folder alone gives the rows of the time that it says" (seed: u64) {
  set_time_limit(120s)
  create_tables()
  io.make_folders("spare")
  Disk.garbles_torn_writes = true

  var model = Model { rng: random.new(seed) }
  var folder = Folder { path: "saved" }, other = Folder { path: "spare" }
  for _ in 0..40 {
    if model.rng.below(4) == 0 { swap(edit folder, edit other) }
    match model.rng.below(12) {
      0..=2 => model.work()
      3 | 4 => {
        _ = restore_from("db", folder.path)
        model.missing = restore_from("db", other.path)
        expect model.missing.is_empty()
      }
      5 | 6 => model.back_up_to(edit folder, edit other)
      7 | 8 => model.ship_to(edit folder)
      9 => {
        model.with_power_cut(trim)
        (folder.can_go_on, other.can_go_on) = (folder.is_latest, other.is_latest)
      }
      else => model.drill(folder)
    }
  }

  for each in [folder, other] { model.drill(each) }
}
