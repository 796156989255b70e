// The log has a small disk of its own. However that fills, a backup and a trim have to free it.
import io
import random
import system { FakeDisk, OpenFile }
import ./database { Database, Tuning }
import ./restore

with Fs, Disk, FileInfo, FileControl = FakeDisk.new()

// A FakeDisk's mounts share their room, so this limits the writes to one of them.
type LogDisk { size: Size, device: Int }

const block_size = 4096

fn LogDisk.free_bytes(self) -> Size {
  var used = 0
  for path, contents in Fs.files {
    if path.starts_with("db/log/") { used += contents.size.round_up(block_size) }
  }

  max(@size / block_size * block_size - used, 0)
}

// Returns how large this file may get, if it's on the log's disk.
fn LogDisk.largest_size(self, file: OpenFile) -> Int? {
  :ok(found) = Disk.stat_file(file) else return none
  if found.device == @device { found.size.round_up(block_size) + @free_bytes() } else { none }
}

LogDisk is Disk {
  fn write_at(self, f: OpenFile, at: Int, data: [u8]) -> Disk.write_at {
    fits = (@largest_size(f) else at + data.size) - at
    if fits >= data.size { return Disk.write_at(f, at, data) }
    if fits > 0 { _ = Disk.write_at(f, at, data[..fits]) }
    :failed(:full)
  }

  forward open, open_like, open_to_change, open_above, save_target, draft, draft_in_turn, draft_like
  forward create_to_replace, publish, copy_range, read_at, read_at_yielding, sync, sync_yielding
  forward resize, reserve, truncate_and_reopen, size, stat_file, lock, is_locked, sync_parent
  forward unlink, keep_open, free_space, close, real_path
}

const tuning = Tuning { segment_size: 400_000, flush_size: 700_000 }

type Rows = Map<Text, Text>

// `committed` has more than one choice if a commit has failed, since that may have happened.
type Site { disk: LogDisk, rng: random.Rng, committed: List<Rows> = [Map()] }

fn commit_rows(edit db: Database, edit site: Site, row_count: Int) {
  var rows = copy site.committed[0]
  transaction = db.begin("load")
  for _ in 0..row_count {
    (key, value) =
      ("key {site.rng.below(12)}", "{site.rng.below(10)}".repeat(1 + site.rng.below(80_000)))
    db.set(transaction, "archive", key, value)
    rows[key] = value
  }

  if site.rng.below(5) == 0 { return db.roll_back(transaction) }
  site.committed.push(rows)
  db.commit(transaction)
  site.committed = [rows]
}

// Transactions of any size are run until the disk is full. Returns false if the power fails first.
fn Site.fill(edit self, cuts_power: Bool) -> Bool {
  most_rows = [1, 4, 200][@rng.below(3)]
  if cuts_power { Disk.power_loss_after = @rng.below(150) }
  var is_full = false
  disk = @disk
  with Disk = disk {
    database.with_open(
      "db",
      tuning,
      (edit db) => loop { commit_rows(edit db, edit self, 1 + @rng.below(most_rows)) },
    ) catch e {
      is_full = e is io.Error { reason: :full, .. }
    }
  }

  expect is_full or cuts_power
  if cuts_power or @rng.below(3) == 0 { Disk.restart(@rng.below(1000)) }
  is_full
}

// Another program takes all the room that's left.
fn Site.crowd(self) {
  io.save("db/log/job.out", List.filled(@disk.free_bytes(), u8(0)))
}

fn rows_of(site: Path) -> Rows {
  var rows = Map<Text, Text>()
  database.with_open(site, tuning, (edit db) => {
    look = db.begin("look")
    db.scan(look, "archive", row => { rows[row.key] = row.value })
  })

  rows
}

type Command = scan | ship | back_up | trim

fn Site.perform(edit self, command: Command) {
  disk = @disk
  with Disk = disk {
    match command {
      :scan => {
        rows = rows_of("db")
        expect @committed.has(rows)
        @committed = [rows]
      }
      :ship => database.ship("db", "saved", tuning)
      :back_up => database.back_up("db", "saved", [], tuning, _ => {})
      :trim => _ = database.with_open("db", tuning, (edit db) => db.trim_log())
    }
  }
}

// The power may fail in any command, and no trim may take what a lost file then needs.
fn Site.carry_on(edit self) {
  command = Command.all[@rng.below(4)]
  match @rng.below(4) {
    0 => {
      Disk.power_loss_after = @rng.below(40)
      @perform(command) catch _ {}
      Disk.restart(@rng.below(1000))
    }
    1 => {
      io.remove("db/pages/archive.{@rng.below(2)}")
      disk = @disk
      with Disk = disk {
        restore.restore("db", ["archive"], "saved", tuning, (_, _) => {})
      }
    }
    else => @perform(command)
  }
}

fn small_site(seed: u64) -> Site {
  database.create("db")
  Fs.mount("db/log")
  device = io.stat("db/log")?.device else panic("there's no log")
  var rng = random.new(seed)
  var site = Site { disk: LogDisk { size: 1_500_000 + rng.below(1_500_000), device }, rng }
  database.with_open("db", tuning, (edit db) => db.create_table("archive", 2))
  site.perform(:back_up)
  site
}

test "however the log's disk fills, the rows stay, and a backup and a trim free it" (seed: u64) {
  set_time_limit(120s)
  var site = small_site(seed)
  for _ in 0..2 {
    // A run that's cut off may have just given up the reserve, and can't keep others from its room.
    cuts_power = site.rng.below(3) == 0
    if site.fill(cuts_power) and site.rng.below(2) == 0 { site.crowd() }
    for _ in 0..site.rng.below(5) { site.carry_on() }
    for command in Command.all { site.perform(command) }
    io.remove("db/log/job.out")

    disk = site.disk
    with Disk = disk {
      database.with_open("db", tuning, (edit db) => commit_rows(edit db, edit site, 1))
    }
  }

  site.perform(:ship)
  _ = database.create_from("site", "saved")
  restore.restore("site", ["archive"], "saved", tuning, (_, _) => {})
  expect [rows_of("site")] == site.committed
}

test "backups with names leave room for the backup that frees the disk" {
  set_time_limit(120s)
  var site = small_site(0)
  _ = site.fill(cuts_power: false)
  site.crowd()

  // Each starts a segment, which takes a block.
  disk = site.disk
  with Disk = disk {
    for hour in 0..1000 {
      database.back_up(
        "db",
        "saved",
        ["archive.0"],
        tuning,
        _ => {},
      ) catch io.Error { reason: :full, .. } {
        expect hour > 90
        break
      }
    }
  }

  for command in Command.all { site.perform(command) }
}

test "a kill just after a segment's last, large change leaves room to save that again" {
  var site = small_site(0)
  site.disk.size = 8_000_000
  var db = database.open("db", Tuning { segment_size: 1_000_000 })
  transaction = db.begin("load")
  for key in ["a", "b"] { db.set(transaction, "archive", key, "x".repeat(990_000)) }
  db.halt()

  // The mark hadn't been moved yet, and the disk has no more room.
  io.remove("db/log/mark")
  site.crowd()
  for command in Command.all { site.perform(command) }
}
