// A backup with names says which other files its folder can't restore.
import io
import random
import server/scenarios { CommandResult, remove_file, run_command, write_file }
import ./commands {
  files_in, ok, on_the_machine, take_file, with_changes_since_backup, with_tables,
}
import ./main
import ./segments { damage_the_log, older_segments }

fn warnings(names: [Str]) -> Text {
  names.map(name => "that folder can't restore {name}, so back it up there\n").join("")
}

fn expect_named(names: [Str], folder: Str = "saved") {
  expect run_command("backup db {folder} supplies")
    == CommandResult { stdout: "backed up supplies.0\n", stderr: warnings(names) }
}

test "it names a table that's newer than the folder's backup of every file" with scenarios {
  scenarios.run(main.main, autostart: false, () => {
    for command in ["init db", "create db supplies", "backup db saved", "create db wards"] {
      _ = ok(command)
    }

    expect ok("run db", "put wards bed4 free\n") == "committed\n"
    expect ok("backup db offsite") == "backed up supplies.0\nbacked up wards.0\n"
    expect ok("trim db").ends_with("and kept 0\n")
    for _ in 0..2 { expect_named(["wards.0"]) }
    _ = ok("backup db saved wards")
    expect_named([])
  })
}

const change_to_archive_1 = "put archive 2020 newer scans"

test "it names a copy whose log the database has lost" with scenarios {
  with_changes_since_backup(change_to_archive_1, () => {
    for folder in ["saved", "other"] { expect_named([], folder) }
    for path in older_segments("db/log") { remove_file(path) }
    for _ in 0..2 { expect_named(["archive.1"]) }
  })
}

test "it names a copy whose log is damaged after the last ship" with scenarios {
  with_changes_since_backup(change_to_archive_1, () => {
    _ = ok("ship db saved")
    _ = ok("run db", "put archive 2020 unshipped")
    damage_the_log("unshipped")
    for _ in 0..2 {
      outcome = run_command("backup db saved supplies")
      expect outcome.exit_code == 0 and outcome.stderr.ends_with(warnings(["archive.1"]))
    }
  })
}

// `once_whole` has the folders that have taken a backup of every file.
type History {
  rng: random.Rng,
  files: List<Text> = ["supplies.0", "archive.0", "archive.1"],
  once_whole: Set<Text> = Set(),
}

fn History.choose(edit self, choices: [Text]) -> Text? { @rng.choice(choices) }

// Tries a new site, to see which of the files that the folder should have it can't restore.
fn History.lost_from(self, folder: Str) -> List<Text> {
  on_the_machine(() => io.remove_tree("site"))
  expect run_command("init site --from {folder}").exit_code == 0
  copies = files_in(folder)
  @files
    .filter(name => copies.has(name) or @once_whole.has(folder))
    .filter(name => run_command("restore site {name} --from {folder}").exit_code != 0)
}

fn History.back_up(edit self, folder: Str, names: Str) {
  outcome = run_command("backup db {folder} {names}".trim())
  if outcome.exit_code == 1 {
    expect outcome.stderr.contains("may hold rows")  // Damage has hidden whether it does.
    return
  }

  expect outcome.exit_code is 0 | 4
  if outcome.stdout.lines().size == @files.size { @once_whole.add(folder) }
  if names.is_empty() or not files_in(folder).has("shipped/index") { return }
  advice = outcome.stderr.lines().filter(line => line.contains("back it up"))
  expect @files.filter(name => advice.any(line => line.contains(name))) == @lost_from(folder)
}

fn History.do_harm(edit self, folder: Str) {
  path = @choose(match @rng.below(5) {
    0 | 1 => older_segments("db/log")
    2 => older_segments("{folder}/shipped")
    3 => files_in(folder)
      .keys()
      .filter(name => @files.has(name) or name == "shipped/index")
      .map(name => "{folder}/{name}")
    else =>
      files_in("db/pages").keys().filter(name => name == "archive.1").map(name => "db/pages/{name}")
  }) else return

  var contents = take_file(path)
  if @rng.below(2) == 0 or contents.is_empty() or path.starts_with("db/pages") { return }
  if path.ends_with(".log") {
    at = @rng.below(contents.size)
    contents[at] ^= 1
  } else {
    contents.truncate(100)
  }

  write_file(path, contents)
}

test "after any history, it names just the files that a new site can't restore" (seed: u64)
    with scenarios {
  set_time_limit(120s)
  with_tables(() => {
    var history = History { rng: random.new(seed) }
    for at in 0..24 {
      folder = if history.rng.below(3) == 0 { "offsite" } else { "saved" }
      match history.rng.below(16) {
        0..=3 => {
          rows = ["supplies gauze", "archive 2019", "archive 2020", "wards bed4"]
          _ = run_command("run db", input: "put {rows[history.rng.below(4)]} {at}")
        }
        4 => if history.files.size == 3 {
          _ = ok("create db wards")
          history.files.push("wards.0")
        }
        5 | 6 => history.back_up(folder, "")
        7 | 8 => history.back_up(folder, "supplies")
        9 => history.back_up(folder, "archive.1 supplies")
        10 => _ = run_command("ship db {folder}")
        11 | 12 => _ = ok("trim db")
        13 => _ = run_command("restore db archive.1 --from {folder}")
        else => history.do_harm(folder)
      }
    }

    for folder in ["saved", "offsite"] { history.back_up(folder, "supplies") }
  })
}

test "a folder from before there were scopes is judged by what it has" with scenarios {
  (is_whole, knows_wards) = (each(false, true), each(false, true))
  with_changes_since_backup(change_to_archive_1, () => {
    folder = if is_whole { "saved" } else { "hourly" }
    expect_named([], folder)
    _ = ok("create db wards")
    _ = ok("run db", "put wards bed4 free")
    if knows_wards { _ = ok("ship db {folder}") }
    remove_file("{folder}/scope")

    _ = ok("run db", "put wards bed5 free")
    _ = ok("backup db offsite")
    _ = ok("trim db")
    for _ in 0..2 {
      expect_named(if is_whole { ["archive.1", "wards.0"] } else { [] }, folder)
    }
  })
}
