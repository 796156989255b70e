// A backup with names says which other files its folder can't restore.
import server/scenarios { CommandResult, remove_file, run_command }
import ./commands { damage_the_log, files_in, ok, with_tables }
import ./main

fn warnings(names: [Str]) -> Text {
  names.map(name => "that folder can't restore {name}, so back it up there\n").join("")
}

fn expect_named(names: [Str], folder: Str = "saved") {
  expect run_command("backup db {folder} supplies")
    == CommandResult { stdout: "backed up supplies.0\n", stderr: warnings(names) }
}

test "it names a table that's newer than the folder's backup of every file" with scenarios {
  scenarios.run(main.main, autostart: false, () => {
    for command in ["init db", "create db supplies", "backup db saved", "create db wards"] {
      _ = ok(command)
    }

    expect ok("run db", "put wards bed4 free\n") == "committed\n"
    expect ok("backup db offsite") == "backed up supplies.0\nbacked up wards.0\n"
    expect ok("trim db").ends_with("and kept 0\n")
    for _ in 0..2 { expect_named(["wards.0"]) }
    _ = ok("backup db saved wards")
    expect_named([])
  })
}

fn with_backup(scene: fn()) {
  with_tables(() => {
    _ = ok("backup db saved")
    _ = ok("trim db")
    _ = ok("run db", "put archive 2020 newer scans")
    scene()
  })
}

test "it names a copy whose log the database has lost" with scenarios {
  with_backup(() => {
    for folder in ["saved", "other"] { expect_named([], folder) }
    segments = files_in("db/log").keys().filter(name => name.ends_with(".log")).sorted()
    for name in segments[..segments.size - 1] { remove_file("db/log/{name}") }
    for _ in 0..2 { expect_named(["archive.1"]) }
  })
}

test "it names a copy whose log is damaged after the last ship" with scenarios {
  with_backup(() => {
    _ = ok("ship db saved")
    _ = ok("run db", "put archive 2020 unshipped")
    damage_the_log("unshipped")
    for _ in 0..2 {
      outcome = run_command("backup db saved supplies")
      expect outcome.exit_code == 0 and outcome.stderr.ends_with(warnings(["archive.1"]))
    }
  })
}
