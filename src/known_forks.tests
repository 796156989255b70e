// Once a folder has been refused for changes that the log lacks, nothing but those changes coming
// back may make it acceptable.
import io
import server/scenarios { remove_file, run_command, write_file }
import ./commands { damage, expect_refusal, files_in, ok, on_the_machine, remove_files_in, rows_at }
import ./commands { rows_from, saved_log_differs, with_tables }
import ./segments { damage_the_log, older_segments, second_segment }

type Files = Map<Text, List<u8>>

// Where the folder has the rows that the log lacks.
type Fork = in_the_saved_log | in_the_copies | in_an_older_folder

fn put_back_the_log(mirror: Files, restore_options: Str = "") {
  for folder in ["db/log", "db/pages"] { remove_files_in(folder) }
  for name, contents in mirror { write_file("db/log/{name}", contents) }
  _ = ok("restore db supplies archive {restore_options}".trim())
}

// Each file's last change is then past the end of the saved log, so only the log shows the fork.
fn outgrow_the_folder() {
  _ = ok("run db", "put supplies c {"long".repeat(100)}\nput supplies d 4\nput archive 2020 other")
}

// The scene is given the stale log, and the one that has the rows.
fn with_fork(fork: Fork, scene: fn(Files, Files)) {
  with_tables(() => {
    _ = ok("backup db saved")
    stale = files_in("db/log")
    _ = ok("run db", "put supplies b 2\nput archive 2020 only here")
    _ = ok(if fork is :in_the_saved_log { "ship db saved" } else { "backup db saved" })
    if fork is :in_an_older_folder {
      remove_files_in("saved/shipped")
      remove_file("saved/owner.id")
    }

    whole = files_in("db/log")
    put_back_the_log(stale)
    outgrow_the_folder()
    scene(stale, whole)
  })
}

type Try = ship | backup | backup_of_supplies | backup_of_archive

fn expect_refused(tried: Try, folder: Str = "saved") {
  before = files_in(folder)
  outcome = run_command(match tried {
    :ship => "ship db {folder}"
    :backup => "backup db {folder}"
    :backup_of_supplies => "backup db {folder} supplies"
    :backup_of_archive => "backup db {folder} archive.1"
  })

  expect (outcome.exit_code, outcome.stdout) == (1, "") and files_in(folder) == before
  expect outcome.stderr.contains("may hold rows that exist nowhere else")
    or (tried is :ship and not before.has("shipped/index"))
}

fn back_up_and_trim(folder: Str) {
  _ = ok("backup db {folder}")
  expect ok("trim db").ends_with("and kept 0\n")
}

test "a folder that has been refused is still refused after a trim" with scenarios {
  with_tables(() => {
    // Row b is shipped, and then log/ is put back from a mirror that lacks it, and grows past it.
    _ = ok("backup db saved")
    mirror = files_in("db/log")
    _ = ok("run db", "put supplies b 2")
    _ = ok("ship db saved")
    put_back_the_log(mirror, "--from saved")
    _ = ok("run db", "put supplies c 3\nput supplies d 4")

    expect_refusal("backup db saved", saved_log_differs)
    back_up_and_trim("new")
    for command in ["ship", "backup"] { expect_refusal("{command} db saved", saved_log_differs) }
    expect rows_from("saved")[0] == "b = 2\ngauze = 40\n"
  })
}

type Step = work | trim | rename_the_folder | lose_the_index | fall_back_again | lose_old_log
type Steps = List<Step> where it.size <= 5

test "whatever happens next, a refused folder stays refused" (fork: Fork, first: Try, steps: Steps)
    with scenarios {
  // A ship to an older folder is turned away before it has looked.
  if fork is :in_an_older_folder and first is :ship { return }

  with_fork(fork, (stale, _) => {
    expect_refused(first)
    var folder = "saved"
    for at, step in steps + [Step.work, Step.trim] {
      match step {
        :work => _ = ok("run db", "put supplies d {at}\nput archive 2020 {at}")
        :trim => back_up_and_trim("new{at}")
        :rename_the_folder => {
          on_the_machine(() => io.rename("./{folder}", "./kept{at}"))
          folder = "kept{at}"
        }
        :lose_the_index => if files_in(folder).has("shipped/index") {
          remove_file("{folder}/shipped/index")
        }
        :fall_back_again => {
          put_back_the_log(stale)
          outgrow_the_folder()
        }
        :lose_old_log => {
          _ = ok("backup db new{at}")
          for path in older_segments("db/log") { remove_file(path) }
        }
      }

      expect_refused(:backup, folder)
    }

    for tried in Try.all { expect_refused(tried, folder) }
  })
}

test "a saved log that was refused isn't replaced once its index is damaged" with scenarios {
  with_fork(:in_the_saved_log, (_, _) => {
    expect_refused(:ship)
    damage("saved/shipped/index", "supplies")
    for tried in [Try.backup, Try.backup_of_supplies] { expect_refused(tried) }
  })
}

test "a refusal that was reported outlasts any fault" with scenarios {
  command = each("ship db saved", "backup db saved")
  with_fork(:in_the_saved_log, (_, _) => {
    outcome = simulate(() => run_command(command))
    if outcome.exit_code != 1 { expect_refused(:ship) }
    scenarios.power_loss()
    back_up_and_trim("new")
    expect_refused(:backup)
  })
}

test "it's accepted again once the log has its changes" with scenarios {
  fork = each(Fork.all)
  with_fork(fork, (_, whole) => {
    expect_refused(:backup)
    put_back_the_log(whole)
    for folder in ["saved", "new", "saved"] {
      outgrow_the_folder()
      back_up_and_trim(folder)
    }

    expect rows_from("saved") == rows_at("db")
  })
}

test "other folders still take turns, and so does a new one in its place" with scenarios {
  fork = each(Fork.all)
  with_fork(fork, (_, _) => {
    expect_refused(:backup)
    on_the_machine(() => io.rename("saved", "kept"))
    for folder in ["saved", "new", "saved", "new", "saved"] {
      outgrow_the_folder()
      back_up_and_trim(folder)
    }

    expect rows_from("saved") == rows_at("db")
    expect_refused(:backup, "kept")
  })
}

// A ship and a backup differ only in what they make of something that they can't read.
fn deny(path: Str) {
  scenarios.main_host().edit_disk((edit disk) => { disk.denied = [path] })
}

test "damage to the log that's new doesn't hide a refusal from either command" with scenarios {
  with_fork(:in_the_saved_log, (_, _) => {
    _ = ok("backup db new")
    expect_refused(:ship)
    damage_the_log("long")
    for tried in Try.all { expect_refused(tried) }
  })
}

test "a disk error in the log that's new doesn't hide it from a ship, and stops a backup"
    with scenarios {
  was_refused = each(false, true)
  with_fork(:in_the_saved_log, (_, _) => {
    _ = ok("backup db new")
    if was_refused { expect_refused(:ship) }
    deny(second_segment())
    expect run_command("ship db saved").exit_code == if was_refused { 1 } else { 3 }
    expect run_command("backup db saved").exit_code == 3
  })
}

test "a list that can't be read stops any ship, but not a backup that leads on" with scenarios {
  with_fork(:in_the_saved_log, (_, _) => {
    expect_refused(:ship)
    _ = ok("backup db new")
    deny("db/refused.list")
    expect_refusal("ship db new", "db/refused.list: access is denied", exit_code: 3, folder: "new")
    _ = ok("backup db new")
  })
}
