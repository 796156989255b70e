// A site that's made from a backup folder alone.
import file_details
import system
import server/scenarios {
  CommandResult, read_file_bytes, remove_file, run_command, start_command, wait, write_file,
}
import ./commands { damage, files_in, ok, refused, rows_at, rows_from, take_file, transfer }
import ./commands { with_tables }
import ./segments { oldest_segment_name }

const all_missing = """
  archive: blocked
    archive.0 is missing: restore it
    archive.1 is missing: restore it
  supplies: blocked
    supplies.0 is missing: restore it

  """

test "a site is made from the saved log before any page file has arrived" with scenarios {
  with_tables(() => {
    wait(1h)
    _ = ok("backup db saved")
    wait(1h)
    for name, contents in files_in("saved/shipped") {
      write_file("arriving/shipped/{name}", contents)
    }

    before = files_in("arriving")
    outcome = run_command("init site --from arriving")
    expect (outcome.exit_code, outcome.stdout) == (0, all_missing)
    expect outcome.stderr.starts_with("the log is as of 2027-03-01T10:00:0")
    expect files_in("arriving") == before

    expect run_command("restore site supplies --from arriving")
      == refused("can't restore supplies.0: the log alone isn't enough, and no copy was found")
    _ = ok("restore site supplies archive --from saved")
    expect rows_at("site") == rows_at("db")
    _ = ok("run site", "put supplies gauze 39\nhalt")
    expect ok("scan site supplies") == "gauze = 39\n"
  })
}

test "the folder may be read-only" with scenarios {
  with_tables(() => {
    _ = ok("backup db saved")
    for name in files_in("saved").keys() + ["shipped", ""] {
      commands.on_the_machine(() => file_details.chmod(system.any_path("saved/{name}"), 0x16d))
    }

    expect run_command("ship db saved").exit_code == 3
    expect rows_from("saved") == rows_at("db")
  })
}

test "a folder with no saved log is refused, and so is a database that's in use" with scenarios {
  with_tables(() => {
    for name, contents in files_in("db/pages") { write_file("older/{name}", contents) }
    for folder in ["older", "nowhere", "older/supplies.0"] {
      expect run_command("init site --from {folder}") == refused("that folder has no saved log")
    }

    _ = ok("backup db saved")
    write_file("site/pages/supplies.0", "any page file")
    before = files_in("db")
    for folder in ["db", "site"] {
      expect run_command("init {folder} --from saved")
        == refused("that folder already has a database, or files of one")
    }

    expect files_in("db") == before
  })
}

test "it's a new site, even in the folder of one that has lost everything else" with scenarios {
  with_tables(() => {
    _ = ok("backup db saved")
    rows = rows_at("db")
    for name, _ in files_in("db") {
      if name != "site.id" { remove_file("db/{name}") }
    }

    expect rows_from("saved", site: "db") == rows
    expect run_command("backup db saved")
      == refused("that backup folder is another site's, so use a new one")
  })
}

// Tuesday's backup lacks archive.1, which has a change to redo and one to undo. Its saved log has
// an index and three segments.
fn with_long_saved_log(scene: fn()) {
  with_tables(() => {
    _ = ok("backup db monday")
    _ = ok("trim db")
    _ = ok("run db", "put archive 2020 newer scans\n" + transfer + "checkpoint\nhalt")
    remove_file("db/pages/archive.1")
    for _ in 0..2 { expect run_command("backup db tuesday").exit_code == 4 }
    scene()
  })
}

fn expect_restores() {
  _ = ok("restore site supplies archive.0 --from tuesday")
  _ = ok("restore site archive.1 --from monday")
  expect rows_at("site") == ["gauze = 40\n", "2019 = old scans\n2020 = newer scans\n"]
}

test "a file that a backup lacks comes from its earlier one, and is undone" with scenarios {
  with_long_saved_log(() => {
    expect run_command("init site --from tuesday").stdout
      .contains("restore it\n    1 change to undo, from transaction 3 (transfer)\n")
    expect_restores()
  })
}

const no_database = "there's no database in that folder: it has no log/checkpoint"

type Harm = removed | emptied | cut_short

test "a saved log that has lost any part leaves no database, until that's back" with scenarios {
  (at, harm) = (each(0..4), each(Harm.all))
  with_long_saved_log(() => {
    name = files_in("tuesday/shipped").keys().sorted()[at]
    path = "tuesday/shipped/{name}"
    whole = take_file(path)
    if harm is not :removed {
      if whole.is_empty() { return }
      write_file(path, whole[..if harm is :emptied { 0 } else { whole.size - 1 }])
    }

    outcome = run_command("init site --from tuesday")
    expect (outcome.exit_code, outcome.stdout) == (3, "") and outcome.stderr.contains(name)
    expect files_in("site").keys() == ["log/lock"]

    write_file(path, whole)
    expect run_command("init site --from tuesday").exit_code == 0
    expect_restores()
  })
}

test "a damaged index stops it, and other damage blocks only the files that need it"
    with scenarios {
  with_long_saved_log(() => {
    damage("monday/shipped/index", "supplies")
    expect run_command("init site --from monday")
      == refused("the saved log's index is damaged or cut short", exit_code: 3)

    damage("tuesday/shipped/{oldest_segment_name("tuesday/shipped")}", "newer scans")
    expect run_command("init site --from tuesday").exit_code == 0
    _ = ok("restore site supplies archive.0 --from tuesday")
    expect run_command("restore site archive --from monday").stderr.contains("needs the log at")
    expect ok("scan site supplies") == "gauze = 40\n"
  })
}

test "whatever stops it, it has finished or either kind of init can be run" with scenarios {
  is_plain = each(false, true)
  with_long_saved_log(() => {
    write_file("site/site.id", read_file_bytes("db/site.id") else panic("there's no id"))
    outcome = simulate(() => run_command("init site --from tuesday"))
    scenarios.power_loss()

    status = run_command("status site")
    if status.exit_code != 0 {
      expect outcome.exit_code != 0 and status == refused(no_database)
      if is_plain {
        _ = ok("init site")
        expect ok("status site") == ""
        return
      }

      expect run_command("init site --from tuesday").exit_code == 0
    }

    expect read_file_bytes("site/site.id") is none
    expect_restores()
  })
}

// Until the site is used, a power cut may take a stopped init back to where it can be run again.
test "work at a site whose init was stopped survives a power cut" with scenarios {
  with_long_saved_log(() => {
    _ = simulate(except: [:power_loss], () => run_command("init site --from tuesday"))
    _ = run_command("init site --from tuesday")
    _ = ok("restore site supplies --from tuesday")
    _ = ok("run site", "put supplies gauze 39\nhalt")
    scenarios.power_loss()
    expect ok("scan site supplies") == "gauze = 39\n"
  })
}

test "it starts again if a backup drops the log that it's copying" with scenarios {
  with_long_saved_log(() => {
    _ = ok("restore db archive --from monday")
    first = oldest_segment_name("tuesday/shipped")
    scenarios.set_disk_fault(:stalled("tuesday/shipped/{first}"))
    making = start_command("init site --from tuesday")
    expect making.wait_for_exit(1s) is none
    _ = ok("backup db tuesday")
    scenarios.set_disk_fault(:ok)

    expect making.wait_for_exit(1s) == 0
    _ = ok("restore site supplies archive --from tuesday")
    expect rows_at("site") == rows_at("db")
  })
}

test "of two inits of one folder at once, only one makes it" with scenarios {
  other = each("init site", "init site --from monday")
  with_long_saved_log(() => scenarios.check_concurrent("init site --from tuesday", other, reads: [
    "status site",
  ]))
}

test "no database is made over any one part of another" with scenarios {
  parts = ["log/checkpoint", "log/mark", "log/000000000000000000.log", "pages/supplies.0"]
  left = parts[each(0..4)]
  with_tables(() => {
    write_file("site/{left}", take_file("db/{left}"))
    expect run_command("init site")
      == refused("that folder already has a database, or files of one")
  })
}
