// What a backup saves of the log.
import server/scenarios { remove_file, run_command, write_file }
import ./commands { damage, files_in, first_rows, ok, remove_files_in, rescan, rescanned_archive }
import ./commands {
  rows_at, rows_from, take_file, transfer, with_changes_since_backup, with_tables,
}
import ./segments { first_segment, oldest_segment_name, segments_in }

test "a backup of every file saves none of the log that its copies don't need" with scenarios {
  with_tables(() => {
    for round in 0..3 {
      _ = ok("run db", "put supplies gauze {round}")
      _ = ok("backup db saved")
      expect segments_in("saved/shipped") == segments_in("db/log").last_items(1)
      expect files_in("saved/shipped").size == 2
    }
  })
}

test "a backup that lacks a file saves the log for any of its earlier backups" with scenarios {
  from = each("--from monday", "--from tuesday", "")
  with_tables(() => {
    _ = ok("backup db monday")
    _ = ok("run db", "put archive 2020 newer scans")
    _ = ok("backup db tuesday")
    remove_file("db/pages/archive.1")
    expect run_command("backup db wednesday").exit_code == 4
    expect segments_in("wednesday/shipped") == segments_in("db/log")

    expect run_command("init site --from wednesday").exit_code == 0
    _ = ok("restore site archive {from}".trim())
    expect ok("scan site archive") == "2019 = old scans\n2020 = newer scans\n"
  })
}

test "it saves that log even if it's damaged, and says so" with scenarios {
  with_tables(() => {
    remove_file("db/pages/archive.1")
    damage(first_segment, "supplies")
    expect run_command("backup db saved") == scenarios.CommandResult {
      exit_code: 4,
      stdout: "backed up supplies.0\nbacked up archive.0\n",
      stderr: "the log is damaged or missing at position 0\nreopen: the backup lacks archive.1\n",
    }

    expect segments_in("saved/shipped") == segments_in("db/log")
  })
}

const rescanned_rows: List<Text> = ["gauze = 40\n", rescanned_archive]

fn back_up_without_archive_1() {
  if scenarios.read_file_bytes("db/pages/archive.1") is not none {
    remove_file("db/pages/archive.1")
  }

  outcome = run_command("backup db saved")
  expect (outcome.exit_code, outcome.stderr) == (4, "reopen: the backup lacks archive.1\n")
}

test "whatever stops a backup, the folder alone has the rows of one moment" with scenarios {
  lacks_a_file = each(false, true)
  with_changes_since_backup(rescan, () => {
    _ = ok("run db", transfer + "checkpoint\nhalt")
    if lacks_a_file { remove_file("db/pages/archive.1") }
    outcome = simulate(() => run_command("backup db saved"))
    scenarios.power_loss()
    rows = rows_from("saved")
    expect rows == rescanned_rows or (rows == first_rows and outcome.stdout == "")
  })
}

type Harm = absent | lost_index | damaged_index | lost_segment | cut_short | garbled

fn do_harm(harm: Harm) {
  oldest = "saved/shipped/{oldest_segment_name("saved/shipped")}"
  match harm {
    :absent => remove_files_in("saved/shipped")
    :lost_index => remove_file("saved/shipped/index")
    :damaged_index => damage("saved/shipped/index", "supplies")
    :lost_segment => remove_file(oldest)
    :cut_short => write_file(oldest, take_file(oldest)[..20])
    :garbled => damage(oldest, "newer scans")
  }
}

test "a backup mends the saved log, if it has every file or the log that they need" with scenarios {
  (harm, has_every_file) = (each(Harm.all), each(false, true))
  with_changes_since_backup(rescan, () => {
    back_up_without_archive_1()
    do_harm(harm)
    if has_every_file {
      _ = ok("restore db archive --from saved")
      _ = ok("backup db other")
      _ = ok("trim db")
      _ = ok("backup db saved")
    } else {
      back_up_without_archive_1()
    }

    expect rows_from("saved") == rescanned_rows
  })
}

test "so does a backup with names" with scenarios {
  harm = each(Harm.all)
  with_changes_since_backup(rescan, () => {
    _ = ok("backup db saved supplies")
    do_harm(harm)
    _ = ok("backup db saved supplies")
    expect rows_from("saved") == rescanned_rows
  })
}

test "a backup that lacks a named file saves the log for its backups elsewhere" with scenarios {
  with_changes_since_backup(rescan, () => {
    _ = ok("backup db other")
    remove_file("db/pages/archive.1")
    expect run_command("backup db other archive").exit_code == 4
    expect segments_in("other/shipped") == segments_in("db/log")
  })
}

test "a backup that lacks a file keeps the log for its copy here, which a trim has discarded"
    with scenarios {
  with_changes_since_backup(rescan, () => {
    archive_1 = take_file("db/pages/archive.1")
    back_up_without_archive_1()
    write_file("db/pages/archive.1", archive_1)

    // A trim keeps what the latest backup needs, and this one is of archive.1 alone.
    others = ["supplies.0", "archive.0"].map(name => (copy name, take_file("db/pages/{name}")))
    expect run_command("backup db other").exit_code == 4
    for (name, contents) in others { write_file("db/pages/{name}", contents) }
    back_up_without_archive_1()
    write_file("db/pages/archive.1", archive_1)
    expect ok("trim db").ends_with("and kept 0\n")

    back_up_without_archive_1()
    expect rows_from("saved") == rescanned_rows
  })
}

test "it keeps the saved copy of log that the database has lost" with scenarios {
  with_changes_since_backup(rescan, () => {
    for _ in 0..2 { back_up_without_archive_1() }
    remove_file("db/log/{oldest_segment_name("saved/shipped")}")
    back_up_without_archive_1()
    expect rows_from("saved") == rescanned_rows
  })
}

test "it saves the log for an older folder's copy, which isn't the latest" with scenarios {
  with_changes_since_backup(rescan, () => {
    remove_files_in("saved/shipped")
    _ = ok("backup db other")
    back_up_without_archive_1()
    expect rows_from("saved") == rescanned_rows
  })
}

test "past a gap, it leaves the old copy unrestorable, and the others sound" with scenarios {
  with_changes_since_backup(rescan, () => {
    _ = ok("backup db other")
    _ = ok("trim db")
    back_up_without_archive_1()
    expect segments_in("saved/shipped") == segments_in("db/log")

    expect run_command("init site --from saved").exit_code == 0
    expect run_command("restore site supplies archive --from saved").stderr
      == "reopen: can't restore archive.1: the copy is older than the log that's kept\n"
    _ = ok("restore site archive --from other")
    expect rows_at("site") == rescanned_rows
  })
}

test "a ship or a backup whose log fills the disk gives the room back" with scenarios {
  command = each("ship db saved", "backup db saved", "backup db new")
  with_changes_since_backup(rescan, () => {
    for _ in 0..3 {
      _ = ok("run db", "put archive 2020 {"x".repeat(100_000)}\nput archive 2020 small")
      _ = ok("backup db other")
    }

    remove_file("db/pages/archive.1")
    before = files_in("saved/shipped")
    scenarios.main_host().edit_disk((edit disk) => { disk.free_bytes = 500_000 })
    outcome = run_command(command)
    expect outcome.exit_code == 3 and outcome.stderr.contains("full")
    expect files_in("saved/shipped") == before and files_in("new/shipped.partial").is_empty()
  })
}
