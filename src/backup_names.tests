// A backup of only the tables and files that are named.
import io
import server/scenarios { remove_file, run_command, write_file }
import ./commands { copy_log_to, damage, files_in, first_rows, ok, on_the_machine, refused, rescan }
import ./commands { rescanned_archive, rows_at, rows_from, transfer, with_changes_since_backup }
import ./commands { with_tables }
import ./main

test "a backup copies the named files in order, and lacks only those that are away" with scenarios {
  scenarios.run(main.main, autostart: false, () => {
    for command in ["init db", "create db archive --files 3", "create db supplies"] {
      expect ok(command) == ""
    }

    expect run_command("backup db hourly supplies ward")
      == refused("there's no table or page file ward")
    expect ok("backup db hourly supplies archive.2 supplies.0 archive.0")
      == "backed up supplies.0\nbacked up archive.2\nbacked up archive.0\n"

    write_file("db/pages/archive.1", "partly copied")
    expect ok("backup db other supplies") == "backed up supplies.0\n"
    lacks_a_file = refused(
      "the backup lacks archive.1",
      exit_code: 4,
      stdout: "backed up archive.2\nbacked up archive.0\n",
    )

    expect run_command("backup db other archive.2 archive") == lacks_a_file
    expect ok("ship db other") == "shipped the log\n"

    remove_file("db/pages/supplies.0")
    expect run_command("backup db other archive.2 archive") == lacks_a_file
  })
}

test "a wrong name neither makes a folder nor changes one" with scenarios {
  folder = each("saved", "new", "db/inside")
  with_tables(() => {
    _ = ok("backup db saved")
    _ = ok("run db", "put supplies gauze 39")
    before = (files_in("db"), files_in("saved"))
    expect run_command("backup db {folder} supplies archive.2")
      == refused("there's no table or page file archive.2")
    expect (files_in("db"), files_in("saved")) == before
    on_the_machine(() => { expect not io.exists("new") and not io.exists("db/inside") })
  })
}

test "a folder is only taken by a backup that has a named file to copy" with scenarios {
  with_tables(() => {
    write_file("hourly/notes", "nobody's")
    for name in ["archive.0", "archive.1"] { remove_file("db/pages/{name}") }
    expect run_command("backup db hourly archive.1")
      == refused("the backup lacks archive.1", exit_code: 4)
    expect files_in("hourly").keys() == ["notes"]

    _ = ok("backup db hourly supplies")
    copy_log_to("drill")
    _ = ok("restore drill supplies --from hourly")
    before = files_in("hourly")
    expect run_command("backup drill hourly supplies")
      == refused("that backup folder is another site's, so use a new one")
    expect files_in("hourly") == before
  })
}

test "a copy is only in the way if its file is named" with scenarios {
  with_tables(() => {
    write_file("older/archive.0", files_in("db/pages")["archive.1"])
    before = files_in("older")
    expect run_command("backup db older supplies archive") == refused(
      "the backup's archive.0 may hold rows that exist nowhere else, so move it away first"
    )

    expect files_in("older") == before
    _ = ok("backup db older supplies archive.1")
    expect files_in("older")["archive.0"] == before["archive.0"]
  })
}

// Every file has changed since Sunday's backup, which is in "saved".
const mondays_work = "put supplies gauze 39\n" + rescan
const mondays_rows: List<Text> = ["gauze = 39\n", rescanned_archive]

fn archive_copies() -> Map<Text, List<u8>> {
  files_in("saved").filter((name, _) => name.starts_with("archive"))
}

test "Sunday's folder keeps its other copies, and is still enough by itself" with scenarios {
  with_ship = each(false, true)
  with_changes_since_backup(mondays_work, () => {
    before = archive_copies()
    for hour in 0..3 {
      _ = ok("run db", "put supplies gauze {hour}")
      expect ok("backup db saved supplies") == "backed up supplies.0\n"
      _ = ok("trim db")
    }

    if with_ship {
      _ = ok("run db", "put archive 2021 shipped")
      _ = ok("ship db saved")
    }

    expect archive_copies() == before
    expect rows_from("saved") == rows_at("db")
  })
}

test "an hourly folder opens a site, and its log brings Sunday's copies up to date" with scenarios {
  with_changes_since_backup(mondays_work, () => {
    _ = ok("backup db hourly supplies")
    expect not files_in("hourly").any((name, _) => name.starts_with("archive"))
    _ = ok("trim db")
    _ = ok("run db", "put supplies tape 7")
    _ = ok("ship db hourly")

    expect run_command("init site --from hourly").exit_code == 0
    expect ok("restore site supplies --from hourly").starts_with("restored supplies.0\n")
    _ = ok("restore site archive --from saved")
    expect rows_at("site") == ["gauze = 39\ntape = 7\n", rescanned_archive]
  })
}

test "past a gap in the saved log, it names the copies that are left too old" with scenarios {
  with_tables(() => {
    _ = ok("backup db hourly")
    _ = ok("run db", "put supplies gauze 39\nput archive 2020 newer scans")
    _ = ok("backup db sunday")
    _ = ok("trim db")
    expect run_command("backup db hourly supplies") == scenarios.CommandResult {
      exit_code: 0,
      stdout: "backed up supplies.0\n",
      stderr: "that folder can't restore archive.1, so back it up there\n",
    }

    _ = ok("ship db hourly")
    expect run_command("init drill --from hourly").exit_code == 0
    _ = ok("restore drill supplies archive.0 --from hourly")
    expect run_command("restore drill archive.1 --from hourly").exit_code == 1
    _ = ok("restore drill archive.1 --from sunday")
    expect rows_at("drill") == rows_at("db")

    _ = ok("backup db hourly archive.1")
    expect rows_from("hourly") == rows_at("db")
  })
}

test "each Sunday's backup and trim leave the hourly folder working" with scenarios {
  with_tables(() => {
    for week in 0..3 {
      for command in ["backup db hourly supplies", "run db", "backup db sunday", "trim db"] {
        _ = ok(command, "put supplies gauze {week}\nput archive 2021 week {week}")
      }
    }

    _ = ok("backup db hourly supplies")
    expect run_command("init site --from hourly").exit_code == 0
    _ = ok("restore site supplies --from hourly")
    _ = ok("restore site archive --from sunday")
    expect rows_at("site") == rows_at("db")
  })
}

test "only the files that were copied count as backed up" with scenarios {
  with_changes_since_backup(mondays_work, () => {
    _ = ok("backup db hourly archive.1 supplies")
    holders = ok("trim db").lines()[1..].map(line => copy line.words().list()[0])
    expect holders == ["archive.0"]

    remove_file("db/pages/archive.0")
    _ = ok("restore db archive --from saved")
    expect rows_at("db") == mondays_rows

    _ = ok("backup db hourly archive.0")
    expect ok("trim db").ends_with("and kept 0\n")
  })
}

test "names that cover every file make a backup of every file" with scenarios {
  with_changes_since_backup(mondays_work, () => {
    _ = ok("backup db saved archive.1 supplies archive")
    expect files_in("saved/shipped").size == 2
    expect rows_from("saved") == mondays_rows
  })
}

test "a damaged page is only found in a file that's named" with scenarios {
  with_changes_since_backup(mondays_work, () => {
    damage("db/pages/archive.1", "newer scans")
    expect ok("backup db saved supplies archive.0") == "backed up supplies.0\nbacked up archive.0\n"
    expect run_command("backup db saved archive.1 supplies") == scenarios.CommandResult {
      exit_code: 4,
      stdout: "backed up supplies.0\n",
      stderr: "archive.1 is damaged\nreopen: the backup lacks archive.1\n",
    }

    expect rows_from("saved") == mondays_rows
  })
}

test "whatever stops it, the other copies stay, and the folder has one moment" with scenarios {
  with_changes_since_backup(mondays_work, () => {
    _ = ok("run db", transfer + "checkpoint\nhalt")
    before = archive_copies()
    outcome = simulate(() => run_command("backup db saved supplies"))
    scenarios.power_loss()
    _ = ok("trim db")

    expect archive_copies() == before
    rows = rows_from("saved")
    expect rows == mondays_rows or (rows == first_rows and outcome.stdout == "")
  })
}

test "a backup with names can run beside any other command" with scenarios {
  other = each("run db", "trim db", "ship db saved", "backup db saved archive.1")
  with_changes_since_backup(
    mondays_work,
    () => scenarios.check_concurrent(
      "backup db saved supplies",
      other,
      reads: [
        "init site --from saved",
        "restore site supplies archive --from saved",
        "scan site supplies",
        "scan site archive",
      ],
      second_input: "put supplies gauze 36",
    ),
  )
}
