import server/scenarios {
  check_concurrent, read_file_bytes, remove_file, run_command, start_command, wait, write_file,
}
import ./commands { copy_log_to, damage, ok, reads, refused, take_file, transfer, with_tables }
import ./main
import ./segments { first_segment }

test "a backup copies every file, and one with files away says which it lacks" with scenarios {
  with_tables(() => {
    expect ok("backup db monday")
      == "backed up supplies.0\nbacked up archive.0\nbacked up archive.1\n"
    _ = take_file("db/pages/archive.0")
    expect run_command("backup db tuesday") == refused(
      "the backup lacks archive.0",
      exit_code: 4,
      stdout: "backed up supplies.0\nbacked up archive.1\n",
    )
  })
}

test "a good backup isn't replaced by a damaged file, or by another database's" with scenarios {
  with_tables(() => {
    _ = ok("backup db saved")
    good = read_file_bytes("saved/supplies.0")
    damage("db/pages/supplies.0", "gauze")
    expect run_command("backup db saved").stderr
      == "supplies.0 is damaged\nreopen: the backup lacks supplies.0\n"

    _ = ok("init other")
    _ = ok("create other supplies")
    expect run_command("backup other saved")
      == refused("that backup folder is another site's, so use a new one")
    remove_file("saved/owner.id")  // as in an older folder
    expect run_command("backup other saved") == refused(
      "the backup's supplies.0 may hold rows that exist nowhere else, so move it away first"
    )

    expect read_file_bytes("saved/supplies.0") == good
    expect run_command("backup db db/pages")
      == refused("a backup can't go in the database's folder")
  })
}

test "a backup's copy with changes that this log lacks is never replaced" with scenarios {
  with_tables(() => {
    copy_log_to("site")
    _ = ok("run db", "put supplies gauze 39")
    _ = ok("backup db saved")
    only_copy = read_file_bytes("saved/supplies.0")

    // The folder is an older one, or else the site's own.
    remove_file("saved/owner.id")
    commands.remove_files_in("saved/shipped")
    if each(false, true) {
      _ = ok("restore site archive")
      expect run_command("backup site saved").exit_code == 4
    }

    // The site's own file is behind that copy, then at the same position, and then past it.
    _ = ok("restore site supplies archive")
    for _ in 0..3 {
      expect run_command("backup site saved") == refused(
        "the backup's supplies.0 may hold rows that exist nowhere else, so move it away first"
      )

      expect read_file_bytes("saved/supplies.0") == only_copy
      _ = ok("run site", each("put supplies gauze 38", "put supplies gauze 7"))
    }
  })
}

test "backups can take turns in two folders, with or without trims" with scenarios {
  trims = each(false, true)
  with_tables(() => {
    _ = ok("create db ward")
    for round in 0..5 {
      _ = ok("backup db saved{round % 2}")
      if trims { _ = ok("trim db") }
      _ = ok("run db", "put ward beds {round}")
    }

    remove_file("db/pages/ward.0")
    _ = ok("restore db ward --from saved0")
    expect ok("scan db ward") == "beds = 4\n"
  })
}

const files: List<Text> = ["supplies.0", "archive.0", "archive.1"]
const archive_with_2021 = "2019 = old scans\n2020 = new scans\n2021 = after the backup\n"

// A backup is taken and work goes on. Then every page file is lost in the middle of a transaction.
fn after_disaster(scene: fn()) {
  with_tables(() => {
    _ = ok("backup db saved")
    _ = ok("run db", "put archive 2021 after the backup\n" + transfer + "checkpoint\nhalt")
    for name in files { remove_file("db/pages/{name}") }
    scene()
  })
}

test "the supplies run before the archive is back" with scenarios {
  after_disaster(() => {
    expect ok("restore db supplies archive.1 --from saved") == """
      restored supplies.0
      restored archive.1
      archive: blocked
        archive.0 is missing: restore it
          1 change to undo, from transaction 3 (transfer)
        archive.1 has caught up
      supplies: open

      """

    expect ok("run db", "get supplies gauze\nput supplies gauze 39") == "gauze = 40\ncommitted\n"
    expect ok("restore db archive --from saved")
      == "restored archive.0\narchive.1 is already there\narchive: open\nsupplies: open\n"
    expect ok("scan db archive") == archive_with_2021
    expect ok("scan db supplies") == "gauze = 39\n"
  })
}

test "any order of restoring, with any fault on the way, ends with the same rows" with scenarios {
  var order = copy files
  order.swap(0, each(0..3))
  order.swap(1, each(1..3))
  command = "restore db {order.join(" ")} --from saved"
  after_disaster(() => {
    _ = simulate(() => run_command(command))

    // Whatever has opened by now shows only committed rows.
    for (read, rows) in [(reads[0], "gauze = 40\n"), (reads[1], archive_with_2021)] {
      outcome = run_command(read)
      expect (outcome.exit_code, outcome.stdout) == (0, rows) or outcome.exit_code == 4
    }

    expect ok(command).ends_with("archive: open\nsupplies: open\n")
    scenarios.power_loss()
    expect reads.map(read => ok(read)) == ["gauze = 40\n", archive_with_2021]
  })
}

test "a file that a restore finds in place then survives a power cut" with scenarios {
  after_disaster(() => {
    _ = simulate(only: [:crash], () => run_command("restore db supplies --from saved"))
    _ = ok("restore db supplies --from saved")
    scenarios.power_loss()
    expect ok("scan db supplies") == "gauze = 40\n"
  })
}

test "a restore can run beside new work, or beside another restore" with scenarios {
  other = each("run db", "restore db archive.1 --from saved", "restore db archive.0 --from saved")
  after_disaster(() => {
    _ = ok("restore db supplies --from saved")
    check_concurrent(
      "restore db archive.1 --from saved",
      other,
      reads: ["status db", "scan db supplies"],
      second_input: "put supplies gauze 39",
    )
  })
}

test "a restore leaves alone a file that's put in place while it's copying" with scenarios {
  is_stranger = each(false, true)
  after_disaster(() => {
    by_hand = take_file(if is_stranger { "saved/archive.0" } else { "saved/supplies.0" })
    scenarios.set_disk_fault(:stalled("saved"))
    restoring = start_command("restore db supplies --from saved")
    expect restoring.wait_for_exit(1s) is none
    write_file("db/pages/supplies.0", by_hand)
    scenarios.set_disk_fault(:ok)

    if is_stranger {
      expect restoring.wait_for_exit(1s) == 1
      expect read_file_bytes("db/pages/supplies.0") == by_hand
    } else {
      expect restoring.wait_for_exit(1s) == 0
      expect restoring.stdout().starts_with("supplies.0 is already there\n")
      expect ok("scan db supplies") == "gauze = 40\n"
    }

    expect read_file_bytes("db/pages/restoring/supplies.0") is none
  })
}

test "a file that no backup has is rebuilt from the log" with scenarios {
  after_disaster(() => {
    remove_file("saved/supplies.0")
    expect ok(each("restore db supplies --from saved", "restore db supplies"))
      .starts_with("rebuilt supplies.0 from the log alone\n")
    expect ok("scan db supplies") == "gauze = 40\n"
  })
}

test "a bad copy in the backup is refused, and the file stays away" with scenarios {
  after_disaster(() => {
    damage("saved/supplies.0", "gauze")
    expect run_command("restore db supplies --from saved")
      == refused("can't restore supplies.0: the backup's copy is damaged")

    contents = take_file("saved/archive.0")
    write_file("saved/archive.0", contents[..contents.size - 1])
    expect run_command("restore db archive --from saved")
      == refused("can't restore archive.0: the backup's copy is only partly copied")

    expect run_command("restore db ward") == refused("there's no table or page file ward")
    expect reads.all(read => run_command(read).exit_code == 4)
  })
}

test "a restore replaces a damaged file, but not a stranger" with scenarios {
  with_tables(() => {
    _ = ok("backup db saved")
    damage("db/pages/supplies.0", "gauze")
    expect run_command("scan db supplies").exit_code == 4
    _ = ok("restore db supplies --from saved")
    expect ok("scan db supplies") == "gauze = 40\n"
    expect read_file_bytes("db/pages/supplies.0.damaged") is none

    write_file("db/pages/archive.0", take_file("saved/archive.1"))
    expect run_command("restore db archive --from saved")
      == refused("archive.0 may hold rows that exist nowhere else, so move it away first")
  })
}

test "no log is discarded while a file is missing, even after newer backups" with scenarios {
  with_tables(() => {
    _ = ok("backup db monday")
    _ = ok("run db", "put archive 2021 after the backup")
    _ = ok("backup db tuesday")
    remove_file("db/pages/archive.1")
    trimmed = ok("trim db")
    expect trimmed.starts_with("discarded 0 bytes")
    expect trimmed.ends_with("\n  archive.1 holds all of it until it's back\n")

    _ = ok("restore db archive --from monday")
    expect ok("scan db archive") == archive_with_2021
    expect ok("trim db").ends_with("and kept 0\n")
  })
}

test "a backup from before the log that's kept is refused" with scenarios {
  with_tables(() => {
    _ = ok("backup db monday")
    _ = ok("run db", "put supplies gauze 39")
    _ = ok("backup db tuesday")
    _ = ok("run db", "put supplies tape 7")
    expect ok("trim db").contains("\n  supplies.0 holds the last ")
    remove_file("db/pages/supplies.0")

    expect run_command("restore db supplies --from monday")
      == refused("can't restore supplies.0: the copy is older than the log that's kept")
    expect run_command("restore db supplies")
      == refused("can't restore supplies.0: the log alone isn't enough, and no copy was found")
    _ = ok("restore db supplies --from tuesday")
    expect ok("scan db supplies") == "gauze = 39\ntape = 7\n"
  })
}

test "whatever fails in a backup or a trim, every file can still be restored" with scenarios {
  with_tables(() => {
    _ = ok("backup db saved")
    _ = ok("run db", "put archive 2021 after the backup\n" + transfer + "checkpoint\nhalt")
    simulate(() => {
      _ = run_command("backup db saved")
      _ = run_command("trim db")
    })

    _ = ok("trim db")
    scenarios.power_loss()
    expect reads.map(read => ok(read)) == ["gauze = 40\n", archive_with_2021]

    for name in files { remove_file("db/pages/{name}") }
    _ = ok("restore db archive supplies --from saved")
    expect reads.map(read => ok(read)) == ["gauze = 40\n", archive_with_2021]
  })
}

test "a script that stays connected lets a restore in, and then sees the table" with scenarios {
  after_disaster(() => {
    _ = ok("restore db supplies --from saved")
    client = start_command("run db")
    client.type_text("begin order\norder: put supplies gauze 39\n")
    wait(1s)

    restoring = start_command("restore db archive --from saved")
    expect restoring.wait_for_exit(1s) is none
    client.type_text("commit order\n")
    expect restoring.wait_for_exit(1s) == 0

    client.type_text("get archive 2020\n")
    client.close_input()
    expect client.wait_for_exit(1s) == 0
    expect client.stdout() == "committed order\n2020 = new scans\n"
  })
}

test "a restore or a backup that fills the disk gives the room back" with scenarios {
  command = each("restore db archive --from saved", "backup db another")
  after_disaster(() => {
    _ = ok("restore db supplies --from saved")
    scenarios.main_host().edit_disk((edit disk) => { disk.free_bytes = 10_000 })
    outcome = run_command(command)
    expect outcome.exit_code == 3 and outcome.stderr.contains("full")
    expect read_file_bytes("db/pages/restoring/archive.0") is none
    expect read_file_bytes("another/supplies.0.partial") is none
  })
}

test "a backup that breaks off lets go of no log" with scenarios {
  with_tables(() => {
    _ = ok("backup db saved")
    _ = ok("run db", transfer + "commit transfer")
    write_file("saved/archive.1", read_file_bytes("db/pages/archive.0") else [])
    outcome = run_command("backup db saved")
    expect (outcome.exit_code, outcome.stdout) == (1, "backed up supplies.0\nbacked up archive.0\n")
    trimmed = ok("trim db")
    expect files.all(name => trimmed.contains("\n  {name} holds the last "))
  })
}

test "a restore that can't undo, or can't find the backup, doesn't report success" with scenarios {
  with_tables(() => {
    _ = ok("run db", transfer + "checkpoint\nhalt")
    write_file("saved/archive.1", take_file("db/pages/archive.1"))
    expect run_command("restore db archive.1 --from mistyped")
      == refused("mistyped: no such file or folder", exit_code: 3)

    damage(first_segment, "overwritten")
    outcome = run_command("restore db archive.1 --from saved")
    expect (outcome.exit_code, outcome.stdout) == (1, "")
    expect outcome.stderr.starts_with("reopen: can't restore archive.1: it needs the log at ")
  })
}

fn with_shared_log(scene: fn()) {
  with_tables(() => {
    commands.share_log()
    scene()
  })
}

test "two folders that share a log both keep their commits" with scenarios {
  with_shared_log(() => {
    client = start_command("run db")
    client.type_text("begin order\norder: put supplies saline 12\n")
    wait(1s)
    other = start_command("run db/site", piped_input: "put supplies tape 7")
    wait(1s)
    client.type_text("commit order\n")
    client.close_input()
    expect (client.wait_for_exit(1s), other.wait_for_exit(1s)) == (0, 0)

    for folder in ["db", "db/site"] {
      expect ok("scan {folder} supplies") == "gauze = 40\nsaline = 12\ntape = 7\n"
    }
  })
}

test "commands take turns with a log, whichever folder they reach it by" with scenarios {
  first = each("run db", "create db ward", "backup db saved", "trim db")
  second = each("run db/site", "create db/site beds")
  with_shared_log(
    () => check_concurrent(
      first,
      second,
      reads: ["status db", "status db/site", "scan db supplies", "scan db/site supplies"],
      first_input: "put supplies saline 12",
      second_input: "put supplies tape 7",
    )
  )
}

test "a restore brings back just the files before the first that it can't" with scenarios {
  (bad, is_in_the_way) = (each(0..5), each(false, true))
  with_tables(() => {
    _ = ok("create db ward --files 5")
    _ = ok("backup db saved")
    for index in 0..5 { remove_file("db/pages/ward.{index}") }
    stranger = take_file("saved/archive.0")
    write_file(if is_in_the_way { "db/pages/ward.{bad}" } else { "saved/ward.{bad}" }, stranger)

    outcome = run_command("restore db ward --from saved")
    expect outcome.exit_code == 1 and outcome.stderr.contains("ward.{bad}")
    expect outcome.stdout == List.filled_by(bad, index => "restored ward.{index}\n").join("")
    for index in bad + 1..5 { expect read_file_bytes("db/pages/ward.{index}") is none }
    for index in 0..5 {
      expect read_file_bytes("db/pages/restoring/ward.{index}") is none
    }
  })
}

test "two restores of the same files in opposite orders both finish" with scenarios {
  after_disaster(
    () => check_concurrent(
      "restore db archive.0 archive.1 --from saved",
      "restore db archive.1 archive.0 --from saved",
      reads: ["scan db archive"],
    )
  )
}

test "the supplies open while the same restore is still copying the archive" with scenarios {
  after_disaster(() => {
    scenarios.set_disk_fault(:stalled("saved/archive.0"))
    restoring = start_command("restore db supplies archive --from saved")
    expect restoring.wait_for_exit(1s) is none
    expect ok("scan db supplies") == "gauze = 40\n"
    scenarios.set_disk_fault(:ok)
    expect restoring.wait_for_exit(1s) == 0
  })
}

test "a file can be restored to pages that are on a disk of their own" with scenarios {
  after_disaster(() => {
    scenarios.main_host().edit_disk((edit disk) => disk.mount("db/pages"))
    _ = ok("restore db supplies --from saved")
    expect ok("scan db supplies") == "gauze = 40\n"
  })
}

test "every command works, whichever folders are disks of their own" with scenarios {
  mounts = ["db", "db/log", "db/pages", "saved"].filter(_ => each(false, true))
  scenarios.run(main.main, autostart: false, () => {
    for folder in mounts {
      write_file("{folder}/lost+found/#12", "left by the file system")
      scenarios.main_host().edit_disk((edit disk) => disk.mount(folder))
    }

    for command in ["init db", "create db supplies", "run db", "backup db saved", "trim db"] {
      _ = ok(command, "put supplies gauze 40")
    }

    damage("db/pages/supplies.0", "gauze")
    expect run_command("scan db supplies").exit_code == 4
    _ = ok("restore db supplies --from saved")
    expect ok("scan db supplies") == "gauze = 40\n"
  })
}
