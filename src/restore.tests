// Restoring files after a disaster, in any order and beside other work.
import server/scenarios {
  check_concurrent, read_file_bytes, remove_file, run_command, start_command, wait, write_file,
}
import ./commands { after_disaster, archive_with_2021, damage, ok, page_files, reads, refused }
import ./commands { take_file, transfer, with_tables }
import ./segments { first_segment }

test "the supplies run before the archive is back" with scenarios {
  after_disaster(() => {
    expect ok("restore db supplies archive.1 --from saved") == """
      restored supplies.0
      restored archive.1
      archive: blocked
        archive.0 is missing: restore it
          1 change to undo, from transaction 3 (transfer)
        archive.1 has caught up
      supplies: open

      """

    expect ok("run db", "get supplies gauze\nput supplies gauze 39") == "gauze = 40\ncommitted\n"
    expect ok("restore db archive --from saved")
      == "restored archive.0\narchive.1 is already there\narchive: open\nsupplies: open\n"
    expect ok("scan db archive") == archive_with_2021
    expect ok("scan db supplies") == "gauze = 39\n"
  })
}

test "any order of restoring, with any fault on the way, ends with the same rows" with scenarios {
  var order = copy page_files
  order.swap(0, each(0..3))
  order.swap(1, each(1..3))
  command = "restore db {order.join(" ")} --from saved"
  after_disaster(() => {
    _ = simulate(() => run_command(command))

    // Whatever has opened by now shows only committed rows.
    for (read, rows) in [(reads[0], "gauze = 40\n"), (reads[1], archive_with_2021)] {
      outcome = run_command(read)
      expect (outcome.exit_code, outcome.stdout) == (0, rows) or outcome.exit_code == 4
    }

    expect ok(command).ends_with("archive: open\nsupplies: open\n")
    scenarios.power_loss()
    expect reads.map(read => ok(read)) == ["gauze = 40\n", archive_with_2021]
  })
}

test "a file that a restore finds in place then survives a power cut" with scenarios {
  after_disaster(() => {
    _ = simulate(only: [:crash], () => run_command("restore db supplies --from saved"))
    _ = ok("restore db supplies --from saved")
    scenarios.power_loss()
    expect ok("scan db supplies") == "gauze = 40\n"
  })
}

test "a restore can run beside new work, or beside another restore" with scenarios {
  other = each("run db", "restore db archive.1 --from saved", "restore db archive.0 --from saved")
  after_disaster(() => {
    _ = ok("restore db supplies --from saved")
    check_concurrent(
      "restore db archive.1 --from saved",
      other,
      reads: ["status db", "scan db supplies"],
      second_input: "put supplies gauze 39",
    )
  })
}

test "a restore leaves alone a file that's put in place while it's copying" with scenarios {
  is_stranger = each(false, true)
  after_disaster(() => {
    by_hand = take_file(if is_stranger { "saved/archive.0" } else { "saved/supplies.0" })
    scenarios.set_disk_fault(:stalled("saved"))
    restoring = start_command("restore db supplies --from saved")
    expect restoring.wait_for_exit(1s) is none
    write_file("db/pages/supplies.0", by_hand)
    scenarios.set_disk_fault(:ok)

    if is_stranger {
      expect restoring.wait_for_exit(1s) == 1
      expect read_file_bytes("db/pages/supplies.0") == by_hand
    } else {
      expect restoring.wait_for_exit(1s) == 0
      expect restoring.stdout().starts_with("supplies.0 is already there\n")
      expect ok("scan db supplies") == "gauze = 40\n"
    }

    expect read_file_bytes("db/pages/restoring/supplies.0") is none
  })
}

test "a file that no backup has is rebuilt from the log" with scenarios {
  after_disaster(() => {
    remove_file("saved/supplies.0")
    expect ok(each("restore db supplies --from saved", "restore db supplies"))
      .starts_with("rebuilt supplies.0 from the log alone\n")
    expect ok("scan db supplies") == "gauze = 40\n"
  })
}

test "a bad copy in the backup is refused, and the file stays away" with scenarios {
  after_disaster(() => {
    damage("saved/supplies.0", "gauze")
    expect run_command("restore db supplies --from saved")
      == refused("can't restore supplies.0: the backup's copy is damaged")

    contents = take_file("saved/archive.0")
    write_file("saved/archive.0", contents[..contents.size - 1])
    expect run_command("restore db archive --from saved")
      == refused("can't restore archive.0: the backup's copy is only partly copied")

    expect run_command("restore db ward") == refused("there's no table or page file ward")
    expect reads.all(read => run_command(read).exit_code == 4)
  })
}

test "a restore replaces a damaged file, but not a stranger" with scenarios {
  with_tables(() => {
    _ = ok("backup db saved")
    damage("db/pages/supplies.0", "gauze")
    expect run_command("scan db supplies").exit_code == 4
    _ = ok("restore db supplies --from saved")
    expect ok("scan db supplies") == "gauze = 40\n"
    expect read_file_bytes("db/pages/supplies.0.damaged") is none

    write_file("db/pages/archive.0", take_file("saved/archive.1"))
    expect run_command("restore db archive --from saved")
      == refused("archive.0 may hold rows that exist nowhere else, so move it away first")
  })
}

test "a script that stays connected lets a restore in, and then sees the table" with scenarios {
  after_disaster(() => {
    _ = ok("restore db supplies --from saved")
    client = start_command("run db")
    client.type_text("begin order\norder: put supplies gauze 39\n")
    wait(1s)

    restoring = start_command("restore db archive --from saved")
    expect restoring.wait_for_exit(1s) is none
    client.type_text("commit order\n")
    expect restoring.wait_for_exit(1s) == 0

    client.type_text("get archive 2020\n")
    client.close_input()
    expect client.wait_for_exit(1s) == 0
    expect client.stdout() == "committed order\n2020 = new scans\n"
  })
}

test "a restore or a backup that fills the disk gives the room back" with scenarios {
  command = each("restore db archive --from saved", "backup db another")
  after_disaster(() => {
    _ = ok("restore db supplies --from saved")
    scenarios.main_host().edit_disk((edit disk) => { disk.free_bytes = 10_000 })
    outcome = run_command(command)
    expect outcome.exit_code == 3 and outcome.stderr.contains("full")
    expect read_file_bytes("db/pages/restoring/archive.0") is none
    expect read_file_bytes("another/supplies.0.partial") is none
  })
}

test "a restore that can't undo, or can't find the backup, doesn't report success" with scenarios {
  with_tables(() => {
    _ = ok("run db", transfer + "checkpoint\nhalt")
    write_file("saved/archive.1", take_file("db/pages/archive.1"))
    expect run_command("restore db archive.1 --from mistyped")
      == refused("mistyped: no such file or folder", exit_code: 3)

    damage(first_segment, "overwritten")
    outcome = run_command("restore db archive.1 --from saved")
    expect (outcome.exit_code, outcome.stdout) == (1, "")
    expect outcome.stderr.starts_with("reopen: can't restore archive.1: it needs the log at ")
  })
}

test "a restore brings back just the files before the first that it can't" with scenarios {
  (bad, is_in_the_way) = (each(0..5), each(false, true))
  with_tables(() => {
    _ = ok("create db ward --files 5")
    _ = ok("backup db saved")
    for index in 0..5 { remove_file("db/pages/ward.{index}") }
    stranger = take_file("saved/archive.0")
    write_file(if is_in_the_way { "db/pages/ward.{bad}" } else { "saved/ward.{bad}" }, stranger)

    outcome = run_command("restore db ward --from saved")
    expect outcome.exit_code == 1 and outcome.stderr.contains("ward.{bad}")
    expect outcome.stdout == List.filled_by(bad, index => "restored ward.{index}\n").join("")
    for index in bad + 1..5 { expect read_file_bytes("db/pages/ward.{index}") is none }
    for index in 0..5 {
      expect read_file_bytes("db/pages/restoring/ward.{index}") is none
    }
  })
}

test "so does a restore that has no room for a later file" with scenarios {
  with_tables(() => {
    _ = ok("run db", "put archive 2020 {"x".repeat(100_000)}")
    _ = ok("backup db saved")
    for name in ["archive.0", "archive.1"] { remove_file("db/pages/{name}") }
    scenarios.main_host().edit_disk((edit disk) => { disk.free_bytes = 50_000 })
    expect run_command("restore db archive --from saved") == refused(
      "db/pages/restoring/archive.1: the disk is full",
      exit_code: 3,
      stdout: "restored archive.0\n",
    )
  })
}

test "two restores of the same files in opposite orders both finish" with scenarios {
  after_disaster(
    () => check_concurrent(
      "restore db archive.0 archive.1 --from saved",
      "restore db archive.1 archive.0 --from saved",
      reads: ["scan db archive"],
    )
  )
}

test "the supplies open while the same restore is still copying the archive" with scenarios {
  after_disaster(() => {
    scenarios.set_disk_fault(:stalled("saved/archive.0"))
    restoring = start_command("restore db supplies archive --from saved")
    expect restoring.wait_for_exit(1s) is none
    expect ok("scan db supplies") == "gauze = 40\n"
    scenarios.set_disk_fault(:ok)
    expect restoring.wait_for_exit(1s) == 0
  })
}
