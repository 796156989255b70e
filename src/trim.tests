// A trim discards only the log that no file needs, and only a finished backup lets it.
import server/scenarios { read_file_bytes, remove_file, run_command, write_file }
import ./commands { archive_with_2021, ok, page_files, reads, refused, transfer, with_tables }

test "no log is discarded while a file is missing, even after newer backups" with scenarios {
  with_tables(() => {
    _ = ok("backup db monday")
    _ = ok("run db", "put archive 2021 after the backup")
    _ = ok("backup db tuesday")
    remove_file("db/pages/archive.1")
    trimmed = ok("trim db")
    expect trimmed.starts_with("discarded 0 bytes")
    expect trimmed.ends_with("\n  archive.1 holds all of it until it's back\n")

    _ = ok("restore db archive --from monday")
    expect ok("scan db archive") == archive_with_2021
    expect ok("trim db").ends_with("and kept 0\n")
  })
}

test "a backup from before the log that's kept is refused" with scenarios {
  with_tables(() => {
    _ = ok("backup db monday")
    _ = ok("run db", "put supplies gauze 39")
    _ = ok("backup db tuesday")
    _ = ok("run db", "put supplies tape 7")
    expect ok("trim db").contains("\n  supplies.0 holds the last ")
    remove_file("db/pages/supplies.0")

    expect run_command("restore db supplies --from monday")
      == refused("can't restore supplies.0: the copy is older than the log that's kept")
    expect run_command("restore db supplies")
      == refused("can't restore supplies.0: the log alone isn't enough, and no copy was found")
    _ = ok("restore db supplies --from tuesday")
    expect ok("scan db supplies") == "gauze = 39\ntape = 7\n"
  })
}

test "whatever fails in a backup or a trim, every file can still be restored" with scenarios {
  with_tables(() => {
    _ = ok("backup db saved")
    _ = ok("run db", "put archive 2021 after the backup\n" + transfer + "checkpoint\nhalt")
    simulate(() => {
      _ = run_command("backup db saved")
      _ = run_command("trim db")
    })

    _ = ok("trim db")
    scenarios.power_loss()
    expect reads.map(read => ok(read)) == ["gauze = 40\n", archive_with_2021]

    for name in page_files { remove_file("db/pages/{name}") }
    _ = ok("restore db archive supplies --from saved")
    expect reads.map(read => ok(read)) == ["gauze = 40\n", archive_with_2021]
  })
}

test "a backup that breaks off lets go of no log" with scenarios {
  with_tables(() => {
    _ = ok("backup db saved")
    _ = ok("run db", transfer + "commit transfer")
    write_file("saved/archive.1", read_file_bytes("db/pages/archive.0") else [])
    outcome = run_command("backup db saved")
    expect (outcome.exit_code, outcome.stdout) == (1, "backed up supplies.0\nbacked up archive.0\n")
    trimmed = ok("trim db")
    expect page_files.all(name => trimmed.contains("\n  {name} holds the last "))
  })
}

test "a backup that can't save the log lets go of none, and a trim says so" with scenarios {
  with_tables(() => {
    write_file("saved/shipped.partial", "not a folder")
    expect run_command("backup db saved").exit_code == 3
    trimmed = ok("trim db")
    expect trimmed.starts_with("discarded 0 bytes")
    expect trimmed.ends_with(" are held until another backup has finished\n")

    _ = ok("backup db other")
    expect ok("trim db").ends_with("and kept 0\n")
  })
}
