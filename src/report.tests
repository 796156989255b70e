// What the status says of each file that blocks a table.
import server/scenarios { CommandResult, read_file_bytes, run_command, write_file }
import ./commands { damage, expect_trouble, ok, refused, take_file, transfer, with_tables }
import ./segments { first_segment }

test "the report says what's blocked and why, until the file is back" with scenarios {
  with_tables(() => {
    _ = ok("run db", transfer + "transfer: put archive 2020 again\ncheckpoint\nhalt")
    contents = take_file("db/pages/archive.1")
    expect ok("status db") == """
      archive: blocked
        archive.0 has caught up
        archive.1 is missing: restore it
          2 changes to undo, from transaction 2 (transfer)
      supplies: open

      """

    // Not even the rows in the file that's present can be reached.
    expect run_command("run db", input: "get supplies gauze\nget archive 2019") == refused(
      "line 2: table archive is blocked: archive.1 is missing",
      exit_code: 4,
      stdout: "gauze = 40\n",
    )

    write_file("db/pages/archive.1", contents)
    expect ok("status db") == "archive: open\nsupplies: open\n"
    expect ok("scan db archive") == "2019 = old scans\n2020 = new scans\n"
  })
}

test "a file that's half copied or has the wrong name isn't used" with scenarios {
  with_tables(() => {
    contents = take_file("db/pages/archive.1")
    write_file("db/pages/archive.1", contents[..contents.size - 1])
    expect_trouble("is only partly copied: let the copy finish, or restore it")

    write_file("db/pages/archive.1", read_file_bytes("db/pages/archive.0") else [])
    expect_trouble(
      "is really another file, or is from another database: move it away and restore it"
    )
  })
}

test "a file that's ahead of the log isn't used, however far the log then grows" with scenarios {
  with_tables(() => {
    mirrored = ["db/log/checkpoint", "db/log/mark", first_segment]
    mirror = mirrored.map(path => read_file_bytes(path) else panic("no {path}"))
    _ = ok("run db", "put archive 2020 never mirrored")
    for at, path in mirrored { write_file(path, mirror[at]) }

    for _ in 0..3 {
      expect_trouble("has changes that aren't in this log: move it away and restore it")
      _ = ok("run db", "put supplies gauze 39")
    }
  })
}

test "a damaged page blocks its table from then on, and only that table" with scenarios {
  with_tables(() => {
    damage("db/pages/archive.1", "new scans")
    expect run_command("scan db archive") == CommandResult {
      exit_code: 4,
      stderr: "archive.1 is damaged\nreopen: table archive is blocked: archive.1 is damaged\n",
    }

    expect_trouble("is damaged: restore it")
  })
}
