// These tests run the real main on a simulated machine.
import server/scenarios { check_all_or_nothing, check_concurrent, run_command, start_command }
import ./commands { ok, reads, refused, transfer, with_tables }

test "a script reads and changes rows" with scenarios {
  with_tables(() => {
    expect ok(
      "run db",
      """
        put supplies saline 12 bags
        begin a
        begin b
        a: delete supplies gauze
        b: put supplies tape 7
        a: get supplies gauze
        rollback a
        commit b
        scan supplies
        """,
    ) == """
      committed
      gauze not found
      rolled back a
      committed b
      gauze = 40
      saline = 12 bags
      tape = 7
      3 rows

      """
  })
}

test "a transaction that doesn't commit changes nothing" with scenarios {
  with_tables(() => {
    expect run_command("run db", input: transfer + "transfer: get ward x\ncommit transfer")
      == refused("line 5: there's no table ward", stdout: "rolled back transfer\n")
    expect run_command("run db", input: transfer)
      == refused("the script didn't end transaction transfer", stdout: "rolled back transfer\n")
    expect ok("run db", transfer + "checkpoint\nhalt\ncommit transfer") == ""

    expect ok("scan db supplies") == "gauze = 40\n"
    expect ok("scan db archive") == "2019 = old scans\n2020 = new scans\n"
  })
}

test "mistakes are refused with a reason" with scenarios {
  with_tables(() => {
    expect run_command("init db") == refused("that folder already has a database, or files of one")
    expect run_command("scan nowhere supplies")
      == refused("there's no database in that folder: it has no log/checkpoint")
    expect run_command("create db supplies") == refused("table supplies already exists")
    expect run_command("create db ../up").exit_code == 2
    expect run_command("create db ward --files 0").exit_code == 2
    expect run_command("run db", input: "commit a")
      == refused("line 1: transaction a isn't running")
    expect run_command("run db", input: "\nput supplies")
      == refused("line 2: that isn't a statement")
    expect run_command("run db", input: [0xff]) == refused("line 1: that isn't UTF-8")
    expect run_command("run db", input: "begin a\nbegin a")
      == refused("line 2: transaction a is already running", stdout: "rolled back a\n")
  })
}

test "a transaction whose lines would be comments isn't reported as committed" with scenarios {
  with_tables(() => {
    expect run_command("run db", input: "begin #17\n#17: put supplies gauze 39\ncommit #17")
      == refused("line 1: that isn't a statement")
  })
}

// The mark holds a position in the log, which is longer once a transaction has been undone.
const varying: List<Text> = ["db/log/mark"]

test "whatever fails, a transaction happens completely or not at all" with scenarios {
  script = transfer + each("", "checkpoint\n") + "commit transfer"
  with_tables(
    () => check_all_or_nothing("run db", input: script, reads: reads, ignored_files: varying)
  )
}

test "whatever fails, a table is created completely or not at all" with scenarios {
  with_tables(
    () => check_all_or_nothing(
      "create db ward --files 2",
      reads: ["scan db ward"],
      ignored_files: varying,
    )
  )
}

test "a commit that didn't reach the disk isn't reported" with scenarios {
  script = each("put supplies gauze 39", transfer + "commit transfer")
  with_tables(() => {
    scenarios.set_disk_fault(:error_after(0))
    outcome = run_command("run db", input: script)
    expect (outcome.exit_code, outcome.stdout) == (3, "")
  })
}

test "whatever fails, a commit that was reported survives a power cut" with scenarios {
  with_tables(() => {
    outcome = simulate(() => run_command("run db", input: transfer + "commit transfer\nhalt\n"))
    scenarios.power_loss()
    if outcome.stdout == "committed transfer\n" {
      expect reads.map(read => ok(read)) == ["gauze = 0\n", "2020 = overwritten\n"]
    }
  })
}

test "two scripts at once act as if one ran after the other" with scenarios {
  with_tables(
    () => check_concurrent(
      "run db",
      "run db",
      reads: reads,
      first_input: transfer + "commit transfer",
      second_input: "begin a\na: get supplies gauze\na: put archive 2019 kept\ncommit a",
    )
  )
}

test "a closed pipe ends a command quietly" with scenarios {
  with_tables(() => {
    client = start_command("run db")
    client.close_output()
    client.type_text("scan supplies\n")
    expect (client.wait_for_exit(1s), client.stderr()) == (141, "")
  })
}

test "work goes on beside a partly copied file, until the log alone rebuilds it" with scenarios {
  scenarios.run(main, autostart: false, () => {
    for command in ["init db", "create db supplies", "create db archive --files 2"] {
      expect ok(command) == ""
    }

    expect ok(
      "run db",
      """
        put supplies gauze 40
        put archive 2020 chest scans
        begin move
        move: put supplies gauze 0
        move: delete archive 2020
        move: get archive 2020
        checkpoint
        halt
        """,
    ) == "committed\ncommitted\n2020 not found\n"

    scenarios.write_file("db/pages/archive.1", "partly copied")
    expect ok("status db") == """
      archive: blocked
        archive.0 has caught up
        archive.1 is only partly copied: let the copy finish, or restore it
          1 change to undo, from transaction 3 (move)
      supplies: open

      """

    work = "get supplies gauze\nput supplies saline 12\nbegin a\na: put supplies tape 7\n"
    expect run_command("run db", input: work + "a: get archive 2019\ncommit a\n") == refused(
      "line 5: table archive is blocked: archive.1 is only partly copied",
      exit_code: 4,
      stdout: "gauze = 40\ncommitted\nrolled back a\n",
    )

    expect ok("restore db archive") == """
      archive.0 is already there
      rebuilt archive.1 from the log alone
      archive: open
      supplies: open

      """

    clash = "scan archive\nbegin a\nbegin b\na: scan supplies\nb: put supplies tape 7\n"
    expect run_command("run db", input: clash) == refused(
      "line 5: that's locked by transaction a",
      stdout: "2020 = chest scans\n1 row\ngauze = 40\nsaline = 12\n2 rows\n"
        + "rolled back a\nrolled back b\n",
    )
  })
}
