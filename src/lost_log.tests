// What still opens when part of the log, or its checkpoint, is lost or damaged.
import server/scenarios { remove_file, run_command, write_file }
import ./commands { damage, expect_trouble, ok, opening_commands, refused, take_file, transfer }
import ./commands { with_tables }
import ./segments { first_segment, first_segment_size, second_segment }

test "damage to the log that an undo needs blocks only that table" with scenarios {
  with_tables(() => {
    _ = ok("run db", transfer + "checkpoint\nhalt")
    damage(first_segment, "overwritten")
    expect ok("status db").contains("which is damaged or missing: put back a good copy of the log")
    expect run_command("scan db archive").exit_code == 4
    expect ok("scan db supplies") == "gauze = 40\n"
  })
}

test "a database whose log has lost commits doesn't open" with scenarios {
  with_tables(() => {
    remove_file(first_segment)
    expect run_command("status db")
      == refused("the log is damaged or missing at position 0", exit_code: 3)
    damage("db/log/checkpoint", "supplies")
    expect run_command("status db") == refused("the log's checkpoint is damaged", exit_code: 3)
  })
}

const lost_checkpoint = "the log's checkpoint is missing"

test "a database that has lost its checkpoint isn't said not to exist" with scenarios {
  with_tables(() => {
    remove_file("db/log/checkpoint")
    expect run_command("status db") == refused(lost_checkpoint, exit_code: 3)
  })
}

type Remains = whole | emptied | gone

test "every command tells a lost checkpoint from no log at all, and rebuilds nothing"
    with scenarios {
  (segment, mark) = (each(Remains.all), each(Remains.all))
  with_tables(() => {
    remove_file("db/log/checkpoint")
    for (path, remains) in [(first_segment, segment), ("db/log/mark", mark)] {
      match remains {
        :whole => {}
        :emptied => write_file(path, [])
        :gone => remove_file(path)
      }
    }

    before = commands.files_in("db")
    for command in opening_commands {
      expect run_command(command)
        == if segment is :gone and mark is :gone {
          refused("there's no database in that folder: it has no log/checkpoint")
        } else {
          refused(lost_checkpoint, exit_code: 3)
        }
    }

    expect run_command("init db") == refused("that folder already has a database, or files of one")
    expect commands.files_in("db") == before
  })
}

test "a checkpoint that's lost while a script is idle is reported in the same way" with scenarios {
  with_tables(() => {
    client = scenarios.start_command("run db")
    client.type_text("begin order\n")
    scenarios.wait(1s)
    remove_file("db/log/checkpoint")
    client.type_text("order: put supplies gauze 39\n")
    expect (client.wait_for_exit(1s), client.stderr()) == (3, "reopen: {lost_checkpoint}\n")
  })
}

test "a database whose log has lost its newest file doesn't open until that's back" with scenarios {
  with_tables(() => {
    // A backup starts a new segment, which the checkpoint knows nothing of.
    _ = ok("backup db saved")
    (end, newest) = (first_segment_size(), second_segment())
    _ = ok("run db", "put supplies gauze 99\nhalt")
    if each(false, true) { scenarios.power_loss() }

    contents = take_file(newest)
    expect run_command("scan db supplies")
      == refused("the log is damaged or missing at position {end}", exit_code: 3)
    write_file(newest, contents)
    expect ok("scan db supplies") == "gauze = 99\n"
  })
}

test "a file of old log that can't be read blocks only the table that needs it" with scenarios {
  with_tables(() => {
    _ = ok("backup db monday")
    unreadable = second_segment()
    _ = ok("run db", "put archive 2020 newer scans")
    _ = ok("backup db tuesday")
    write_file("db/pages/archive.1", take_file("monday/archive.1"))

    scenarios.main_host().edit_disk((edit disk) => { disk.denied = [unreadable] })
    expect ok("scan db supplies") == "gauze = 40\n"
    expect_trouble(
      "can't be used: {unreadable}: access is denied: mend that, or move it away and restore it"
    )

    remove_file("db/pages/archive.1")
    expect run_command("restore db archive.1").exit_code == 3
    _ = ok("restore db archive.1 --from tuesday")
    expect ok("scan db archive") == "2019 = old scans\n2020 = newer scans\n"
  })
}

type Harm = unreadable | removed | cut_short | garbled

test "no harm to log from before the checkpoint closes a table that doesn't need it"
    with scenarios {
  (harm, needs_undo) = (each(Harm.all), each(false, true))
  with_tables(() => {
    _ = ok("backup db monday")
    needed = second_segment()
    _ = ok("run db", "begin a\na: put archive 2020 overwritten\ncheckpoint\nhalt")
    unfinished = take_file("db/pages/archive.1")
    expect run_command("backup db tuesday").exit_code == 4
    write_file(
      "db/pages/archive.1",
      if needs_undo { unfinished } else { take_file("monday/archive.1") },
    )

    match harm {
      :unreadable => scenarios.main_host().edit_disk((edit disk) => { disk.denied = [needed] })
      :removed => remove_file(needed)
      :cut_short => write_file(needed, take_file(needed)[..20])
      :garbled => damage(needed, "overwritten")
    }

    expect ok("run db", "get supplies gauze\nput supplies gauze 39") == "gauze = 40\ncommitted\n"
    expect run_command("scan db archive").exit_code == 4
  })
}
