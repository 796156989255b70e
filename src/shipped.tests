// What a backup saves of the log.
import server/scenarios { remove_file, run_command }
import ./commands { damage, files_in, ok, with_tables }

fn segments_in(folder: Str) -> List<(Text, List<u8>)> {
  files_in(folder)
    .map((name, contents) => (copy name, copy contents))
    .filter(((name, _)) => name.ends_with(".log"))
    .sorted()
}

test "a backup of every file saves none of the log that its copies don't need" with scenarios {
  with_tables(() => {
    for round in 0..3 {
      _ = ok("run db", "put supplies gauze {round}")
      _ = ok("backup db saved")
      expect segments_in("saved/shipped") == segments_in("db/log").last_items(1)
      expect files_in("saved/shipped").size == 2
    }
  })
}

test "a backup that lacks a file saves the log that its earlier backup needs" with scenarios {
  with_tables(() => {
    _ = ok("backup db monday")
    _ = ok("run db", "put archive 2020 newer scans")
    remove_file("db/pages/archive.1")
    expect run_command("backup db tuesday").exit_code == 4
    expect segments_in("tuesday/shipped") == segments_in("db/log")[1..]
  })
}

test "it saves that log even if it's damaged, and says so" with scenarios {
  with_tables(() => {
    remove_file("db/pages/archive.1")
    damage("db/log/000000000000000000.log", "supplies")
    expect run_command("backup db saved") == scenarios.CommandResult {
      exit_code: 4,
      stdout: "backed up supplies.0\nbacked up archive.0\n",
      stderr: "the log is damaged or missing at position 0\nreopen: the backup lacks archive.1\n",
    }

    expect segments_in("saved/shipped") == segments_in("db/log")
  })
}
