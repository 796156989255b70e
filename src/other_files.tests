// People keep files of their own in log/ and shipped/, such as a job's output.
import server/scenarios { read_file, remove_file, run_command, write_file }
import ./commands { ok, refused, rows_at, rows_from }
import ./main

const job_output = "the job ran\n"

test "a job's dated output isn't taken for the log" with scenarios {
  scenarios.run(main.main, autostart: false, () => {
    expect ok("init db") == "" and ok("create db supplies") == ""
    write_file("saved/shipped/20270108.log", job_output)
    expect ok("backup db saved") == "backed up supplies.0\n"
    expect ok("create db wards") == ""
    write_file("db/log/20270109.log", job_output)
    expect ok("run db", "put wards bed4 free\n") == "committed\n"
    expect ok("backup db offsite") == "backed up supplies.0\nbacked up wards.0\n"
    expect ok("trim db").ends_with(" bytes of log, and kept 0\n")

    expect read_file("saved/shipped/20270108.log") == job_output
    expect read_file("db/log/20270109.log") == job_output
  })
}

// Each is close to a name that the program gives.
const near_names: List<Text> = [
  "0.log",
  "99.log",
  "20270109.log",
  "00000000000000099.log",
  "0000000000000000099.log",
  "+00000000000000099.log",
  "999999999999999999.log",
  "000000000000000099.LOG",
  "000000000000000099.log.gz",
  ".log",
  "7.log/output",
  ".notes.c8f31246af8d829f.saving~",
  ".99.log.c8f31246af8d829f.saving~",
]

const log_folders: List<Text> = ["db/log", "saved/shipped", "site/log"]

// Every command is run, with a crash to recover from, a trim that keeps some log and a lost file.
fn work_beside(paths: [Text]) {
  scenarios.run(main.main, autostart: false, () => {
    for path in paths { write_file(path, job_output) }
    expect run_command("status db")
      == refused("there's no database in that folder: it has no log/checkpoint")
    expect run_command("init site --from saved") == refused("that folder has no saved log")
    for command in ["init db", "create db supplies", "create db archive", "backup db saved"] {
      _ = ok(command)
    }

    _ = ok("run db", "put archive 2019 old scans\nput supplies gauze 40\nhalt")
    for command in ["ship db saved", "backup db saved supplies", "trim db", "status db"] {
      _ = ok(command)
    }

    remove_file("db/pages/archive.0")
    _ = ok("restore db archive --from saved")
    expect rows_at("db") == ["gauze = 40\n", "2019 = old scans\n"]
    write_file("site/log/checkpoint.partial", "from an init that was killed")
    expect rows_from("saved") == rows_at("db")

    _ = ok("backup db saved")
    expect ok("trim db").ends_with("and kept 0\n")
    for path in paths { expect read_file(path) == job_output }
  })
}

test "no command minds or touches a file whose name the program never gives" with scenarios {
  name = each(near_names)
  work_beside(log_folders.map(folder => "{folder}/{name}"))
}

test "nor one whose name it only gives in the other folder" with scenarios {
  work_beside([each("db/log/index", "saved/shipped/mark", "saved/shipped/checkpoint")])
}
