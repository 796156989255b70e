// People keep files of their own in log/ and shipped/, such as a job's output.
import server/scenarios { read_file, write_file }
import ./commands { ok }
import ./main

const job_output = "the job ran\n"

test "a job's dated output isn't taken for the log" with scenarios {
  scenarios.run(main.main, autostart: false, () => {
    expect ok("init db") == "" and ok("create db supplies") == ""
    write_file("saved/shipped/20270108.log", job_output)
    expect ok("backup db saved") == "backed up supplies.0\n"
    expect ok("create db wards") == ""
    write_file("db/log/20270109.log", job_output)
    expect ok("run db", "put wards bed4 free\n") == "committed\n"
    expect ok("backup db offsite") == "backed up supplies.0\nbacked up wards.0\n"
    expect ok("trim db").ends_with(" bytes of log, and kept 0\n")

    expect read_file("saved/shipped/20270108.log") == job_output
    expect read_file("db/log/20270109.log") == job_output
  })
}
