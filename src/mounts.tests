// Folders that are disks of their own, and one log that's mounted in two folders.
import server/scenarios { check_concurrent, run_command, start_command, wait, write_file }
import ./commands { after_disaster, damage, ok, with_tables }
import ./main

test "a file can be restored to pages that are on a disk of their own" with scenarios {
  after_disaster(() => {
    scenarios.main_host().edit_disk((edit disk) => disk.mount("db/pages"))
    _ = ok("restore db supplies --from saved")
    expect ok("scan db supplies") == "gauze = 40\n"
  })
}

test "every command works, whichever folders are disks of their own" with scenarios {
  mounts = ["db", "db/log", "db/pages", "saved"].filter(_ => each(false, true))
  scenarios.run(main.main, autostart: false, () => {
    for folder in mounts {
      write_file("{folder}/lost+found/#12", "left by the file system")
      scenarios.main_host().edit_disk((edit disk) => disk.mount(folder))
    }

    for command in ["init db", "create db supplies", "run db", "backup db saved", "trim db"] {
      _ = ok(command, "put supplies gauze 40")
    }

    damage("db/pages/supplies.0", "gauze")
    expect run_command("scan db supplies").exit_code == 4
    _ = ok("restore db supplies --from saved")
    expect ok("scan db supplies") == "gauze = 40\n"
  })
}

fn with_shared_log(scene: fn()) {
  with_tables(() => {
    commands.share_log()
    scene()
  })
}

test "two folders that share a log both keep their commits" with scenarios {
  with_shared_log(() => {
    client = start_command("run db")
    client.type_text("begin order\norder: put supplies saline 12\n")
    wait(1s)
    other = start_command("run db/site", piped_input: "put supplies tape 7")
    wait(1s)
    client.type_text("commit order\n")
    client.close_input()
    expect (client.wait_for_exit(1s), other.wait_for_exit(1s)) == (0, 0)

    for folder in ["db", "db/site"] {
      expect ok("scan {folder} supplies") == "gauze = 40\nsaline = 12\ntape = 7\n"
    }
  })
}

test "commands take turns with a log, whichever folder they reach it by" with scenarios {
  first = each("run db", "create db ward", "backup db saved", "trim db")
  second = each("run db/site", "create db/site beds")
  with_shared_log(
    () => check_concurrent(
      first,
      second,
      reads: ["status db", "status db/site", "scan db supplies", "scan db/site supplies"],
      first_input: "put supplies saline 12",
      second_input: "put supplies tape 7",
    )
  )
}
