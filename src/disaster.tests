import server/scenarios { read_file_bytes, run_command }
import ./commands { create_tables, damage, ok, refused, take_file }
import ./main

fn with_tables(scene: fn()) {
  scenarios.run(main.main, autostart: false, () => {
    create_tables()
    scene()
  })
}

test "a backup copies every file, and one with files away says which it lacks" with scenarios {
  with_tables(() => {
    expect ok("backup db monday")
      == "backed up supplies.0\nbacked up archive.0\nbacked up archive.1\n"
    _ = take_file("db/pages/archive.0")
    expect run_command("backup db tuesday") == refused(
      "the backup lacks archive.0",
      exit_code: 4,
      stdout: "backed up supplies.0\nbacked up archive.1\n",
    )
  })
}

test "a good backup isn't replaced by a damaged file, or by another database's" with scenarios {
  with_tables(() => {
    _ = ok("backup db saved")
    good = read_file_bytes("saved/supplies.0")
    damage("db/pages/supplies.0", "gauze")
    expect run_command("backup db saved").stderr
      == "supplies.0 is damaged\nreopen: the backup lacks supplies.0\n"

    _ = ok("init other")
    _ = ok("create other supplies")
    expect run_command("backup other saved") == refused(
      "the backup's supplies.0 may hold rows that exist nowhere else, so move it away first"
    )

    expect read_file_bytes("saved/supplies.0") == good
    expect run_command("backup db db/pages")
      == refused("a backup can't go in the database's folder")
  })
}
