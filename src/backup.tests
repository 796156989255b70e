// What a backup copies, and which earlier copies it won't replace.
import server/scenarios { read_file_bytes, remove_file, run_command }
import ./commands { copy_log_to, damage, ok, refused, remove_files_in, take_file, with_tables }

test "a backup copies every file, and one with files away says which it lacks" with scenarios {
  with_tables(() => {
    expect ok("backup db monday")
      == "backed up supplies.0\nbacked up archive.0\nbacked up archive.1\n"
    _ = take_file("db/pages/archive.0")
    expect run_command("backup db tuesday") == refused(
      "the backup lacks archive.0",
      exit_code: 4,
      stdout: "backed up supplies.0\nbacked up archive.1\n",
    )
  })
}

test "a good backup isn't replaced by a damaged file, or by another database's" with scenarios {
  with_tables(() => {
    _ = ok("backup db saved")
    good = read_file_bytes("saved/supplies.0")
    damage("db/pages/supplies.0", "gauze")
    expect run_command("backup db saved").stderr
      == "supplies.0 is damaged\nreopen: the backup lacks supplies.0\n"

    _ = ok("init other")
    _ = ok("create other supplies")
    expect run_command("backup other saved")
      == refused("that backup folder is another site's, so use a new one")
    remove_file("saved/owner.id")  // as in an older folder
    expect run_command("backup other saved") == refused(
      "the backup's supplies.0 may hold rows that exist nowhere else, so move it away first"
    )

    expect read_file_bytes("saved/supplies.0") == good
    expect run_command("backup db db/pages")
      == refused("a backup can't go in the database's folder")
  })
}

test "a backup's copy with changes that this log lacks is never replaced" with scenarios {
  with_tables(() => {
    copy_log_to("site")
    _ = ok("run db", "put supplies gauze 39")
    _ = ok("backup db saved")
    only_copy = read_file_bytes("saved/supplies.0")

    // The folder is an older one, or else the site's own.
    remove_file("saved/owner.id")
    remove_files_in("saved/shipped")
    if each(false, true) {
      _ = ok("restore site archive")
      expect run_command("backup site saved").exit_code == 4
    }

    // The site's own file is behind that copy, then at the same position, and then past it.
    _ = ok("restore site supplies archive")
    for _ in 0..3 {
      expect run_command("backup site saved") == refused(
        "the backup's supplies.0 may hold rows that exist nowhere else, so move it away first"
      )

      expect read_file_bytes("saved/supplies.0") == only_copy
      _ = ok("run site", each("put supplies gauze 38", "put supplies gauze 7"))
    }
  })
}

test "backups can take turns in two folders, with or without trims" with scenarios {
  trims = each(false, true)
  with_tables(() => {
    _ = ok("create db ward")
    for round in 0..5 {
      _ = ok("backup db saved{round % 2}")
      if trims { _ = ok("trim db") }
      _ = ok("run db", "put ward beds {round}")
    }

    remove_file("db/pages/ward.0")
    _ = ok("restore db ward --from saved0")
    expect ok("scan db ward") == "beds = 4\n"
  })
}
