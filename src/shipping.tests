// Keeping a folder's saved log up to date between backups.
import server/scenarios { remove_file, run_command, start_command, wait, write_file }
import ./commands { damage, expect_refusal, files_in, first_archive, ok, remove_files_in, rows_at }
import ./commands { rows_from, take_file, transfer, with_tables }
import ./main
import ./segments { damage_the_log, oldest_segment_name, segments_in }

test "a site made from a folder has what was shipped, and nothing unfinished" with scenarios {
  scenarios.run(main.main, autostart: false, () => {
    expect ok("init db") == "" and ok("create db supplies") == ""
    expect ok("backup db saved") == "backed up supplies.0\n"
    script = "put supplies gauze 40\nbegin t\nt: put supplies gauze 0\nt: put supplies tape 7\n"
    expect ok("run db", script + "checkpoint\nhalt\n") == "committed\n"
    expect ok("ship db saved") == "shipped the log\n"

    made = run_command("init site --from saved")
    expect made.exit_code == 0 and made.stderr.contains("as of")
    expect made.stdout == "supplies: blocked\n  supplies.0 is missing: restore it\n"
    expect ok("restore site supplies --from saved") == "restored supplies.0\nsupplies: open\n"
    expect ok("scan site supplies") == "gauze = 40\n"
  })
}

fn with_unshipped_change(scene: fn()) {
  with_tables(() => {
    _ = ok("backup db saved")
    _ = ok("run db", "put supplies gauze 39")
    scene()
  })
}

test "a ship has new tables, works with every file away, and is no backup" with scenarios {
  with_unshipped_change(() => {
    _ = ok("create db ward")
    _ = ok("run db", "put ward beds 12\n" + transfer + "checkpoint\nhalt")
    remove_files_in("db/pages")
    (before, log) = (files_in("saved"), segments_in("db/log"))
    _ = ok("ship db saved")
    expect files_in("saved").all((name, now) => name.starts_with("shipped/") or before[name] == now)
    expect segments_in("db/log") == log

    expect rows_from("saved") == ["gauze = 39\n", first_archive]
    expect ok("restore site ward --from saved").starts_with("rebuilt ward.0 from the log alone\n")
    expect ok("scan site ward") == "beds = 12\n"
  })
}

test "the saved log is as of the latest ship, even if nothing was new" with scenarios {
  with_unshipped_change(() => {
    for hour in [10, 11] {
      wait(1h)
      expect ok("ship db saved") == "shipped the log\n"
      wait(10m)
      expect run_command("init site{hour} --from saved").stderr
        .starts_with("the log is as of 2027-03-01T{hour}:{hour - 10}0:0")
    }
  })
}

const no_backup = "no backup has saved a log in that folder, so back up there first"
const behind = "a trim has discarded log that the folder lacks, so back up there first"

test "a ship is refused another site's folder" with scenarios {
  with_unshipped_change(() => {
    commands.copy_log_to("drill")
    expect run_command("init site --from saved").exit_code == 0
    _ = ok("init annex")
    _ = ok("backup annex other")
    commands.share_log()
    for site in ["drill", "site", "annex", "db/site"] {
      expect_refusal("ship {site} saved", "that backup folder is another site's, so use a new one")
    }
  })
}

test "a ship needs a backup first" with scenarios {
  lost = each("", "shipped/", "shipped/index", "owner.id")
  with_unshipped_change(() => {
    for name, _ in files_in("saved") {
      if name.starts_with(lost) { remove_file("saved/{name}") }
    }

    for folder in ["saved", "nowhere", "db/site.id"] {
      expect_refusal("ship db {folder}", no_backup)
    }

    _ = ok("backup db saved")
    _ = ok("ship db saved")
  })
}

test "a trim cuts off an earlier backup's folder, but not the latest's" with scenarios {
  with_unshipped_change(() => {
    _ = ok("trim db")
    _ = ok("ship db saved")
    _ = ok("backup db other")
    _ = ok("ship db saved")
    _ = ok("run db", "put supplies gauze 38")
    _ = ok("backup db other")
    _ = ok("trim db")
    expect_refusal("ship db saved", behind)
    _ = ok("ship db other")
    expect rows_from("saved") == ["gauze = 39\n", first_archive]

    _ = ok("backup db saved")
    _ = ok("ship db saved")
    expect rows_from("saved", site: "later") == rows_at("db")
  })
}

test "damage stops a ship only if it's in the log that's new" with scenarios {
  with_unshipped_change(() => {
    _ = ok("run db", "put supplies tape shipped")
    _ = ok("ship db saved")
    damage_the_log("shipped")
    _ = ok("run db", "put supplies swabs some")
    _ = ok("ship db saved")
    expect rows_from("saved") == rows_at("db")

    _ = ok("run db", "put supplies saline unsent")
    damage_the_log("unsent")
    before = files_in("saved")
    outcome = run_command("ship db saved")
    expect (outcome.exit_code, outcome.stdout) == (3, "") and files_in("saved") == before
  })
}

test "a ship doesn't build on a saved log that couldn't be used" with scenarios {
  with_unshipped_change(() => {
    _ = ok("ship db saved")
    name = oldest_segment_name("saved/shipped")
    write_file("saved/shipped/{name}", take_file("saved/shipped/{name}")[..20])
    expect_refusal("ship db saved", "the saved log's {name} is missing or cut short", exit_code: 3)
    damage("saved/shipped/index", "supplies")
    expect_refusal("ship db saved", "the saved log's index is damaged or cut short", exit_code: 3)
  })
}

// The log that's new ends one segment, fills another and begins a third.
fn with_new_segments(scene: fn()) {
  with_unshipped_change(() => {
    _ = ok("ship db saved")
    for count in [38, 37] {
      _ = ok("run db", "put supplies gauze {count}\nput supplies manual {"x".repeat(5000)}")
      _ = ok("run db", "delete supplies manual")
      _ = ok("backup db other")
    }

    scene()
  })
}

test "whatever stops a ship, the folder has all that was reported" with scenarios {
  ships_again = each(false, true)
  with_new_segments(() => {
    var outcome = simulate(() => run_command("ship db saved"))
    if ships_again { outcome = run_command("ship db saved") }
    scenarios.power_loss()
    rows = rows_from("saved")
    expect rows == ["gauze = 37\n", first_archive]
      or (rows == ["gauze = 39\n", first_archive] and outcome.stdout == "" and not ships_again)
  })
}

test "a ship can run beside any other command" with scenarios {
  other = each("run db", "trim db", "ship db saved", "backup db saved", "backup db other")
  with_new_segments(
    () => scenarios.check_concurrent(
      "ship db saved",
      other,
      reads: ["init site --from saved", "restore site supplies --from saved", "scan site supplies"],
      second_input: "put supplies gauze 36",
    )
  )
}

test "nothing waits for a ship that's copying, but a backup to the same folder" with scenarios {
  with_new_segments(() => {
    scenarios.set_disk_fault(:stalled("saved/shipped"))
    shipping = start_command("ship db saved")
    expect shipping.wait_for_exit(1s) is none
    backing_up = start_command("backup db saved")
    expect backing_up.wait_for_exit(1s) is none
    for command in ["run db", "backup db other", "ship db other"] {
      _ = ok(command, "put supplies gauze 36")
    }

    scenarios.set_disk_fault(:ok)
    expect (shipping.wait_for_exit(1s), backing_up.wait_for_exit(1s)) == (0, 0)
    expect rows_from("saved") == ["gauze = 36\n", first_archive]
  })
}

test "a ship that a trim overtakes leaves the folder as it was" with scenarios {
  with_new_segments(() => {
    before = files_in("saved")
    scenarios.set_disk_fault(:slow(10s))
    shipping = start_command("ship db saved")
    scenarios.wait_for(1m, () => files_in("saved") != before)
    scenarios.set_disk_fault(:ok)

    expect ok("trim db").ends_with("and kept 0\n")
    expect (shipping.wait_for_exit(1m), shipping.stderr()) == (1, "reopen: {behind}\n")
    expect files_in("saved") == before
  })
}

test "a backup that breaks off, and a trim, don't cut off the latest finished one" with scenarios {
  to = each("saved", "other")
  with_unshipped_change(() => {
    outcome = simulate(() => run_command("backup db {to}"))
    scenarios.power_loss()
    _ = ok("run db", "put supplies gauze 38")
    _ = ok("trim db")

    // One that's stopped at its very last step may have finished, but not if its folder failed.
    has_finished = outcome.exit_code == 0 or run_command("ship db saved").exit_code != 0
    expect not (has_finished and outcome.stderr.starts_with("reopen: {to}"))
    latest = if has_finished { to } else { "saved" }
    _ = ok("ship db {latest}")

    // A disk error may have made it leave out a file, whose earlier backup is then needed.
    for name, contents in files_in("saved") {
      if outcome.exit_code == 4 and not files_in(latest).has(name) and not name.contains("/") {
        write_file("{latest}/{name}", contents)
      }
    }

    expect rows_from(latest) == ["gauze = 38\n", first_archive]
  })
}

test "log that's lost from the start of what a trim kept is damage, and no gap" with scenarios {
  with_unshipped_change(() => {
    _ = ok("trim db")
    oldest = oldest_segment_name("saved/shipped")
    _ = ok("run db", "put supplies manual {"x".repeat(4 << 20)}")
    remove_file("db/log/{oldest}")
    expect run_command("ship db saved").exit_code == 3
  })
}

test "a backup of every file clears away what a killed ship left" with scenarios {
  with_new_segments(() => {
    _ = simulate(only: [:crash], () => run_command("ship db saved"))
    _ = ok("trim db")
    _ = ok("backup db saved")
    expect files_in("saved/shipped").size == 2
  })
}
