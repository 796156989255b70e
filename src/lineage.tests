// A site's log is put back from a mirror that fell behind, and the site goes on from there.
import server/scenarios { remove_file, write_file }
import ./commands { expect_refusal, files_in, ok, remove_files_in, rows_at, rows_from }
import ./commands { saved_log_differs, with_tables }
import ./segments { damage_the_log }

fn mirror_the_site() -> Map<Text, List<u8>> { files_in("db") }

fn fall_back_to(mirror: Map<Text, List<u8>>) {
  remove_files_in("db")
  for name, contents in mirror { write_file("db/{name}", contents) }
}

fn expect_refused(tried: [Str] = ["ship", "backup"]) {
  for command in tried { expect_refusal("{command} db saved", saved_log_differs) }
}

// Each is what the site does next. The first two leave its log just as long as the saved one.
const other_work: List<Text> = [
  "put supplies gauze 38",
  "put supplies swabs 39",
  "put supplies gauze 7",
  "get supplies gauze",
]

test "a saved log with a change that this log lacks is refused, however far this one grows"
    with scenarios {
  work = other_work[each(0..other_work.size)]
  with_tables(() => {
    _ = ok("backup db saved")
    mirror = mirror_the_site()
    _ = ok("run db", "put supplies gauze 39")
    _ = ok("backup db saved")
    fall_back_to(mirror)

    _ = ok("run db", work)
    expect_refused()
    for more in ["backup db other", "run db", "backup db other", "trim db"] {
      _ = ok(more, "put archive 2021 {"long".repeat(100)}")
      expect_refused()
    }
  })
}

test "it's refused too once the same file has changed again" with scenarios {
  work = other_work[each(0..other_work.size)]
  with_tables(() => {
    _ = ok("backup db saved")
    mirror = mirror_the_site()
    _ = ok("run db", "put supplies gauze 39")
    _ = ok("backup db saved")
    fall_back_to(mirror)

    _ = ok("run db", work)
    _ = ok("backup db other")
    _ = ok("run db", "put supplies tape {"long".repeat(100)}")
    _ = ok("backup db other")
    expect_refused()

    // Damage to the log that's new doesn't hide it.
    damage_the_log("long")
    expect_refused(["backup"])
  })
}

test "so is one with a table that this log lacks, or another database's" with scenarios {
  is_another_database = each(false, true)
  with_tables(() => {
    _ = ok("backup db saved")
    mirror = mirror_the_site()
    _ = ok("create db ward")
    _ = ok("backup db saved")
    if is_another_database {
      fall_back_to(Map.of_pairs([("site.id", copy mirror["site.id"])]))
      _ = ok("init db")
    } else {
      fall_back_to(mirror)
    }

    _ = ok("create db beds")
    _ = ok("backup db other")
    expect_refused()
  })
}

test "so is one that has only the commit of a transaction that this log undid" with scenarios {
  with_tables(() => {
    _ = ok("backup db saved")
    client = scenarios.start_command("run db")
    client.type_text("begin order\norder: put supplies gauze 39\ncheckpoint\n")
    scenarios.wait(1s)
    mirror = mirror_the_site()
    client.type_text("commit order\n")
    client.close_input()
    expect client.wait_for_exit(1s) == 0
    _ = ok("backup db saved")

    fall_back_to(mirror)
    _ = ok("run db", "put archive 2021 {"long".repeat(100)}")
    expect_refused()
  })
}

test "a folder that's nobody's isn't taken if its saved log is refused" with scenarios {
  with_tables(() => {
    mirror = mirror_the_site()
    _ = ok("create db ward")
    _ = ok("backup db saved")
    remove_file("saved/owner.id")
    fall_back_to(mirror)
    expect_refused(["backup"])
  })
}

test "a backup isn't stopped by damage to the log that's new" with scenarios {
  with_tables(() => {
    _ = ok("backup db saved")
    _ = ok("run db", "put supplies gauze unshipped")
    damage_the_log("unshipped")
    _ = ok("backup db saved")
    expect rows_from("saved") == rows_at("db")
  })
}
