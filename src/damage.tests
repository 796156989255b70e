// A restore tells a sound file from a damaged one, even if nothing has read the damage yet.
import server/scenarios { read_file_bytes, remove_file, run_command, start_command, write_file }
import ./commands { damage, ok, take_file, with_tables }
import ./pages { page_size }

test "a restore replaces a file with a damaged row that nobody has read" with scenarios {
  with_tables(() => {
    _ = ok("backup db saved")
    damage("db/pages/supplies.0", "gauze")
    expect run_command("restore db supplies --from saved") == scenarios.CommandResult {
      stdout: "restored supplies.0\narchive: open\nsupplies: open\n",
      stderr: "supplies.0 is damaged\n",
    }

    expect ok("scan db supplies") == "gauze = 40\n"
  })
}

const path = "db/pages/supplies.0"
const page_count = 13

// Gives the supplies a branch, a row of several pages, and pages that are free.
fn grow_the_supplies() {
  puts = List.filled_by(8, key => "put supplies {key} {"x".repeat(1500)}\n").join("")
  _ = ok("run db", "{puts}put supplies long {"y".repeat(6000)}\n")
  _ = ok("run db", "put supplies 0 changed")
}

test "a restore replaces a file exactly when its damage would stop some work" with scenarios {
  // These are in a page's link to the next, and in what it holds.
  at = each(0..page_count) * page_size + each(0, 8)
  with_tables(() => {
    grow_the_supplies()
    _ = ok("backup db saved")
    rows = ok("scan db supplies")
    var contents = take_file(path)
    expect contents.size == page_count * page_size
    contents[at] ^= 1
    write_file(path, contents)

    // Another site finds out, by reading every row and then changing one.
    commands.copy_log_to("probe")
    write_file("probe/pages/supplies.0", contents)
    work = "scan supplies\nput supplies gauze 39\n"
    is_harmed = run_command("run probe", input: work).stderr.contains("is damaged")

    said = run_command("restore db supplies --from saved").stdout
    expect said.starts_with(if is_harmed { "restored supplies.0" } else { "supplies.0 is already" })

    // Either copy of the header stands in for the other, so one that's damaged is only mended.
    now = read_file_bytes(path) else panic("the file is gone")
    expect now[..page_size] == now[page_size..2 * page_size]
    expect is_harmed or now[2 * page_size..] == contents[2 * page_size..]
    expect ok("scan db supplies") == rows
    _ = ok("run db", work)
  })
}

type State = sound | damaged | missing

test "each named file is checked, whatever state the others are in" with scenarios {
  states = List.filled_by(3, _ => each(State.all))
  with_tables(() => {
    _ = ok("create db ward --files 3")
    _ = ok("run db", List.filled_by(12, key => "put ward {key} beds\n").join(""))
    rows = ok("scan db ward")
    var expected = ""
    for index, state in states {
      if state is :damaged { damage("db/pages/ward.{index}", "beds") }
      if state is :missing { remove_file("db/pages/ward.{index}") }
      expected.add(
        if state is :sound {
          "ward.{index} is already there\n"
        } else {
          "rebuilt ward.{index} from the log alone\n"
        }
      )
    }

    expect run_command("restore db ward").stdout
      == "{expected}archive: open\nsupplies: open\nward: open\n"
    expect ok("scan db ward") == rows
  })
}

test "a damaged file that's put in place while a restore is copying is replaced" with scenarios {
  with_tables(() => {
    _ = ok("backup db saved")
    damage(path, "gauze")
    by_hand = take_file(path)
    scenarios.set_disk_fault(:stalled("saved/supplies.0"))
    restoring = start_command("restore db supplies --from saved")
    expect restoring.wait_for_exit(1s) is none
    write_file(path, by_hand)
    scenarios.set_disk_fault(:ok)

    expect restoring.wait_for_exit(2s) == 0
    expect restoring.stdout().starts_with("restored supplies.0\n")
    expect ok("scan db supplies") == "gauze = 40\n"
  })
}

test "a sound file isn't replaced when its pages are reused under a restore" with scenarios {
  with_tables(() => {
    grow_the_supplies()
    scenarios.check_concurrent(
      "restore db supplies",
      "run db",
      reads: ["scan db supplies"],
      second_input: List.filled_by(3, n => "put supplies 7 {n}\ncheckpoint\n").join(""),
    )
  })
}

test "a damaged file that can't be restored is kept, and blocks its table" with scenarios {
  with_tables(() => {
    _ = ok("backup db saved")
    _ = ok("trim db")
    damage(path, "gauze")
    contents = read_file_bytes(path)
    expect run_command("restore db supplies").exit_code == 1
    expect read_file_bytes("{path}.damaged") == contents
    expect ok("status db").ends_with("supplies: blocked\n  supplies.0 is damaged: restore it\n")
  })
}

test "whatever stops the restore of a damaged file, the next one finishes it" with scenarios {
  with_tables(() => {
    _ = ok("backup db saved")
    damage(path, "gauze")
    outcome = simulate(() => run_command("restore db supplies --from saved"))
    expect not outcome.stdout.contains("already there")
    expect run_command("restore db supplies --from saved").exit_code == 0
    expect ok("scan db supplies") == "gauze = 40\n"
  })
}

test "a damaged file that can't be set aside stops the restore in its turn" with scenarios {
  with_tables(() => {
    stranger = take_file("db/pages/supplies.0")
    write_file("db/pages/archive.1.damaged", stranger)
    damage("db/pages/archive.1", "new scans")
    outcome = run_command("restore db archive")
    expect (outcome.exit_code, outcome.stdout) == (1, "archive.0 is already there\n")
    expect outcome.stderr.contains("archive.1.damaged may hold rows that exist nowhere else")
    expect read_file_bytes("db/pages/archive.1.damaged") == stranger
  })
}

// The folder's copies are behind its saved log, which a new site has.
fn with_new_site(scene: fn()) {
  with_tables(() => {
    _ = ok("backup db saved")
    _ = ok("run db", "put supplies gauze 38\ncheckpoint\nput supplies gauze 39\nput archive 2020 x")
    _ = ok("ship db saved")
    expect run_command("init site --from saved").exit_code == 0
    scene()
  })
}

test "a sound copy that a backup replaces under a restore is restored" with scenarios {
  with_new_site(
    () => scenarios.check_concurrent(
      "restore site supplies --from saved",
      "backup db saved",
      reads: ["scan site supplies"],
    )
  )
}

test "whenever its copy is replaced, a restore works or gives the true reason" with scenarios {
  (steps, is_ahead) = (each(1..=4), each(false, true))
  with_new_site(() => {
    if is_ahead { _ = ok("run db", "put supplies gauze 0") }
    _ = ok("backup db later")
    replacement = take_file("later/supplies.0")

    // Stalling the copy and the drafts by turns takes the restore a step at a time.
    write_file("site/pages/restoring/supplies.0", "left by a kill")
    scenarios.set_disk_fault(:stalled("saved"))
    restoring = start_command("restore site supplies --from saved")
    for step in 1..=steps {
      scenarios.wait(1s)
      if step == steps { break }
      scenarios.set_disk_fault(:stalled(["saved", "site/pages/restoring"][step % 2]))
    }

    remove_file("saved/supplies.0")
    write_file("saved/supplies.0", replacement)
    scenarios.set_disk_fault(:ok)
    if restoring.wait_for_exit(1s) == 0 {
      expect ok("scan site supplies") == "gauze = 39\n"
    } else {
      expect is_ahead and restoring.stderr().ends_with("has changes that aren't in this log\n")
    }
  })
}
