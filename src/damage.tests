// A restore tells a sound file from a damaged one, even if nothing has read the damage yet.
import server/scenarios { run_command }
import ./commands { damage, ok, with_tables }

test "a restore replaces a file with a damaged row that nobody has read" with scenarios {
  with_tables(() => {
    _ = ok("backup db saved")
    damage("db/pages/supplies.0", "gauze")
    expect run_command("restore db supplies --from saved") == scenarios.CommandResult {
      stdout: "restored supplies.0\narchive: open\nsupplies: open\n",
      stderr: "supplies.0 is damaged\n",
    }

    expect ok("scan db supplies") == "gauze = 40\n"
  })
}
