// A backup folder belongs to one site, and no other site's backup changes it.
import server/scenarios { remove_file, run_command }
import ./commands { copy_log_to, ok, with_tables }

test "a drill's backup doesn't spoil the main site's" with scenarios {
  with_tables(() => {
    _ = ok("backup db saved")
    _ = ok("trim db")
    copy_log_to("drill")
    _ = ok("restore drill supplies archive --from saved")
    _ = ok("run drill", "put supplies gauze 0")
    _ = run_command("backup drill saved")

    remove_file("db/pages/supplies.0")
    _ = ok("restore db supplies --from saved")
    expect ok("scan db supplies") == "gauze = 40\n"
  })
}
