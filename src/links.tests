// The program can't follow a link out of DB, so the log's disk has to be mounted.
import file_details
import io
import system
import server/scenarios { run_command }
import ./commands { files_in, ok, on_the_machine, opening_commands, refused, with_tables }

const mount_it = "db/log is a link that leads out of the database's folder, so mount the disk there"

test "a log that's a link to another disk is refused, with what to do instead" with scenarios {
  with_tables(() => {
    on_the_machine(() => {
      io.rename("db/log", "mirror")
      file_details.make_symlink("../mirror", "db/log")
    })

    expect run_command("status db") == refused(mount_it, exit_code: 3)
  })
}

// The log is in mirror/ and in db/inner/, and db/hop is a link to the first.
fn with_link_to(target: Str, scene: fn()) {
  with_tables(() => {
    _ = ok("backup db saved")
    commands.copy_log_to("mirror")
    on_the_machine(() => {
      io.rename("db/log", "db/inner")
      file_details.make_symlink("../mirror/log", "db/hop")
      file_details.make_symlink(system.any_path(target), "db/log")
    })

    scene()
  })
}

test "every command says so, however the link leads out" with scenarios {
  target =
    each("../mirror/log", "/here/mirror/log", "../unmounted", "inner/../../mirror/log", "hop")
  with_link_to(target, () => {
    before = files_in("mirror")
    for command in opening_commands + ["init db", "init db --from saved"] {
      expect run_command(command) == refused(mount_it, exit_code: 3)
    }

    expect files_in("mirror") == before
  })
}

test "a link that stays in the database's folder is followed" with scenarios {
  with_link_to(each("inner", "/here/db/inner", "../db/inner"), () => {
    expect ok("scan db supplies") == "gauze = 40\n"
  })
}
