// The program can't follow a link out of DB, so the log's disk has to be mounted.
import file_details
import io
import server/scenarios { run_command }
import ./commands { on_the_machine, refused, with_tables }

const mount_it = "db/log is a link that leads out of the database's folder, so mount the disk there"

test "a log that's a link to another disk is refused, with what to do instead" with scenarios {
  with_tables(() => {
    on_the_machine(() => {
      io.rename("db/log", "mirror")
      file_details.make_symlink("../mirror", "db/log")
    })

    expect run_command("status db") == refused(mount_it, exit_code: 3)
  })
}
