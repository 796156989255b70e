// No command may destroy a page file whose rows might exist nowhere else.
import server/scenarios { read_file_bytes, run_command, start_command, wait, write_file }
import ./commands { ok, refused, take_file, with_tables }

fn from_another_database() -> List<u8> {
  _ = ok("init other")
  _ = ok("create other supplies")
  _ = ok("run other", "put supplies gauze irreplaceable")
  take_file("other/pages/supplies.0")
}

fn in_the_way(file: Str) -> scenarios.CommandResult {
  refused("{file} may hold rows that exist nowhere else, so move it away first")
}

// Returns the exit code of a script that reads the supplies after their file was replaced under it.
fn replace_under_a_run(contents: [u8]) -> Int? {
  client = start_command("run db")
  client.type_text("begin look\n")
  wait(1s)
  write_file("db/pages/supplies.0", contents)
  client.type_text("look: get supplies gauze\ncommit look\n")
  client.close_input()
  client.wait_for_exit(1s)
}

test "another database's file that arrives under a run isn't taken for damage" with scenarios {
  with_tables(() => {
    stranger = from_another_database()
    expect replace_under_a_run(stranger) == 4
    expect run_command("restore db supplies") == in_the_way("supplies.0")
    expect read_file_bytes("db/pages/supplies.0") == stranger
  })
}

test "another database's file isn't replaced just because it's cut short" with scenarios {
  with_tables(() => {
    var stranger = from_another_database()
    _ = stranger.pop()
    write_file("saved/supplies.0", stranger)
    expect run_command("backup db saved") == in_the_way("the backup's supplies.0")
    write_file("db/pages/supplies.0", stranger)
    expect run_command("restore db supplies") == in_the_way("supplies.0")
  })
}
