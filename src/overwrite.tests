// No command may destroy a page file whose rows might exist nowhere else.
import server/scenarios { read_file_bytes, run_command, start_command, wait, write_file }
import ./commands { copy_log_to, damage, ok, refused, take_file, with_tables }

fn from_another_database() -> List<u8> {
  _ = ok("init other")
  _ = ok("create other supplies")
  _ = ok("run other", "put supplies gauze irreplaceable")
  take_file("other/pages/supplies.0")
}

fn from_a_log_that_went_further() -> List<u8> {
  copy_log_to("site")
  _ = ok("restore site supplies")
  _ = ok("run site", "put supplies gauze irreplaceable")
  take_file("site/pages/supplies.0")
}

fn in_the_way(file: Str) -> scenarios.CommandResult {
  refused("{file} may hold rows that exist nowhere else, so move it away first")
}

// Returns the exit code of a script that reads the supplies after their file was replaced under it.
fn replace_under_a_run(contents: [u8]) -> Int? {
  client = start_command("run db")
  client.type_text("begin look\nlook: get archive 2019\n")
  wait(1s)
  write_file("db/pages/supplies.0", contents)
  client.type_text("look: get supplies gauze\ncommit look\n")
  client.close_input()
  client.wait_for_exit(1s)
}

test "another database's file that arrives under a run isn't taken for damage" with scenarios {
  with_tables(() => {
    stranger = from_another_database()
    expect replace_under_a_run(stranger) == 4
    expect run_command("restore db supplies") == in_the_way("supplies.0")
    expect read_file_bytes("db/pages/supplies.0") == stranger
  })
}

test "another database's file isn't replaced just because it's cut short" with scenarios {
  with_tables(() => {
    var stranger = from_another_database()
    _ = stranger.pop()
    write_file("saved/supplies.0", stranger)
    expect run_command("backup db saved") == in_the_way("the backup's supplies.0")
    write_file("db/pages/supplies.0", stranger)
    expect run_command("restore db supplies") == in_the_way("supplies.0")
  })
}

type Origin = another_database | another_table | ahead_of_the_log
type Condition = whole | cut_short | only_a_header | torn_header | bad_page

table Place             | path: Str {
  among_the_pages       | "db/pages/supplies.0"
  under_a_run           | "db/pages/supplies.0"
  set_aside             | "db/pages/supplies.0.damaged"
  beside_a_damaged_file | "db/pages/supplies.0.damaged"
  in_the_backup         | "saved/supplies.0"
}

fn foreign_file(origin: Origin, condition: Condition) -> List<u8> {
  var contents = match origin {
    :another_database => from_another_database()
    :another_table => read_file_bytes("db/pages/archive.0") else panic("there's no archive")
    :ahead_of_the_log => from_a_log_that_went_further()
  }

  match condition {
    :whole => {}
    :cut_short => _ = contents.pop()
    :only_a_header => contents.truncate(4096)
    :torn_header => contents[20] ^= 1
    :bad_page => contents[2 * 4096 + 10] ^= 1
  }

  contents
}

test "no command moves or changes a file whose header isn't of this log" with scenarios {
  (origin, condition, place) = (each(Origin.all), each(Condition.all), each(Place.all))
  with_tables(() => {
    contents = foreign_file(origin, condition)
    if place is :under_a_run {
      _ = replace_under_a_run(contents)
    } else {
      write_file(place.path, contents)
    }

    if place is :set_aside { _ = take_file("db/pages/supplies.0") }
    if place is :beside_a_damaged_file { damage("db/pages/supplies.0", "gauze") }
    for command in ["scan db supplies", "restore db supplies", "backup db saved", "trim db"] {
      _ = run_command(command)
      expect read_file_bytes(place.path) == contents
    }
  })
}

test "this database's own file is replaced when it's cut short, wherever it's cut" with scenarios {
  size = each(0, 100, 4096, 2 * 4096, 3 * 4096 - 1)
  with_tables(() => {
    contents = take_file("db/pages/supplies.0")
    for folder in ["db/pages", "saved"] { write_file("{folder}/supplies.0", contents[..size]) }
    _ = ok("restore db supplies")
    _ = ok("run db", "put supplies gauze 39")
    _ = ok("backup db saved")
    expect ok("scan db supplies") == "gauze = 39\n"
  })
}
