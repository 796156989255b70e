// Bringing many files back mustn't cost a pass over the log for each.
import server/scenarios { remove_file, write_file }
import ./commands { damage, ok, take_file, with_tables }

const file_count = 10
const log_size = 2_000_000

fn put_rows(value: Str) {
  _ = ok("run db", List.filled_by(30, key => "put scans {key} {value}\n").join(""))
}

fn lengthen_the_log() {
  _ = ok("run db", "put supplies manual {"x".repeat(log_size)}")
}

fn lose_the_files() {
  for index in 0..file_count { remove_file("db/pages/scans.{index}") }
}

fn bytes_read() -> Int {
  Disk.read_at.calls.sum(call => if call.result is some(:ok(count)) { count } else { 0 })
}

// The limit leaves room for one pass, and for the page files and their headers.
fn expect_open_after_one_pass(command: Str) {
  before = bytes_read()
  expect ok(command).contains("scans: open\n")
  expect bytes_read() - before < 2 * log_size
}

test "restoring a table doesn't read the log once for each of its files" with scenarios {
  with_tables(() => {
    _ = ok("create db scans --files {file_count}")
    put_rows("early")
    lengthen_the_log()
    put_rows("late")
    lose_the_files()
    expect_open_after_one_pass("restore db scans")
  })
}

test "damaged files share a pass too" with scenarios {
  with_tables(() => {
    _ = ok("create db scans --files {file_count}")
    put_rows("early")
    lengthen_the_log()
    put_rows("late")
    for index in 0..file_count { damage("db/pages/scans.{index}", "late") }

    before = bytes_read()
    expect scenarios.run_command("restore db scans").stdout.count("rebuilt") == file_count
    expect bytes_read() - before < 2 * log_size
  })
}

type Way = as_a_table | file_by_file | by_hand

test "files share a pass however they come back, and wherever each left off" with scenarios {
  (way, is_latest_backup) = (each(Way.all), each(false, true))
  with_tables(() => {
    // Each backup starts a new file of log, so the page files' last changes are spread over many.
    _ = ok("create db scans --files {file_count}")
    for key in 0..file_count {
      _ = ok("run db", "put scans {key} early")
      _ = ok("backup db saved")
    }

    put_rows("middle")
    lengthen_the_log()
    put_rows("late")
    if not is_latest_backup { _ = ok("backup db newer") }
    rows = ok("scan db scans")
    lose_the_files()

    names = List.filled_by(file_count, index => "scans.{index}").reversed()
    if way is :by_hand {
      for name in names { write_file("db/pages/{name}", take_file("saved/{name}")) }
    }

    expect_open_after_one_pass(match way {
      :as_a_table => "restore db scans --from saved"
      :file_by_file => "restore db {names.join(" ")} --from saved"
      :by_hand => "status db"
    })

    expect ok("scan db scans") == rows
  })
}

fn bytes_written() -> Int { Disk.write_at.calls.sum(call => call.args.data.size) }

test "a ship's work doesn't grow with what was shipped before" with scenarios {
  with_tables(() => {
    _ = ok("backup db saved")
    _ = ok("run db", "put archive 2021 {"x".repeat(log_size)}")
    start = bytes_read() + bytes_written()
    _ = ok("ship db saved")
    expect bytes_read() + bytes_written() - start > 2 * log_size

    _ = ok("run db", "put supplies gauze 39")
    before = bytes_read() + bytes_written()
    _ = ok("ship db saved")
    expect bytes_read() + bytes_written() - before < log_size / 50
  })
}

test "a backup of the supplies doesn't work through the archive, or the log that loaded it"
    with scenarios {
  (folder, trims) = each(("sunday", false), ("sunday", true), ("hourly", true))
  with_tables(() => {
    _ = ok("run db", "put archive 2021 {"x".repeat(log_size)}")
    _ = ok("backup db sunday")
    if trims { _ = ok("trim db") }
    for hour in 0..2 {
      _ = ok("run db", "put supplies gauze {hour}")
      before = bytes_read() + bytes_written()
      _ = ok("backup db {folder} supplies")
      expect bytes_read() + bytes_written() - before < log_size / 10
    }
  })
}
