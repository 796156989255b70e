// Bringing many files back mustn't cost a pass over the log for each.
import server/scenarios { remove_file }
import ./commands { ok, with_tables }

const file_count = 10
const log_size = 2_000_000

fn put_rows(value: Str) {
  _ = ok("run db", List.filled_by(30, key => "put scans {key} {value}\n").join(""))
}

fn lengthen_the_log() {
  _ = ok("run db", "put supplies manual {"x".repeat(log_size)}")
}

fn lose_the_files() {
  for index in 0..file_count { remove_file("db/pages/scans.{index}") }
}

fn bytes_read() -> Int {
  Disk.read_at.calls.sum(call => if call.result is some(:ok(count)) { count } else { 0 })
}

// The limit leaves room for one pass, and for the page files and their headers.
fn expect_open_after_one_pass(command: Str) {
  before = bytes_read()
  expect ok(command).contains("scans: open\n")
  expect bytes_read() - before < 2 * log_size
}

test "restoring a table doesn't read the log once for each of its files" with scenarios {
  with_tables(() => {
    _ = ok("create db scans --files {file_count}")
    put_rows("early")
    lengthen_the_log()
    put_rows("late")
    lose_the_files()
    expect_open_after_one_pass("restore db scans")
  })
}
