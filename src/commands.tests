// Helpers for the tests that run the real main on a simulated machine.
import file_details
import io
import server/scenarios { CommandResult, read_file_bytes, remove_file, run_command, write_file }
import ./main

// Runs a command that has to succeed, and returns what it prints.
pub fn ok(arguments: Str, input: Str = "") -> Text {
  outcome = run_command(arguments, input: input)
  expect (outcome.exit_code, outcome.stderr) == (0, "")
  outcome.stdout
}

pub fn refused(message: Str, exit_code: Int = 1, stdout: Str = "") -> CommandResult {
  CommandResult { exit_code, stdout, stderr: "reopen: {message}\n" }
}

// Runs a command that has to be refused, and to leave the backup's folder as it was.
pub fn expect_refusal(command: Str, message: Str, exit_code: Int = 1, folder: Str = "saved") {
  before = files_in(folder)
  expect run_command(command) == refused(message, exit_code)
  expect files_in(folder) == before
}

pub const saved_log_differs = "that folder's saved log has changes that this log lacks, and may "
  + "hold rows that exist nowhere else, so use a new folder"

// Makes the database "db". In archive, the key "2019" goes in file 0 and "2020" in file 1.
fn create_tables() {
  _ = ok("init db")
  _ = ok("create db supplies")
  _ = ok("create db archive --files 2")
  _ = ok(
    "run db",
    """
      begin load
      load: put supplies gauze 40
      load: put archive 2019 old scans
      load: put archive 2020 new scans
      commit load
      """,
  )
}

pub fn with_tables(scene: fn()) {
  scenarios.run(main.main, autostart: false, () => {
    create_tables()
    scene()
  })
}

pub const first_archive = "2019 = old scans\n2020 = new scans\n"
pub const first_rows: List<Text> = ["gauze = 40\n", first_archive]

// The tables are backed up, the log is trimmed, and then this script changes them.
pub fn with_changes_since_backup(script: Str, scene: fn()) {
  with_tables(() => {
    _ = ok("backup db saved")
    _ = ok("trim db")
    _ = ok("run db", script)
    scene()
  })
}

// This changes both of the archive's files.
pub const rescan = "put archive 2019 rescanned\nput archive 2020 newer scans"
pub const rescanned_archive = "2019 = rescanned\n2020 = newer scans\n"

pub const transfer = """
  begin transfer
  transfer: put supplies gauze 0
  transfer: delete archive 2019
  transfer: put archive 2020 overwritten

  """

pub const page_files: List<Text> = ["supplies.0", "archive.0", "archive.1"]
pub const archive_with_2021 = "2019 = old scans\n2020 = new scans\n2021 = after the backup\n"

// A backup is taken and work goes on. Then every page file is lost in the middle of a transaction.
pub fn after_disaster(scene: fn()) {
  with_tables(() => {
    _ = ok("backup db saved")
    _ = ok("run db", "put archive 2021 after the backup\n" + transfer + "checkpoint\nhalt")
    for name in page_files { remove_file("db/pages/{name}") }
    scene()
  })
}

pub const reads: List<Text> = ["scan db supplies", "scan db archive"]

pub const opening_commands: List<Text> = [
  "create db ward",
  "run db",
  "scan db supplies",
  "status db",
  "backup db saved",
  "ship db saved",
  "restore db supplies",
  "trim db",
]

// Checks the line that the status has for archive.1, and that no other file is affected.
pub fn expect_trouble(line: Str) {
  expect ok("status db")
    == "archive: blocked\n  archive.0 has caught up\n  archive.1 {line}\nsupplies: open\n"
}

pub fn rows_at(site: Str) -> List<Text> { [ok("scan {site} supplies"), ok("scan {site} archive")] }

// Makes a site from this backup folder alone, and returns its rows.
pub fn rows_from(backup: Str, site: Str = "site") -> List<Text> {
  expect run_command("init {site} --from {backup}").exit_code == 0
  _ = ok("restore {site} supplies archive --from {backup}")
  rows_at(site)
}

// Removes a file, and returns what it held.
pub fn take_file(path: Str) -> List<u8> {
  contents = read_file_bytes(path) else panic("there's no {path}")
  remove_file(path)
  contents
}

// Flips a bit where the file has this text.
pub fn damage(path: Str, text: Str) {
  var contents = take_file(path)
  at = contents.find_bytes(text) else panic("{path} doesn't have {text}")
  contents[at] ^= 1
  write_file(path, contents)
}

// Gives another folder a copy of the log of "db", as a recovery site has.
pub fn copy_log_to(folder: Str) {
  for path, contents in files_in("db/log") { write_file("{folder}/log/{path}", contents) }
}

// Gives the folder "db/site" page files of its own, and the very log that "db" has. Real sites
// would mount it. A link stands in for that here, and a link can't leave the folder that it's in.
pub fn share_log() {
  on_the_machine(() => {
    io.make_folders("db/site")
    io.rename("db/log", "db/site/log")
    file_details.make_symlink("site/log", "db/log")
  })

  _ = ok("restore db/site supplies archive")
}

pub fn on_the_machine(work: fn() fails io.Error) {
  scenarios.main_host().run_function(() => work() catch e { panic("{e}") })
}

// Returns every file below a folder, by its path from there.
pub fn files_in(folder: Str) -> Map<Text, List<u8>> {
  var found = Map<Text, List<u8>>()
  for path, contents in scenarios.main_host().edit_disk((edit disk) => copy disk.files) {
    if path.strip_prefix("{folder}/") is some(name) { found[name] = contents }
  }

  found
}

pub fn remove_files_in(folder: Str) {
  for name, _ in files_in(folder) { remove_file("{folder}/{name}") }
}
