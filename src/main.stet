// reopen: a database that opens after a disaster with only some of its files restored.
import cli
import io
import system
import unix { Stderr }
import ./checkpoint
import ./database
import ./ledger { FileCount, TableName }
import ./lineage
import ./log
import ./output { Output, Warn, Warnings }
import ./page_file
import ./redo
import ./refusal { Refusal }
import ./report
import ./restore
import ./session
import ./shipped

// Log is only discarded by the one function that asks how much has to be kept.
claim never uses log.Writer.discard_before except [database.Database.trim_log]

// Files are only copied to a backup by the one function that asks whose folder it is.
claim never uses database.Database.back_up_file except [database.Database.back_up]

// The same goes for a saved log.
claim never uses shipped.extend except [database.Database.back_up, database.ship]
claim never uses shipped.save_all except [database.Database.back_up]
claim never uses shipped.save_onward except [database.Database.back_up]
claim never uses shipped.start_afresh except [database.Database.back_up]

// There's no way to change a row, the log or the ledger but by the functions whose claims say how.
claim never uses page_file.PageFile.apply except [database.Database.change_row, redo.catch_up]
claim never uses database.Database.change_row except [database.Database.set, database.Database.undo]
claim never uses log.Writer.add except [database.Database.record]

claim never uses ledger.Ledger.apply except [
  database.Database.record,
  database.open,
  lineage.compare,  // This only works on a copy of a saved log's ledger.
]

// A database that opens with only some of its files, and lets the others catch up later.
type Command =
  | init(db: cli.File, Origin)  // make a database in the folder DB
  | create(db: cli.File, name: TableName, Layout)  // add a table
  | run(db: cli.File, script: cli.File?)  // run a script, or standard input
  | scan(db: cli.File, name: Text)  // print a table's rows
  | status(db: cli.File)  // say which tables are blocked, and why
  | backup(db: cli.File, to: cli.File, names: List<Text>)  // copy NAMES, or all, and the log to TO
  | ship(db: cli.File, to: cli.File)  // bring the log that's in TO up to date
  | restore(db: cli.File, names: Names, Source)  // bring back these tables or files, in order
  | trim(db: cli.File)  // discard the log that no file needs

Command is cli.Cli

data Origin {
  from: cli.File?,  // the backup whose saved log it starts from; without one, it's empty
}

Origin is cli.Cli { from as "--from BACKUP" }

data Layout {
  files: FileCount = 1,  // how many page files to spread its rows over
}

data Source {
  from: cli.File?,  // the backup's folder; without one, files are rebuilt from the log alone
}

Source is cli.Cli { from as "--from BACKUP" }

type Names = List<Text> where it.size > 0

fn with_database<T: Owned, E>(
  folder: Path,
  work: fn(edit database.Database) -> T fails E | Refusal | io.Error,
) -> T {
  database.with_open(folder, database.Tuning {}, work)
}

fn open_new_site(folder: Path, backup: Path, edit out: Output) {
  as_of = database.create_from(folder, backup)
  Warn.line("the log is as of {as_of}")
  with_database(folder, (edit db) => report.print_status(edit out, db))
}

fn restore_files(folder: Path, names: [Text], backup: Path?, edit out: Output) {
  restore.restore(folder, names, backup, database.Tuning {}, (name, outcome) => {
    out.print(match outcome {
      :already_there => "{name} is already there"
      :from_backup => "restored {name}"
      :from_log => "rebuilt {name} from the log alone"
    })
  })

  with_database(folder, (edit db) => report.print_status(edit out, db))
}

fn Command.folder(self) -> Path {
  match self {
    :init(db, _) | :status(db) | :trim(db) => db.path()
    :run(db, _) | :scan(db, _) | :backup(db, _, _) | :ship(db, _) => db.path()
    :create(db, _, _) | :restore(db, _, _) => db.path()
  }
}

fn perform(command: Command, edit out: Output) {
  // Any other way of printing could wait for its reader with the database open.
  claim never uses Console.print except [Output.send]
  claim never uses Stderr.write

  match command {
    :init(folder, origin) => if origin.from is some(backup) {
      open_new_site(folder.path(), backup.path(), edit out)
    } else {
      database.create(folder.path())
    }
    :create(folder, name, layout) =>
      with_database(folder.path(), (edit db) => db.create_table(name, layout.files))
    :run(folder, script) => session.run(folder.path(), io.reader_or_stdin(script?.path()), edit out)
    :scan(folder, name) => with_database(folder.path(), (edit db) => {
      transaction = db.begin("scan")
      db.scan(transaction, name, row => out.print_row(row.key, row.value))
    })
    :status(folder) => with_database(folder.path(), (edit db) => report.print_status(edit out, db))
    :backup(folder, to, names) => database.back_up(
      folder.path(),
      to.path(),
      names,
      database.Tuning {},
      name => { out.print("backed up {name}") },
    )
    :ship(folder, to) => {
      database.ship(folder.path(), to.path(), database.Tuning {})
      out.print("shipped the log")
    }
    :restore(folder, names, source) =>
      restore_files(folder.path(), names, source.from?.path(), edit out)
    :trim(folder) => with_database(folder.path(), (edit db) => {
      discarded = db.trim_log()
      report.print_trim(edit out, db, discarded)
    })
  }
}

const refused_code: u8 = 1
const storage_failed_code: u8 = 3
const blocked_code: u8 = 4        // The same request may work once more files are back.
const closed_pipe_code: u8 = 141  // This is what a shell gives a program that SIGPIPE ends.

fn complain(code: u8, message: Str) -> u8 {
  io.report(code, "reopen: {system.unquoted_line(message)}")
}

fn report_refusal(refusal: Refusal, place: Str) -> u8 {
  code = match refusal {
    :blocked(_, _) | :left_out(_) => blocked_code
    :cannot_restore(_, _, is_disk_error) if is_disk_error => storage_failed_code
    else => refused_code
  }

  complain(code, "{place}{refusal.message()}")
}

// The two may have one reader, so a warning that's been begun is finished first.
fn deliver(edit out: Output, edit warnings: Warnings) {
  if warnings.is_mid_line { warnings.deliver() }
  out.deliver() catch e {
    warnings.deliver()
    fail e
  }

  warnings.deliver()
}

fn main() -> u8 {
  command = cli.read<Command>("reopen") catch e { return cli.report(e) }
  var out = Output(command.folder()), warnings = Warnings()
  {
    with Warn = edit warnings { perform(command, edit out) }
    deliver(edit out, edit warnings)
  } catch e {
    deliver(edit out, edit warnings) catch _ {}  // The first failure is the one to report.
    return match e {
      Refusal(refusal) => report_refusal(refusal, "")
      session.RefusedLine(line) => report_refusal(line.refusal, "line {line.number}: ")
      io.Error(error) if error.reason is :closed => closed_pipe_code
      io.Error(error) => complain(storage_failed_code, error.unquoted())
      log.Damaged(damage) => complain(storage_failed_code, "{damage}")
      checkpoint.Damaged(damage) => complain(storage_failed_code, "{damage}")
      checkpoint.Missing(loss) => complain(storage_failed_code, "{loss}")
      database.LinkedLog(link) => complain(storage_failed_code, "{link}")
      shipped.Incomplete(loss) => complain(storage_failed_code, "{loss}")
      shipped.DamagedIndex(damage) => complain(storage_failed_code, "{damage}")
    }
  }

  0
}
