// Which page files can be used, why the others can't, and the rule for opening a table.
import io
import ./ledger { FileHistory, Ledger, Table }
import ./log { Position }
import ./page_file { Identity, PageFile }
import ./pages

pub type Trouble =
  | missing
  | incomplete
  | damaged
  | failing(reason: Text)
  | stranger
  | diverged
  | too_old
  | log_damaged(Position)

pub fn Trouble.explain(self) -> Text {
  match self {
    :missing => "is missing"
    :incomplete => "is only partly copied"
    :damaged => "is damaged"
    :failing(reason) => "can't be used: {reason}"
    :stranger => "is really another file, or is from another database"
    :diverged => "has changes that aren't in this log"
    :too_old => "is older than the log that's kept"
    :log_damaged(position) => "needs the log at position {position}, which is damaged or missing"
  }
}

// Any other file may hold rows that the log doesn't, so it's left for a person to move.
pub fn Trouble.may_replace(self) -> Bool { self is :missing | :incomplete | :damaged }

// The place of one page file in an open database.
pub type Slot = present(PageFile) | away(Trouble)

fn failing_as_trouble<T: Owned>(
  work: fn() -> T fails page_file.Incomplete | pages.Damaged | io.Error,
) -> T {
  work() catch e {
    match e {
      page_file.Incomplete(_) => fail Trouble.incomplete
      pages.Damaged(_) => fail Trouble.damaged
      io.Error(error) if error.reason is :missing => fail Trouble.missing
      io.Error(error) => fail Trouble.failing(error.unquoted())
    }
  }
}

// Reads old log on behalf of a page file. If that fails, it's only that file's trouble.
pub fn reading_log<T: Owned>(read: fn() -> T fails log.Damaged | io.Error) -> T fails Trouble {
  read() catch e {
    match e {
      log.Damaged(damage) => fail Trouble.log_damaged(damage.position)
      io.Error(error) => fail Trouble.failing(error.unquoted())
    }
  }
}

// Looks for a page file. One that's present may still have to catch up.
pub fn Slot.find(path: Path, identity: Identity) -> Slot {
  file = failing_as_trouble(() => page_file.open(path)) catch trouble { return :away(trouble) }
  if file.identity() == identity { :present(file) } else { :away(:stranger) }
}

// Does some work on the file, or returns none if it's away. If the work fails, the file is away
// from then on. Its edits are dropped, which loses nothing, since they're all in the log.
pub fn Slot.attempt<T: Owned>(
  edit self,
  work: fn(edit PageFile) -> T fails page_file.Incomplete | pages.Damaged | io.Error,
) -> T? {
  failing_as_trouble(() => if edit self is :present(file) {
    some(work(edit file) catch pages.Damaged(damage) {
      // Another file in its place would have the wrong pages too.
      file.confirm()
      fail damage
    })
  } else {
    none
  }) catch trouble {
    self = :away(trouble)
    none
  }
}

// `running` has the transactions of this run that may yet commit. Any other has to be undone.
pub fn is_ready(history: FileHistory, slot: Slot, running: Set<Size>) -> Bool {
  slot is :present(file)
    and file.version == history.latest
    and history.unfinished.all((number, _) => running.has(number))
}

// `slots` has one for each of the ledger's files.
pub fn is_open(wanted: Table, known: Ledger, slots: [Slot], running: Set<Size>) -> Bool {
  require wanted.first_file + wanted.file_count <= min(slots.size, known.files.size)

  // A table is open exactly when all its own files have caught up and have nothing left to undo.
  claim result == every at in wanted.first_file..wanted.first_file + wanted.file_count {
    slots[at] is :present(file)
      and file.version == known.files[at].latest
      and every number, _ in known.files[at].unfinished { running.has(number) }
  }

  for at in wanted.first_file..wanted.end_file() {
    if not is_ready(known.files[at], slots[at], running) { return false }
  }

  true
}
