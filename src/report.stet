// Says which tables are open, and what each of the others is waiting for.
import ./availability { Slot, Trouble }
import ./database { Database }
import ./ledger { FileHistory }

fn remedy(trouble: Trouble) -> Str {
  match trouble {
    :missing | :damaged => "restore it"
    :incomplete => "let the copy finish, or restore it"
    :failing(_) => "mend that, or move it away and restore it"
    :stranger | :diverged | :too_old => "move it away and restore it"
    :log_damaged(_) => "put back a good copy of the log"
  }
}

fn print_file(history: FileHistory, slot: Slot) {
  Console.print(match slot {
    :present(_) => "  {history.name} has caught up"
    :away(trouble) => "  {history.name} {trouble.explain()}: {remedy(trouble)}"
  })

  for number in history.unfinished.keys().sorted() {
    unfinished = history.unfinished[number]
    changes = unfinished.count.with_noun("change", "changes")
    Console.print("    {changes} to undo, from transaction {number} ({unfinished.name})")
  }
}

pub fn print_table(db: Database, name: Str) {
  shown = db.known.tables[name]
  if db.is_open(shown) {
    Console.print("{name}: open")
    return
  }

  Console.print("{name}: blocked")
  for file in shown.first_file..shown.end_file() {
    print_file(db.known.files[file], db.slots[file])
  }
}

pub fn print_status(db: Database) {
  for name in db.known.tables.keys().sorted() { print_table(db, name) }
}
