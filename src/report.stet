// Says which tables are open, and what each of the others is waiting for.
import ./availability { Slot, Trouble }
import ./database { Database }
import ./ledger { FileHistory }
import ./output { Output }
import ./retention

fn remedy(trouble: Trouble) -> Str {
  match trouble {
    :missing | :damaged => "restore it"
    :incomplete => "let the copy finish, or restore it"
    :failing(_) => "mend that, or move it away and restore it"
    :stranger | :diverged | :too_old => "move it away and restore it"
    :log_damaged(_) => "put back a good copy of the log"
  }
}

fn print_file(edit out: Output, history: FileHistory, slot: Slot) {
  out.print(match slot {
    :present(_) => "  {history.name} has caught up"
    :away(trouble) => "  {history.name} {trouble.explain()}: {remedy(trouble)}"
  })

  for number in history.unfinished.keys().sorted() {
    unfinished = history.unfinished[number]
    changes = unfinished.count.with_noun("change", "changes")
    out.print("    {changes} to undo, from transaction {number} ({unfinished.name})")
  }
}

fn print_table(edit out: Output, db: Database, name: Str) {
  shown = db.known.tables[name]
  if db.is_open(shown) {
    out.print("{name}: open")
    return
  }

  out.print("{name}: blocked")
  for file in shown.first_file..shown.end_file() {
    print_file(edit out, db.known.files[file], db.slots[file])
  }
}

pub fn print_status(edit out: Output, db: Database) {
  for name in db.known.tables.keys().sorted() { print_table(edit out, db, name) }
}

// Says what a trim discarded, and what keeps the rest.
pub fn print_trim(edit out: Output, db: Database, discarded: Int) {
  end = db.writer.end
  out.print("discarded {discarded} bytes of log, and kept {end - db.writer.segments.start()}")
  for at, file in db.known.files {
    needed = end - retention.needed_from(file, end)
    if db.slots[at] is :away(_) {
      out.print("  {file.name} holds all of it until it's back")
    } else if needed > 0 {
      out.print("  {file.name} holds the last {needed} until it's backed up")
    }
  }

  if db.writer.segments.starts.get(1) is some(next)
      and next <= retention.keep_from(db.known.files, db.slots, end)
      and db.held_from is some(held) {
    out.print("  the last {end - held} are held until another backup has finished")
  }
}
