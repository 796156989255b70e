// Runs a script against a database. The first line that's refused ends it, since the lines after
// might otherwise commit a transaction with a part left out.
import io
import tasks
import ./database { Database }
import ./ledger { Transaction }
import ./output { Output }
import ./refusal { Refusal }
import ./statement { Action, Statement }

pub data RefusedLine { number: Int, refusal: Refusal }

type Session { db: Database, transactions: Map<Text, Transaction> = Map() }

// Opens the database, and begins these transactions.
fn Session.new(folder: Path, begun: [Text]) -> Session {
  var session = Session { db: database.open(folder) }
  for name in begun { session.transactions[name] = session.db.begin(name) }
  session
}

// Closes the database, and returns the names of the transactions that are to be begun again. Their
// numbers mustn't be kept, since other runs may use the same ones meanwhile.
fn Session.let_go(take self) -> List<Text> {
  // Only these have no changes to lose, and have seen nothing that could go out of date.
  proved require @db.is_idle()

  (take @db).close()
  @transactions.keys()
}

fn Session.perform(edit self, edit out: Output, transaction: Transaction, action: Action) {
  match action {
    :set(name, key, value) => @db.set(transaction, name, key, value)
    :get(name, key) => if @db.get(transaction, name, key) is some(value) {
      out.print_row(key, value)
    } else {
      out.print("{key} not found")
    }
    :scan(name) => {
      var count = 0
      @db.scan(transaction, name, row => {
        out.print_row(row.key, row.value)
        count += 1
      })

      out.print(count.with_noun("row", "rows"))
    }
  }
}

// Every "committed" is printed here.
fn Session.commit(edit self, edit out: Output, transaction: Transaction, message: Str?) {
  claim before Output.print(_, _) { Database.commit(_, transaction) returned _ }

  @db.commit(transaction)
  if message is some(line) { out.print(line) }
}

fn Session.perform_alone(edit self, edit out: Output, action: Action) {
  transaction = @db.begin("unnamed")
  @perform(edit out, transaction, action) catch Refusal(refusal) {
    @db.roll_back(transaction)
    fail refusal
  }

  @commit(edit out, transaction, if action is :set(_, _, _) { "committed" } else { none })
}

fn Session.end(edit self, name: Str) -> Transaction {
  @transactions.swap_remove(name) else fail Refusal.not_begun(name)
}

fn Session.roll_back(edit self, edit out: Output, name: Str) {
  transaction = @end(name)
  @db.roll_back(transaction)
  out.print("rolled back {name}")
}

// Returns false if the script is to halt.
fn Session.run_line(edit self, edit out: Output, line: [u8]) -> Bool {
  text = line.utf8() else fail Refusal.not_utf8
  match statement.parse(text) else fail Refusal.not_understood {
    :nothing => {}
    :begin(name) => {
      if @transactions.has(name) { fail Refusal.already_begun(name) }
      @transactions[name] = @db.begin(name)
    }
    :commit(name) => {
      transaction = @end(name)
      @commit(edit out, transaction, "committed {name}")
    }
    :roll_back(name) => @roll_back(edit out, name)
    :checkpoint => @db.save_checkpoint()
    :halt => return false
    :act(none, action) => @perform_alone(edit out, action)
    :act(some(name), action) => {
      transaction = @transactions.get(name) else fail Refusal.not_begun(name)
      @perform(edit out, transaction, action)
    }
  }

  true
}

fn Session.close(take self, edit out: Output) {
  for name in @transactions.keys().sorted() { @roll_back(edit out, name) }
  (take @db).close()
}

// Inside a transaction, the next line may be waiting for the answers so far to be read, or their
// reader may be waiting for the database. So this tries both in turn, until either gets through.
fn send_until_input(edit input: io.Reader, edit out: Output) {
  turn = 5ms
  while not input.buffered().has('\n') and not out.send(turn) {
    had = input.buffered().size
    has = tasks.limit_waits(turn, () => input.fill(had + 1)) catch io.Error {
      reason: :busy | :canceled,
      ..,
    } {
      continue
    }

    if has == had { return }  // The input has ended.
  }
}

// Takes in the start of the input if it has come, and returns true if that's all of it.
fn read_ahead(edit input: io.Reader) -> Bool {
  wanted = 4096
  tasks.limit_waits(1ms, () => input.fill(wanted) < wanted) catch io.Error {
    reason: :busy | :canceled,
    ..,
  } {
    false
  }
}

// The database is closed while the script waits for input, unless a running transaction has read or
// changed something. So a script that stays connected doesn't hold up a restore, or the command
// that's making its next lines, and finds each table open once its files are back.
pub fn run(folder: Path, take input: io.Reader, edit out: Output) {
  var connected: Session? = Session(folder, []), number = 0
  var begun = List<Text>()  // the transactions that were running when it last let go

  // A script that's ready mustn't give up the turn that it has waited for, only to ask for another.
  has_all_input = read_ahead(edit input)
  loop {
    if not has_all_input and not input.buffered().has('\n') {
      if connected is some(held) and held.db.is_idle() and connected.take() is some(idle) {
        begun = idle.let_go()
      }

      if connected is none and begun.is_empty() {
        out.deliver()
      } else {
        send_until_input(edit input, edit out)
      }
    }

    line = input.read_line() else break
    number += 1
    var session = connected.take() else Session(folder, begun)
    goes_on = session.run_line(edit out, line) catch Refusal(refusal) {
      session.close(edit out)
      fail RefusedLine { number, refusal }
    }

    if not goes_on {
      (take session.db).halt()
      return
    }

    connected = session
  }

  if connected is none and begun.is_empty() { return }
  session = take connected else Session(folder, begun)
  left_open = session.transactions.keys().min()
  session.close(edit out)
  if left_open is some(name) { fail Refusal.not_ended(name) }
}
