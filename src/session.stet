// Runs a script against a database. The first line that's refused ends it, since the lines after
// might otherwise commit a transaction with a part left out.
import io
import ./database { Database }
import ./ledger { Transaction }
import ./refusal { Refusal }
import ./statement { Action, Statement }
import ./tree { Row }

pub data RefusedLine { number: Int, refusal: Refusal }

type Session { db: Database, transactions: Map<Text, Transaction> = Map() }

pub fn print_row(row: Row) { Console.print("{row.key} = {row.value}") }

fn Session.perform(edit self, transaction: Transaction, action: Action) {
  match action {
    :set(name, key, value) => @db.set(transaction, name, key, value)
    :get(name, key) => if @db.get(transaction, name, key) is some(value) {
      print_row(Row { key, value })
    } else {
      Console.print("{key} not found")
    }
    :scan(name) => {
      var count = 0
      @db.scan(transaction, name, row => {
        print_row(row)
        count += 1
      })

      Console.print(count.with_noun("row", "rows"))
    }
  }
}

// Every "committed" is printed here.
fn Session.commit(edit self, transaction: Transaction, message: Str?) {
  claim before Console.print(_) { Database.commit(_, transaction) returned _ }

  @db.commit(transaction)
  if message is some(line) { Console.print(line) }
}

fn Session.perform_alone(edit self, action: Action) {
  transaction = @db.begin("unnamed")
  @perform(transaction, action) catch Refusal(refusal) {
    @db.roll_back(transaction)
    fail refusal
  }

  @commit(transaction, if action is :set(_, _, _) { "committed" } else { none })
}

fn Session.end(edit self, name: Str) -> Transaction {
  @transactions.swap_remove(name) else fail Refusal.not_begun(name)
}

fn Session.roll_back(edit self, name: Str) {
  transaction = @end(name)
  @db.roll_back(transaction)
  Console.print("rolled back {name}")
}

// Returns false if the script is to halt.
fn Session.run_line(edit self, line: [u8]) -> Bool {
  text = line.utf8() else fail Refusal.not_utf8
  match statement.parse(text) else fail Refusal.not_understood {
    :nothing => {}
    :begin(name) => {
      if @transactions.has(name) { fail Refusal.already_begun(name) }
      @transactions[name] = @db.begin(name)
    }
    :commit(name) => {
      transaction = @end(name)
      @commit(transaction, "committed {name}")
    }
    :roll_back(name) => @roll_back(name)
    :checkpoint => @db.save_checkpoint()
    :halt => return false
    :act(none, action) => @perform_alone(action)
    :act(some(name), action) => {
      transaction = @transactions.get(name) else fail Refusal.not_begun(name)
      @perform(transaction, action)
    }
  }

  true
}

fn Session.close(take self) {
  for name in @transactions.keys().sorted() { @roll_back(name) }
  (take @db).close()
}

// Between transactions, the database is closed while the script waits for input. So a script that
// stays connected doesn't hold up a restore, and finds each table open once its files are back.
pub fn run(folder: Path, take input: io.Reader) {
  var connected: Session? = Session { db: database.open(folder) }, number = 0
  loop {
    if not input.buffered().has('\n')
        and connected?.transactions.is_empty() == true
        and connected.take() is some(idle) {
      idle.close()
    }

    line = input.read_line() else break
    number += 1
    var session = connected.take() else Session { db: database.open(folder) }
    goes_on = session.run_line(line) catch Refusal(refusal) {
      session.close()
      fail RefusedLine { number, refusal }
    }

    if not goes_on {
      (take session.db).halt()
      return
    }

    connected = session
  }

  session = take connected else return
  left_open = session.transactions.keys().min()
  session.close()
  if left_open is some(name) { fail Refusal.not_ended(name) }
}
