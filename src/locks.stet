// Transactions that run side by side lock what they touch until they end, so the outcome is as if
// they had run one at a time. Undo depends on it too: it puts back a row's earlier value, which is
// only right if nobody else has changed the row since. They take turns in one script, so waiting
// for a lock could never help, and a conflict is refused at once.
import ./ledger { Transaction }
import ./refusal { Refusal }

pub type Access =
  | read_row(name: Text, key: Text)
  | write_row(name: Text, key: Text)
  | scan(name: Text)

type Holder { name: Text, accesses: Set<Access> = Set(), written_tables: Set<Text> = Set() }

fn Holder.conflicts_with(self, access: Access) -> Bool {
  match access {
    :read_row(name, key) => @accesses.has(:write_row(name, key))
    :write_row(name, key) =>
      @accesses.has(access) or @accesses.has(:read_row(name, key)) or @accesses.has(:scan(name))
    :scan(name) => @written_tables.has(name)
  }
}

pub type Locks { holders: Map<Size, Holder> = Map() }

pub fn Locks.new() -> Locks { Locks {} }

pub fn Locks.acquire(edit self, transaction: Transaction, access: Access) {
  for number, other in @holders {
    if number != transaction.number and other.conflicts_with(access) {
      fail Refusal.locked(other.name)
    }
  }

  edit holder =
    @holders.get_or_insert_by(transaction.number, () => Holder { name: transaction.name })
  holder.accesses.add(access)
  if access is :write_row(name, _) { holder.written_tables.add(name) }
}

pub fn Locks.release(edit self, transaction: Transaction) {
  _ = @holders.swap_remove(transaction.number)
}
