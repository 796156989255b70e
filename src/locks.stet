// Transactions that run side by side lock what they touch until they end, so the outcome is as if
// they had run one at a time. Undo depends on it too: it puts back a row's earlier value, which is
// only right if nobody else has changed the row since. They take turns in one script, so waiting
// for a lock could never help, and a conflict is refused at once.
import ./ledger { Transaction }
import ./refusal { Refusal }

pub type Access =
  | read_row(name: Text, key: Text)
  | write_row(name: Text, key: Text)
  | scan(name: Text)

type Holder { name: Text, accesses: Set<Access> = Set(), written_tables: Set<Text> = Set() }

fn Holder.conflicts_with(self, access: Access) -> Bool {
  match access {
    :read_row(name, key) => @accesses.has(:write_row(name, key))
    :write_row(name, key) =>
      @accesses.has(access) or @accesses.has(:read_row(name, key)) or @accesses.has(:scan(name))
    :scan(name) => @written_tables.has(name)
  }
}

pub type Locks { holders: Map<Size, Holder> = Map() }
  claim every _, holder in @holders {
    every access in holder.accesses {
      if access is :write_row(name, _) { holder.written_tables.has(name) }
    }
  }

pub fn Locks.new() -> Locks { Locks {} }

pub fn Locks.is_empty(self) -> Bool { @holders.is_empty() }

pub spec fn Locks.holds(self, number: Size, access: Access) -> Bool {
  @holders.get(number) is some(holder) and holder.accesses.has(access)
}

// The first changes a row that the second reads, changes or scans.
pub spec fn disturbs(first: Access, second: Access) -> Bool {
  first is :write_row(name, key)
    and (second == first or second == :read_row(name, key) or second == :scan(name))
}

pub fn Locks.acquire(edit self, transaction: Transaction, access: Access) {
  // Nobody gets at a row that another has changed, or changes one that another has seen.
  claim every number: Size {
    every held: Access {
      if succeeds and number != transaction.number and (old self).holds(number, held) {
        not disturbs(held, access) and not disturbs(access, held)
      }
    }
  }

  claim every number: Size {
    every held: Access {
      @holds(number, held)
        == ((old self).holds(number, held)
          or (succeeds and number == transaction.number and held == access))
    }
  }

  for number, other in @holders {
    if number != transaction.number and other.conflicts_with(access) {
      fail Refusal.locked(other.name)
    }
  }

  edit holder =
    @holders.get_or_insert_by(transaction.number, () => Holder { name: transaction.name })
  holder.accesses.add(access)
  if access is :write_row(name, _) { holder.written_tables.add(name) }
}

pub fn Locks.release(edit self, transaction: Transaction) {
  claim every number: Size {
    every held: Access {
      @holds(number, held) == ((old self).holds(number, held) and number != transaction.number)
    }
  }

  _ = @holders.swap_remove(transaction.number)
}
