const ann = Transaction { number: 1, name: "ann" }
const bo = Transaction { number: 2, name: "bo" }

type Kind = reads | writes | scans
data Touch { kind: Kind, in_stock: Bool, is_gauze: Bool }

fn Touch.access(self) -> Access {
  name = if @in_stock { "stock" } else { "archive" }
  key = if @is_gauze { "gauze" } else { "tape" }
  match @kind {
    :reads => :read_row(name, key)
    :writes => :write_row(name, key)
    :scans => :scan(name)
  }
}

fn any_touch() -> Touch {
  Touch { kind: each(Kind.all), in_stock: each(true, false), is_gauze: each(true, false) }
}

test "two transactions conflict if they share a row and one writes it" {
  (first, second) = (any_touch(), any_touch())
  share_a_row = first.in_stock == second.in_stock
    and (first.is_gauze == second.is_gauze or first.kind is :scans or second.kind is :scans)

  var locks = Locks()
  locks.acquire(ann, first.access())
  if share_a_row and (first.kind is :writes or second.kind is :writes) {
    expect locks.acquire(bo, second.access()) fails Refusal.locked("ann")
    locks.acquire(ann, second.access())
    locks.release(ann)
  }

  locks.acquire(bo, second.access())
}
