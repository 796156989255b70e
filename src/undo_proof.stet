// Why undo leaves exactly what was committed. This follows any one row of a page file through any
// mix of changes, undos and commits, by any number of transactions. Each step is given in the terms
// that the engine's own claims use: `is_work_on`, `undoes`, `has_taken_in` and `has_committed`.
//
// A kill or a restore isn't a step, since redo brings the row back to where the log left it. That,
// and that the log gives back the record that was put at a position, are only tested.
import ./ledger { Change, FileHistory, has_committed, has_taken_in }
import ./log { Position }

pub spec data Logged { position: Position, change: Change }
pub spec data Chain { changes: List<Logged> }

pub spec data Story {
  key: Text,
  value: Text?,                  // what the file has for the row
  committed: Text?,              // what the last transaction to commit a change to it wrote
  holder: Size?,                 // the transaction with an unfinished change to it
  chains: SpecMap<Size, Chain>,  // each transaction's unfinished changes to the file
  history: FileHistory,          // all that the ledger remembers
}

spec fn Story.chain(self, number: Size) -> [Logged] { @chains.get(number)?.changes else [] }

spec fn touches(chain: [Logged], key: Text) -> Bool {
  newest = chain.last() else return false
  newest.change.key == key or touches(chain[..chain.size - 1], key)
}

spec fn value_after(chain: [Logged], key: Text, start: Text?) -> Text? {
  claim touches(chain, key) or result == start

  newest = chain.last() else return start
  if newest.change.key == key { return newest.change.value }
  value_after(chain[..chain.size - 1], key, start)
}

// Each change leads to the one before it, and has the value that it overwrote.
spec fn is_chained(chain: [Logged], key: Text, start: Text?) -> Bool {
  newest = chain.last() else return true
  earlier = chain[..chain.size - 1]
  newest.change.previous == earlier.last()?.position
    and newest.change.purpose is :work(overwritten)
    and (newest.change.key != key or overwritten == value_after(earlier, key, start))
    and is_chained(earlier, key, start)
}

spec fn Story.is_remembered(self, number: Size) -> Bool {
  chain = @chain(number)
  unfinished = @history.unfinished.get(number) else return chain.size == 0
  chain.last()?.position == unfinished.latest
    and unfinished.count == chain.size
    and unfinished.first <= @history.latest.position
    and every logged in chain { unfinished.first <= logged.position }
}

spec fn Story.can_undo(self, number: Size) -> Bool {
  is_chained(@chain(number), @key, @committed)
    and touches(@chain(number), @key) == (@holder == number)
}

pub spec fn Story.is_sound(self) -> Bool {
  expected = if @holder is some(number) {
    value_after(@chain(number), @key, @committed)
  } else {
    @committed
  }

  @value == expected and every number: Size { @is_remembered(number) and @can_undo(number) }
}

// A row that no unfinished transaction has changed holds its committed value.
pub proof fn only_committed_rows_remain(story: Story) {
  require story.is_sound()
  require every number, _ in story.history.unfinished {
    not touches(story.chain(number), story.key)
  }

  claim story.value == story.committed
}

// The report's count is right, and a trim that keeps the log from `first` keeps all that undo
// reads.
pub proof fn the_ledger_covers_every_change(story: Story, number: Size) {
  require story.is_sound()
  claim story.chain(number).size == (story.history.unfinished.get(number)?.count else 0)
  claim every logged in story.chain(number) {
    story.history.unfinished.get(number) is some(unfinished) and unfinished.first <= logged.position
  }
}

pub proof fn an_empty_file_is_sound(key: Text, history: FileHistory) {
  require history.unfinished.is_empty()
  claim Story {
    key,
    value: none,
    committed: none,
    holder: none,
    chains: SpecMap(),
    history,
  }.is_sound()
}

pub proof fn work_keeps_it_sound(
  story: Story,
  position: Position,
  change: Change,
  history: FileHistory,
) {
  spec number = change.transaction.number
  spec is_this_row = change.key == story.key

  require story.is_sound(), position > story.history.latest.position
  require change.purpose is :work(overwritten)
    and change.is_work_on(story.history, overwritten)
    and if is_this_row { overwritten == story.value }
  require has_taken_in(story.history, position, change, history)

  // A running transaction's lock sees to this, and any other's change keeps the table closed.
  require if is_this_row { story.holder is none or story.holder == number }

  spec chain = story.chain(number) + [Logged { position, change }]
  spec next = Story {
    ..story,
    value: if is_this_row { change.value } else { story.value },
    holder: if is_this_row { some(number) } else { story.holder },
    chains: story.chains.with_entry(number, Chain { changes: chain }),
    history,
  }

  claim next.is_sound()
}

pub proof fn an_undo_keeps_it_sound(
  story: Story,
  position: Position,
  change: Change,
  history: FileHistory,
) {
  spec number = change.transaction.number
  spec chain = story.chain(number)

  require story.is_sound(), position > story.history.latest.position
  require chain.last() is some(done) and change.undoes(done.change)
  require has_taken_in(story.history, position, change, history)

  spec left = chain[..chain.size - 1]
  spec next = Story {
    ..story,
    value: if change.key == story.key { change.value } else { story.value },
    holder: if story.holder == number and not touches(left, story.key) {
      none
    } else {
      story.holder
    },
    chains: story.chains.with_entry(number, Chain { changes: left }),
    history,
  }

  claim next.is_sound()
}

pub proof fn a_commit_keeps_it_sound(story: Story, number: Size, history: FileHistory) {
  require story.is_sound(), has_committed(story.history, number, history)

  spec next = Story {
    ..story,
    committed: value_after(story.chain(number), story.key, story.committed),
    holder: if story.holder == number { none } else { story.holder },
    chains: story.chains.without(number),
    history,
  }

  claim next.is_sound()

  prove every other: Size { next.can_undo(other) } by {
    other_rows_ignore_it(story.chain(other), story.key, story.committed, next.committed)
  }
}

proof fn other_rows_ignore_it(chain: [Logged], key: Text, was: Text?, now: Text?) {
  claim if not touches(chain, key) { is_chained(chain, key, was) == is_chained(chain, key, now) }
}
