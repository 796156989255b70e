import system { FakeDisk }

with Fs, Disk, FileInfo, FileControl = FakeDisk.new()

// Stands in the queue, and never takes its turn.
fn suspended_command() -> io.File {
  queue = queue_file(".")
  expect try_lock_places(queue, Clock.now().micros(), 1, :shared)
  queue
}

fn time_to_give_way(edit queue: Queue) -> Duration {
  start = Clock.monotonic()
  queue.give_way()
  Clock.monotonic() - start
}

test "a command that's suspended in the queue is waited for once, and a killed one never" {
  var queue = Queue(".")
  _ = take suspended_command()
  expect time_to_give_way(edit queue) == 0s

  _suspended = suspended_command()
  expect 1s <= time_to_give_way(edit queue) < 3s
  expect time_to_give_way(edit queue) == 0s
}

test "giving way lasts until those that were waiting have had their turns, however long those are" {
  // Three commands arrive a moment apart and each works for 5 s. Then a fourth gives way.
  began = tasks.map_index(4, at => {
    _ = tasks.sleep(10ms * at)
    var queue = Queue(".")
    if at == 3 { queue.give_way() }
    _turn = wait_for_turn(".")
    now = Clock.monotonic()
    _ = tasks.sleep(5s)
    now
  })

  expect began.max() == began[3]
}
