// Commands take turns with the log, by a lock. It's kept with the log, since other folders may
// share that, and is on a file, since other machines may.
//
// Those that wait for it only look now and then, so a command that lets go and comes straight back
// would keep them out. To be seen, each locks the byte of log/queue whose offset is the time that
// it arrived. Nothing is written there, so a kill leaves nothing behind. The queue only decides who
// goes first, and a wrong clock can do no more than make that unfair.
import io
import system { Disk }
import tasks

// A command that's waiting looks far more often than once in this many pauses.
const max_idle_pauses = 1000

fn pause(queue: io.File) {
  if tasks.sleep(1ms) is not :woke { fail queue.error(:canceled) }
}

fn lock_file(folder: Path) -> io.File { io.open_to_write("{folder}/lock", durable: false) }
fn queue_file(folder: Path) -> io.File { io.open_to_write("{folder}/queue", durable: false) }

// Returns false if another command has its turn.
fn try_lock(lock: io.File) -> Bool {
  lock.lock(wait: 0s) catch io.Error { reason: :busy, .. } { return false }
  true
}

// Returns false if another command's lock is in the way.
fn try_lock_places(queue: io.File, first: Int, count: Int, mode: system.Lock) -> Bool {
  match Disk.lock(queue.handle, first, count, mode) {
    :done => true
    :failed(:busy) => false
    :failed(reason) => fail queue.error(reason)
  }
}

// Waits for this run's turn with the log in this folder, which lasts until the result is dropped.
pub fn wait_for_turn(folder: Path) -> io.File {
  lock = lock_file(folder)
  if try_lock(lock) { return lock }

  queue = queue_file(folder)
  while not try_lock_places(queue, Clock.now().micros(), 1, :shared) { pause(queue) }
  lock.lock()
  lock
}

// The queue, as a command that takes many turns sees it. It has given up on places before `first`.
pub type Queue { folder: Path, first: Int = 0 }

pub fn Queue.new(folder: Path) -> Queue { Queue { folder } }

// Waits until the commands that are waiting now have had their turns. One that leaves the log
// unused for a second must have been suspended, and isn't waited for again.
pub fn Queue.give_way(edit self) {
  end = Clock.now().micros() + 1
  if end <= @first { @first = 0 }  // The clock has been put back.

  (queue, lock) = (queue_file(@folder), lock_file(@folder))
  var idle_pauses = 0
  while not try_lock_places(queue, @first, end - @first, :exclusive) {
    if idle_pauses == max_idle_pauses {
      @first = end
      return
    }

    pause(queue)
    if try_lock(lock) {
      lock.unlock()
      idle_pauses += 1
    }
  }
}
