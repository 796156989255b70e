// Standard output. Its reader may be a person who has walked away, or a command that's waiting for
// its own turn with the database. So printing never waits long. Once the reader stalls, the rest is
// set aside in a file, to be delivered when the database has been closed.
import io
import system { Stdout }
import tasks

const patience = 1s
const batch_size = 64 << 10

// A pipe takes this much whole or not at all, so a write of it can't get stuck halfway.
const piece_size = 4096

data Backlog { file: io.File, size: Size = 0, sent: Size = 0 }

// What hasn't been sent is the rest of the backlog, and then `pending`.
pub type Output {
  folder: Path,
  pending: List<u8> = [],
  backlog: Backlog? = none,
  is_stalled: Bool = false,
}

// Any backlog is kept in this folder.
pub fn Output.new(folder: Path) -> Output { Output { folder } }

// Prints a line, and shows it at once if the reader is keeping up.
pub fn Output.print(edit self, line: Str) {
  @pending.extend(line)
  @pending.push('\n')
  @offer()
}

// Prints one of many lines, which may wait for those after it.
pub fn Output.print_row(edit self, key: Str, value: Str) {
  @pending.extend("{key} = {value}\n")
  if @pending.size >= batch_size { @offer() }
}

fn Output.offer(edit self) {
  if not @is_stalled and @send(patience) { return }
  @is_stalled = true
  if @pending.size < batch_size { return }

  if @backlog is none { @backlog = Backlog { file: nameless_file(@folder) } }
  edit backlog = @backlog else panic("the backlog was just made")
  backlog.file.write_at(backlog.size, @pending)
  backlog.size += @pending.size
  @pending.clear()
}

// The file has no name, so its room is given back however the run ends.
fn nameless_file(folder: Path) -> io.File {
  path: Path = "{folder}/output.{Random.below(1 << 60)}"
  file = io.create_new(path, replacing: none)
  io.remove(path, durable: false)
  file
}

// Sends what's been printed, and returns false if the reader takes nothing for as long as `wait`.
// After a failure it's all dropped, so that no part is sent twice.
pub fn Output.send(edit self, wait: Duration) -> Bool {
  is_sent = (@send_backlog(wait) and @send_pending(wait)) catch e {
    self = Output(@folder)
    fail e
  }

  if is_sent { @is_stalled = false }
  is_sent
}

fn Output.send_backlog(edit self, wait: Duration) -> Bool {
  edit backlog = @backlog else return true
  while backlog.sent < backlog.size {
    batch = backlog.file.read_exact(backlog.sent, min(backlog.size - backlog.sent, batch_size))
      else fail backlog.file.error(:changed)
    count = write(batch, wait)
    backlog.sent += count
    if count < batch.size { return false }
  }

  @backlog = none
  true
}

fn Output.send_pending(edit self, wait: Duration) -> Bool {
  @pending.remove_range(0, write(@pending, wait))
  @pending.is_empty()
}

// Waits until the reader has taken everything. The database mustn't be open.
pub fn Output.deliver(edit self) {
  while not @send(patience) {}
}

// Returns how many bytes were written before the reader stalled.
fn write(bytes: [u8], wait: Duration) -> Size {
  var count = 0
  while count < bytes.size {
    piece = bytes[count..].first_items(piece_size)
    match tasks.limit_waits(wait, () => Stdout.write_unbuffered(piece, Int.max_value())) {
      :done => count += piece.size
      :torn(written) => count += written
      :timed_out | :canceled => break
      :failed(reason) => fail io.Error { path: "standard output", reason }
      :malformed => fail io.Error { path: "standard output", reason: :other }
    }
  }

  count
}
