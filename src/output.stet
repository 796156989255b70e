// Standard output and standard error. A reader may be a person who has walked away, or a command
// that's waiting for its own turn with the database. So printing never waits long. Once the reader
// stalls, the rest is set aside, to be delivered when the database has been closed.
//
// A terminal or a TCP socket may take just part of a write, and the ordinary ways to print then
// either wait for the rest or count it as lost. A connection can stop at any byte. So those ways
// are only used if a stream can't be opened as one, as on a simulated machine.
import exec { Exec }
import io
import net { ConnId, Net }
import system { FsError, Stdout }
import tasks
import unix { Stderr }

const patience = 1s
const batch_size = 64 << 10

// A pipe takes this much whole or not at all, so a write of it can't get stuck halfway.
const piece_size = 4096

// One of the two streams, which is opened as a connection when it's first needed.
type Reader { stream: exec.Stream, connection: ConnId? = none }

fn Reader.connect(edit self) -> ConnId? {
  if @connection is none and Exec.standard_stream(@stream) is :ok(opened) { @connection = opened }
  @connection
}

data Backlog { file: io.File, size: Size = 0, sent: Size = 0 }

// What hasn't been sent is the rest of the backlog, and then `pending`.
pub type Output {
  folder: Path,
  reader: Reader = Reader { stream: :output },
  pending: List<u8> = [],
  backlog: Backlog? = none,
  is_stalled: Bool = false,
}

// Any backlog is kept in this folder.
pub fn Output.new(folder: Path) -> Output { Output { folder } }

// Prints a line, and shows it at once if the reader is keeping up.
pub fn Output.print(edit self, line: Str) {
  @pending.extend(line)
  @pending.push('\n')
  @offer()
}

// Prints one of many lines, which may wait for those after it.
pub fn Output.print_row(edit self, key: Str, value: Str) {
  @pending.extend("{key} = {value}\n")
  if @pending.size >= batch_size { @offer() }
}

fn Output.offer(edit self) {
  if not @is_stalled and @send(patience) { return }
  @is_stalled = true
  if @pending.size < batch_size { return }

  if @backlog is none { @backlog = Backlog { file: nameless_file(@folder) } }
  edit backlog = @backlog else panic("the backlog was just made")
  backlog.file.write_at(backlog.size, @pending)
  backlog.size += @pending.size
  @pending.clear()
}

// The file has no name, so its room is given back however the run ends.
fn nameless_file(folder: Path) -> io.File {
  path: Path = "{folder}/output.{Random.below(1 << 60)}"
  file = io.create_new(path, replacing: none)
  io.remove(path, durable: false)
  file
}

// Sends what's been printed, and returns false if the reader takes nothing for as long as `wait`.
// After a failure it's all dropped, so that no part is sent twice.
pub fn Output.send(edit self, wait: Duration) -> Bool {
  is_sent = (@send_backlog(wait) and @send_pending(wait)) catch e {
    self = Output(@folder)
    fail e
  }

  if is_sent { @is_stalled = false }
  is_sent
}

fn Output.send_backlog(edit self, wait: Duration) -> Bool {
  edit backlog = @backlog else return true
  while backlog.sent < backlog.size {
    batch = backlog.file.read_exact(backlog.sent, min(backlog.size - backlog.sent, batch_size))
      else fail backlog.file.error(:changed)
    count = write(@reader.connect(), batch, wait)
    backlog.sent += count
    if count < batch.size { return false }
  }

  @backlog = none
  true
}

fn Output.send_pending(edit self, wait: Duration) -> Bool {
  count = write(@reader.connect(), @pending, wait)
  @pending.remove_range(0, count)
  @pending.is_empty()
}

// Waits until the reader has taken everything. The database mustn't be open.
pub fn Output.deliver(edit self) {
  while not @send(patience) {}
}

// Returns how many bytes were written before the reader stalled.
fn write(connection: ConnId?, bytes: [u8], wait: Duration) -> Size {
  var count = 0
  while count < bytes.size {
    written = if connection is some(opened) {
      write_some(opened, bytes[count..], wait)
    } else {
      write_piece(bytes[count..].first_items(piece_size), wait)
    }

    count += written else break
  }

  count
}

fn lost_output(reason: FsError) -> io.Error { io.Error { path: "standard output", reason } }

// Each of these two returns how many bytes were written, or none if the reader has stalled.
fn write_some(connection: ConnId, bytes: [u8], wait: Duration) -> Size? {
  // It also counts as closed if it's a file whose disk is full.
  :sent(count) = Net.write_some(connection, bytes)
    else fail lost_output(if Stdout.flush() is :failed(reason) { reason } else { :closed })

  if count > 0 or tasks.limit_waits(wait, () => Net.wait_for_any([], [connection])) is :ready(_) {
    count
  } else {
    none
  }
}

fn write_piece(piece: [u8], wait: Duration) -> Size? {
  match tasks.limit_waits(wait, () => Stdout.write_unbuffered(piece, Int.max_value())) {
    :done => piece.size
    :torn(written) => written
    :timed_out | :canceled => none
    :failed(reason) => fail lost_output(reason)
    :malformed => fail lost_output(:other)
  }
}

// Prints a line to standard error, and never waits.
pub port Warn {
  line(text: Str)
}

// A file only causes a line or two, so what the reader doesn't take at once stays in memory.
pub type Warnings {
  reader: Reader = Reader { stream: :error },
  pending: List<u8> = [],
  pub readonly is_mid_line: Bool = false,
}

pub fn Warnings.new() -> Warnings { Warnings {} }

pub Warnings is Warn {
  fn line(edit self, text: Str) {
    @pending.extend("{text}\n")
    connection = @reader.connect() else return
    if Net.write_some(connection, @pending) is :sent(count) and count > 0 {
      @is_mid_line = @pending[count - 1] != '\n'
      @pending.remove_range(0, count)
    }
  }
}

// Waits until the reader has taken everything. The database mustn't be open.
pub fn Warnings.deliver(edit self) {
  // If this fails, there's nowhere left to say so.
  if not @pending.is_empty() { _ = Stderr.write(@pending) }
  @pending.clear()
}
