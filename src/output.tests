import exec { FakeExec }
import system { FakeDisk, FakeStdout }

with Fs, Disk, FileInfo, FileControl = FakeDisk.new(), Stdout, Console = FakeStdout.new()
with Exec = FakeExec.new()

type Step = line | long_row | stall | send

test "every line arrives once and in order, whenever the reader stalls" (steps: List<Step>) {
  var out = Output("."), expected = ""
  for at, step in steps.first_items(20) {
    match step {
      :line => {
        out.print("line {at}")
        expected.add("line {at}\n")
      }
      :long_row => {
        value = "{at}".repeat(40_000)
        out.print_row("key", value)
        expected.add("key = {value}\n")
      }
      :stall => Stdout.write_unbuffered.answer_next(:timed_out)
      :send => _ = out.send(5ms)
    }

    expect out.pending.size < batch_size
  }

  out.deliver()
  expect Stdout.out == expected.bytes
  expect io.list_names(".").is_empty()
}

test "what was printed before the disk filled is still delivered" {
  var out = Output(".")
  Stdout.write_unbuffered.answer_next(:timed_out)
  out.print("first")
  Fs.free_bytes = 10_000
  value = "x".repeat(batch_size)
  expect out.print_row("key", value) fails io.Error { reason: :full, .. }
  out.deliver()
  expect Stdout.out == "first\nkey = {value}\n".bytes
}
