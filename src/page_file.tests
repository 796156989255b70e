import system { FakeDisk }

with Fs, Disk, FileInfo, FileControl = FakeDisk.new()

const identity = Identity { database: 7, name: "stock.0" }

// The value at position n is that many thousand bytes, so that versions need different pages.
fn advance(edit file: PageFile) {
  position = file.version.position + 1
  file.apply(position, "gauze", "x".repeat(1000 * position))
  file.flush()
}

fn file_at(position: Position) -> PageFile {
  var file = create("stock.0", identity)
  for _ in 0..position { advance(edit file) }
  file
}

fn expect_whole(path: Path) -> PageFile {
  var file = open(path)
  expect file.get("gauze") == "x".repeat(1000 * file.version.position)
  file
}

test "edits show at once, and are saved by a flush" {
  var file = file_at(1)
  file.apply(2, "gauze", none)
  file.apply(3, "tape", "4")
  expect file.get("gauze") is none and file.get("tape") == "4"
  expect open("stock.0").version.position == 1

  file.flush()
  var reopened = open("stock.0")
  expect reopened.version == file.version
  expect reopened.get("gauze") is none and reopened.get("tape") == "4"
}

test "after a failed flush and then a power cut in the next, the file is whole" {
  var file = file_at(3)
  Disk.garbles_torn_writes = true
  failing_change = each(0..9)
  Fs.failing_changes = [failing_change]
  advance(edit file) catch _ {}
  Fs.failing_changes = []

  file = expect_whole("stock.0")
  Disk.power_loss_after = each(0..14)
  advance(edit file) catch _ {}
  Disk.restart(each(0..6))
  expect expect_whole("stock.0").version.position >= 3
}

test "one damaged header is survived, and two are reported" {
  _ = file_at(2)
  page = each(0, 1)
  Fs.files["stock.0"][page * page_size + 20] ^= 1
  expect expect_whole("stock.0").version.position == 2
  Fs.files["stock.0"][(1 - page) * page_size + 20] ^= 1
  expect open("stock.0") fails Damaged {}
}

test "a file that's partly copied is reported" {
  _ = file_at(2)
  size = each(0, 100, page_size, 2 * page_size, Fs.files["stock.0"].size - 1)
  Fs.files["stock.0"].truncate(size)
  expect open("stock.0") fails Incomplete {}
}

test "a copy has the same rows, and damage isn't copied unnoticed" {
  file = file_at(1)
  expect file.copy_to("copy").version == file.version
  _ = expect_whole("copy")
  Fs.files["stock.0"][2 * page_size + 500] ^= 1
  expect file.copy_to("second copy") fails Damaged {}
}

test "a copy is on the disk, once its name is" {
  _ = file_at(2).copy_to("copy")
  io.sync_parent("copy")
  Disk.restart(0)
  expect expect_whole("copy").version.position == 2
}

test "damage to the list of free pages isn't copied unnoticed" {
  file = file_at(2)
  list = file.header.space.free_list else panic("a flush saves the list")
  Fs.files["stock.0"][list.page * page_size + 8] ^= 1
  expect file.copy_to("copy") fails Damaged {}
}

test "a flush doesn't write to another file that has taken this one's place" {
  var file = file_at(0)
  var stranger = create("stock.0", Identity { database: 8, name: "stock.0" })
  advance(edit stranger)
  contents = io.read("stock.0")
  expect advance(edit file) fails io.Error { reason: :changed, .. }
  expect io.read("stock.0") == contents
}
