// A frame wraps some bytes with their size and checksums, so that a reader can tell whole data from
// what's torn or damaged. Log records, the checkpoint and a page file's header are all frames.
//
//     size: 8 bytes | flag: 1 | checksum of the body: 4 | checksum of those and the salt: 4 | body
import crc

pub const head_size = 17
const checked_size = 13

// `size` is that of the whole frame. The flag's meaning is up to the writer.
pub data Frame { body: [u8], flag: Bool, size: Size }

fn head_checksum(salt: u64, head: [u8]) -> u32 { crc.crc32c(crc.crc32c(0, salt.le_bytes()), head) }

// The frame only reads back with the same salt, which can tie it to the place where it belongs.
pub fn add(edit out: List<u8>, body: [u8], salt: u64 = 0, flag: Bool = false) {
  start = out.size
  out.put_le64(u64(body.size))
  out.push(if flag { 1 } else { 0 })
  out.put_le32(crc.crc32c(0, body))
  out.put_le32(head_checksum(salt, out[start..]))
  out.extend(body)
}

pub fn wrap(body: [u8]) -> List<u8> {
  var out = List<u8>()
  add(edit out, body)
  out
}

// Returns the size of the frame that `input` begins with, judging by its head alone.
pub fn size_of(input: [u8], salt: u64) -> Size? {
  if try input.le32(checked_size) != head_checksum(salt, input[..checked_size]) { return none }
  body_size = try Size.of(try Int.of(try input.le64(0)))
  Size.of(head_size + body_size)
}

// Returns the frame that `input` begins with, or none if that isn't whole.
pub fn read(input: [u8], salt: u64 = 0) -> Frame? {
  size = try size_of(input, salt)
  body = try input.slice(head_size, size)
  if input.le32(9) != crc.crc32c(0, body) { return none }
  Frame { body, flag: input[8] == 1, size }
}

test "a frame reads back, whatever follows it" (body: [u8], salt: u64, flag: Bool, rest: [u8]) {
  var out = List<u8>()
  add(edit out, body, salt, flag)
  size = out.size
  out.extend(rest)
  expect read(out, salt) == Frame { body, flag, size }
  expect read(out, salt ^ 1) is none
}

test "a frame that's cut short or changed is refused" {
  var out = wrap("some rows")
  at = each(0..head_size + 9)
  expect read(out[..at]) is none
  out[at] ^= u8(1) << each(0..8)
  expect read(out) is none
}
