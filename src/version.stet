import crc
import ./log { Position }

// How far a page file has come: the position of its last change in the log, and a digest of all its
// changes. The digest shows when a change is skipped, or when a file has another history than the
// log's, as it may once two sites have both gone on from one copy.
pub data Version { position: Position, digest: u64 }

// No change is at position 0, since a table has to be created first.
pub fn Version.empty() -> Version { Version { position: 0, digest: 0 } }

// Returns the version that follows from changing a row. A value of none deletes it.
pub fn Version.after(self, position: Position, key: Str, value: Str?) -> Version {
  var digest = crc.crc64(@digest, u64(position).le_bytes())
  digest = add_text(digest, key)
  if value is some(text) { digest = add_text(digest, text) }
  Version { position, digest }
}

fn add_text(digest: u64, text: Str) -> u64 {
  crc.crc64(crc.crc64(digest, u64(text.size).le_bytes()), text)
}

test "different changes give different versions" {
  empty = Version.empty()
  versions = [
    empty.after(9, "ab", "c"),
    empty.after(9, "a", "bc"),
    empty.after(9, "ab", ""),
    empty.after(9, "ab", none),
    empty.after(5, "x", "y").after(9, "ab", "c"),
  ]

  expect Set.of(versions.map(each => each.digest)).size == versions.size
}
