// Helpers for the tests that look at the log's files, or harm them. They don't ask src/log.stet,
// so that a slip there can't hide itself.
import ./commands { damage, files_in }

pub const first_segment = "db/log/000000000000000000.log"

// Returns the path of the segment of "db" that starts where its first one now ends.
pub fn second_segment() -> Text { "db/log/{first_segment_size().zero_pad(18)}.log" }

pub fn first_segment_size() -> Size { segments_in("db/log")[0].contents.size }

pub data Segment { name: Text, contents: List<u8> }

// The oldest comes first.
pub fn segments_in(folder: Str) -> List<Segment> {
  files_in(folder)
    .map((name, contents) => Segment { name, contents })
    .filter(segment => segment.name.ends_with(".log"))
    .sorted_by(segment => segment.name[..])
}

pub fn oldest_segment_name(folder: Str) -> Text { segments_in(folder)[0].name }

// Returns the paths of all but the newest.
pub fn older_segments(folder: Str) -> List<Text> {
  var paths = segments_in(folder).map(segment => "{folder}/{segment.name}")
  _ = paths.pop()
  paths
}

// Flips a bit in whichever segment of "db" has this text.
pub fn damage_the_log(text: Str) {
  for segment in segments_in("db/log") {
    if segment.contents.contains(text) { return damage("db/log/{segment.name}", text) }
  }

  panic("the log doesn't have {text}")
}
