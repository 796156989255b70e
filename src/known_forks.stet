// DB/refused.list, where a site remembers the saved logs and copies that it has refused to replace.
// Each is a fork: it has changes that the site's log lacks. Once that part of the log is trimmed,
// nothing else would show it.
//
// They're known by what they hold, so a folder may be renamed, and a new one may take its place.
// The list is kept outside log/, which may be put back from a mirror again.
import io
import ./page_file { Label }
import ./shipped

fn list_path(folder: Path) -> Path { "{folder}/refused.list" }

fn entries(folder: Path) -> Set<Text> {
  list = io.open(list_path(folder)) catch io.Error { reason: :missing, .. } { return Set() }
  Set.of(list.read_all().utf8_lossy().lines().map(line => copy line))
}

fn copy_entry(label: Label) -> Text {
  "copy {label.identity.name} {label.identity.database} {label.version.digest}"
}

fn index_entry(backup: Path) -> Text? { "index {try shipped.index_checksum(backup)}" }
fn segment_entry(backup: Path) -> Text? { "segment {try shipped.newest_checksum(backup)}" }

// Adds these copies to the list, and the saved log in `backup`. The database has to be open.
pub fn remember(folder: Path, copies: [Label], backup: Path?) {
  // It leaves the backup's folder as it is.
  claim never uses files except [files.read, io.sync, io.save]
  claim before io.save(path, _, _) { identical(path, list_path(folder)) }

  had = entries(folder)
  var now = had.union(Set.of(copies.map(copy_entry)))
  if backup is some(from) {
    now.extend([index_entry(from), segment_entry(from)].filter_map(entry => copy entry))
  }

  if now == had {
    io.sync(folder)  // The run that saved it may have been killed before this.
  } else {
    io.save(list_path(folder), now.map(entry => "{entry}\n").join(""))
  }
}

// Every ship asks this, so it reports a list that can't be read even before that's needed.
pub fn check_readable(folder: Path) { _ = entries(folder) }

pub fn has_copy(folder: Path, label: Label) -> Bool { entries(folder).has(copy_entry(label)) }

pub fn has_saved_log(folder: Path, backup: Path) -> Bool {
  listed = entries(folder)
  not listed.is_empty() and index_entry(backup) is some(entry) and listed.has(entry)
}

// The same, for a saved log whose index is lost or damaged. This is less sure, since two logs can
// end with the same records.
pub fn has_remains(folder: Path, backup: Path) -> Bool {
  listed = entries(folder)
  not listed.is_empty() and segment_entry(backup) is some(entry) and listed.has(entry)
}
