// Which files a backup's folder ought to bring back, and can't. This only asks the folder, as a new
// site would, so the answer is the same whatever stranded a file, and however long ago.
import io
import ./availability { Slot }
import ./frames
import ./ledger { FileNumber }
import ./log { Position, Segments }
import ./page_file { Identity }
import ./pages
import ./redo
import ./shipped { Index }
import ./version { Version }

// This file says whether the folder has ever taken a backup of every file. If so, it ought to bring
// back later tables too, from the log alone. It's outside shipped/, which may be lost.
fn scope_path(backup: Path) -> Path { "{backup}/scope" }

const every_file = "every file\n"
const some_files = "some files\n"

fn is_for_every_file(backup: Path) -> Bool {
  scope = io.read(scope_path(backup)) catch io.Error { reason: :missing, .. } { return false }
  scope == every_file.bytes
}

pub fn note_every_file(backup: Path) {
  if is_for_every_file(backup) {
    io.sync(backup)  // The run that saved it may have been killed before this.
  } else {
    io.save(scope_path(backup), every_file)
  }
}

// Gives the folder a scope if it has none. An older one is judged by its saved log, while it has
// it.
pub fn note_scope(backup: Path, saved: Index?) {
  if io.exists(scope_path(backup)) { return }
  was_whole = saved is some(index) and began_with_every_file(backup, index)
  io.save(scope_path(backup), if was_whole { every_file } else { some_files })
}

// A backup of every file starts the saved log afresh. So that's likely if the folder has a copy of
// each file but those whose tables were created in its saved log.
fn began_with_every_file(backup: Path, index: Index) -> Bool {
  lacked =
    index.known.files.find_where(file => not io.exists("{backup}/{file.name}")) else return true

  saved = shipped.segments_of(backup, index)
  if saved.start() == 0 or saved.start() == index.end { return false }

  var first_new: FileNumber? = none
  saved.read(saved.start(), index.end - 1, (position, encoded) => {
    if ledger.decode(position, encoded) is :created(name, _) {
      first_new = index.known.tables.get(name)?.first_file
    }

    first_new is none
  }) catch _ {}

  first_new is some(first) and first <= lacked
}

// The part of the log that a file reads to catch up. That has all that it may have to undo too,
// since a backup copies no unfinished change.
data Need { from: Position, last: Position }

// Returns the names of the files, and reads no rows of them.
pub fn find(backup: Path) -> List<Text> {
  claim never uses files except [files.read]
  claim never uses pages.read

  index = shipped.load(backup)
  saved = shipped.segments_of(backup, index)
  needs_every_file = is_for_every_file(backup)
  var lost = Set<FileNumber>(), needs = Map<FileNumber, Need>(), unsure = Map<FileNumber, Version>()
  for file, history in index.known.files {
    identity = Identity { database: index.known.database, name: history.name }
    version = match Slot.find("{backup}/{history.name}", identity) {
      :present(found) => found.version
      :away(:missing | :stranger) if not needs_every_file => continue
      :away(:missing) => Version.empty()
      :away(_) => {
        lost.add(file)
        continue
      }
    }

    if version == history.latest { continue }
    needs[file] = Need {
      from: redo.start_for(saved, history, version),
      last: history.latest.position,
    }

    is_sure = version == history.backed_up and (history.first_since_backup else 0) >= saved.start()
    if not is_sure { unsure[file] = version }
  }

  while needs.values().map(need => need.from).min() is some(from) {
    last = needs.values().map(need => need.last).max() else panic("there's a need")
    end = follow(saved, from, last, edit unsure, edit lost)
    for file, need in needs {
      if need.from <= end <= need.last { lost.add(file) }
    }

    needs.retain((_, need) => need.from > end)
  }

  lost.extend(unsure.keys())
  lost.keys().sorted().map(file => copy index.known.files[file].name)
}

// Reads through `last` if it can, and returns where it stopped. A file is no longer `unsure` once
// its next change has been seen, but it's `lost` if that doesn't follow from its version.
fn follow(
  saved: Segments,
  from: Position,
  last: Position,
  edit unsure: Map<FileNumber, Version>,
  edit lost: Set<FileNumber>,
) -> Position {
  var end = from
  saved.read(from, last, (position, encoded) => {
    if not unsure.is_empty()
        and ledger.decode(position, encoded) is :changed(change)
        and unsure.get(change.file) is some(version)
        and version.position < position {
      if version.after(position, change.key, change.value).digest != change.digest {
        lost.add(change.file)
      }

      _ = unsure.swap_remove(change.file)
    }

    end = position + frames.head_size + encoded.size
    true
  }) catch log.Damaged(_) | io.Error(_) {}

  end
}
