// Which files a backup's folder ought to bring back, and can't. This only asks the folder, as a new
// site would, so the answer is the same whatever stranded a file, and however long ago.
import io
import ./availability { Slot }
import ./backup_folder { copy_of }
import ./frames
import ./ledger { FileNumber }
import ./log { Position, Segments }
import ./page_file { Identity }
import ./pages
import ./redo
import ./scope
import ./shipped
import ./version { Version }

// The part of the log that a file reads to catch up. That has all that it may have to undo too,
// since a backup copies no unfinished change.
data Need { from: Position, last: Position }

// Returns the names of the files, and reads no rows of them.
pub fn find(backup: Path) -> List<Text> {
  claim never uses files except [files.read]
  claim never uses pages.read

  index = shipped.load(backup)
  saved = shipped.segments_of(backup, index)
  needs_every_file = scope.is_for_every_file(backup)
  var lost = Set<FileNumber>(), needs = Map<FileNumber, Need>(), unsure = Map<FileNumber, Version>()
  for file, history in index.known.files {
    identity = Identity { database: index.known.database, name: history.name }
    version = match Slot.find(copy_of(backup, history.name), identity) {
      :present(found) => found.version
      :away(:missing | :stranger) if not needs_every_file => continue
      :away(:missing) => Version.empty()
      :away(_) => {
        lost.add(file)
        continue
      }
    }

    if version == history.latest { continue }
    needs[file] = Need {
      from: redo.start_for(saved, history, version),
      last: history.latest.position,
    }

    is_sure = version == history.backed_up and (history.first_since_backup else 0) >= saved.start()
    if not is_sure { unsure[file] = version }
  }

  while needs.values().map(need => need.from).min() is some(from) {
    last = needs.values().map(need => need.last).max() else panic("there's a need")
    end = follow(saved, from, last, edit unsure, edit lost)
    for file, need in needs {
      if need.from <= end <= need.last { lost.add(file) }
    }

    needs.retain((_, need) => need.from > end)
  }

  lost.extend(unsure.keys())
  lost.keys().sorted().map(file => copy index.known.files[file].name)
}

// Reads through `last` if it can, and returns where it stopped. A file is no longer `unsure` once
// its next change has been seen, but it's `lost` if that doesn't follow from its version.
fn follow(
  saved: Segments,
  from: Position,
  last: Position,
  edit unsure: Map<FileNumber, Version>,
  edit lost: Set<FileNumber>,
) -> Position {
  var end = from
  saved.read(from, last, (position, encoded) => {
    if not unsure.is_empty()
        and ledger.decode(position, encoded) is :changed(change)
        and unsure.get(change.file) is some(version)
        and version.position < position {
      if version.after(position, change.key, change.value).digest != change.digest {
        lost.add(change.file)
      }

      _ = unsure.swap_remove(change.file)
    }

    end = position + frames.head_size + encoded.size
    true
  }) catch log.Damaged(_) | io.Error(_) {}

  end
}
