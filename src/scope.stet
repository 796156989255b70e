// FOLDER/scope says whether the folder has ever taken a backup of every file. If so, it ought to
// bring back later tables too, from the log alone.
import io
import ./backup_folder { copy_of, scope_path }
import ./ledger { FileNumber }
import ./shipped { Index }

const every_file = "every file\n"
const some_files = "some files\n"

pub fn is_for_every_file(backup: Path) -> Bool {
  scope = io.read(scope_path(backup)) catch io.Error { reason: :missing, .. } { return false }
  scope == every_file.bytes
}

pub fn note_every_file(backup: Path) {
  if is_for_every_file(backup) {
    io.sync(backup)  // The run that saved it may have been killed before this.
  } else {
    io.save(scope_path(backup), every_file)
  }
}

// Gives the folder a scope if it has none. An older folder is judged by its saved log.
pub fn fill_in(backup: Path, saved: Index?) {
  if io.exists(scope_path(backup)) { return }
  was_whole = saved is some(index) and began_with_every_file(backup, index)
  io.save(scope_path(backup), if was_whole { every_file } else { some_files })
}

// A backup of every file starts the saved log afresh. So that's likely if the folder has a copy of
// each file but those whose tables were created in its saved log.
fn began_with_every_file(backup: Path, index: Index) -> Bool {
  lacked =
    index.known.files.find_where(file => not io.exists(copy_of(backup, file.name))) else return true

  saved = shipped.segments_of(backup, index)
  if saved.start() == 0 or saved.start() == index.end { return false }

  var first_new: FileNumber? = none
  saved.read(saved.start(), index.end - 1, (position, encoded) => {
    if ledger.decode(position, encoded) is :created(name, _) {
      first_new = index.known.tables.get(name)?.first_file
    }

    first_new is none
  }) catch _ {}

  first_new is some(first) and first <= lacked
}
