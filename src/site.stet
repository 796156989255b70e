// Each database folder is a site, and each backup folder belongs to one. Sites that come from one
// log can't be told apart by it, nor by their page files. So a site's id is kept outside both log/
// and pages/, which may be copied, shared or lost.
import codec
import io
import ./backup_folder { owner_path }
import ./refusal { Refusal }

fn id_path(folder: Path) -> Path { "{folder}/site.id" }

// A site gets its id when it first needs one. The database has to be open.
fn id_of(folder: Path) -> List<u8> {
  claim if succeeds {
    last io.read(id_path(folder), _) returned id and result == id
  }

  path = id_path(folder)
  if not io.exists(path) { io.save_new(path, "{codec.hex(Random.bytes(16))}\n") }
  io.sync_parent(path)  // The run that saved it may have been killed before this.
  io.read(path)
}

// Makes the folder a new site.
pub fn forget_id(folder: Path) { io.remove(id_path(folder)) }

// Refuses unless the backup folder is this site's. One that's nobody's becomes so for good, if
// `check_first_backup` passes.
pub fn own_backup(folder: Path, backup: Path, check_first_backup: fn() fails Refusal | io.Error) {
  claim if succeeds {
    last id_of(folder) returned id
      and last io.read(owner_path(backup), _) returned owner
      and owner == id
  }

  // An owner is never replaced, and nothing else is written.
  claim never uses files except [
    files.read,
    id_of,
    io.lock,
    io.save_new,
    io.sync_parent,
    check_first_backup,
  ]

  id = id_of(folder)
  path = owner_path(backup)

  // The lock is on the folder itself, so that a site that's refused leaves nothing there.
  _lock = io.lock("{backup}/")
  if not io.exists(path) {
    check_first_backup()

    // Another machine may not see the lock, and may have got there first.
    io.save_new(path, id) catch io.Error { reason: :exists, .. } {}
  }

  if io.read(path) != id { fail Refusal.another_sites_backup }
  io.sync_parent(path)
}

// Refuses unless the backup folder is already this site's.
pub fn check_owner(folder: Path, backup: Path) {
  claim if succeeds {
    last io.read(owner_path(backup), _) returned owner
      and last io.read(id_path(folder), _) returned id
      and owner == id
  }

  if not io.exists(owner_path(backup)) { fail Refusal.nothing_to_ship_to }
  if not io.exists(id_path(folder)) { fail Refusal.another_sites_backup }
  if io.read(owner_path(backup)) != io.read(id_path(folder)) { fail Refusal.another_sites_backup }
}

// A site's ships and backups take turns with a folder, by a lock on its owner.id. A turn lasts
// until it's dropped. Nobody waits for one with the database open, or all would wait for a ship.
pub type Turn { backup: Path, lock: io.File? = none }

fn Turn.lock_file(self) -> io.File { io.open_to_write(owner_path(@backup), create: false) }

// If the folder isn't this site's, this doesn't wait, and the turn isn't held.
pub fn wait_if_owner(folder: Path, backup: Path) -> Turn {
  var turn = Turn { backup }
  check_owner(folder, backup) catch Refusal(_) { return turn }
  lock = turn.lock_file()
  lock.lock()
  turn.lock = lock
  turn
}

pub fn Turn.is_held(self) -> Bool { @lock is not none }

pub data Busy {}

// For a folder that may have become this site's since `wait_if_owner`. This doesn't wait.
pub fn Turn.hold(edit self) {
  if @is_held() { return }
  lock = @lock_file()
  lock.lock(wait: 0s) catch io.Error { reason: :busy, .. } { fail Busy {} }
  @lock = lock
}
