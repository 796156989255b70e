// A page file holds some of a table's rows, as of one Version. Changes wait in memory until a flush
// writes a new tree beside the old one, and then points the header at it. So whenever the power
// fails, the file is whole at some version, and the log can bring it forward from there.
//
// The header is stored twice, in pages 0 and 1, which are written and synced in that order. The
// first that's whole counts. If the two are the same, that version is known to be on the disk.
import bytes { Bytes }
import io
import ./frames
import ./log { Position }
import ./pages { Damaged, Draft, Link, Space, page_size }
import ./tree
import ./version { Version }

// Which file of which database this is.
pub data Identity { database: u64, name: Text }

// The file is shorter than its header says, as while it's being copied.
pub data Incomplete {}

data Header { identity: Identity, version: Version, root: Link?, space: Space }
Header is Bytes { is_saved = true }

pub type PageFile {
  path: Path,
  header: Header,
  pub readonly version: Version,  // this counts the edits, and the header's doesn't
  edits: Map<Text, Text?> = Map(),
  cache: tree.Cache = tree.Cache(),
}

fn Header.page(self) -> List<u8> {
  var page = frames.wrap(bytes.encode(self))
  if page.size > page_size { panic("a header is small, since its name is") }
  page.grow_to(page_size, 0)
  page
}

fn header_in(file: io.File, page: Int) -> Header? {
  contents = file.read_exact(page * page_size, page_size) else fail Incomplete {}
  bytes.try_decode<Header>((try frames.read(contents)).body)
}

fn write_header(file: io.File, page: Int, header: Header) {
  file.write_at(page * page_size, header.page())
  file.sync()
}

fn header_of(file: io.File) -> Header {
  header_in(file, 0) else header_in(file, 1) else fail Damaged {}
}

// Replaces any file at this path with one that has no rows.
pub fn create(path: Path, identity: Identity) -> PageFile {
  header = Header { identity, version: Version.empty(), root: none, space: Space {} }
  io.save(path, header.page() + header.page())
  PageFile { path, header, version: header.version }
}

// This reads only the header, and writes nothing.
pub fn open(path: Path) -> PageFile {
  file = io.open(path)
  header = header_of(file)
  if file.size() < header.space.page_count * page_size { fail Incomplete {} }
  PageFile { path, header, version: header.version }
}

// What a file says that it is.
pub data Label { identity: Identity, version: Version }

// This works on a file that's cut short or has bad pages. It returns none if there's no file, or no
// whole header.
pub fn label(path: Path) -> Label? {
  file = io.open(path) catch io.Error { reason: :missing, .. } { return none }
  header = header_of(file) catch Incomplete(_) | Damaged(_) { return none }
  Label { identity: header.identity, version: header.version }
}

// Fails if the file has been replaced or cut short since it was opened.
pub fn PageFile.confirm(self) {
  if open(@path).header != @header { fail io.error(@path, :changed) }
}

pub fn PageFile.identity(self) -> read Identity { @header.identity }

pub fn PageFile.has_edits(self) -> Bool { not @edits.is_empty() }

pub fn PageFile.get(edit self, key: Str) -> Text? {
  claim @version == old @version and identical(@edits, old @edits)
  claim if @edits.get(key) is some(value) {
    succeeds and result == value
  } else if succeeds {
    last tree.find(_, root, key, _) returned value and root == @header.root and result == value
  }

  if @edits.get(key) is some(value) { return copy value }
  tree.find(@path, @header.root, key, edit @cache)
}

// `now` is `was` with this one row changed, and is at the version that follows.
pub spec fn has_applied(
  was: PageFile,
  position: Position,
  key: Str,
  value: Str?,
  now: PageFile,
) -> Bool {
  now.version.position == position
    and now.header == was.header
    and now.edits.get(key) is some(edited)
    and edited == value
    and every other: Text { other == key or now.edits.get(other) == was.edits.get(other) }
}

// Makes the change that's at this position in the log.
pub fn PageFile.apply(edit self, position: Position, key: Str, value: Str?) {
  claim has_applied(old self, position, key, value, self)
  claim @version == (old @version).after(position, key, value)

  @version = @version.after(position, key, value)
  @edits[key] = value
}

pub fn PageFile.cursor(self) -> tree.Cursor {
  require not @has_edits()

  tree.Cursor(@path, @header.root)
}

// Finishes a header that an earlier run left half written. Until then, a power cut could bring back
// the version before, so that version's pages mustn't be used again.
pub fn PageFile.settle(self) {
  file = io.open_to_write(@path, create: false)
  (first, second) = (header_in(file, 0), header_in(file, 1))
  found = first else second else fail Damaged {}

  // The file has been replaced, or has lost a header whose sync failed. It may well be sound, so
  // it's left for the next run to judge.
  if found != @header { fail file.error(:changed) }
  if first == second { return }

  // If the second is torn, then the first was synced, and writing it again could tear them both.
  if second is not none { write_header(file, 0, @header) }
  write_header(file, 1, @header)
}

// Saves the edits. The log has to have them on the disk first, so that they can be undone.
pub fn PageFile.flush(edit self) {
  if not @has_edits() { return }
  @settle()

  var edits = @edits.map((key, value) => tree.Edit { key, value })
  edits.sort_with((a, b) => a.key < b.key)
  var draft = Draft(io.open_to_write(@path, create: false), @header.space)
  root = tree.merge(edit draft, @header.root, edits)
  header = Header { identity: @header.identity, version: @version, root, space: draft.finish() }
  write_header(draft.file, 0, header)
  write_header(draft.file, 1, header)

  (@header, @edits, @cache) = (header, Map(), tree.Cache())
}

// Copies the file to a path that's free, and checks the copy.
pub fn PageFile.copy_to(self, path: Path) -> PageFile {
  require not @has_edits()

  file = io.create_new(path, replacing: none)
  file.add(@header.page() + @header.page())
  rest = (@header.space.page_count - 2) * page_size
  io.open(@path).read_with(at: 2 * page_size, max_bytes: rest, piece => file.add(piece))
  file.sync()

  copied = open(path) catch Incomplete(_) { fail Damaged {} }
  copied.check()
  copied
}

// Reads every page that's in use, and fails if one is damaged.
pub fn PageFile.check(self) {
  if @header.space.free_list is some(link) { _ = pages.read(io.open(@path), link) }
  var rows = tree.Cursor(@path, @header.root)
  while rows.next_row() is not none {}
}
