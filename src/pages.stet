// Stores runs of bytes in a file's pages, without ever overwriting a page that's in use. A run is
// found by a Link, which has its checksum, so a page that's damaged, stale or from another file is
// noticed. Each page begins with the number of the next page in its run, so a run may be any size.
import crc
import io

pub const page_size = 4096
pub const payload_size = page_size - 8

// The first two pages hold the file's header, and page 0 also stands for "no page".
pub type PageNumber = Int where 0 <= it <= 1 << 44
const header_pages = 2

pub data Link { page: PageNumber, size: Size, checksum: u32 }

// Which of a file's pages are in use.
pub data Space { page_count: PageNumber = header_pages, free_list: Link? = none }

pub data Damaged {}

// `pages` is where the bytes are stored.
pub data Run { bytes: List<u8>, pages: List<PageNumber> }

pub fn read(file: io.File, link: Link) -> Run {
  var run = Run { bytes: [], pages: [] }, page = link.page
  while run.bytes.size < link.size {
    contents = file.read_exact(page * page_size, page_size) else fail Damaged {}
    run.pages.push(page)
    run.bytes.extend(contents[8..].first_items(link.size - run.bytes.size))
    page = page_number_at(contents, 0) else fail Damaged {}
  }

  if crc.crc32c(0, run.bytes) != link.checksum { fail Damaged {} }
  run
}

fn page_number_at(bytes: [u8], at: Int) -> PageNumber? {
  PageNumber.of(try Int.of(try bytes.le64(at)))
}

// The pages of a file's next version. Until a header points to them, the file reads as before.
pub type Draft {
  pub readonly file: io.File,
  page_count: PageNumber,
  free: List<PageNumber> = [],
  released: List<PageNumber> = [],  // still part of the current version, so not to be written
}

pub fn Draft.new(take file: io.File, space: Space) -> Draft {
  // Pages past the end are from a draft that failed. If its sync failed, the disk may go on losing
  // them until they're cut off.
  file.resize(space.page_count * page_size)

  var draft = Draft { file, page_count: space.page_count }
  if space.free_list is some(link) {
    listed = draft.replace(link)
    for entry in listed.chunks(8) {
      page = page_number_at(entry, 0) else fail Damaged {}
      if page != 0 { draft.free.push(page) }
    }
  }

  draft
}

// Returns a run's bytes, and leaves it out of the next version.
pub fn Draft.replace(edit self, link: Link) -> List<u8> {
  run = read(@file, link)
  @released.extend(run.pages)
  run.bytes
}

fn Draft.allocate(edit self, size: Size) -> List<PageNumber> {
  var pages = List<PageNumber>()
  for _ in 0..size.ceil_div(payload_size) {
    if @free.pop() is some(page) {
      pages.push(page)
    } else {
      pages.push(@page_count)
      @page_count += 1
    }
  }

  pages
}

fn Draft.fill(self, pages: [PageNumber], bytes: [u8]) -> Link {
  for at, page in pages {
    var contents = List<u8>()
    contents.put_le64(u64(pages.get(at + 1) else 0))
    contents.extend(bytes[at * payload_size..].first_items(payload_size))
    contents.grow_to(page_size, 0)
    @file.write_at(page * page_size, contents)
  }

  Link { page: pages.first() else 0, size: bytes.size, checksum: crc.crc32c(0, bytes) }
}

pub fn Draft.write(edit self, bytes: [u8]) -> Link {
  pages = @allocate(bytes.size)
  @fill(pages, bytes)
}

// Makes the draft's pages durable, and returns what the header has to say about them.
pub fn Draft.finish(edit self) -> Space {
  // The list's own pages come off it, and zeros fill the room that they leave.
  size = 8 * (@free.size + @released.size)
  pages = @allocate(size)
  var listed = List<u8>()
  for page in (@free + @released).sorted().reversed() { listed.put_le64(u64(page)) }
  listed.grow_to(size, 0)
  free_list = @fill(pages, listed)

  @file.sync()
  Space { page_count: @page_count, free_list }
}
