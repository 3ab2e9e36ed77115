// The page file that all nodes share: a header block, and then one block for each page.
// Every write goes through the staging file first.
part overwrites

import error
import io
import ./file_header { Header, stamp_offset }
import ./home { Home }
import ./page { Page, PageNumber, Version, page_bytes }
import ./shape { Shape }
import ./spare_header
import ./staging { Batch, pair_bytes }
import ./stamp { Roll }

pub const file_name = "pages"
pub const draft_name = "pages.unfinished"

// How many pages to save at a time, so that a large save needn't hold them all twice.
pub const pages_per_batch = 1024

pub type PageFile {
  home: Home,
  file: io.File,
  pub readonly shape: Shape,
  pub readonly roll: Roll,

  // A copy of the file may have the same header, and lack what was saved. So these are the versions
  // that this run has saved, and the last such page since the header changed.
  saved: Map<PageNumber, Version> = Map(),
  last_saved: PageNumber? = none,

  // For proofs: versions that were read from the file, or were written and synced. Only `has` and
  // `write` may add to it.
  known: ProofOnly<SpecMap<PageNumber, Version>> = proof_only(SpecMap<PageNumber, Version>()),
}

// The file is known to have had the page at this version or a later one.
pub spec fn PageFile.known_version(self, number: PageNumber) -> Version {
  @known.get(number) else 0
}

pub spec fn forgets_nothing(was: PageFile, now: PageFile) -> Bool {
  every number: PageNumber { now.known_version(number) >= was.known_version(number) }
}

pub spec fn has_same_pages(was: PageFile, now: PageFile) -> Bool {
  identical(now.known, was.known) and now.shape == was.shape
}

fn offset_of(number: PageNumber) -> Int { (number + 1) * page_bytes }

fn PageFile.header(self) -> Header { Header { shape: @shape, roll: @roll } }

// A power cut can tear the header, but only while it's staged by itself.
pub fn read_header(file: io.File, folder: io.Folder) -> Header? {
  Header.decode(file.read_exact(0, page_bytes) else [])
    else return staging.read_from(folder)?.new_header()
}

// Whether the page file is there, and `PageFile.open` would find a header for it.
pub fn has_header(folder: io.Folder) -> Bool {
  folder.exists(file_name) and read_header(folder.open(file_name), folder) is not none
}

// A staging file counts, since its pages would be written over those of a new page file.
pub fn exists_in(folder: io.Folder) -> Bool {
  folder.exists(file_name) or folder.exists(staging.file_name)
}

// Writes every block now, so that saving a page never has to grow the file.
pub fn create<E>(
  folder: io.Folder,
  name: Str,
  shape: Shape,
  roll: Roll,
  page_at: fn(PageNumber) -> Page fails E,
) {
  folder.save_with(name, add => {
    add(Header { shape, roll }.encode())
    for number in 0..shape.pages { add(page_at(number).encode()) }
  })
}

// Replaces a page file that's lost, under the stamp that follows this roll's. The staging file may
// have the only copy of the roll, so it stays until the spare header is saved.
pub fn recreate<E>(
  folder: io.Folder,
  shape: Shape,
  roll: Roll,
  page_at: fn(PageNumber) -> Page fails E,
) {
  header = Header { shape, roll: Roll { ..roll, stamp: roll.stamp.next() } }
  spare_header.save(folder, header)
  folder.remove(staging.file_name)
  create(folder, file_name, shape, header.roll, page_at)
}

// This changes nothing. Call `finish_batch` next, once the file is known to be the right one.
pub fn PageFile.open(home: Home) -> PageFile {
  folder = home.open()
  file = folder.open_to_write(file_name, create: false)
  stored = read_header(file, folder)
  Header { shape, roll } = stored else fail error.other("the page file's header is damaged")
  PageFile { home, file, shape, roll }
}

// Finishes any batch that an earlier run left staged.
pub fn PageFile.finish_batch(self) {
  // An earlier run may have been killed between saving a file and syncing its name.
  folder = @home.open()
  folder.sync()
  staged = staging.read_from(folder) else return

  // If a power cut brought this back, it would pass for the spare header.
  if staged.is_unused(@roll) { return folder.remove(staging.file_name) }
  staged.check(@header())
  if staged.new_header() is some(header) {
    @write_header(header.encode(), header.roll)
  } else {
    @write_pages(staged.pairs)
  }
}

// Returns the pages that `finish_batch` will write, or fails as that would refuse its batch. This
// changes nothing.
pub fn PageFile.staged_pages(self) -> Map<PageNumber, Page> {
  staged = staging.read_from(@home.open()) else return Map()
  if staged.is_unused(@roll) { return Map() }
  staged.check(@header())
  pages = staged.pairs.chunks(pair_bytes).filter_map(pair => staging.page_in(pair, @shape))
  Map.of(pages, page => (page.number, page))
}

// Returns the pages that will still be damaged once the staged ones are written.
pub fn PageFile.damaged_pages(self, staged: Map<PageNumber, Page>) -> List<PageNumber> {
  claim if succeeds {
    every page in result {
      any PageFile.read(_, number) returned saved { number == page and saved is none }
    }
  }

  var damaged = List<PageNumber>()
  for number in 0..@shape.pages {
    if not staged.has(number) and @read(number) is none { damaged.push(number) }
  }

  damaged
}

// Durably gives the header this roll, under the stamp that follows its own.
pub fn PageFile.restamp(edit self, roll: Roll) {
  claim has_same_pages(old self, self)
  claim if succeeds {
    @roll.logs == roll.logs
      and @roll.archive == roll.archive
      and @roll.stamp.salvages == roll.stamp.salvages
      and @roll.stamp.serial > roll.stamp.serial
  }

  claim if succeeds { io.File.sync returned _ }

  @check_before(:lasting_change)
  header = Header { shape: @shape, roll: Roll { ..roll, stamp: roll.stamp.next() } }
  pair = staging.header_pair(header)
  @home.open().save(staging.file_name, pair)
  @write_header(staging.block_in(pair), header.roll)
  (@roll, @last_saved) = (header.roll, none)
}

// Returns none if the page's block is damaged, and fails if it's older than what this run saved.
pub fn PageFile.read(self, number: PageNumber) -> Page? {
  claim if succeeds and result is some(page) {
    page.number == number and page.version >= (@saved.get(number) else 0)
  }

  page = try read_page(@file, number)
  if page.version < (@saved.get(number) else 0) { fail overwritten() }
  page
}

// Returns none if the block is damaged. This is for a file that has no PageFile to watch it.
pub fn read_page(file: io.File, number: PageNumber) -> Page? {
  Page.decode(number, try file.read_exact(offset_of(number), page_bytes))
}

// Whether the file has a sound image of the page, at this version or a later one.
pub fn PageFile.has(edit self, number: PageNumber, version: Version) -> Bool {
  claim if succeeds {
    any PageFile.read(_, asked) returned saved {
      asked == number and result == (saved is some(image) and image.version >= version)
    }
  }

  claim every other: PageNumber {
    was = (old self).known_version(other)
    @known_version(other)
      == if succeeds and result and other == number { max(was, version) } else { was }
  }

  image = @read(number) else return false
  if image.version < version { return false }
  @known = proof_only(@known.with_entry(number, max(@known_version(number), version)))
  true
}

// Durably saves each of the pages that's newer than the file's image of it, and counts those.
pub fn PageFile.save(edit self, pages: [Page]) -> Int {
  claim if succeeds {
    every page in pages { @known_version(page.number) >= page.version }
  }

  claim forgets_nothing(old self, self)

  // An older copy never replaces a newer image.
  claim before Batch.add(_, page) {
    last PageFile.has(_, page.number, page.version) returned false
  }

  @check_before(:using_pages)
  var batch = Batch(@header())
  for at, page in pages {
    invariant forgets_nothing(old self, self)
    invariant every done in pages[..at] {
      max(@known_version(done.number), batch.versions.get(done.number) else 0) >= done.version
    }

    if not @has(page.number, page.version) { batch.add(page) }
  }

  if not batch.added.is_empty() { @write(batch) }
  batch.added.size
}

fn PageFile.write(edit self, batch: Batch) {
  // Nothing is written in place until the whole batch is in the staging file.
  claim before PageFile.write_pages(_, pairs) {
    pairs == batch.pairs() and any io.Folder.save(_, _, staged, _, durable) returned _ {
      durable and staged == batch.bytes
    }
  }

  claim if succeeds { PageFile.write_pages returned _ } else { identical(@known, old @known) }

  @home.open().save(staging.file_name, batch.bytes)
  @write_pages(batch.pairs())
  for (number, version) in batch.added { (@saved[number], @last_saved) = (version, number) }
  @known = proof_only(
    @known.union(batch.versions.filter((number, version) => version > @known_version(number)))
  )
}

// Writes the staged pages to their places.
fn PageFile.write_pages(self, pairs: [u8]) {
  // The staging file stays until all that was written has been synced.
  claim before io.Folder.remove(_, _, _) { io.File.sync returned _ }
  claim before io.File.write_at(_, _, _) { io.File.sync never called }
  claim if succeeds { io.File.sync returned _ }

  for pair in pairs.chunks(pair_bytes) {
    @file.write_at(offset_of(staging.number_in(pair)), staging.block_in(pair))
  }

  @file.sync()

  // If a power cut brings the file back, it only repeats the latest writes.
  @home.open().remove(staging.file_name, durable: false)
}

// Writes the staged header, which has this roll, to its place.
fn PageFile.write_header(self, block: [u8], roll: Roll) {
  // The staging file stays until the header has been synced.
  claim before io.Folder.remove(_, _, _) { io.File.sync returned _ }
  claim before spare_header.keep_staged(_) { io.File.sync returned _ }
  claim before io.File.write_at(_, _, _) { io.File.sync never called }
  claim if succeeds { io.File.sync returned _ }

  @file.write_at(0, block)
  @file.sync()

  folder = @home.open()
  if roll.archive is none {
    folder.remove(staging.file_name, durable: false)
  } else {
    spare_header.keep_staged(folder)
  }
}
