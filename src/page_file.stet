// The page file that all nodes share: a header block, and then one block for each page.
//
// Pages are written in place, where a power cut could tear one. So each batch is first saved whole
// in a staging file, and the next run writes it again if it finds that file.
import crc
import error
import io
import ./page { Page, PageNumber, page_bytes }

pub const max_nodes = 255

const magic = "weave pages 1\n"
const pages_per_batch = 1024

pub type NodeNumber = Int where 1 <= it <= max_nodes
pub type PageCount = Int where 1 <= it < 1 << 32

// The size of a store, which is fixed when it's created.
pub data Shape { nodes: NodeNumber, pages: PageCount }

pub type PageFile { folder: Path, file: io.File, pub readonly shape: Shape }

fn path_in(folder: Path) -> Path { "{folder}/pages" }
fn staging_path_in(folder: Path) -> Path { "{folder}/pages.staged" }
fn offset_of(number: PageNumber) -> Int { (number + 1) * page_bytes }

fn encode_header(shape: Shape) -> List<u8> {
  var block = copy magic.bytes
  block.put_le32(u32(shape.nodes))
  block.put_le32(u32(shape.pages))
  block.put_le32(crc.crc32c(0, block))
  block.grow_to(page_bytes, 0)
  block
}

fn decode_header(block: [u8]) -> Shape? {
  nodes = try NodeNumber.of(try block.le32(magic.size))
  pages = try PageCount.of(try block.le32(magic.size + 4))
  shape = Shape { nodes, pages }
  if block == encode_header(shape) { shape } else { none }
}

// A staging file counts, since its pages would be written over those of a new page file.
pub fn exists_in(folder: Path) -> Bool {
  io.exists(path_in(folder)) or io.exists(staging_path_in(folder))
}

// Writes every block now, so that saving a page never has to grow the file.
pub fn create(folder: Path, shape: Shape) {
  io.save_with(path_in(folder), add => {
    add(encode_header(shape))
    for number in 0..shape.pages { add(Page.blank(number).encode()) }
  })
}

// Opens the file, and finishes any batch that an earlier run left staged.
pub fn PageFile.open(folder: Path) -> PageFile {
  file = io.open_to_write(path_in(folder), create: false)
  header = file.read_exact(0, page_bytes) else []
  shape = decode_header(header) else fail error.other("the page file's header is damaged")
  pages = PageFile { folder, file, shape }

  // An earlier run may have been killed between saving a file and syncing its name.
  io.sync(folder)
  staged = io.read(staging_path_in(folder)) catch io.Error { reason: :missing, .. } { return pages }
  pages.write_staged(staged)
  pages
}

// Returns none if the page's block is damaged.
pub fn PageFile.read(self, number: PageNumber) -> Page? {
  claim if succeeds and result is some(page) { page.number == number }

  Page.decode(number, try @file.read_exact(offset_of(number), page_bytes))
}

// Durably saves each of the pages that's newer than the file's image of it, and counts those.
// `load` is asked for one page at a time, so that only a batch of them is held here.
pub fn PageFile.save<E>(self, numbers: [PageNumber], load: fn(PageNumber) -> Page fails E) -> Int {
  var saved = 0
  for batch in numbers.chunks(pages_per_batch) {
    var staged = List<u8>()
    for number in batch {
      page = load(number)
      if @read(number) is some(image) and image.version >= page.version { continue }
      staged.put_le32(u32(number))
      staged.append(page.encode())
      saved += 1
    }

    if staged.is_empty() { continue }
    io.save(staging_path_in(@folder), staged)
    @write_staged(staged)
  }

  saved
}

// The staging file holds pairs of a page's number and its block.
fn PageFile.write_staged(self, staged: [u8]) {
  for pair in staged.chunks(4 + page_bytes) {
    number = checked_number(pair, @shape) else fail error.other("the staging file is damaged")
    @file.write_at(offset_of(number), pair[4..])
  }

  @file.sync()

  // If a power cut brings the file back, it only repeats the latest writes.
  io.remove(staging_path_in(@folder), durable: false)
}

// Returns the pair's page number, if its block really is that page.
fn checked_number(pair: [u8], shape: Shape) -> PageNumber? {
  number = Int(try pair.le32(0))
  if number < shape.pages and Page.decode(number, pair[4..]) is not none { number } else { none }
}
