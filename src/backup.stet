// A backup file: a header, every page's block in order, and a checksum of all that.
import crc
import cursor
import error
import io
import ./page { Page, PageNumber, page_bytes }
import ./shape { NodeNumber, PageCount, Shape }
import ./stamp { Stamp }

const magic = "weave backup 1\n"
const header_bytes = magic.size + 48

// `id` is random, and `stamp` is the one that the store had.
pub data Header { id: u64, shape: Shape, stamp: Stamp }

fn Header.encode(self) -> List<u8> {
  var out = copy magic.bytes
  out.put_le64(@id)
  out.put_le32(u32(@shape.nodes))
  out.put_le32(u32(@shape.pages))
  @stamp.encode(edit out)
  out
}

fn Header.decode(bytes: [u8]) -> Header? {
  var from = cursor.new(try bytes.strip_prefix(magic))
  (id, nodes, pages, stamp) = (
    from.le64(),
    from.le32(),
    from.le32(),
    Stamp.decode(edit from),
  ) catch _ {
    return none
  }

  Header {
    id,
    shape: Shape { nodes: try NodeNumber.of(nodes), pages: try PageCount.of(pages) },
    stamp,
  }
}

// Passes a backup's bytes to `add`. `fill` has to pass on every page in order, or else fail.
pub fn write<E>(
  header: Header,
  fill: fn(fn(Page) fails io.Error) fails E | io.Error,
  add: fn([u8]) fails io.Error,
) {
  start = header.encode()
  var checksum = crc.crc32c(0, start)
  add(start)
  fill(page => {
    block = page.encode()
    checksum = crc.crc32c(checksum, block)
    add(block)
  })

  add(checksum.le_bytes())
}

// A backup that was sound, from end to end, when it was opened.
pub type Backup { file: io.File, pub readonly header: Header }

fn offset_of(number: Size) -> Int { header_bytes + number * page_bytes }

pub fn Backup.open(path: Path) -> Backup {
  file = io.open(path)
  header = Header.decode(file.read_exact(0, header_bytes) else []) else fail damaged(file)
  end = offset_of(header.shape.pages)
  if file.size() != end + 4 { fail damaged(file) }

  var checksum: u32 = 0
  file.read_with(max_bytes: end, f: chunk => { checksum = crc.crc32c(checksum, chunk) })
  if file.read_exact(end, 4)?.le32(0) != checksum { fail damaged(file) }
  Backup { file, header }
}

pub fn Backup.page(self, number: PageNumber) -> Page {
  claim if succeeds { result.number == number }

  block = @file.read_exact(offset_of(number), page_bytes) else []
  Page.decode(number, block) else fail damaged(@file)
}

fn damaged(file: io.File) -> error.Error {
  stamp.fault([file.name], "is damaged, or isn't a backup")
}

pub fn Backup.not_latest(self) -> error.Error {
  stamp.fault([@file.name], "isn't this store's latest backup")
}
