// A backup file: a header, every page's block in order, and a checksum of all that.
import crc
import io
import ./page { Page }
import ./page_file { Shape }
import ./stamp { Stamp }

const magic = "weave backup 1\n"

// `id` is random, and `stamp` is the one that the store had.
pub data Header { id: u64, shape: Shape, stamp: Stamp }

fn Header.encode(self) -> List<u8> {
  var out = copy magic.bytes
  out.put_le64(@id)
  out.put_le32(u32(@shape.nodes))
  out.put_le32(u32(@shape.pages))
  @stamp.encode(edit out)
  out
}

// A backup never replaces a file.
pub data NameTaken {}

pub fn check_free(path: Path) {
  if io.exists(path) { fail NameTaken {} }
}

// Returns once the backup is whole on the disk. `fill` has to pass on every page in order, or else
// fail, and then there's no file.
pub fn save<E>(path: Path, header: Header, fill: fn(fn(Page) fails io.Error) fails E | io.Error) {
  io.save_with(path, add => {
    start = header.encode()
    var checksum = crc.crc32c(0, start)
    add(start)
    fill(page => {
      block = page.encode()
      checksum = crc.crc32c(checksum, block)
      add(block)
    })

    add(checksum.le_bytes())
    check_free(path)  // Writing may have taken a long time.
  })
}
