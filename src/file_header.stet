// The first block of the page file: a magic, the store's shape, its roll and a checksum.
import crc
import cursor
import ./page { page_bytes }
import ./shape { NodeNumber, PageCount, Shape }
import ./stamp { Roll }

// A header has the earliest of the three formats that can hold its roll.
const unstamped_magic = "weave pages 1\n"  // It has no roll.
const stamped_magic = "weave pages 2\n"
const archiving_magic = "weave pages 3\n"  // The roll has a mark for the archive.

const shape_offset = stamped_magic.size

// The roll comes after the shape's two numbers, and begins with its stamp.
pub const stamp_offset = shape_offset + 8

pub data Header { shape: Shape, roll: Roll }

fn magic_for(roll: Roll) -> Str {
  if not roll.stamp.is_set() { return unstamped_magic }
  if roll.archive is none { stamped_magic } else { archiving_magic }
}

pub fn Header.encode(self) -> List<u8> {
  var block = copy magic_for(@roll).bytes
  block.put_le32(u32(@shape.nodes))
  block.put_le32(u32(@shape.pages))
  if @roll.stamp.is_set() { @roll.encode(edit block) }
  block.put_le32(crc.crc32c(0, block))
  block.grow_to(page_bytes, 0)
  block
}

// Returns none if the block is damaged.
pub fn Header.decode(block: [u8]) -> Header? {
  nodes = try NodeNumber.of(try block.le32(shape_offset))
  pages = try PageCount.of(try block.le32(shape_offset + 4))
  var rest = cursor.new(block[stamp_offset..])
  roll = if block.starts_with(unstamped_magic) {
    Roll.unstamped(nodes)
  } else {
    Roll.decode(edit rest, nodes, block.starts_with(archiving_magic)) catch _ { return none }
  }

  header = Header { shape: Shape { nodes, pages }, roll }
  if block == header.encode() { header } else { none }
}
