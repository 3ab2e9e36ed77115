test "a page reads back" (number: PageNumber, changes: List<Change>) {
  var page = Page.blank(number)
  for change in changes { page.apply(change) }
  expect page.version == changes.size
  expect Page.decode(number, page.encode()) == page
}

test "damage to any byte is noticed" {
  var block = Page.blank(7).encode()
  for at in 0..page_bytes {
    block[at] ^= 1
    expect Page.decode(7, block) is none
    block[at] ^= 1
  }
}

expect Page.decode(8, Page.blank(7).encode()) is none
expect Page.decode(0, List.filled(page_bytes, u8(0))) is none
expect Page.decode(0, []) is none

// The checksum was worked out apart from the code, so it pins every byte of the block.
test "a page's bytes stay as they are" {
  var page = Page.blank(7)
  page.apply(Change { slot: 1, job: Job { owner: "ada", state: :running, cpu_seconds: 42 } })
  block = page.encode()
  expect block.size == 4096 and block.le32(0) == 0xe59082cf
}

test "a block with a good checksum and a bad record or version is damaged" {
  var block = Page.blank(7).encode()
  block[each(header_bytes - 1, header_bytes)] = 0xff
  block.store_le32(0, crc.crc32c(0, block[4..]))
  expect Page.decode(7, block) is none
}
