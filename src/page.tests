test "a page reads back" (number: PageNumber, changes: List<Change>) {
  var page = Page.blank(number)
  for change in changes { page.apply(change) }
  expect page.version == changes.size
  expect Page.decode(number, page.encode()) == page
}

test "damage to any byte is noticed" {
  var block = Page.blank(7).encode()
  for at in 0..page_bytes {
    block[at] ^= 1
    expect Page.decode(7, block) is none
    block[at] ^= 1
  }
}

expect Page.decode(8, Page.blank(7).encode()) is none
expect Page.decode(0, List.filled(page_bytes, u8(0))) is none
expect Page.decode(0, []) is none
