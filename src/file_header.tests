import ./stamp { Listing, Mark, Stamp, Token }

// The checksum was worked out apart from the code, so it pins every byte before it.
test "a header's bytes stay as they are" {
  logs: List<Listing> = [
    Listing { token: Token { line: 5, turn: 6 }, is_open: true },
    Listing { token: Token { line: 7, turn: 8 }, needed: 9 },
  ]

  roll = Roll { stamp: Stamp { store: 1, salvages: 2, serial: 3, nonce: 4 }, logs }
  header = Header { shape: Shape { nodes: 2, pages: 3 }, roll }
  expect header.encode().le32(82) == 0x96f13c65 and Header.decode(header.encode()) == header

  marked = Header {
    ..header,
    roll: Roll { ..roll, archive: Mark { backup: 10, count: 11, tag: 12 } },
  }

  expect marked.encode().le32(102) == 0x8be05489 and Header.decode(marked.encode()) == marked
}
