import system { FakeDisk }
import ./job { Job }
import ./page { Change }
import ./shape { max_nodes }
import ./stamp { Listing, Mark, Token }

with Fs, Disk, FileInfo, FileControl = FakeDisk.new()

fn reopen() -> PageFile {
  pages = PageFile.open(Home.at("db"))
  pages.finish_batch()
  pages
}

fn new_file(shape: Shape = Shape { nodes: 2, pages: 3 }) -> PageFile {
  io.make_folders("db")
  roll = Roll.fresh(shape.nodes)
  create(Home.at("db").open(), file_name, shape, roll, number => Page.blank(number))
  reopen()
}

fn page_at(number: PageNumber, version: Int) -> Page {
  var page = Page.blank(number)
  for slot in 0..version {
    job = Job { owner: "ada", state: :done, cpu_seconds: slot }
    page.apply(Change { slot: 99 - slot, job })
  }

  page
}

test "a new file has its shape and blank pages" {
  pages = new_file()
  expect pages.shape == Shape { nodes: 2, pages: 3 }
  number = each(0..3)
  expect pages.read(number) == Page.blank(number)
}

test "an older copy never replaces a newer image" {
  var pages = new_file()
  expect pages.save([page_at(0, 5), page_at(2, 5)]) == 2
  expect pages.save([page_at(0, 4), page_at(1, 4), page_at(2, 4)]) == 1
  expect pages.read(1) == page_at(1, 4) and pages.read(2) == page_at(2, 5)
}

test "a power cut during a save leaves each page old or new, and never torn" {
  var pages = new_file()
  Disk.garbles_torn_writes = true
  Disk.power_loss_after = each(0..12)
  is_saved = (pages.save([page_at(0, 5), page_at(1, 5)]) == 2) catch _ { false }
  Disk.restart(each(0..8))

  reopened = reopen()
  for number in 0..2 {
    image = reopened.read(number)
    expect image == page_at(number, 5) or (not is_saved and image == Page.blank(number))
  }
}

test "a damaged header or staging file is refused" {
  _ = new_file()
  Fs.write_file(each("db/pages", "db/pages.staged"), List.filled(4 + page_bytes, u8(0)))
  expect reopen() fails error.Error { .. }
}

test "damage to the header's shape or roll, or a header that's cut short, is refused" {
  _ = new_file()
  var contents = io.read("db/pages")
  at = each(0..100)
  if each(false, true) { contents[at] ^= 1 } else { contents.truncate(at) }
  io.save("db/pages", contents)
  expect reopen() fails error.Error { .. }
}

test "a page that's cut short or in another's place is damaged, and saving it mends that" {
  var pages = new_file()
  file = io.open_to_write("db/pages")
  if each(false, true) {
    file.write_at(offset_of(2), page_at(1, 9).encode())
  } else {
    file.resize(offset_of(3) - 1)
  }

  expect pages.read(2) is none and pages.read(1) == Page.blank(1)
  expect pages.save([page_at(2, 0)]) == 1
  expect pages.read(2) == Page.blank(2)
}

test "a staging file is refused if a page is under the wrong number, or past the end" {
  header = staging.header_pair(new_file().header())
  (number, page) = each((1, page_at(2, 5)), (3, page_at(3, 5)))
  io.save("db/pages.staged", concat([header, u32(number).le_bytes(), page.encode()]))
  expect reopen() fails error.Error { .. }
  expect io.read("db/pages").size == offset_of(3)
}

test "a power cut leaves the largest header old or new, and never torn" {
  var pages = new_file(Shape { nodes: max_nodes, pages: 1 })
  before = copy pages.roll
  logs = before.logs.map(_ => Listing { token: Token.fresh(), needed: 7 })
  Disk.garbles_torn_writes = each(false, true)
  Disk.power_loss_after = each(0..10)
  pages.restamp(Roll { ..before, logs, archive: each<Mark?>(none, Mark { backup: 1 }) }) catch _ {}
  Disk.restart(each(0..8))

  after = reopen()
  expect after.roll == pages.roll or (pages.roll == before and after.roll.logs == logs)
  expect after.read(0) == Page.blank(0) and not io.exists("db/pages.staged")
}
