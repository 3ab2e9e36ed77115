// A backup file: a header, every page's block in order, and a checksum of all that.
import crc
import cursor
import error
import file_changes
import io
import system { OpenFile }
import ./page { Page, PageNumber, page_bytes }
import ./shape { NodeNumber, PageCount, Shape }
import ./stamp { Stamp }

const magic = "weave backup 1\n"
const header_bytes = magic.size + 48

// `id` is random, and `stamp` is the one that the store had.
pub data Header { id: u64, shape: Shape, stamp: Stamp }

fn Header.encode(self) -> List<u8> {
  var out = copy magic.bytes
  out.put_le64(@id)
  out.put_le32(u32(@shape.nodes))
  out.put_le32(u32(@shape.pages))
  @stamp.encode(edit out)
  out
}

fn Header.decode(bytes: [u8]) -> Header? {
  var from = cursor.new(try bytes.strip_prefix(magic))
  (id, nodes, pages, stamp) = (
    from.le64(),
    from.le32(),
    from.le32(),
    Stamp.decode(edit from),
  ) catch _ {
    return none
  }

  Header {
    id,
    shape: Shape { nodes: try NodeNumber.of(nodes), pages: try PageCount.of(pages) },
    stamp,
  }
}

// A backup never replaces a file.
pub data NameTaken {}

pub fn check_free(path: Path) {
  if io.exists(path) { fail NameTaken {} }
}

// Returns once the backup is whole on the disk. `fill` has to pass on every page in order, or else
// fail, and then there's no file.
//
// io.save_new would need the whole backup in memory, and the limits allow no draft of our own
// beside the file. So this has the disk make one, which only takes the name if that's still free.
pub fn save<E>(path: Path, header: Header, fill: fn(fn(Page) fails io.Error) fails E | io.Error) {
  claim before Disk.publish(_, _, _) {
    io.File.sync returned _
      and every Disk.draft(_, _, overwrite, _) returned _ { overwrite is :nothing }
  }

  claim if succeeds { Disk.publish returned :done and io.sync_parent returned _ }

  folder = match Disk.open_to_change(:path(path)) {
    :ok(opened) => opened
    :failed(reason) => fail io.error(path, reason)
  }

  draft = io.File.of(open_draft(folder, path), path.display())
  {
    file_changes.write_from(draft, 0, out => write(header, fill, bytes => out.add(bytes)))
    draft.sync()
    match Disk.publish(draft.handle, even_if_canceled: false, stays_open: false) {
      :done => {}
      :failed(:exists) => fail NameTaken {}
      :failed(reason) => fail io.error(path, reason)
      else => fail io.error(path, :other)
    }
  } catch failure {
    _ = Disk.unlink(draft.handle)  // If it stays, the next draft for this name removes it.
    fail failure
  }

  io.sync_parent(path)
}

// How long to wait for another command that's writing to the same name, and may yet fail.
const patience = 5s

fn open_draft(folder: OpenFile, path: Path) -> OpenFile {
  name = path.name() else fail io.error(path, :invalid)
  if path.display().ends_with("/") { fail io.error(path, :invalid) }
  deadline = Clock.monotonic() + patience
  loop {
    match Disk.draft(folder, name.bytes, :nothing, mode: none) {
      :ok(draft) => return draft
      :failed(:busy) if Clock.monotonic() < deadline => {
        if Timer.sleep(10ms) is not :woke { fail io.error(path, :canceled) }
      }
      :failed(:busy | :exists) => fail NameTaken {}
      :failed(reason) => fail io.error(path, reason)
    }
  }
}

// Passes a backup's bytes to `add`.
pub fn write<E>(
  header: Header,
  fill: fn(fn(Page) fails io.Error) fails E | io.Error,
  add: fn([u8]) fails io.Error,
) {
  start = header.encode()
  var checksum = crc.crc32c(0, start)
  add(start)
  fill(page => {
    block = page.encode()
    checksum = crc.crc32c(checksum, block)
    add(block)
  })

  add(checksum.le_bytes())
}

// A backup that was sound, from end to end, when it was opened.
pub type Backup { file: io.File, pub readonly header: Header }

fn offset_of(number: Size) -> Int { header_bytes + number * page_bytes }

pub fn Backup.open(path: Path) -> Backup {
  file = io.open(path)
  header = Header.decode(file.read_exact(0, header_bytes) else []) else fail damaged(file)
  end = offset_of(header.shape.pages)
  if file.size() != end + 4 { fail damaged(file) }

  var checksum: u32 = 0
  file.read_with(max_bytes: end, f: chunk => { checksum = crc.crc32c(checksum, chunk) })
  if file.read_exact(end, 4)?.le32(0) != checksum { fail damaged(file) }
  Backup { file, header }
}

pub fn Backup.page(self, number: PageNumber) -> Page {
  claim if succeeds { result.number == number }

  block = @file.read_exact(offset_of(number), page_bytes) else []
  Page.decode(number, block) else fail damaged(@file)
}

fn damaged(file: io.File) -> error.Error {
  stamp.fault([file.name], "is damaged, or isn't a backup")
}

pub fn Backup.not_latest(self) -> error.Error {
  stamp.fault([@file.name], "isn't this store's latest backup")
}
