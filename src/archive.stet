// The entries that checkpoints have cut from the logs since the latest backup: a title, and then
// records of a fixed size.
//
// The page file's header has a mark, which counts the records and gives the last one's tag. Each
// checkpoint adds records with a new random tag, and only after a record that matches the mark. So
// that one record vouches for the whole file, and a checkpoint reads no more. Whatever follows it
// is from a checkpoint that was cut off, and is still in the logs.
import crc
import io
import ./home { Home, is_absent }
import ./node_log { Entry, entry_bytes }
import ./shape { NodeNumber, PageCount }
import ./spare_header
import ./stamp { Mark }

pub const file_name = "changes.archive"

// The page file keeps its spare header up to date.
pub const file_names: List<Text> = [file_name, spare_header.file_name]

// This is only for people, and isn't checked, so that damage to it costs nothing.
pub const title = "weave archive 1\n"

// A record is a log's entry, with its tag and its node on each side. The entry's checksums cover
// those, so one damaged byte costs at most a change, as it does in a log.
const edge_bytes = 5
pub const record_bytes = edge_bytes + entry_bytes + edge_bytes

const bytes_per_write = 1 << 20

data Record { tag: u32, entry: Entry }

fn offset_of(index: Size) -> Int { title.size + index * record_bytes }

fn seed_of(edge: [u8], index: Size) -> Int { crc.crc32c(u32.wrap(index), edge) }

fn put_record(tag: u32, entry: Entry, index: Size, edit out: List<u8>) {
  var edge = [u8(entry.node); edge_bytes]
  edge.store_le32(0, tag)
  out.extend(edge)
  entry.encode(seed_of(edge, index), edit out)
  out.extend(edge)
}

fn Record.decode(bytes: [u8], index: Size) -> Record? {
  stored = bytes[edge_bytes..edge_bytes + entry_bytes]
  for edge in [bytes[..edge_bytes], bytes[edge_bytes + entry_bytes..]] {
    node = NodeNumber.of(edge[4]) else continue
    entry = node_log.decode_entry(stored, seed_of(edge, index), node) else continue
    return Record { tag: edge.load_le32(0), entry }
  }

  none
}

fn ends_at_mark(file: io.File, mark: Mark) -> Bool {
  if mark.count == 0 { return true }
  last = file.read_exact(offset_of(mark.count - 1), record_bytes) else return false
  Record.decode(last, mark.count - 1)?.tag == mark.tag
}

pub fn exists(home: Home) -> Bool { file_names.any(name => home.open().exists(name)) }

pub fn remove(home: Home) {
  for name in file_names {
    home.open().remove(name) catch io.Error { reason: :not_empty, .. } {}
  }
}

// Replaces whatever has the archive's name with an empty archive.
pub fn clear(home: Home) {
  folder = home.open()
  folder.remove(file_name, durable: false)
  folder.save(file_name, title)
}

// The entries that one checkpoint adds.
pub type Addition {
  home: Home,
  start: Mark,
  tag: u32,
  written: Size = 0,  // the records that have left `pending`
  pending: List<u8> = [],
  file: io.File? = none,  // from the first write on, if it's the right one
}

pub fn Addition.new(home: Home, start: Mark) -> Addition {
  Addition { home, start, tag: u32.wrap(stamp.random_number()) }
}

fn Addition.count(self) -> Size { @start.count + @written + @pending.size / record_bytes }

pub fn Addition.add(edit self, entry: Entry) {
  put_record(@tag, entry, @count(), edit @pending)
  if @pending.size >= bytes_per_write { @write_pending() }
}

// Returns the new mark, once the entries are on the disk. If the archive is missing or isn't the
// right one, they're dropped. The mark moves on even so, and no file will ever match it.
pub fn Addition.finish(edit self) -> Mark {
  claim if succeeds { @pending.is_empty() and result.backup == @start.backup }
  claim if succeeds and @file is not none and result != @start { io.File.sync returned _ }
  claim before io.File.write_at(_, _, _) { io.File.sync never called }

  if not @pending.is_empty() { @write_pending() }
  if @written == 0 { return @start }
  if @file is some(file) { file.sync() }
  Mark { ..@start, count: @count(), tag: @tag }
}

fn Addition.write_pending(edit self) {
  if @written == 0 {
    @file = open_at_mark(@home, @start) catch failure {
      if failure is io.Error(cause) and (is_absent(cause) or cause.reason is :not_empty) {
        none
      } else {
        fail failure
      }
    }
  }

  if @file is some(file) { file.write_at(offset_of(@start.count + @written), @pending) }
  @written += @pending.size / record_bytes
  @pending.clear()
}

fn open_at_mark(home: Home, mark: Mark) -> io.File? {
  // The backup may have been cut off before it did this.
  if mark.count == 0 { clear(home) }
  file = home.open().open_to_write(file_name, create: false)
  if not ends_at_mark(file, mark) { return none }

  // Writing over the bytes of a sync that failed might not get them to the disk.
  if file.size() > offset_of(mark.count) { file.resize(offset_of(mark.count)) }
  file
}

// Passes on each entry that can be read. Returns false if the archive may lack others, in which
// case there's no telling which pages they changed.
pub fn scan(home: Home, mark: Mark, pages: PageCount, found: fn(Entry)) -> Bool {
  if mark.count == 0 { return true }
  file = home.open().open(file_name) catch io.Error(failure) {
    if is_absent(failure) { return false }
    fail failure
  }

  if not ends_at_mark(file, mark) { return false }
  var reader = file.into_reader(at: title.size)
  for index in 0..mark.count {
    if reader.fill(record_bytes) < record_bytes { return false }
    record = Record.decode(reader.buffered()[..record_bytes], index) else return false
    if record.entry.page >= pages { return false }
    found(record.entry)
    reader.skip(record_bytes)
  }

  true
}
