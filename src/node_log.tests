import codec
import system { FakeDisk }
import ./job { Job }

with Fs, Disk, FileInfo, FileControl = FakeDisk.new()

const file_name = "db/node-2.log"

// The entries for page 1, from version 1 on.
fn entries(count: Int) -> List<Entry> {
  List.filled_by(count, at => {
    change = Change { slot: at, job: Job { owner: "ada", state: :done, cpu_seconds: at } }
    Entry { node: 2, page: 1, version: at + 1, change }
  })
}

fn log_with(count: Int) -> NodeLog {
  io.make_folders("db")
  log = NodeLog.of("db", 2)
  log.replace([])
  if count > 0 { log.append(entries(count)) }
  log
}

// Returns the entries that were read, and whether the log was whole.
fn read_back(log: NodeLog, pages: PageCount = 256) -> (List<Entry>, Bool) {
  var found = List<Entry>()
  is_whole = log.scan(pages, entry => found.push(entry))
  (found, is_whole)
}

fn flip_bytes(from: Int, to: Int) {
  var contents = io.read(file_name)
  for at in from..to { contents[at] ^= 0x40 }
  io.save(file_name, contents)
}

test "entries read back" (kept: List<(u8, u32, Change?)>, added: u8) {
  first = kept.map(((page, before, change)) => {
    Entry { node: 2, page, version: Int(before) + 1, change }
  })

  log = log_with(0)
  log.replace(first)
  log.append(entries(added % 4))
  expect read_back(log) == (first + entries(added % 4), true)
}

test "a power cut during an append keeps the earlier entries, and a prefix of the new ones" {
  log = log_with(2)
  Disk.garbles_torn_writes = each(false, true)
  Disk.power_loss_after = each(0..5)
  is_synced = {
    log.append(entries(90)[2..])
    true
  } catch _ {
    false
  }

  Disk.restart(each(0..12))

  (found, is_whole) = read_back(log)
  expect is_whole and found == entries(found.size)
  expect found.size >= if is_synced { 90 } else { 2 }
}

test "a damaged byte costs at most a change, and never the name of its page" {
  log = log_with(3)
  (index, offset) = (each(0..3), each(0..entry_bytes))
  at = header_bytes + index * entry_bytes + offset
  flip_bytes(at, at + 1)

  var expected = entries(3)
  if offset < body_bytes { expected[index].change = none }
  expect read_back(log) == (expected, true)
}

test "a log isn't whole if an entry is past reading, but the others are still read" {
  log = log_with(3)
  flip_bytes(header_bytes, header_bytes + entry_bytes)
  expect read_back(log) == (entries(3)[1..], false)
}

test "a log isn't whole if it's cut short, missing, another node's or another store's" {
  log = log_with(3)
  contents = io.read(file_name)
  expect read_back(log, pages: 1) == ([], false)

  io.save("db/node-1.log", contents)
  expect not read_back(NodeLog.of("db", 1)).1

  io.save(file_name, contents[..each(0, header_bytes, contents.size - 1)])
  expect not read_back(log).1
  expect log.append(entries(1)) fails error.Error { .. }

  io.remove(file_name)
  expect read_back(log) == ([], false)
}

test "a torn count loses nothing" {
  log = log_with(3)
  flip_bytes(0, count_bytes)
  expect read_back(log) == (entries(3), true)
}

test "an entry in the wrong place doesn't pass for the one that belongs there" {
  log = log_with(3)
  (from, to) = (each(0..3), each(0..3))
  if from == to { return }
  size = each(body_bytes, entry_bytes)
  var contents = io.read(file_name)
  for at in 0..size {
    contents[header_bytes + to * entry_bytes + at] =
      contents[header_bytes + from * entry_bytes + at]
  }

  io.save(file_name, contents)

  // If the label is still the right one, it names the gap.
  var expected = entries(3)
  if size == body_bytes { expected[to].change = none } else { _ = expected.remove(to) }
  expect read_back(log) == (expected, size == body_bytes)
}

test "a stale entry past the end of a log is a torn end" {
  log = log_with(2)
  contents = io.read(file_name)
  io.save(file_name, contents + contents.last_items(entry_bytes))
  expect read_back(log) == (entries(2), true)
}

fn from_hex(parts: [Text]) -> List<u8> {
  codec.from_hex(parts.join("").replace(" ", "")) else panic("the parts are hex")
}

// These bytes were worked out apart from the code. Stores on people's disks depend on them.
const stored_entries: List<Text> = [
  "01000000 0100000000000000 00",
  "03 03 616461000000000000000000000000000000000000000000000000000000 0000000000000000",
  "d4ee78b0 01000000 0100000000000000 4a1c2d53",
  "01000000 0200000000000000 01",
  "03 03 616461000000000000000000000000000000000000000000000000000000 0100000000000000",
  "9e31c7c4 01000000 0200000000000000 134f18b9",
]

test "a log's bytes stay as they are" {
  log = log_with(2)
  header = "0200000000000000 c448501e 7765617665206c6f6720310a 02"
  expect io.read(file_name) == from_hex([header]) + from_hex(stored_entries)
  expect read_back(log) == (entries(2), true)
}
