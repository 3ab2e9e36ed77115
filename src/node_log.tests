import codec
import system { FakeDisk }
import ./job { Job }

with Fs, Disk, FileInfo, FileControl = FakeDisk.new()

const file_name = "db/node-2.log"

const seal = Seal {
  stamp: Stamp { store: 1, salvages: 2, serial: 3, nonce: 4 },
  token: Token { line: 5, turn: 6 },
}

// The entries for page 1, from version 1 on.
fn entries(count: Int) -> List<Entry> {
  List.filled_by(count, at => {
    change = Change { slot: at, job: Job { owner: "ada", state: :done, cpu_seconds: at } }
    Entry { node: 2, page: 1, version: at + 1, change }
  })
}

// It takes whatever file it finds for the log.
fn unseen_log() -> NodeLog {
  io.make_folders("db")
  NodeLog.of(Home.at("db"), 2)
}

fn log_with(count: Int) -> NodeLog {
  var log = unseen_log()
  log.replace([], seal)
  if count > 0 { log.append(entries(count)) }
  log
}

// Returns the entries that were read, and whether the log was whole.
fn read_back(log: NodeLog, pages: PageCount = 256) -> (List<Entry>, Bool) {
  var found = List<Entry>()
  is_whole = log.scan(pages, entry => found.push(entry))
  (found, is_whole)
}

fn flip_bytes(from: Int, to: Int) {
  var contents = io.read(file_name)
  for at in from..to { contents[at] ^= 0x40 }
  io.save(file_name, contents)
}

test "entries read back" (kept: List<(u8, u32, Change?)>, added: u8) {
  first = kept.map(((page, before, change)) => {
    Entry { node: 2, page, version: Int(before) + 1, change }
  })

  var log = log_with(0)
  log.replace(first, seal)
  log.append(entries(added % 4))
  expect read_back(log) == (first + entries(added % 4), true)
}

test "a power cut during an append keeps the earlier entries, and a prefix of the new ones" {
  var log = log_with(2)
  Disk.garbles_torn_writes = each(false, true)
  Disk.power_loss_after = each(0..5)
  is_synced = {
    log.append(entries(90)[2..])
    true
  } catch _ {
    false
  }

  Disk.restart(each(0..12))

  (found, is_whole) = read_back(log)
  expect is_whole and found == entries(found.size)
  expect found.size >= if is_synced { 90 } else { 2 }
}

test "a damaged byte costs at most a change, and never the name of its page" {
  log = log_with(3)
  (index, offset) = (each(0..3), each(0..entry_bytes))
  at = sealed_bytes + index * entry_bytes + offset
  flip_bytes(at, at + 1)

  var expected = entries(3)
  if offset < body_bytes { expected[index].change = none }
  expect read_back(log) == (expected, true)
}

test "a log isn't whole if an entry is past reading, but the others are still read" {
  log = log_with(3)
  flip_bytes(sealed_bytes, sealed_bytes + entry_bytes)
  expect read_back(log) == (entries(3)[1..], false)
}

test "a log isn't whole if it's cut short, missing, another node's or another store's" {
  var log = log_with(3)
  contents = io.read(file_name)
  expect read_back(log, pages: 1) == ([], false)

  io.save("db/node-1.log", contents)
  expect not read_back(NodeLog.of(Home.at("db"), 1)).1

  io.save(file_name, contents[..each(0, header_bytes, sealed_bytes, contents.size - 1)])
  expect not read_back(log).1
  expect log.append(entries(1)) fails BrokenLog { node: 2, is_overwritten: false }

  io.remove(file_name)
  expect read_back(log) == ([], false)
}

test "a torn count loses nothing" {
  log = log_with(3)
  (from, to) = each((0, 1), (1, 2), (2, 3), (0, 2), (1, 3))
  flip_bytes(from * count_bytes, to * count_bytes)
  expect read_back(log) == (entries(3), true)
}

test "a log isn't whole if no copy of its count can be read, but its entries are still read" {
  log = log_with(3)
  flip_bytes(0, counts_bytes)
  expect read_back(log) == (entries(3), false)
}

test "an entry in the wrong place doesn't pass for the one that belongs there" {
  log = log_with(3)
  (from, to) = (each(0..3), each(0..3))
  if from == to { return }
  size = each(body_bytes, entry_bytes)
  var contents = io.read(file_name)
  for at in 0..size {
    contents[sealed_bytes + to * entry_bytes + at] =
      contents[sealed_bytes + from * entry_bytes + at]
  }

  io.save(file_name, contents)

  // If the label is still the right one, it names the gap.
  var expected = entries(3)
  if size == body_bytes { expected[to].change = none } else { _ = expected.remove(to) }
  expect read_back(log) == (expected, size == body_bytes)
}

test "a stale entry past the end of a log is a torn end" {
  log = log_with(2)
  contents = io.read(file_name)
  io.save(file_name, contents + contents.last_items(entry_bytes))
  expect read_back(log) == (entries(2), true)
}

test "a torn entry isn't a gap, even if its label reached the disk" {
  var log = log_with(2)
  earlier = io.read(file_name)
  log.append(entries(4)[2..])
  io.save(file_name, earlier[..header_bytes] + io.read(file_name)[header_bytes..])
  at = sealed_bytes + 2 * entry_bytes
  flip_bytes(at, at + 1)
  expect read_back(log) == (entries(2), true)
}

fn from_hex(parts: [Text]) -> List<u8> {
  codec.from_hex(parts.join("").replace(" ", "")) else panic("the parts are hex")
}

// These bytes were worked out apart from the code. Stores on people's disks depend on them.
const stored_count = "0200000000000000 c448501e"

const stored_entries: List<Text> = [
  "01000000 0100000000000000 00",
  "03 03 616461000000000000000000000000000000000000000000000000000000 0000000000000000",
  "d4ee78b0 01000000 0100000000000000 4a1c2d53",
  "01000000 0200000000000000 01",
  "03 03 616461000000000000000000000000000000000000000000000000000000 0100000000000000",
  "9e31c7c4 01000000 0200000000000000 134f18b9",
]

test "a log's bytes stay as they are" {
  log = log_with(1)
  expect io.read(file_name) == from_hex([
    "0100000000000000 adcf14c5",
    stored_count,
    stored_count,
    "7765617665206c6f6720330a 02",
    "0100000000000000 0200000000000000 0300000000000000 0400000000000000 05000000 06000000",
    "0000000000000000 000000000000000000000000000000000000000000 55908d32",
    stored_entries[0],
    stored_entries[1],
    "be1d7579 01000000 0100000000000000 7ac85c62",
  ])
  expect read_back(log) == (entries(1), true)
}

test "a log in the second format is still read, even if its magic is damaged" {
  log = unseen_log()
  header = from_hex([
    "0000000000000000 8ab2288c",
    stored_count,
    stored_count,
    "7765617665206c6f6720320a 02",
  ])
  io.save(file_name, header + from_hex(stored_entries))
  expect read_back(log) == (entries(2), true) and log.head().seal() == Seal {}

  flip_bytes(counts_bytes, header_bytes)
  expect read_back(log) == (entries(2), false) and log.head().seal() is none
}

test "a log in the first format is still read, if its one count is" {
  var log = unseen_log()
  header = from_hex([stored_count, "7765617665206c6f6720310a 02"])
  io.save(file_name, header + from_hex(stored_entries))
  expect read_back(log) == (entries(2), true)

  flip_bytes(0, 1)
  expect read_back(log) == (entries(2), false)

  io.save(file_name, from_hex(["0000000000000000 8ab2288c 7765617665206c6f6720310a 02"]))
  expect read_back(log) == ([], true)
  log.replace([], seal)
  log.append(entries(1))
  expect read_back(log) == (entries(1), true)
}

// A log whose three entries were each added by a sync of their own.
fn log_of_three_batches() -> NodeLog {
  var log = log_with(0)
  for entry in entries(3) { log.append([entry]) }
  log
}

// Each entry has to be read as it was written, or else as a gap, unless the log says it isn't
// whole.
fn expect_no_hidden_loss(log: NodeLog, written: [Entry]) {
  (found, is_whole) = read_back(log)
  expect found.all(
    entry => written.any(was => entry == was or entry == Entry { ..was, change: none })
  )
  if is_whole {
    expect found.map(entry => entry.version) == written.map(entry => entry.version)
  }
}

test "no two damaged bytes hide a loss" {
  log = if each(false, true) { log_with(3) } else { log_of_three_batches() }
  sound = io.read(file_name)

  // Every fourth byte is enough to reach each checksum, and what it covers.
  for first in 0..sound.size by 4 {
    for second in first + 1..sound.size by 4 {
      var contents = copy sound
      contents[first] ^= 0x40
      contents[second] ^= 0x01
      Fs.write_file(file_name, contents)
      expect_no_hidden_loss(log, entries(3))
    }
  }
}

test "a damaged byte in the header doesn't hide that a log was cut short" {
  log = log_of_three_batches()
  at = each(0..sealed_bytes)
  flip_bytes(at, at + 1)
  contents = io.read(file_name)
  io.save(file_name, contents[..contents.size - each(1, entry_bytes, 3 * entry_bytes)])
  expect not read_back(log).1
}

test "no stretch of damage hides a loss" {
  log = log_of_three_batches()
  sound = io.read(file_name)
  for from in 0..sound.size by 3 {
    for to in from + 1..=sound.size by 7 {
      var contents = copy sound
      for at in from..to { contents[at] = 0 }
      Fs.write_file(file_name, contents)
      expect_no_hidden_loss(log, entries(3))
    }
  }
}

test "after a power cut, a gap that a checkpoint kept doesn't take later entries with it" {
  var written = entries(each(2..=4))
  written[0].change = none
  var log = log_with(0)
  log.replace(written[..1], seal)
  for entry in written[1..] { log.append([entry]) }
  Disk.garbles_torn_writes = true
  Disk.restart(each(0..30))
  expect read_back(log) == (written, true)
}

test "after a power cut, damage before the last batch is still a gap" {
  var written = entries(each(2..=5))
  var log = log_with(0)
  for entry in written { log.append([entry]) }
  Disk.garbles_torn_writes = true
  Disk.restart(each(0..30))

  damaged = written.size - 2
  at = sealed_bytes + damaged * entry_bytes
  flip_bytes(at, at + 1)
  written[damaged].change = none
  expect read_back(log) == (written, true)
}

test "a log isn't whole if its seal is damaged, but its entries are still read" {
  log = log_with(3)
  extent = Extent { seal, size: sealed_bytes + 3 * entry_bytes }
  expect log.head() == Head { extent, has_grown: true }
  at = each(header_bytes..sealed_bytes)
  flip_bytes(at, at + 1)
  expect read_back(log) == (entries(3), false) and log.head() == Head {}
}

test "an earlier copy isn't read or added to, even if its seal is damaged" {
  var log = log_with(1)
  earlier = io.read(file_name)
  log.append(entries(2)[1..])
  io.save(file_name, earlier)
  expect read_back(log) fails BrokenLog { node: 2, is_overwritten: true }
  expect log.append(entries(1)) fails BrokenLog { node: 2, is_overwritten: true }

  flip_bytes(header_bytes, header_bytes + 1)
  expect not read_back(log).1
  expect log.append(entries(1)) fails BrokenLog { node: 2, is_overwritten: false }
}
