import system { FakeDisk }
import ./job { Job }
import ./page { Change }

with Fs, Disk, FileInfo, FileControl = FakeDisk.new()

const path = "db/changes.archive"
const no_entries = Mark { backup: 1 }

// The entries for page 1, from version 1 on.
fn entries(count: Int) -> List<Entry> {
  List.filled_by(count, at => {
    change = Change { slot: at % 100, job: Job { owner: "ada", state: :done, cpu_seconds: at } }
    Entry { node: at % 3 + 1, page: 1, version: at + 1, change }
  })
}

fn append(mark: Mark, added: [Entry]) -> Mark {
  io.make_folders("db")
  var addition = Addition.new(Home.at("db"), mark)
  for entry in added { addition.add(entry) }
  addition.finish()
}

// Returns none if there's no telling what the archive lacks.
fn read_back(mark: Mark) -> List<Entry>? {
  var found = List<Entry>()
  if scan(Home.at("db"), mark, 256, entry => found.push(entry)) { found } else { none }
}

test "entries read back" (batches: List<List<(NodeNumber, u8, u32, Change?)>>) {
  var mark = append(no_entries, []), all = List<Entry>()
  for batch in batches {
    added = batch.map(((node, page, before, change)) => {
      Entry { node, page, version: Int(before) + 1, change }
    })

    mark = append(mark, added)
    all.extend(added)
  }

  expect read_back(mark) == all
}

test "no entry is missed at the edge of a write" {
  all = entries(1 + bytes_per_write.ceil_div(record_bytes) + each(-1, 0, 1))
  expect read_back(append(append(no_entries, all[..1]), all[1..])) == all
}

test "a damaged byte costs at most a change, and later entries are still added" {
  mark = append(no_entries, entries(2))
  var contents = io.read(path)
  at = each(0..offset_of(2))
  contents[at] ^= each(0x01, 0x40)
  io.save(path, contents)

  var expected = entries(3)
  for index in 0..2 {
    body = offset_of(index) + edge_bytes
    if body <= at < body + entry_bytes - 16 { expected[index].change = none }
  }

  expect read_back(append(mark, entries(3)[2..])) == expected
}

test "a record that's past reading, or in another's place, might be for any page" {
  mark = append(no_entries, entries(3))
  first = io.read(path)[offset_of(0)..offset_of(1)]
  wrong = if each(false, true) { copy first } else { List.filled(record_bytes, u8(0)) }
  io.open_to_write(path).write_at(offset_of(each(1, 2)), wrong)
  expect read_back(mark) is none
}

test "an archive that's missing, older or a sibling's is left alone, and never passes again" {
  first = append(no_entries, entries(1))
  older = io.read(path)
  _ = append(first, entries(3)[1..])
  sibling = io.read(path)
  mark = append(first, entries(2)[1..])
  right = io.read(path)

  io.remove(path)
  kind = each("missing", "older", "sibling", "folder")
  if kind == "folder" { io.make_folders("db/changes.archive/inside") }
  if kind == "older" { io.save(path, older) }
  if kind == "sibling" { io.save(path, sibling) }
  before = Fs.files.get(path)
  expect read_back(mark) is none

  later = append(mark, entries(3)[2..])
  expect Fs.files.get(path) == before and read_back(later) is none
  io.remove_tree(path)
  io.save(path, right)
  expect read_back(later) is none
}

test "an addition that fails leaves the earlier entries, and can be made again" {
  all = entries(200)
  done = each(0, 2)
  mark = append(no_entries, all[..done])
  Disk.garbles_torn_writes = each(false, true)
  is_power_cut = each(false, true)
  if is_power_cut {
    Disk.power_loss_after = each(0..14)
  } else {
    Disk.syncs_before_failure = each(0..5)
  }

  _ = append(mark, all[done..]) catch _ { mark }
  (Disk.power_loss_after, Disk.syncs_before_failure) = (-1, none)
  if is_power_cut { Disk.restart(each(0..6)) }
  expect read_back(mark) == all[..done]

  later = append(mark, all[done..])
  Disk.restart(0)
  expect read_back(later) == all
}

test "what an addition reads doesn't grow with the archive" {
  mark = append(no_entries, entries(5000))
  reads = Disk.read_at.calls.size
  _ = append(mark, entries(1))
  expect Disk.read_at.calls.size == reads + 1
}
