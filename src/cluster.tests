import error
import system { FakeDisk }
import ./node_log
import ./shape { Shape }

with Fs, Disk, FileInfo, FileControl = FakeDisk.new()

fn new_cluster() -> Cluster {
  store.create("db", Shape { nodes: 3, pages: 4 })
  Cluster.open("db").0
}

fn Cluster.saved_version(self, page: PageNumber) -> Version? { @store.pages.read(page)?.version }

// The (page, version) of each entry in a node's log.
fn Cluster.logged(self, node: NodeNumber) -> List<(Int, Int)> {
  var names = List<(Int, Int)>()
  expect @store.logs[node - 1].scan(4, entry => names.push((entry.page, entry.version)))
  names
}

test "a page passes from node to node, logged but not saved" {
  var cluster = new_cluster()
  expect cluster.act(1, 107, :submit("ada")).source is :page_file
  expect cluster.act(1, 107, :start).source is :own_copy
  expect cluster.logged(1).is_empty()

  job = Job { owner: "ada", state: :running, cpu_seconds: 5 }
  expect cluster.act(2, 107, :charge(5))
    == Reply { id: 107, job, page: 1, version: 3, source: :node(1) }
  expect cluster.logged(1) == [(1, 1), (1, 2)] and cluster.logged(2).is_empty()

  expect cluster.show(1, 107) == Reply { id: 107, job, page: 1, version: 3, source: :node(2) }
  expect cluster.logged(2) == [(1, 3)]
  expect cluster.saved_version(1) == 0
}

test "a page's changes are logged before it's saved" {
  var cluster = new_cluster()
  _ = cluster.act(1, 0, :submit("ada"))
  expect cluster.save(1) == 1
  expect cluster.logged(1) == [(0, 1)] and cluster.saved_version(0) == 1
  expect cluster.save(1) == 0
}

test "a checkpoint saves the newest copies and empties the logs" {
  var cluster = new_cluster()
  for node in 1..=3 { _ = cluster.act(node, node, :submit("ada")) }
  _ = cluster.show(1, 300)
  expect cluster.checkpoint() == 1
  expect cluster.saved_version(0) == 3 and cluster.logged(each(1..=3)).is_empty()
  expect cluster.show(1, 3).source is :page_file
}

test "a refused step changes nothing" {
  var cluster = new_cluster()
  expect cluster.show(4, 0) fails Refused.no_such_node(4)
  expect cluster.show(1, 400) fails Refused.no_such_job(400)
  expect cluster.act(1, 399, :start) fails Refused.job(399, :missing)
  expect cluster.show(1, 399).version == 0 and cluster.sync(1) == 0
}

test "a crash takes only the pages that lost their newest copy out of service" {
  var cluster = new_cluster()
  for id in [0, 100, 200] { _ = cluster.act(1, id, :submit("ada")) }
  _ = cluster.act(2, 200, :start)
  _ = cluster.save(2)  // The newest copy of page 2 is in the page file, and node 1's is older.
  _ = cluster.act(2, 0, :start)
  _ = cluster.sync(2)  // Only node 2 has the newest copy of page 0.

  // This is never logged, so node 1's copy of page 1 is the newest.
  _ = cluster.act(2, 100, :start)

  expect cluster.crash([2]) == (1, Assessment { on_living_nodes: 1, in_page_file: 1, lost: [0] })
  expect cluster.show(1, 0) fails Refused.awaiting_recovery(0)
  expect cluster.act(3, 100, :start) is Reply { version: 2, source: :node(1), .. }
  expect cluster.show(1, 200) is Reply { version: 2, source: :page_file, .. }
}

test "a dead node does nothing until it restarts" {
  var cluster = new_cluster()
  _ = cluster.act(2, 0, :submit("ada"))
  expect cluster.crash([2, 4]) fails Refused.no_such_node(4)
  expect cluster.restart(2) fails Refused.node_up(2)
  expect cluster.crash([2, 2]) == (1, Assessment {})
  expect cluster.show(2, 0) fails Refused.node_down(2)
  cluster.restart(2)
  expect cluster.show(2, 0).job is none
  _ = cluster.crash([1, 2, 3])
  expect cluster.checkpoint() fails Refused.all_down
}

test "a checkpoint keeps the entries of lost pages" {
  var cluster = new_cluster()
  _ = cluster.act(1, 0, :submit("ada"))
  _ = cluster.act(1, 100, :submit("ada"))
  _ = cluster.act(2, 0, :start)
  _ = cluster.sync(2)
  _ = cluster.crash([2])
  _ = cluster.checkpoint()
  expect cluster.logged(1) == [(0, 1)] and cluster.logged(2) == [(0, 2)]
}

test "if a log turns out to be broken, the living nodes save their pages" {
  var cluster = new_cluster()
  _ = cluster.act(1, 0, :submit("ada"))
  _ = cluster.show(2, 0)
  io.remove("db/node-1.log")
  expect cluster.crash([1]) fails BrokenLog { node: 1, is_overwritten: false }
  cluster.rescue()
  expect cluster.saved_version(0) == 1
}

test "a save and a checkpoint miss no page at the edge of a batch" {
  count = pages_per_batch + 1
  store.create("db", Shape { nodes: 1, pages: count })
  var cluster = Cluster.open("db").0
  for page in 0..count { _ = cluster.act(1, page * 100, :submit("ada")) }
  expect (if each(false, true) { cluster.save(1) } else { cluster.checkpoint() }) == count
  for page in 0..count { expect cluster.saved_version(page) == 1 }
}

test "a forgotten run leaves alone a new store that has taken its folder's place" {
  var forgotten = new_cluster()
  io.remove_tree("db")
  var newer = new_cluster()
  _ = newer.act(1, 0, :submit("ada"))
  _ = newer.sync(1)
  _ = take newer

  _ = forgotten.settle() catch _ { [] }
  expect Cluster.open("db").0.read_saved(0).version == 1
}

test "no log is cut once a copy has taken the page file's place" {
  var cluster = new_cluster()
  _ = cluster.act(1, 0, :submit("ada"))
  _ = cluster.sync(1)
  io.rename("db/pages", "db/pages.old")
  io.copy_file("db/pages.old", "db/pages")

  expect cluster.checkpoint() fails error.Error { .. }
  _ = take cluster
  expect Cluster.open("db").0.read_saved(0).version == 1
}

test "a save doesn't read the pages that the node has saved before" {
  var cluster = new_cluster()
  for page in 0..4 { _ = cluster.act(1, page * 100, :submit("ada")) }
  _ = cluster.save(1)
  reads = Disk.read_at.calls.size
  expect cluster.save(1) == 0
  expect Disk.read_at.calls.size == reads
}

// Counts the reads for some steps on page 0, after node 1 has changed and saved this many others.
fn reads_for(steps: [Str], other_pages: Int) -> Int {
  io.remove_tree("db")
  store.create("db", Shape { nodes: 2, pages: 9 })
  var cluster = Cluster.open("db").0
  for page in 1..=other_pages { _ = cluster.act(1, page * 100, :submit("ada")) }
  _ = cluster.save(1)

  before = Disk.read_at.calls.size
  for slot, step in steps {
    match step {
      "change" => _ = cluster.act(1, slot, :submit("ada"))
      "pass" => _ = cluster.act(2, slot, :submit("ada"))
      "sync" => _ = cluster.sync(1)
      else => _ = cluster.save(1)
    }
  }

  Disk.read_at.calls.size - before
}

// A crash and a checkpoint are left out, since they're about every page.
test "what a step reads doesn't grow with the pages that it leaves alone" {
  steps = List.filled_by(3, _ => each("change", "pass", "sync", "save"))
  expect reads_for(steps, other_pages: 8) == reads_for(steps, other_pages: 1)
}

test "after each node's first append, passing a page takes just two writes and a sync" {
  var cluster = new_cluster()
  if each(false, true) { cluster.restart_archive(1) }
  _ = cluster.act(1, 0, :submit("ada"))
  _ = cluster.act(1, 0, :start)
  for _ in 0..2 {
    for node in [1, 2, 3, 1] { _ = cluster.act(node, 0, :charge(1)) }
    for node in [2, 3, 1] {
      (changes, reads) = (Disk.changes_tried, Disk.read_at.calls.size)
      _ = cluster.act(node, 0, :charge(1))
      expect Disk.changes_tried - changes == 3 and Disk.read_at.calls.size - reads == 1
    }

    _ = cluster.checkpoint()
  }
}

test "a log that has taken another's place during a run isn't given a new seal" {
  var cluster = new_cluster()
  store.create("other", Shape { nodes: 3, pages: 4 })
  io.copy_file("other/node-1.log", "db/node-1.log")
  _ = cluster.act(1, 0, :submit("ada"))
  expect cluster.sync(1) fails BrokenLog { node: 1, is_overwritten: true }
}

test "an older page file is refused, even if the power took the entries of what was saved since" {
  var cluster = new_cluster()
  cluster.store.append(2, [])
  _ = cluster.act(2, 0, :submit("ada"))
  Disk.failing_syncs = 1
  expect cluster.sync(2) fails io.Error { .. }
  _ = take cluster
  older = io.read("db/pages")

  // The entry can be read, so this run saves its page, but it isn't on the disk.
  Disk.power_loss_after = each(0..30)
  _ = Cluster.open("db").1 catch io.Error(_) { [] }
  Disk.restart(each(0..4))
  if Cluster.open("db").0.read_saved(0).version == 0 { return }

  io.save("db/pages", older)
  expect Cluster.open("db") fails error.Error { .. }
}

// The (node, page, version) of each entry in the archive.
fn Cluster.archived(self) -> List<(Int, Int, Int)> {
  var names = List<(Int, Int, Int)>()
  mark = @store.pages.roll.archive else panic("the store has been backed up")
  expect archive.scan(
    @store.home,
    mark,
    4,
    entry => names.push((entry.node, entry.page, entry.version)),
  )
  names
}

test "from a backup on, each entry is archived once, when it's cut" {
  var cluster = new_cluster()
  _ = cluster.act(1, 0, :submit("ada"))
  _ = cluster.checkpoint()
  expect not archive.exists(cluster.store.home)

  cluster.restart_archive(1)
  _ = cluster.act(1, 0, :start)
  _ = cluster.act(1, 100, :submit("ada"))
  _ = cluster.act(2, 0, :finish)
  _ = cluster.sync(2)
  _ = cluster.crash([2])
  for _ in 0..2 { _ = cluster.checkpoint() }
  expect cluster.archived() == [(1, 1, 1)]
  _ = cluster.settle()
  expect cluster.archived() == [(1, 1, 1), (1, 0, 2), (2, 0, 3)]

  cluster.restart_archive(2)
  expect cluster.archived().is_empty() and io.read("db/changes.archive") == archive.title.bytes
}

test "no log is cut if one can't be archived" {
  var cluster = new_cluster()
  cluster.restart_archive(1)
  for node in [1, 2] {
    _ = cluster.act(node, 0, if node == 1 { :submit("ada") } else { :start })
  }

  _ = cluster.sync(2)
  store.create("other", Shape { nodes: 3, pages: 4 })
  match each("missing", "cut", "foreign") {
    "missing" => io.remove("db/node-2.log")
    "cut" => io.open_to_write("db/node-2.log").resize(node_log.sealed_bytes)
    else => io.copy_file("other/node-2.log", "db/node-2.log")
  }

  expect cluster.checkpoint() fails BrokenLog { node: 2, .. }
  expect cluster.logged(1) == [(0, 1)]
}

test "an entry whose sync failed ends up in both the page file and the archive, or in neither" {
  var cluster = new_cluster()
  cluster.restart_archive(1)
  cluster.store.append(2, [])
  _ = cluster.act(2, 0, :submit("ada"))
  Disk.failing_syncs = 1
  expect cluster.sync(2) fails io.Error { .. }
  _ = take cluster

  // The entry can be read, but it isn't on the disk.
  Disk.power_loss_after = each(0..40)
  _ = Cluster.open("db").1 catch io.Error(_) { [] }
  Disk.restart(each(0..4))
  held = Cluster.open("db")
  reopened = held.0
  expect reopened.archived().is_empty() == (reopened.saved_version(0) == 0)
}

test "an archive adds nothing to a node's first append after a checkpoint" {
  var cluster = new_cluster(), costs = List<Int>()
  for slot in 0..2 {
    _ = cluster.act(1, slot, :submit("ada"))
    changes = Disk.changes_tried
    _ = cluster.show(2, slot)
    costs.push(Disk.changes_tried - changes)
    _ = cluster.checkpoint()
    cluster.restart_archive(1)
  }

  expect costs[1] == costs[0]
}

test "a copy of the page file is refused if a power cut took back its header" {
  var cluster = new_cluster()
  _ = cluster.act(1, 0, :submit("ada"))
  _ = cluster.sync(1)
  _ = cluster.crash([1])
  Disk.syncs_before_failure = each(0..6)
  _ = cluster.checkpoint() catch io.Error(_) { 0 }
  Disk.syncs_before_failure = none
  _ = take cluster
  older = io.read("db/pages")
  Disk.restart(each(0..4))
  expect Cluster.open("db").0.read_saved(0).version == 1

  io.save("db/pages", older)
  expect Cluster.open("db") fails error.Error { .. }
}

test "a page's newest copy is logged as it's given out, and no node gains or loses one" {
  var cluster = new_cluster()
  _ = cluster.act(1, 0, :submit("ada"))
  _ = cluster.act(2, 0, :start)
  cluster.check_every_page()
  expect cluster.logged(2).is_empty()

  expect cluster.newest_page(0).jobs[0] == Job { owner: "ada", state: :running, cpu_seconds: 0 }
  expect cluster.newest_page(1) == Page.blank(1)
  expect cluster.logged(2) == [(0, 2)] and cluster.saved_version(0) == 0
  expect cluster.nodes.map(node => node.version_of(0)) == [1, 2, none]
  expect cluster.nodes.all(node => node.version_of(1) is none)
}

test "the lowest page that's lost, or is damaged with no copy on a node, is the one refused" {
  var cluster = new_cluster()
  _ = cluster.show(1, 0)
  _ = cluster.show(1, 200)
  _ = cluster.act(2, 200, :submit("ada"))
  _ = cluster.sync(2)
  _ = cluster.crash([2])
  damaged = each(0, 1, 3)
  io.open_to_write("db/pages").write_at((damaged + 1) * 4096, "damage")

  expect cluster.newest_page(2) fails Refused.awaiting_recovery(2)
  if damaged == 1 {
    expect cluster.check_every_page() fails Refused.out_of_service(1, :no_image)
  } else {
    expect cluster.check_every_page() fails Refused.awaiting_recovery(2)
  }
}

// Each node's log has entries, and node 2's has the fewest.
fn busy_cluster() -> Cluster {
  var cluster = new_cluster()
  for slot, node in [1, 1, 2, 3, 3] { _ = cluster.act(node, slot, :submit("ada")) }
  cluster.log_everything()
  cluster
}

test "the archive restarts in a run, and the logs and the nodes keep what they have" {
  var cluster = new_cluster()
  cluster.restart_archive(1)
  _ = cluster.act(1, 0, :submit("ada"))
  _ = cluster.checkpoint()
  for node in 1..=3 { _ = cluster.act(node, node, :submit("ada")) }
  cluster.log_everything()
  cluster.restart_archive_in_run(2)

  expect cluster.store.pages.roll.archive?.backup == 2
  expect io.read("db/changes.archive") == archive.title.bytes
  for node in 1..=3 { expect cluster.logged(node) == [(0, node + 1)] }
  expect cluster.show(3, 0).source is :own_copy and cluster.saved_version(0) == 1

  // Passing a page still takes just two writes and a sync.
  for node in [1, 2, 3, 1] {
    changes = Disk.changes_tried
    _ = cluster.act(node, 100 + cluster.show(node, 100).version, :submit("ada"))
    expect Disk.changes_tried - changes <= 3
  }

  _ = cluster.checkpoint()
  expect cluster.archived().size == 7
}

test "a page file from before the archive restarted in a run is an older copy" {
  var cluster = if each(false, true) { new_cluster() } else { busy_cluster() }
  older = io.read("db/pages")
  cluster.restart_archive_in_run(1)
  _ = take cluster
  Disk.restart(each(0..4))
  io.save("db/pages", older)
  expect Cluster.open("db") fails error.Error { .. }
}

test "a log that has taken another's place isn't resealed when the archive restarts" {
  var cluster = busy_cluster()
  store.create("other", Shape { nodes: 3, pages: 4 })
  io.copy_file("other/node-2.log", "db/node-2.log")
  expect cluster.restart_archive_in_run(1) fails BrokenLog { node: 2, is_overwritten: true }
  expect io.read("db/node-2.log") == io.read("other/node-2.log")
}

test "once everything is logged, damage to a last batch is a gap, even after a power cut" {
  _ = busy_cluster()
  Disk.restart(each(0..8))
  io.open_to_write("db/node-3.log").write_at(node_log.sealed_bytes + node_log.entry_bytes, "damage")
  expect Cluster.open("db").1 == [Recovered { page: 0, outcome: :stopped(:gap(4, 5)) }]
}

// A copy that's made while a run is busy may have a later save, and lack an earlier one.
test "a page that has gone back since it was saved is never served, and its entries aren't cut" {
  var cluster = new_cluster()
  for id in [0, 100] { _ = cluster.act(1, id, :submit("ada")) }
  _ = cluster.save(1)
  _ = cluster.crash([1])
  io.open_to_write("db/pages").write_at(4096, Page.blank(0).encode())

  expect cluster.show(2, 100).version == 1
  match each("show", "crash", "checkpoint") {
    "show" => expect cluster.show(2, 0) fails error.Error { .. }
    "crash" => expect cluster.crash([2]) fails error.Error { .. }
    else => expect cluster.checkpoint() fails error.Error { .. }
  }

  _ = take cluster
  expect Cluster.open("db").0.read_saved(0).version == 1
}
