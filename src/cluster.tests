import system { FakeDisk }
import ./page_file { Shape }

with Fs, Disk, FileInfo, FileControl = FakeDisk.new()

fn new_cluster() -> Cluster {
  store.create("db", Shape { nodes: 3, pages: 4 })
  Cluster.open("db")
}

fn Cluster.saved_version(self, page: PageNumber) -> Version? { @store.pages.read(page)?.version }

// The (page, version) of each entry in a node's log.
fn Cluster.logged(self, node: NodeNumber) -> List<(Int, Int)> {
  var names = List<(Int, Int)>()
  expect @store.logs[node - 1].scan(4, entry => names.push((entry.page, entry.version)))
  names
}

test "a page passes from node to node, logged but not saved" {
  var cluster = new_cluster()
  expect cluster.act(1, 107, :submit("ada")).source is :page_file
  expect cluster.act(1, 107, :start).source is :own_copy
  expect cluster.logged(1).is_empty()

  job = Job { owner: "ada", state: :running, cpu_seconds: 5 }
  expect cluster.act(2, 107, :charge(5))
    == Reply { id: 107, job, page: 1, version: 3, source: :node(1) }
  expect cluster.logged(1) == [(1, 1), (1, 2)] and cluster.logged(2).is_empty()

  expect cluster.show(1, 107) == Reply { id: 107, job, page: 1, version: 3, source: :node(2) }
  expect cluster.logged(2) == [(1, 3)]
  expect cluster.saved_version(1) == 0
}

test "a page's changes are logged before it's saved" {
  var cluster = new_cluster()
  _ = cluster.act(1, 0, :submit("ada"))
  expect cluster.save(1) == 1
  expect cluster.logged(1) == [(0, 1)] and cluster.saved_version(0) == 1
  expect cluster.save(1) == 0
}

test "a checkpoint saves the newest copies and empties the logs" {
  var cluster = new_cluster()
  for node in 1..=3 { _ = cluster.act(node, node, :submit("ada")) }
  _ = cluster.show(1, 300)
  expect cluster.checkpoint() == 1
  expect cluster.saved_version(0) == 3 and cluster.logged(each(1..=3)).is_empty()
  expect cluster.show(1, 3).source is :page_file
}

test "a refused step changes nothing" {
  var cluster = new_cluster()
  expect cluster.show(4, 0) fails Refused.no_such_node(4)
  expect cluster.show(1, 400) fails Refused.no_such_job(400)
  expect cluster.act(1, 399, :start) fails Refused.job(399, :missing)
  expect cluster.show(1, 399).version == 0 and cluster.sync(1) == 0
}
