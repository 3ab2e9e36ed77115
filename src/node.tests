import io
import system { FakeDisk }
import ./home { Home }
import ./shape { Shape }

with Fs, Disk, FileInfo, FileControl = FakeDisk.new()

// A node with blank copies of pages 0 and 1, which has changed page 0 twice.
fn busy_node() -> Node {
  store.create("db", Shape { nodes: 1, pages: 2 })
  var node = Node.new(1)
  for page in 0..2 { node.receive(Page.blank(page)) }
  for slot in 0..2 { _ = node.change(0, Change { slot, job: none }) }
  node
}

fn logged_versions() -> List<Int> {
  var versions = List<Int>()
  expect NodeLog.of(Home.at("db"), 1).scan(2, entry => versions.push(entry.version))
  versions
}

test "the changes of a page that has left survive a power cut" {
  var node = busy_node(), opened = Store.open("db")
  expect logged_versions().is_empty()
  expect node.hand_over(0, edit opened).version == 2
  Disk.restart(each(0..6))
  expect logged_versions() == [1, 2]
}

test "a page without waiting changes leaves without a write" {
  var node = busy_node(), opened = Store.open("db")
  expect node.hand_over(1, edit opened) == Page.blank(1)
  expect logged_versions().is_empty() and node.unlogged.size == 2
}

test "a page stays if its changes can't be synced" {
  var node = busy_node(), opened = Store.open("db")
  if each(false, true) { opened.append(1, []) }
  Disk.failing_syncs = 1
  expect node.hand_over(0, edit opened) fails io.Error { .. }
  expect node.unlogged.size == 2
}
