import system { FakeDisk }
import ./cluster { Cluster }
import ./salvage
import ./store

with Fs, Disk, FileInfo, FileControl = FakeDisk.new()

// Salvage finds the page up to date, so it doesn't save it again, and it cuts the page's entry. The
// page is only on the disk because `apply` writes the whole file anew.
test "a page whose sync failed outlasts a power cut, after a salvage has dropped its staged copy" {
  store.create("db", Shape { nodes: 1, pages: 1 })
  var cluster = Cluster.open("db").0
  _ = cluster.act(1, 7, :submit("ada"))
  _ = cluster.sync(1)

  // The staging file and its name are synced, and then the page file's sync fails.
  Disk.syncs_before_failure = 2
  expect cluster.save(1) fails io.Error { .. }
  Disk.syncs_before_failure = none
  _ = take cluster
  expect Disk.has_lost_writes() and read_page(io.open("db/pages"), 0)?.version == 1

  staged = io.read("db/pages.staged")
  io.save("db/pages.staged", staged[..staged.size - 1])
  plan = salvage.plan("db")
  expect plan.findings.has_damaged_batch and plan.findings.pages.is_empty()
  _ = salvage.salvage(plan)

  Disk.restart(each(0..4))
  expect Cluster.open("db").0.read_saved(0).jobs[7]?.owner == "ada"
}
