import system { FakeDisk }
import ./shape { Shape }

with Fs, Disk, FileInfo, FileControl = FakeDisk.new()

fn folders() -> Folders { Folders { backups: "safe", store: "db" } }

// Page 0 has a change that's not logged yet, and no node has page 1.
fn busy_cluster() -> Cluster {
  store.create("db", Shape { nodes: 2, pages: 2 })
  io.make_folders("safe")
  var cluster = Cluster.open("db").0
  _ = cluster.act(1, 7, :submit("ada"))
  cluster
}

// Fails one file operation of a step, and says how the step ended.
fn end_after_fault(at: Int) -> Text {
  for path in ["db", "safe"] { io.remove_tree("./{path}") }
  var cluster = busy_cluster()
  reads = Disk.read_at.calls.size
  Disk.failing_calls = [at]
  _ = by_step(edit cluster, folders(), "noon") catch failure {
    if failure is io.Error(_) { return "stopped" }
    expect failure is NoBackup(:unwritten("noon", _))

    // Only the store's files are read, so that would have been a failure of its disk.
    expect not Disk.read_at.calls[reads..].any(call => call.result is :failed(_))
    expect io.list_names("safe").is_empty() and not io.exists("db/header.archive")
    expect by_step(edit cluster, folders(), "noon") == Saved { pages: 2, jobs: 1 }
    return "refused"
  }

  Disk.failing_calls = []
  expect io.list_names("safe") == ["noon"]
  "saved"
}

test "a failure of the backup's file leaves nothing behind, and one of the store stops the run" {
  ends = List.filled_by(250, at => end_after_fault(at))
  expect Set.of(ends) == Set.of(["stopped", "refused", "saved"])
  expect ends.last_items(20).all(end => end == "saved")
}
