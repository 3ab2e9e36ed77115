// The backup that a script takes while its run goes on.
import io
import ./backup { Header }
import ./cluster { Cluster, Refused }
import ./job { Owner }
import ./node { Node }
import ./node_log { NodeLog }
import ./page_file { PageFile }
import ./stamp
import ./store { Store }

pub type Name = Owner

// The folder for a run's backups, and the one that its store is in.
pub data Folders { backups: Path, store: Path }

// The step may also be refused by the cluster. Either way the run goes on.
pub type NoBackup = no_folder | taken(Name) | unwritten(Name, io.Error)

pub data Saved { pages: Int, jobs: Int }

pub fn back_up(edit cluster: Cluster, given: Folders?, name: Name) -> Saved {
  // It only becomes the latest once every page was written, and its file is on the disk.
  claim before Cluster.restart_archive_in_run(_, id) {
    (any write_pages(_, header, _) returned _ { header.id == id }) and save_new returned _
  }

  // If it's refused, the backup before it stays the latest.
  claim if fails NoBackup(_) or fails Refused(_) { Store.set_latest_backup never called }

  // It's no checkpoint.
  claim never uses PageFile.save
  claim never uses NodeLog.replace
  claim never uses Node.receive
  claim never uses Node.drop_copy
  claim never uses Node.drop_copies

  folders = given else fail NoBackup.no_folder
  if cluster.first_living() is none { fail Refused.all_down }
  is_free = is_name_free(folders, name) catch failure {
    cluster.check_every_page()  // A page's refusal comes first.
    fail NoBackup.unwritten(name, failure)
  }

  if not is_free { fail NoBackup.taken(name) }
  cluster.check_every_page()
  cluster.log_everything()
  header = cluster.new_backup_header()
  var jobs = 0
  save_new(folders.backups, name, add => {
    jobs = write_pages(edit cluster, header, add)
  }) catch e {
    match e {
      io.Error(failure) if failure.reason is :exists => fail NoBackup.taken(name)
      io.Error(failure) => fail NoBackup.unwritten(name, failure)
      StoreFailure(store_failure) => fail store_failure.cause
      else => fail e
    }
  }

  cluster.restart_archive_in_run(header.id)
  Saved { pages: header.shape.pages, jobs }
}

// Fails if the folder can't be opened.
fn is_name_free(folders: Folders, name: Name) -> Bool {
  folder = io.Folder.open_to_edit(folders.backups)
  name != "."
    and name != ".."
    and not folder.exists(name)
    and not store.is_own_file(folders.store, "{folders.backups}/{name}")
}

// A plain io.Error would be taken for a failure of the backup's file.
data StoreFailure { cause: io.Error }

// Returns how many jobs it wrote.
fn write_pages(edit cluster: Cluster, header: Header, add: fn([u8]) fails io.Error) -> Int {
  claim if succeeds {
    every number in 0..header.shape.pages { Cluster.newest_page(_, number) returned _ }
  }

  var jobs = 0
  backup.write(header, add_page => {
    for number in 0..header.shape.pages {
      page = cluster.newest_page(number) catch io.Error(cause) { fail StoreFailure { cause } }
      jobs += page.job_count()
      add_page(page)
    }
  }, add)

  jobs
}

// Durably makes the file, or else leaves nothing. Another store's run may want the same name, so
// it's written as a draft, and then renamed if the name is still free.
fn save_new<E>(folder: Path, name: Name, fill: fn(fn([u8]) fails io.Error) fails E | io.Error) {
  claim if succeeds {
    any io.stage_with(_, staged, is_synced, _) returned _ {
      is_synced and any io.rename_new(from, _, durable) returned _ { from == staged and durable }
    }
  }

  file: Path = "{folder}/{name}"
  draft: Path = "{folder}/.{name}.{stamp.random_number()}~"
  var written: io.Stat? = none
  {
    io.stage_with(file, at: draft, fill: add => fill(add))
    written = io.stat(draft)
    io.rename_new(draft, file)
  } catch io.Error(failure) {
    // A rename may fail after it has moved the file. If these fail too, there's no more to be done.
    if written is some(ours) {
      remove_if_same(file, ours) catch _ {}
    }

    io.remove(draft) catch _ {}
    fail io.error(file, failure.reason)
  }
}

fn remove_if_same(file: Path, ours: io.Stat) {
  if io.stat(file) is some(found) and found.is_same_file(ours) { io.remove(file) }
}
