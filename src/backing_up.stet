// Takes a backup, for the `backup` command or for a script's step. Both write every page by
// `write_pages`, and then make that backup the latest. They differ because a step's run goes on:
// - The command follows a recovery, so the page file has every page, and it ends with a checkpoint.
//   A step has the nodes log their changes and hand over their pages, and leaves them their copies.
// - The command names every page that's out of service. A step has one line for its refusal, which
//   it looks for before it logs anything.
// - Any failure ends the command. A step is only refused if its own file fails.
// - They make their files in two ways, and new_file.stet says why.
import io
import ./backup { Header }
import ./cluster { Cluster, Refused }
import ./job { Owner }
import ./new_file { NameTaken }
import ./node { Node }
import ./node_log { NodeLog }
import ./page { Page, PageNumber }
import ./page_file { PageFile }
import ./store { Store }

// A step's name is meant to be spelled as an owner's is. That rule allows no slash, which keeps the
// file in its folder, and no `~`, which keeps it apart from the drafts.
pub type Name = Owner

pub data Saved { pages: Int, jobs: Int }

// A store in the folder might use the backup's file for itself.
pub data NameNeeded {}

// `refused` is told of each page that's out of service, and then this fails with the first.
pub fn by_command(folder: Path, file: Path, refused: fn(Refused)) -> Saved {
  // It only becomes the latest once every page was written, and its file is on the disk.
  claim before Cluster.restart_archive(_, id) {
    (any write_saved_pages(_, header, _, _) returned _ { header.id == id })
      and new_file.save_in_turn returned _
  }

  if io.exists(file) { fail NameTaken {} }
  if store.is_own_file(folder, file) { fail NameNeeded {} }

  var cluster = Cluster.open(folder).0, jobs = 0
  header = cluster.new_backup_header()
  new_file.save_in_turn(file, add => { jobs = write_saved_pages(cluster, header, add, refused) })
  cluster.restart_archive(header.id)
  Saved { pages: header.shape.pages, jobs }
}

fn write_saved_pages(
  cluster: Cluster,
  header: Header,
  add: fn([u8]) fails io.Error,
  refused: fn(Refused),
) -> Int {
  claim if succeeds {
    every number in 0..header.shape.pages { Cluster.read_saved(_, number) returned _ }
  }

  write_pages(header, add, number => cluster.read_saved(number) catch Refused(refusal) {
    refused(refusal)
    fail refusal
  })
}

// The folder for a run's backups, and the one that its store is in.
pub data Folders { backups: Path, store: Path }

// The step may also be refused by the cluster. Either way the run goes on.
pub type NoBackup = no_folder | taken(Name) | unwritten(Name, io.Error)

pub fn by_step(edit cluster: Cluster, given: Folders?, name: Name) -> Saved {
  // It only becomes the latest once every page was written, and its file is on the disk.
  claim before Cluster.restart_archive_in_run(_, id) {
    (any write_newest_pages(_, header, _) returned _ { header.id == id })
      and new_file.save_in_folder returned _
  }

  // If it's refused, the backup before it stays the latest.
  claim if fails NoBackup(_) or fails Refused(_) { Store.set_latest_backup never called }

  // It's no checkpoint.
  claim never uses PageFile.save
  claim never uses NodeLog.replace
  claim never uses Node.receive
  claim never uses Node.drop_copy
  claim never uses Node.drop_copies

  folders = given else fail NoBackup.no_folder
  if cluster.first_living() is none { fail Refused.all_down }
  is_free = is_name_free(folders, name) catch failure {
    cluster.check_every_page()  // A page's refusal comes first.
    fail NoBackup.unwritten(name, failure)
  }

  if not is_free { fail NoBackup.taken(name) }
  cluster.check_every_page()
  cluster.log_everything()
  header = cluster.new_backup_header()
  var jobs = 0
  new_file.save_in_folder(folders.backups, name, add => {
    jobs = write_newest_pages(edit cluster, header, add)
  }) catch e {
    match e {
      NameTaken(_) => fail NoBackup.taken(name)
      io.Error(failure) => fail NoBackup.unwritten(name, failure)
      StoreFailure(failure) => fail failure.cause
      else => fail e
    }
  }

  cluster.restart_archive_in_run(header.id)
  Saved { pages: header.shape.pages, jobs }
}

// Fails if the folder can't be opened.
fn is_name_free(folders: Folders, name: Name) -> Bool {
  folder = io.Folder.open_to_edit(folders.backups)
  name != "."
    and name != ".."
    and not folder.exists(name)
    and not store.is_own_file(folders.store, "{folders.backups}/{name}")
}

// A plain io.Error would be taken for a failure of the backup's file.
data StoreFailure { cause: io.Error }

fn write_newest_pages(edit cluster: Cluster, header: Header, add: fn([u8]) fails io.Error) -> Int {
  claim if succeeds {
    every number in 0..header.shape.pages { Cluster.newest_page(_, number) returned _ }
  }

  write_pages(header, add, number => cluster.newest_page(number) catch io.Error(cause) {
    fail StoreFailure { cause }
  })
}

// Passes a backup's bytes to `add`, and returns how many jobs it has. It asks for every page even
// if one is refused, and then fails with the first refusal.
fn write_pages<E>(
  header: Header,
  add: fn([u8]) fails io.Error,
  page_at: fn(PageNumber) -> Page fails E | Refused,
) -> Int {
  var jobs = 0, first_refusal: Refused? = none
  backup.write(header, add_page => {
    for number in 0..header.shape.pages {
      page = page_at(number) catch Refused(refusal) {
        first_refusal = first_refusal else refusal
        continue
      }

      jobs += page.job_count()
      add_page(page)
    }

    if first_refusal is some(refusal) { fail refusal }
  }, add)

  jobs
}
