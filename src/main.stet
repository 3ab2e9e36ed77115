// The weave command. README.md describes its subcommands and exit codes.
import cli
import error
import io
import ./archive
import ./backing_up { Folders, NameNeeded }
import ./backup { Backup }
import ./cluster { Cluster, Refused }
import ./driver { BadScript }
import ./new_file { NameTaken }
import ./node { Node }
import ./node_log { BrokenLog, NodeLog }
import ./page { Page, slots_per_page }
import ./page_file
import ./repair { Repair }
import ./report
import ./restore
import ./salvage
import ./shape { NodeNumber, PageCount, Shape }
import ./store { Store }
import ./weave

// Keeps a table of jobs in one page file, which simulated nodes share.
type Command =
  | init(folder: cli.File, Sizes)  // create a store
  // take the steps in a script, or on standard input
  | run(folder: cli.File, script: cli.File?, RunOptions)
  | recover(folder: cli.File)                  // rebuild the pages that the last run lost
  | list(folder: cli.File)                     // print every job
  | logs(folder: cli.File)                     // print the logs, woven together, without recovering
  | salvage(folder: cli.File)                  // give up what can't be recovered
  | backup(folder: cli.File, file: cli.File)   // save every page in a new file
  | restore(folder: cli.File, file: cli.File)  // rebuild damaged pages from a backup

data Sizes {
  nodes: NodeNumber = 3,  // how many nodes share the table
  pages: PageCount = 10,  // how many pages it has, of 100 jobs each
}

data RunOptions {
  backups: cli.File?,  // the folder that `backup` steps write to
}

Command is cli.Cli
Sizes is cli.Cli
RunOptions is cli.Cli { backups as "--backups DIR" }

// The claims on these functions are about the whole program, since there's no other way in.
claim never uses Store.cut_logs except [Cluster.checkpoint, salvage.salvage]
claim never uses NodeLog.replace except [Store.cut_logs, Store.disown_log_copies, store.fill]
claim never uses store.fill except [store.create, restore.restore]
claim never uses NodeLog.append except [Node.sync]
claim never uses Node.change except [Cluster.act]
claim never uses Node.receive except [Cluster.fetch, Cluster.recover_page]

claim never uses weave.rebuild except [
  Cluster.recover_page,
  salvage.plan,
  salvage.salvage,
  restore.restore,
]

claim never uses Store.set_latest_backup except [
  Cluster.restart_archive,
  Cluster.restart_archive_in_run,
]

claim never uses Cluster.restart_archive except [backing_up.by_command]
claim never uses Cluster.restart_archive_in_run except [backing_up.by_step]
claim never uses page_file.recreate except [restore.restore]

// These replace whatever has the name. Only a store's own files are replaced, through its Folder.
claim never uses io.save
claim never uses io.save_with
claim never uses io.rename

// Changes are only given up when a person asks for that.
claim never uses Page.skip_to except [salvage.plan, salvage.salvage]
claim never uses salvage.plan except [run_salvage]
claim never uses salvage.salvage except [run_salvage]
claim never uses Store.count_salvage_and_end_archive except [salvage.salvage]
claim never uses Store.disown_log_copies except [salvage.salvage]
claim never uses archive.remove except [salvage.salvage]
claim never uses Repair.apply except [salvage.salvage]

const exit_ok: u8 = 0
const exit_out_of_service: u8 = 1
const exit_bad_input: u8 = 2
const exit_store_failed: u8 = 3

fn init(folder: Path, sizes: Sizes) -> u8 {
  shape = Shape { nodes: sizes.nodes, pages: sizes.pages }
  store.create(folder, shape)
  Console.print(report.created_line(shape))
  exit_ok
}

fn run(folder: Path, script: cli.File?, options: RunOptions) -> u8 {
  input = io.reader_or_stdin(script?.path()) catch e {
    return io.report(exit_bad_input, "weave: {e}")
  }

  (opened, recovered) = Cluster.open(folder)
  driver.print_recovered(recovered)
  var cluster = take opened
  folders = options.backups.map(backups => Folders { backups: backups.path(), store: folder })
  run_script(edit cluster, input, folders) catch BrokenLog(log) {
    cluster.rescue()
    fail log
  }
}

fn run_script(edit cluster: Cluster, take input: io.Reader, folders: Folders?) -> u8 {
  var is_script_bad = false
  driver.run(edit cluster, input, folders) catch BadScript(fault) {
    match fault {
      :line(number, mistake) => io.print_error("weave: line {number}: {mistake.message}")
      :unreadable(failure) => io.print_error("weave: {failure}")
    }

    is_script_bad = true
  }

  driver.print_recovered(cluster.settle())
  if is_script_bad { exit_bad_input } else { service_code(cluster) }
}

fn recover(folder: Path) -> u8 {
  (cluster, recovered) = Cluster.open(folder)
  driver.print_recovered(recovered)
  if recovered.is_empty() { Console.print("recovery: no page lost its newest copy") }
  service_code(cluster)
}

fn service_code(cluster: Cluster) -> u8 {
  if cluster.stopped_count() > 0 { exit_out_of_service } else { exit_ok }
}

fn list(folder: Path) -> u8 {
  if print_jobs(Cluster.open(folder).0) { exit_ok } else { exit_out_of_service }
}

// Returns false if a page couldn't be read.
fn print_jobs(cluster: Cluster) -> Bool {
  claim if succeeds and result {
    every number in 0..cluster.page_count() { Cluster.read_saved(_, number) returned _ }
  }

  var is_whole = true
  for number in 0..cluster.page_count() {
    page = cluster.read_saved(number) catch Refused(reason) {
      print_refusal(reason)
      is_whole = false
      continue
    }

    for slot, job in page.jobs {
      if job is not none {
        Console.print(report.job_line(number * slots_per_page + slot, job))
      }
    }
  }

  is_whole
}

fn print_refusal(reason: Refused) { io.print_error("weave: {report.refusal(reason)}") }

fn run_backup(folder: Path, file: Path) -> u8 {
  saved = backing_up.by_command(folder, file, print_refusal) catch e {
    return match e {
      NameTaken(_) => io.report(exit_bad_input, "weave: {io.error(file, :exists)}")
      NameNeeded(_) => {
        io.report(exit_bad_input, "weave: the store needs {file} for a file of its own")
      }
      Refused(_) => exit_out_of_service
      else => fail e
    }
  }

  Console.print(report.backup_line(saved))
  exit_ok
}

fn run_restore(folder: Path, file: Path) -> u8 {
  match restore.restore(folder, Backup.open(file)) {
    :created(shape) => {
      Console.print("restore: {report.created_line(shape)}, as it was at the backup")
      exit_ok
    }
    :mended(pages) => {
      for page in pages { Console.print(report.restore_line(page)) }
      if pages.any(page => page.outcome is :stopped(_)) { return exit_out_of_service }
      Console.print("restore: every page is in service")
      exit_ok
    }
  }
}

fn print_logs(folder: Path) -> u8 {
  opened = Store.open(folder)
  logs = opened.read_logs()
  for page in logs.by_page.keys().sorted() {
    Console.print(report.image_line(page, opened.pages.read(page)))
    for entry in logs.by_page[page].sorted_by(entry => entry.version) {
      Console.print(report.entry_line(entry))
    }
  }

  logs.check_whole()
  exit_ok
}

fn run_salvage(folder: Path) -> u8 {
  // No file is changed until the person has been told what's given up.
  claim never uses files except [salvage.plan, salvage.salvage]
  claim before salvage.salvage(plan) {
    any io.write_stdout(text) returned _ { text == report.findings(plan.findings).bytes }
  }

  plan = salvage.plan(folder)

  // A print could wait in a buffer, and be lost with the run.
  io.write_stdout(report.findings(plan.findings))
  had_archive = salvage.salvage(plan)
  Console.print("salvage: every page is in service")
  if had_archive { Console.print("salvage: take a new backup") }
  exit_ok
}

fn perform(command: Command) -> u8 {
  claim before salvage.salvage(_) { command is :salvage(_) }

  match command {
    :init(folder, sizes) => init(folder.path(), sizes)
    :run(folder, script, options) => run(folder.path(), script, options)
    :recover(folder) => recover(folder.path())
    :logs(folder) => print_logs(folder.path())
    :salvage(folder) => run_salvage(folder.path())
    :list(folder) => list(folder.path())
    :restore(folder, file) => run_restore(folder.path(), file.path())
    :backup(folder, file) => run_backup(folder.path(), file.path())
  }
}

fn main() -> u8 {
  command = cli.read<Command>("weave") catch e { return cli.report(e) }
  perform(command) catch e {
    match e {
      io.Error(failure) => io.report(exit_store_failed, "weave: {failure}")
      BrokenLog(log) => {
        io.print_error("weave: {report.broken_log(log)}")
        exit_store_failed
      }
      Refused(_) => panic("each refusal is handled at its step")
      error.Error(failure) => io.report(exit_store_failed, "weave: {failure.reason}")
    }
  }
}
