// The weave command. README.md describes its subcommands and exit codes.
import cli
import error
import io
import ./cluster { BrokenLog, Cluster }
import ./driver { BadLine }
import ./page { slots_per_page }
import ./page_file { NodeNumber, PageCount, Shape }
import ./report
import ./store { Store }

// Keeps a table of jobs in one page file, which simulated nodes share.
type Command =
  | init(folder: cli.File, Sizes)             // create a store
  | run(folder: cli.File, script: cli.File?)  // take the steps in a script, or on standard input
  | list(folder: cli.File)                    // print every job

data Sizes {
  nodes: NodeNumber = 3,  // how many nodes share the table
  pages: PageCount = 10,  // how many pages it has, of 100 jobs each
}

Command is cli.Cli
Sizes is cli.Cli

const exit_ok: u8 = 0
const exit_out_of_service: u8 = 1
const exit_bad_input: u8 = 2
const exit_store_failed: u8 = 3

fn init(folder: Path, sizes: Sizes) -> u8 {
  store.create(folder, Shape { nodes: sizes.nodes, pages: sizes.pages })
  nodes = sizes.nodes.with_noun("node", "nodes")
  Console.print("created a store for {nodes} and jobs 0 to {sizes.pages * slots_per_page - 1}")
  exit_ok
}

fn run(folder: Path, script: cli.File?) -> u8 {
  input = io.reader_or_stdin(script?.path()) catch e {
    return io.report(exit_bad_input, "weave: {e}")
  }

  var cluster = Cluster.open(folder), exit_code = exit_ok
  driver.run(edit cluster, input) catch BadLine { number, mistake } {
    exit_code = io.report(exit_bad_input, "weave: line {number}: {mistake.message}")
  }

  if cluster.first_living() is not none { _ = cluster.checkpoint() }
  exit_code
}

fn list(folder: Path) -> u8 {
  opened = Store.open(folder)
  var exit_code = exit_ok
  for number in 0..opened.pages.shape.pages {
    page = opened.pages.read(number) else {
      exit_code = io.report(exit_out_of_service, "weave: page {number} is damaged")
      continue
    }

    for slot, job in page.jobs {
      if job is not none {
        Console.print(report.job_line(number * slots_per_page + slot, job))
      }
    }
  }

  exit_code
}

fn perform(command: Command) -> u8 {
  match command {
    :init(folder, sizes) => init(folder.path(), sizes)
    :run(folder, script) => run(folder.path(), script)
    :list(folder) => list(folder.path())
  }
}

fn main() -> u8 {
  command = cli.read<Command>("weave") catch e { return cli.report(e) }
  perform(command) catch e {
    match e {
      io.Error(failure) => io.report(exit_store_failed, "weave: {failure}")
      BrokenLog(log) => io.report(exit_store_failed, "weave: node {log.node}'s log can't be read")
      cluster.Refused(_) => panic("each refusal is handled at its step")
      error.Error(failure) => io.report(exit_store_failed, "weave: {failure.reason}")
    }
  }
}
