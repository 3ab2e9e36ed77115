// Takes a script's steps on a cluster, and prints what happens.
import io
import ./backing_up { Folders, Name, NoBackup }
import ./cluster { Cluster, Recovered, Refused }
import ./report
import ./script { Mistake, Step }

pub type BadScript = line(number: Int, mistake: Mistake) | unreadable(io.Error)

// Each step is taken as soon as its line arrives, so a person can type them.
pub fn run(edit cluster: Cluster, take input: io.Reader, folders: Folders?) {
  var number = 0
  while next_line(edit input) is some(line) {
    number += 1
    parsed = script.parse(line) catch mistake { fail BadScript.line(number, mistake) }
    step = parsed else continue
    take_step(edit cluster, step, folders) catch Refused(reason) {
      Console.print("refused: {report.refusal(reason)}")
    }
  }
}

// A plain io.Error would be taken for a failure of the store.
fn next_line(edit input: io.Reader) -> List<u8>? {
  input.read_line() catch failure { fail BadScript.unreadable(failure) }
}

fn take_step(edit cluster: Cluster, step: Step, folders: Folders?) {
  match step {
    :act(node, id, action) => Console.print(report.reply_line(node, cluster.act(node, id, action)))
    :show(node, id) => Console.print(report.reply_line(node, cluster.show(node, id)))
    :sync(node) => Console.print("node {node}: logged {report.changes(cluster.sync(node))}")
    :save(node) => Console.print("node {node}: saved {report.pages(cluster.save(node))}")
    :checkpoint => Console.print("checkpoint: saved {report.pages(cluster.checkpoint())}")
    :backup(name) => back_up(edit cluster, folders, name)
    :crash(nodes) => {
      (unlogged, assessment) = cluster.crash(nodes)
      Console.print(report.crash_line(unlogged, assessment))
    }
    :restart(node) => {
      cluster.restart(node)
      Console.print("node {node}: restarted")
    }
    :recover(node, limit) => {
      print_recovered(cluster.recover(node, limit))
      Console.print("node {node}: {report.pages(cluster.waiting_count())} left to recover")
    }
  }
}

fn back_up(edit cluster: Cluster, folders: Folders?, name: Name) {
  saved = backing_up.by_step(edit cluster, folders, name) catch NoBackup(reason) {
    Console.print("refused: {report.backup_refusal(reason)}")
    if reason is :unwritten(_, failure) { io.print_error("weave: {failure}") }
    return
  }

  Console.print(report.backup_line(saved))
}

pub fn print_recovered(recovered: [Recovered]) {
  for each in recovered { Console.print(report.recovery_line(each)) }
}
