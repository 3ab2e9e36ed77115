// The wording of what the commands print.
import ./backing_up { NoBackup, Saved }
import ./cluster { Assessment, Obstacle, Rebuilt, Recovered, Refused, Reply }
import ./job { Job }
import ./node_log { BrokenLog, Entry }
import ./page { Page, slots_per_page }
import ./salvage { Findings, Salvaged }
import ./shape { Shape }

pub fn pages(count: Int) -> Text { count.with_noun("page", "pages") }
pub fn changes(count: Int) -> Text { count.with_noun("change", "changes") }

pub fn created_line(shape: Shape) -> Text {
  nodes = shape.nodes.with_noun("node", "nodes")
  "created a store for {nodes} and jobs 0 to {shape.pages * slots_per_page - 1}"
}

pub fn job_line(id: Int, slot: Job?) -> Text {
  job = slot else return "job {id} empty"
  "job {id} {job.owner} {job.state.name} {job.cpu_seconds}s"
}

pub fn reply_line(node: Int, reply: Reply) -> Text {
  source = match reply.source {
    :own_copy => ""
    :node(sender) => ", passed by node {sender}"
    :page_file => ", read from the page file"
  }

  "node {node}: {job_line(reply.id, reply.job)} (page {reply.page} v{reply.version}{source})"
}

pub fn refusal(refused: Refused) -> Text {
  match refused {
    :no_such_node(node) => "there's no node {node}"
    :node_down(node) => "node {node} is down"
    :node_up(node) => "node {node} is already up"
    :all_down => "every node is down"
    :no_such_job(id) => "job {id} is past the end of the table"
    :job(id, refusal) => "job {id} {refusal.message}"
    :awaiting_recovery(page) => "page {page} is waiting for recovery"
    :out_of_service(page, obstacle) => outage(page, obstacle)
  }
}

pub fn broken_log(log: BrokenLog) -> Text {
  fault = if log.is_overwritten {
    "\"{node_log.file_name_of(log.node)}\" isn't node {log.node}'s log as this run left it. "
      + "Put back the right file"
  } else {
    "node {log.node}'s log is missing, cut short or past reading. Put back a good copy"
  }

  "{fault}, or run `weave salvage`."
}

fn outage(page: Int, obstacle: Obstacle) -> Text {
  match obstacle {
    :gap(reached, newest) => {
      "page {page} is out of service: gap after v{reached}, and the logs go on to v{newest}"
    }
    :no_image => "page {page} is out of service: it's damaged in the page file"
  }
}

// Such as "page 3", or "pages 3 5".
fn numbered(noun: Str, numbers: [Int]) -> Text {
  "{noun}{if numbers.size == 1 { "" } else { "s" }} {numbers.map(n => "{n}").join(" ")}"
}

pub fn crash_line(unlogged: Int, assessment: Assessment) -> Text {
  Assessment { on_living_nodes, in_page_file, lost } = assessment
  which = if lost.is_empty() { "" } else { " ({numbered("page", lost)})" }
  "crash: {changes(unlogged)} never logged; newest copies: {on_living_nodes} on living nodes, "
    + "{in_page_file} in the page file, {lost.size} lost{which}"
}

fn rebuilt_from(page: Int, rebuilt: Rebuilt) -> Text {
  place = match rebuilt.origin {
    :node(node) => "on node {node}"
    :page_file => "in the page file"
    :backup => "in the backup"
  }

  "page {page} rebuilt to v{rebuilt.to}, from v{rebuilt.from} {place}"
}

pub fn recovery_line(recovered: Recovered) -> Text {
  match recovered.outcome {
    :stopped(obstacle) => "recovery: {outage(recovered.page, obstacle)}"
    :rebuilt(rebuilt) => {
      "recovery: {rebuilt_from(recovered.page, rebuilt)} and {numbered("log", rebuilt.logs)}"
    }
  }
}

pub fn backup_line(saved: Saved) -> Text {
  "backup: saved {pages(saved.pages)} and {saved.jobs.with_noun("job", "jobs")}"
}

pub fn backup_refusal(reason: NoBackup) -> Text {
  match reason {
    :no_folder => "this run has no folder for backups"
    :taken(name) => "the name {name} is taken"
    :unwritten(name, _) => "backup {name} couldn't be written"
  }
}

pub fn restore_line(restored: Recovered) -> Text {
  match restored.outcome {
    :stopped(obstacle) => "restore: {outage(restored.page, obstacle)}"
    :rebuilt(rebuilt) => {
      sources = if rebuilt.logs.is_empty() { "" } else { " and {numbered("log", rebuilt.logs)}" }
      "restore: {rebuilt_from(restored.page, rebuilt)}{sources}"
    }
  }
}

pub fn image_line(number: Int, image: Page?) -> Text {
  page = image else return "page {number}: damaged in the page file"
  "page {number}: v{page.version} in the page file"
}

pub fn entry_line(entry: Entry) -> Text {
  start = "  v{entry.version} in log {entry.node}"
  change = entry.change else return "{start}: damaged"
  "{start}: {job_line(entry.page * slots_per_page + change.slot, change.job)}"
}

// Each line ends with a newline.
pub fn findings(found: Findings) -> Text {
  var lines = List<Text>()
  if found.is_page_file_older {
    lines.push("salvage: the page file was an older copy, so later changes may be lost")
  }

  if found.guessed is some(shape) { lines.push(header_line(shape)) }
  if found.has_damaged_batch {
    lines.push("salvage: gave up what couldn't be read of the staging file")
  }

  for node in found.broken_logs {
    lines.push("salvage: gave up what couldn't be read of node {node}'s log")
  }

  for page in found.pages { lines.push(salvage_line(page)) }
  lines.map(line => "{line}\n").join("")
}

fn header_line(guessed: Shape) -> Text {
  "salvage: the page file's header was damaged, so the store is taken to have "
    + "{guessed.nodes.with_noun("node", "nodes")} and {pages(guessed.pages)}"
}

fn salvage_line(salvaged: Salvaged) -> Text {
  Salvaged { page, had_image, kept, newest } = salvaged
  start = if had_image { "" } else { "was damaged in the page file, so it started blank and " }
  loss = if kept < newest { ", giving up {changes(newest - kept)}" } else { "" }
  "salvage: page {page} {start}was rebuilt to v{kept}{loss}"
}
