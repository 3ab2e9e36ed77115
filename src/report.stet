// The wording of what the commands print.
import ./cluster { Assessment, Refused, Reply }
import ./job { Job }

pub fn pages(count: Int) -> Text { count.with_noun("page", "pages") }
pub fn changes(count: Int) -> Text { count.with_noun("change", "changes") }

pub fn job_line(id: Int, slot: Job?) -> Text {
  job = slot else return "job {id} empty"
  "job {id} {job.owner} {job.state.name} {job.cpu_seconds}s"
}

pub fn reply_line(node: Int, reply: Reply) -> Text {
  source = match reply.source {
    :own_copy => ""
    :node(sender) => ", passed by node {sender}"
    :page_file => ", read from the page file"
  }

  "node {node}: {job_line(reply.id, reply.job)} (page {reply.page} v{reply.version}{source})"
}

pub fn refusal_line(refused: Refused) -> Text {
  match refused {
    :no_such_node(node) => "refused: there's no node {node}"
    :node_down(node) => "refused: node {node} is down"
    :node_up(node) => "refused: node {node} is already up"
    :all_down => "refused: every node is down"
    :no_such_job(id) => "refused: job {id} is past the end of the table"
    :job(id, refusal) => "refused: job {id} {refusal.message}"
    :damaged_page(page) => "refused: page {page} is damaged in the page file"
    :awaiting_recovery(page) => "refused: page {page} is waiting for recovery"
  }
}

pub fn crash_line(unlogged: Int, assessment: Assessment) -> Text {
  Assessment { on_living_nodes, in_page_file, lost } = assessment
  numbers = lost.map(page => "{page}").join(" ")
  "crash: {changes(unlogged)} never logged; newest copies: {on_living_nodes} on living nodes, "
    + "{in_page_file} in the page file, {lost.size} lost"
    + if lost.is_empty() {
      ""
    } else {
      " ({if lost.size == 1 { "page" } else { "pages" }} {numbers})"
    }
}
