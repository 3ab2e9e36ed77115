// The wording of what the commands print.
import ./cluster { Refused, Reply }
import ./job { Job }

pub fn pages(count: Int) -> Text { count.with_noun("page", "pages") }
pub fn changes(count: Int) -> Text { count.with_noun("change", "changes") }

pub fn job_line(id: Int, slot: Job?) -> Text {
  job = slot else return "job {id} empty"
  "job {id} {job.owner} {job.state.name} {job.cpu_seconds}s"
}

pub fn reply_line(node: Int, reply: Reply) -> Text {
  source = match reply.source {
    :own_copy => ""
    :node(sender) => ", passed by node {sender}"
    :page_file => ", read from the page file"
  }

  "node {node}: {job_line(reply.id, reply.job)} (page {reply.page} v{reply.version}{source})"
}

pub fn refusal_line(refused: Refused) -> Text {
  match refused {
    :no_such_node(node) => "refused: there's no node {node}"
    :no_such_job(id) => "refused: job {id} is past the end of the table"
    :job(id, refusal) => "refused: job {id} {refusal.message}"
    :damaged_page(page) => "refused: page {page} is damaged in the page file"
  }
}
