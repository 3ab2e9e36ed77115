// Reads the lines of a script, each of which is one step of a simulation.
import ./backing_up { Name }
import ./cluster { JobId }
import ./job { Action, Owner, Seconds }
import ./shape { NodeNumber, max_nodes }

pub type Step =
  | act(NodeNumber, JobId, Action)
  | show(NodeNumber, JobId)
  | sync(NodeNumber)
  | save(NodeNumber)
  | checkpoint
  | backup(Name)
  | crash(List<NodeNumber>)
  | restart(NodeNumber)
  | recover(NodeNumber, limit: Int?)

pub table Mistake | message: LogLine {
  not_utf8        | "the line isn't UTF-8"
  unknown_step    | "expected a step, such as `1 submit 17 ada`"
  bad_node        | "expected a node's number, from 1 to {max_nodes}"
  bad_job         | "expected a job's number"
  bad_owner       | "an owner is 1 to {job.max_owner_bytes} letters, digits, dots, dashes or underscores"
  bad_name        | "a backup's name is 1 to {job.max_owner_bytes} letters, digits, dots, dashes or underscores"
  bad_seconds     | "expected a whole number of seconds"
  bad_limit       | "expected how many pages to recover"
}

// Returns none for a line that's blank, or only has a comment.
pub fn parse(line: [u8]) -> Step? {
  text = line.cut('#').0.utf8() else fail Mistake.not_utf8
  words = text.words().list()
  match words {
    [] => none
    ["crash", _, ..] => :crash(words[1..].map(word => parse_node(word)))
    ["restart", node] => :restart(parse_node(node))
    ["backup", name] => :backup(Name.of(name) else fail Mistake.bad_name)
    [node, "submit", id, owner] => act(node, id, :submit(parse_owner(owner)))
    [node, "start", id] => act(node, id, :start)
    [node, "charge", id, seconds] => act(node, id, :charge(parse_seconds(seconds)))
    [node, "finish", id] => act(node, id, :finish)
    [node, "purge", id] => act(node, id, :purge)
    [node, "show", id] => :show(parse_node(node), parse_job(id))
    [node, "sync"] => :sync(parse_node(node))
    [node, "save"] => :save(parse_node(node))
    [node, "recover"] => :recover(parse_node(node), none)
    [node, "recover", limit] => :recover(parse_node(node), parse_limit(limit))
    ["checkpoint"] => :checkpoint
    else => fail Mistake.unknown_step
  }
}

fn act(node: Str, id: Str, take action: Action) -> Step {
  :act(parse_node(node), parse_job(id), action)
}

fn parse_node(word: Str) -> NodeNumber {
  NodeNumber.of(word.to_int() else fail Mistake.bad_node) else fail Mistake.bad_node
}

fn parse_job(word: Str) -> JobId {
  JobId.of(word.to_int() else fail Mistake.bad_job) else fail Mistake.bad_job
}

fn parse_seconds(word: Str) -> Seconds {
  Seconds.of(word.to_int() else fail Mistake.bad_seconds) else fail Mistake.bad_seconds
}

fn parse_limit(word: Str) -> Int {
  if word.to_int() is some(limit) and limit >= 0 { limit } else { fail Mistake.bad_limit }
}

fn parse_owner(word: Str) -> Owner { Owner.of(word) else fail Mistake.bad_owner }
