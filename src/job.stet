// The computing center's job records, and what may be done to one.

pub const max_owner_bytes = 30  // This is what fits in a record's 40 bytes.
pub const record_bytes = 40

pub type Owner = Text where 1 <= it.size <= max_owner_bytes and it.bytes.all(is_name_byte)
pub type Seconds = Int where it >= 0

// `code` is what's stored. 0 stands for an empty slot.
pub table State | code: u8 {
  queued        | 1
  running       | 2
  done          | 3
}

pub data Job { owner: Owner, state: State, cpu_seconds: Seconds }

pub type Action = submit(Owner) | start | charge(Seconds) | finish | purge

pub table Refusal | message: Str {
  exists          | "already exists"
  missing         | "doesn't exist"
  not_queued      | "isn't queued"
  not_running     | "isn't running"
  still_running   | "is still running"
  too_much_time   | "can't count that much time"
}

fn is_name_byte(byte: u8) -> Bool { byte is 'a'..='z' | 'A'..='Z' | '0'..='9' | '_' | '-' | '.' }

// Returns what a slot holds after the action. None stands for an empty slot.
pub fn after(slot: Job?, action: Action) -> Job? {
  // No action gives a job to someone else, or takes back time that it has used.
  claim if succeeds and slot is some(was) and result is some(now) {
    now.owner == was.owner and now.cpu_seconds >= was.cpu_seconds
  }

  job = slot else {
    :submit(owner) = action else fail Refusal.missing
    return Job { owner, state: :queued, cpu_seconds: 0 }
  }

  match action {
    :submit(_) => fail Refusal.exists
    :start if job.state is :queued => Job { ..job, state: :running }
    :start => fail Refusal.not_queued
    :charge(seconds) if job.state is :running => {
      total = job.cpu_seconds.checked_add(seconds) else fail Refusal.too_much_time
      Job { ..job, cpu_seconds: total }
    }
    :finish if job.state is :running => Job { ..job, state: :done }
    :charge(_) | :finish => fail Refusal.not_running
    :purge if job.state is :running => fail Refusal.still_running
    :purge => none
  }
}

// The bytes aren't a record that `encode` could have written.
pub data Malformed {}

// Adds a record: the state's code, the owner's size, the padded owner, and the CPU seconds.
pub fn encode(slot: Job?, edit out: List<u8>) {
  job = slot else return out.grow_by(record_bytes, 0)
  out.push(job.state.code)
  out.push(u8(job.owner.size))
  out.extend(job.owner)
  out.grow_by(max_owner_bytes - job.owner.size, 0)
  out.put_le64(u64(job.cpu_seconds))
}

pub fn decode(record: [u8]) -> Job? {
  require record.size == record_bytes

  if record[0] == 0 { return none }
  state = State.all.first_where(each => each.code == record[0]) else fail Malformed {}
  name = record.slice(2, 2 + Int(record[1]))?.utf8() else fail Malformed {}
  owner = Owner.of(name) else fail Malformed {}
  cpu_seconds = Seconds.of(record.load_le64(2 + max_owner_bytes)) else fail Malformed {}
  Job { owner, state, cpu_seconds }
}
