fn ada(state: State, cpu_seconds: Seconds = 0) -> Job { Job { owner: "ada", state, cpu_seconds } }

test "a job is queued, runs, is charged, finishes and is purged" {
  expect after(none, :submit("ada")) == ada(:queued)
  expect after(ada(:queued), :start) == ada(:running)
  expect after(ada(:running, 5), :charge(7)) == ada(:running, 12)
  expect after(ada(:running, 12), :finish) == ada(:done, 12)
  expect after(ada(each(:queued, :done)), :purge) is none
}

test "actions out of turn are refused" {
  expect after(none, each(:start, :charge(1), :finish, :purge)) fails Refusal.missing
  expect after(ada(:done), :submit("bob")) fails Refusal.exists
  expect after(ada(each(:running, :done)), :start) fails Refusal.not_queued
  expect after(ada(each(:queued, :done)), each(:charge(1), :finish)) fails Refusal.not_running
  expect after(ada(:running), :purge) fails Refusal.still_running
  expect after(ada(:running, 1), :charge(Int.max_value())) fails Refusal.too_much_time
}

fn expect_round_trip(slot: Job?) {
  var record = List<u8>()
  encode(slot, edit record)
  expect decode(record) == slot
}

test "a record reads back" (slot: Job?) { expect_round_trip(slot) }

test "the largest record reads back" {
  expect_round_trip(Job { owner: "x".repeat(30), state: :done, cpu_seconds: Int.max_value() })
}

test "a bad state, owner or time is malformed" {
  var record = List<u8>()
  encode(ada(:queued), edit record)
  record[each(0, 1, 2, 39)] = 0xff
  expect decode(record) fails Malformed {}
}
