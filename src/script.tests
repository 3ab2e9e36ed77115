expect parse("  2 charge 17 40  # a comment") == :act(2, 17, :charge(40))
expect parse("1\tsubmit 0 a.b-C_9") == :act(1, 0, :submit("a.b-C_9"))
expect parse("# only a comment") is none
expect parse("crash 3 1") == :crash([3, 1])
expect parse("backup noon") == :backup("noon")
expect parse("backup sync") == :backup("sync")
expect parse("") is none

test "each mistake is named" {
  expect parse([0xff]) fails Mistake.not_utf8
  expect parse(
    each("1", "1 start", "1 start 2 3", "start 1", "crash", "1 checkpoint")
  ) fails :unknown_step
  expect parse("{each("0", "256", "one")} sync") fails Mistake.bad_node
  expect parse("1 show {each("-1", "x", "9223372036854775808")}") fails Mistake.bad_job
  expect parse("1 submit 1 {each("a/b", "é", "a234567890123456789012345678901")}") fails :bad_owner
  expect parse(each("backup", "backup a b", "1 backup a")) fails Mistake.unknown_step
  expect parse(
    "backup {each("../a", "/a", "é", "a234567890123456789012345678901")}"
  ) fails :bad_name
  expect parse("1 charge 1 {each("-1", "1.5")}") fails Mistake.bad_seconds
  expect parse("1 recover {each("-1", "all")}") fails Mistake.bad_limit
}
