test "any draft can be started, and has each of its pieces once" (number: Number, attempt: u32) {
  drafted = draft(number, attempt)
  start = drafted.start()
  pieces = drafted.plan.join("").bytes.filter(mark => not "._|nh".has(mark)).sorted()
  expect pieces == "{"1234"[..start.missing.size]}@{"ABCDE"[..drafted.levers.size]}H".bytes
  expect drafted.levers.all(lever => not lever.is_engaged)
}

test "another attempt has another plan" {
  number = each(100, 237, 399)
  expect draft(number, 0).plan != draft(number, 1).plan
}
