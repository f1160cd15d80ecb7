import quorum { Seat, all_of, any_of, majority, member, members }

test "a rule prints with what each vote needs" {
  rule = any_of([member("chair"), majority(members(["a", "b", "c"]))])
  expect "{rule}" == "1 of (chair, 2 of (a, b, c))"
  expect "{all_of([])}" == "always met" and "{any_of([])}" == "never met"
}

test "weights are printed unless they're 1" {
  rule = quorum.weighted_majority([
    Seat { weight: 3, rule: member("chair") },
    Seat { weight: 2, rule: all_of(members(["a", "b"])) },
    Seat { weight: 1, rule: member("c") },
  ])

  expect "{rule}" == "4 of (3 * chair, 2 * (2 of (a, b)), c)"
}

test "an overlap prints with the groups that share nobody" {
  pair = all_of(members(["a", "b"]))
  expect "{pair.overlap(pair)}" == "always overlap"
  expect "{pair.overlap(member("c"))}" == "(a, b) and (c) share nobody"
  expect "{pair.overlap(:always_met)}" == "(a, b) and () share nobody"
}
