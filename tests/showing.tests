import quorum { Allowance, Layout, Outage, Seat, all_of, any_of, majority, member, members }

test "a rule prints with what each vote needs" {
  rule = any_of([member("chair"), majority(members(["a", "b", "c"]))])
  expect "{rule}" == "1 of (chair, 2 of (a, b, c))"
  expect "{all_of([])}" == "always met" and "{any_of([])}" == "never met"
}

test "weights are printed unless they're 1" {
  rule = quorum.weighted_majority([
    Seat { weight: 3, rule: member("chair") },
    Seat { weight: 2, rule: all_of(members(["a", "b"])) },
    Seat { weight: 1, rule: member("c") },
  ])

  expect "{rule}" == "4 of (3 * chair, 2 * (2 of (a, b)), c)"
}

test "an overlap prints with the groups that share nobody" {
  pair = all_of(members(["a", "b"]))
  expect "{pair.overlap(pair)}" == "always overlap"
  expect "{pair.overlap(member("c"))}" == "(a, b) and (c) share nobody"
  expect "{pair.overlap(:always_met)}" == "(a, b) and () share nobody"
}

test "an outage prints its domains apart from its members" {
  expect "{Outage {}}" == "nothing"
  expect "{Outage { domains: ["east", "west"] }}" == "domains (east, west)"
  expect "{Outage { members: ["a", "b"] }}" == "members (a, b)"
  expect "{Outage { domains: ["ann"], members: ["ann"] }}" == "domain ann and member ann"
}

test "an overlap despite outages prints with the outage that parts the groups" {
  first = all_of(members(["a", "b"]))
  second = all_of(members(["b", "c"]))
  expect "{first.overlap_despite(second, Layout(), Allowance())}" == "still overlap"
  expect "{first.overlap_despite(second, Layout(), Allowance(members: 1))}"
    == "(a, b) and (b, c) share nobody unhit after losing member b"
}

test "a rule's survival prints with the outage that stops it" {
  expect "{member("a").survival(Layout(), Allowance())}" == "survives"
  expect "{member("a").survival(Layout(), Allowance(members: 1))}" == "stopped by losing member a"
  expect "{any_of([]).survival(Layout(), Allowance())}" == "stopped by losing nothing"
}

test "a margin prints with how many more can be lost" {
  rule = majority(members(["a", "b", "c"]))
  expect "{rule.more_members_survived(Layout(), Allowance())}" == "can lose 1 more"
  expect "{all_of([]).more_members_survived(Layout(), Allowance())}" == "can lose any number more"
  expect "{rule.more_members_survived(Layout(), Allowance(members: 2))}"
    == "the allowance can already stop it"
}
