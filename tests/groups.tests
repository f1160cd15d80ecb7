import quorum { Seat, all_of, any_of, majority, member, members }
import random
import ./model { draw_plan, everyone, names_of }

test "the smallest groups can differ in size, and the shortest come first" {
  rule = any_of([all_of(members(["b", "a"])), member("chair")])
  expect rule.minimal_groups() == [["chair"], ["a", "b"]]
}

test "a member whose weight never decides a vote is in no group" {
  rule = quorum.weighted_majority([
    Seat { weight: 1, rule: member("d") },
    Seat { weight: 4, rule: member("c") },
    Seat { weight: 4, rule: member("b") },
    Seat { weight: 4, rule: member("a") },
  ])

  expect rule.minimal_groups() == [["a", "b"], ["a", "c"], ["b", "c"]]
}

test "a group is listed once, however many ways it meets the rule" {
  rule = any_of([all_of(members(["b", "a", "b"])), all_of(members(["a", "b"]))])
  expect rule.minimal_groups() == [["a", "b"]]
}

test "the empty group meets a rule that's always met, and no group meets one that never is" {
  expect all_of([]).minimal_groups() == [[]]
  expect any_of([]).minimal_groups().is_empty()
}

test "two of three sites of three have 27 groups of four" {
  sites = ["a", "b", "c"].map(site => majority(members(["{site}1", "{site}2", "{site}3"])))
  groups = majority(sites).minimal_groups()
  expect groups.size == 27 and groups.all(group => group.size == 4)
}

test "the smallest groups are those found by trying every group, once each and in order" (
  seed: u64,
) {
  var rng = random.new(seed)
  plan = draw_plan(edit rng)
  var expected = List<List<Text>>()
  for group in 0..=everyone {
    if plan.is_minimal(group) { expected.push(names_of(group)) }
  }

  expect plan.rule().minimal_groups() == expected.sorted().sorted_by(group => group.size)
}

test "a rule can be rebuilt from its smallest groups" (seed: u64) {
  var rng = random.new(seed)
  rule = draw_plan(edit rng).rule()
  rebuilt = any_of(rule.minimal_groups().map(group => all_of(members(group))))
  expect rebuilt.is_equivalent(rule) and rebuilt.dual().is_equivalent(rule.dual())
  expect rebuilt.minimal_groups() == rule.minimal_groups()
}
