import quorum { all_of, any_of, majority, member, members }
import random
import ./model { draw_plan, everyone, names_of, people }

test "a site can be replaced by the majority of its servers" {
  east = majority(members(["e1", "e2", "e3"]))
  rule = majority(members(["east", "west", "north"])).substitute("east", east)
  expect rule == majority([east, member("west"), member("north")])
}

test "a replacement that mentions the member isn't substituted again" {
  pair = all_of(members(["a", "deputy"]))
  expect any_of(members(["a", "b"])).substitute("a", pair) == any_of([pair, member("b")])
}

test "a proxy votes twice" {
  expect majority(members(["a", "b", "c"])).substitute("b", member("a")).accepts(["a"])
}

test "fixing members leaves what the others have to meet" {
  rule = majority(members(["a", "b", "c"]))
  expect rule.with_present(["a"]) == any_of(members(["b", "c"]))
  expect rule.with_absent(["a"]) == all_of(members(["b", "c"]))
  expect rule.with_present(["a"]).with_absent(["b"]) == member("c")
  expect rule.with_present(["a", "c"]) == :always_met and rule.with_absent(["a", "c"]) == :never_met
}

test "fixing a stranger, or a member who is already fixed, changes nothing" {
  rule = majority(members(["a", "b", "c"]))
  expect rule.with_present(["z"]) == rule and rule.with_absent(["z"]) == rule
  expect rule.with_present(["a", "a"]).with_absent(["a"]) == rule.with_present(["a"])
}

test "substituting for a stranger, or a member who is already fixed, changes nothing" {
  rule = majority(members(["a", "b", "c"]))
  replacement = each(member("a"), all_of(members(["y", "z"])), all_of([]), any_of([]))
  expect rule.substitute("z", replacement) == rule
  expect rule.with_absent(["c"]).substitute("c", replacement) == rule.with_absent(["c"])
}

test "names that a rule doesn't mention leave it as it was written" (seed: u64) {
  var rng = random.new(seed)
  rule = draw_plan(edit rng).rule()
  replacement = draw_plan(edit rng).rule()
  strangers = (people + ["z"]).filter(name => not rule.members().has(name))
  expect rule.with_present(strangers) == rule and rule.with_absent(strangers) == rule
  expect rule.with_present([]) == rule and rule.with_absent([]) == rule
  for name in strangers { expect rule.substitute(name, replacement) == rule }
}

test "a replacement votes in the member's place" (seed: u64) {
  var rng = random.new(seed)
  plan = draw_plan(edit rng)
  replacement = draw_plan(edit rng)
  at = rng.below(6)
  rule = plan.rule().substitute(people[at], replacement.rule())
  for group in 0..=everyone {
    seen = if replacement.accepts(group) { group | (1 << at) } else { group & ~(1 << at) }
    expect rule.accepts(names_of(group)) == plan.accepts(seen)
  }
}

test "fixed members count as they were fixed, whoever comes" (seed: u64) {
  var rng = random.new(seed)
  plan = draw_plan(edit rng)
  fixed = rng.below(64) & rng.below(64)
  present = plan.rule().with_present(names_of(fixed))
  absent = plan.rule().with_absent(names_of(fixed))
  expect names_of(fixed).all(name => not (present.members() + absent.members()).has(name))
  for group in 0..=everyone {
    expect present.accepts(names_of(group)) == plan.accepts(group | fixed)
    expect absent.accepts(names_of(group)) == plan.accepts(group & ~fixed)
  }
}
