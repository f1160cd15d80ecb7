import quorum { all_of, any_of, majority, members }
import random
import ./model { draw_plan, everyone, names_of }

test "members are listed once each, as they first appear" {
  joint = all_of([majority(members(["c", "a", "b"])), majority(members(["b", "d", "c"]))])
  expect joint.members() == ["c", "a", "b", "d"]
}

test "a settled rule has no members" {
  expect any_of(members(["a"]) + [:always_met]).members().is_empty()
}

test "only the listed members matter" (seed: u64) {
  var rng = random.new(seed)
  plan = draw_plan(edit rng)
  rule = plan.rule()
  listed = rule.members()
  for group in 0..=everyone {
    expect rule.accepts(names_of(group).filter(name => listed.has(name))) == plan.accepts(group)
  }
}
