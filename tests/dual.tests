import quorum { all_of, any_of, at_least, majority, members }
import random
import ./helpers { numbered }
import ./model { draw_plan, everyone, names_of }

test "any one member can block a rule that needs them all" {
  abc = members(["a", "b", "c"])
  expect all_of(abc).dual() == any_of(abc) and any_of(abc).dual() == all_of(abc)
}

test "an odd majority is its own dual, and half can block an even one" {
  three = members(["a", "b", "c"])
  four = members(["a", "b", "c", "d"])
  expect majority(three).dual() == majority(three)
  expect majority(four).dual() == at_least(2, four)
}

test "a council is blocked by any of its five permanent members, or by seven of the other ten" {
  permanent = numbered("permanent", 5)
  others = numbered("other", 10)
  council = all_of([all_of(members(permanent)), at_least(9, members(permanent + others))])
  expect council.minimal_groups().size == 210
  expect council.always_overlaps(council) and council.losses_survived() == :up_to(0)

  blockers = council.dual().minimal_groups()
  expect blockers.size == 125
  for at, name in permanent { expect blockers[at] == [name] }
  expect blockers[5..] == at_least(7, members(others)).minimal_groups()
}

test "the dual accepts a group exactly when the rest aren't enough" (seed: u64) {
  var rng = random.new(seed)
  plan = draw_plan(edit rng)
  dual = plan.rule().dual()
  for group in 0..=everyone {
    expect dual.accepts(names_of(group)) == not plan.accepts(everyone - group)
  }
}

test "taking the dual twice gives the original rule" (seed: u64) {
  var rng = random.new(seed)
  rule = draw_plan(edit rng).rule()
  expect rule.dual().dual() == rule
}
