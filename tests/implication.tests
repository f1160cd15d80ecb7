import quorum { all_of, any_of, majority, member, members }
import random
import ./model { draw_plan, everyone }

test "a stricter rule implies a looser one" {
  abc = members(["a", "b", "c"])
  expect all_of(abc).implies(majority(abc)) and majority(abc).implies(any_of(abc))
  expect not majority(abc).implies(all_of(abc)) and not majority(abc).implies(member("a"))
}

test "rules that are written differently can be equivalent" {
  pairs =
    any_of([all_of(members(["a", "b"])), all_of(members(["b", "c"])), all_of(members(["c", "a"]))])

  two_of_three = majority(members(["a", "b", "c"]))
  expect pairs != two_of_three and pairs.is_equivalent(two_of_three)
  expect not pairs.is_equivalent(majority(members(["a", "b", "d"])))
}

test "implication and equivalence agree with trying every group" (seed: u64) {
  var rng = random.new(seed)
  first = draw_plan(edit rng)
  second = draw_plan(edit rng)
  var implies = true, is_equivalent = true
  for group in 0..=everyone {
    if first.accepts(group) and not second.accepts(group) { implies = false }
    if first.accepts(group) != second.accepts(group) { is_equivalent = false }
  }

  expect first.rule().implies(second.rule()) == implies
  expect first.rule().is_equivalent(second.rule()) == is_equivalent
}
