import quorum { Seat, all_of, any_of, at_least, majority, member, members }
import random
import ./model { draw_plan, everyone, names_of }

test "two of three sites, each by its own majority" {
  rule = majority([
    majority(members(["a1", "a2", "a3"])),
    majority(members(["b1", "b2", "b3"])),
    majority(members(["c1", "c2", "c3"])),
  ])

  expect rule.accepts(["a1", "a2", "c3", "c2"])
  expect not rule.accepts(["a1", "a2", "a3", "b1", "c1"])
}

test "a tie isn't a majority" {
  expect not majority(members(["a", "b", "c", "d"])).accepts(["a", "b"])
  chaired = quorum.weighted_majority([
    Seat { weight: 2, rule: member("chair") },
    Seat { weight: 1, rule: member("a") },
    Seat { weight: 1, rule: member("b") },
  ])

  expect not chaired.accepts(["chair"]) and not chaired.accepts(["a", "b"])
  expect chaired.accepts(["chair", "b"])
}

test "repeats and strangers add nothing to a group" {
  expect not majority(members(["a", "b", "c"])).accepts(["a", "a", "A", "z"])
}

test "a member who is listed twice has two seats" {
  expect majority(members(["a", "a", "b"])).accepts(["a"])
}

test "a vote that nobody can sway is settled" {
  expect all_of([]) == :always_met and at_least(0, members(["a"])) == :always_met
  expect any_of([]) == :never_met and majority([]) == :never_met
  expect at_least(3, members(["a", "b"])) == :never_met
}

test "settled seats are dropped, and a vote of one seat becomes that seat's rule" {
  ab = members(["a", "b"])
  expect at_least(2, [:never_met, member("a"), :always_met, member("b")]) == any_of(ab)
  expect majority([:always_met, all_of(ab), :never_met]) == all_of(ab)
  expect quorum.weighted_at_least(2, [Seat { weight: 5, rule: member("a") }]) == member("a")
}

test "a rule is settled exactly when no group can sway it" (seed: u64) {
  var rng = random.new(seed)
  plan = draw_plan(edit rng)
  rule = plan.rule()
  expect (rule == :always_met) == plan.accepts(0)
  expect (rule == :never_met) == not plan.accepts(everyone)
}

test "weights can add up to more than an Int holds" {
  seats = members(["a", "b", "c", "d"]).map(rule => Seat { weight: Int.max_value(), rule })
  rule = quorum.weighted_majority(seats)
  expect rule.accepts(["a", "b", "d"]) and not rule.accepts(["a", "b"])
}

test "a rule accepts the groups that the model does" (seed: u64) {
  var rng = random.new(seed)
  plan = draw_plan(edit rng)
  rule = plan.rule()
  for group in 0..=everyone { expect rule.accepts(names_of(group)) == plan.accepts(group) }
}

test "adding a member never makes a sufficient group insufficient" (seed: u64) {
  var rng = random.new(seed)
  rule = draw_plan(edit rng).rule()
  for group in 0..=everyone {
    if not rule.accepts(names_of(group)) { continue }
    for name in model.people + ["stranger"] { expect rule.accepts(names_of(group) + [name]) }
  }
}
