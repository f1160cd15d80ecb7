import quorum {
  Seat, all_of, any_of, at_least, majority, member, members, weighted_at_least, weighted_majority,
}
import random
import ./helpers { panics }
import ./model { draw_plan, everyone, names_of }

test "two of three sites, each by its own majority" {
  rule = majority([
    majority(members(["a1", "a2", "a3"])),
    majority(members(["b1", "b2", "b3"])),
    majority(members(["c1", "c2", "c3"])),
  ])

  expect rule.accepts(["a1", "a2", "c3", "c2"])
  expect not rule.accepts(["a1", "a2", "a3", "b1", "c1"])
}

test "a tie isn't a majority" {
  expect not majority(members(["a", "b", "c", "d"])).accepts(["a", "b"])
  chaired = weighted_majority([
    Seat { weight: 2, rule: member("chair") },
    Seat { weight: 1, rule: member("a") },
    Seat { weight: 1, rule: member("b") },
  ])

  expect not chaired.accepts(["chair"]) and not chaired.accepts(["a", "b"])
  expect chaired.accepts(["chair", "b"])
}

test "repeats and strangers add nothing to a group" {
  expect not majority(members(["a", "b", "c"])).accepts(["a", "a", "A", "z"])
}

test "a member who is listed twice has two seats" {
  expect majority(members(["a", "a", "b"])).accepts(["a"])
}

test "a vote that nobody can sway is settled" {
  expect all_of([]) == :always_met and at_least(0, members(["a"])) == :always_met
  expect any_of([]) == :never_met and majority([]) == :never_met
  expect at_least(3, members(["a", "b"])) == :never_met
}

test "settled seats are dropped, and a vote of one seat becomes that seat's rule" {
  ab = members(["a", "b"])
  expect at_least(2, [:never_met, member("a"), :always_met, member("b")]) == any_of(ab)
  expect majority([:always_met, all_of(ab), :never_met]) == all_of(ab)
  expect weighted_at_least(2, [Seat { weight: 5, rule: member("a") }]) == member("a")
}

test "a rule is settled exactly when no group can sway it" (seed: u64) {
  var rng = random.new(seed)
  plan = draw_plan(edit rng)
  rule = plan.rule()
  expect (rule == :always_met) == plan.accepts(0)
  expect (rule == :never_met) == not plan.accepts(everyone)
}

test "weights can add up to more than an Int holds" {
  seats = members(["a", "b", "c", "d"]).map(rule => Seat { weight: Int.max_value(), rule })
  rule = weighted_majority(seats)
  expect rule.accepts(["a", "b", "d"]) and not rule.accepts(["a", "b"])
}

test "a rule accepts the groups that the model does" (seed: u64) {
  var rng = random.new(seed)
  plan = draw_plan(edit rng)
  rule = plan.rule()
  for group in 0..=everyone { expect rule.accepts(names_of(group)) == plan.accepts(group) }
}

test "adding a member never makes a sufficient group insufficient" (seed: u64) {
  var rng = random.new(seed)
  rule = draw_plan(edit rng).rule()
  for group in 0..=everyone {
    if not rule.accepts(names_of(group)) { continue }
    for name in model.people + ["stranger"] { expect rule.accepts(names_of(group) + [name]) }
  }
}

fn lone_seat(weight: Int) -> List<Seat> { [Seat { weight, rule: member("a") }] }

test "a negative weight panics" {
  expect weighted_majority(lone_seat(1)) == member("a")
  expect weighted_majority(lone_seat(0)) == :never_met
  weight = each(-1, Int.min_value())
  expect panics(() => { _ = weighted_majority(lone_seat(weight)) })
}

test "a seat can't be given a negative weight later" {
  weight = each(-1, 0)
  did_panic = panics(() => {
    var seats = lone_seat(1)
    seats[0].weight = weight
    _ = weighted_majority(seats)
  })

  expect did_panic == (weight < 0)
}

test "a negative count panics" {
  expect at_least(0, members(["a"])) == :always_met
  count = each(-1, Int.min_value())
  expect panics(() => { _ = at_least(count, members(["a"])) })
}

test "a negative threshold panics" {
  expect weighted_at_least(0, lone_seat(1)) == :always_met
  needed = each(-1, Int.min_value())
  expect panics(() => { _ = weighted_at_least(needed, lone_seat(1)) })
}

test "a vote that needs more than it has is never met, however much more" {
  count = each(3, Size.largest() + 1, Int.max_value())
  expect at_least(count, members(["a", "b"])) == :never_met
  expect weighted_at_least(i128.max_value(), lone_seat(count)) == :never_met
}
