import quorum { Losses, Seat, all_of, any_of, majority, member, members }
import random
import ./model { draw_plan, everyone, group_of, names_of }

test "a majority survives the loss of fewer than half" {
  expect majority(members(["a", "b", "c", "d"])).losses_survived() == :up_to(1)
  expect majority(members(["a", "b", "c", "d", "e"])).losses_survived() == :up_to(2)
}

test "losses are counted at their worst" {
  // This can lose five of its nine members if they're the right ones.
  sites = ["a", "b", "c"].map(site => majority(members(["{site}1", "{site}2", "{site}3"])))
  expect majority(sites).losses_survived() == :up_to(3)

  veto = all_of([majority(sites), member("chair")])
  expect veto.losses_survived() == :up_to(0) and veto.shortest_blocking_group() == ["chair"]
}

test "a member who is in two sites is only lost once" {
  rule = any_of([all_of(members(["a", "shared"])), all_of(members(["b", "shared"]))])
  expect rule.losses_survived() == :up_to(0)
}

test "a settled rule has no number of losses" {
  expect all_of([]).losses_survived() == :unlimited and all_of([]).shortest_blocking_group() is none
  expect any_of([]).losses_survived() == :never_met and any_of([]).shortest_group() is none
}

test "the shortest group needn't hold the heaviest seat" {
  rule = quorum.weighted_at_least(2, [
    Seat { weight: 2, rule: all_of(members(["a", "b", "c"])) },
    Seat { weight: 1, rule: member("e") },
    Seat { weight: 1, rule: member("d") },
  ])

  expect rule.shortest_group() == ["d", "e"]
}

test "the shortest group is as short as any that the model accepts" (seed: u64) {
  var rng = random.new(seed)
  plan = draw_plan(edit rng)
  enough = List.filled_by(everyone + 1, group => Int(group)).filter(group => plan.accepts(group))
  found = plan.rule().shortest_group()
  expect found?.size == enough.map(group => group.count_ones()).min()
  if found is some(group) {
    expect plan.accepts(group_of(group)) and group == names_of(group_of(group))
  }
}

test "the shortest blocking group is as short as any whose loss stops the model" (seed: u64) {
  var rng = random.new(seed)
  plan = draw_plan(edit rng)
  fatal = List
    .filled_by(everyone + 1, lost => Int(lost))
    .filter(lost => not plan.accepts(everyone - lost))
  found = plan.rule().shortest_blocking_group()
  expect found?.size == fatal.map(lost => lost.count_ones()).min()
  if found is some(lost) {
    expect fatal.has(group_of(lost)) and lost == names_of(group_of(lost))
  }
}

test "the losses survived are one fewer than the fewest that stop the model" (seed: u64) {
  var rng = random.new(seed)
  plan = draw_plan(edit rng)
  fatal = List
    .filled_by(everyone + 1, lost => Int(lost))
    .filter(lost => not plan.accepts(everyone - lost))
  expected: Losses = match fatal.map(lost => lost.count_ones()).min() {
    none => :unlimited
    some(0) => :never_met
    some(fewest) => :up_to(fewest - 1)
  }

  expect plan.rule().losses_survived() == expected
}

test "a light member who has a second seat isn't passed over for a heavy one" {
  vote = quorum.weighted_at_least(1, [
    Seat { weight: 9, rule: member("heavy") },
    Seat { weight: 1, rule: member("light") },
  ])

  expect all_of([vote, member("light")]).shortest_group() == ["light"]
}
