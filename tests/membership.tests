import quorum { Rule, Seat, all_of, any_of, majority, member, members }
import random
import ./model { draw_plan, everyone, names_of }

test "members are listed once each, as they first appear" {
  joint = all_of([majority(members(["c", "a", "b"])), majority(members(["b", "d", "c"]))])
  expect joint.members() == ["c", "a", "b", "d"]
}

test "a settled rule has no members" {
  expect any_of(members(["a"]) + [:always_met]).members().is_empty()
}

test "the members of a seat of weight 0 are listed, and never matter" {
  rule = quorum.weighted_majority([
    Seat { weight: 0, rule: any_of(members(["guest", "clerk"])) },
    Seat { weight: 1, rule: member("chair") },
    Seat { weight: 0, rule: member("observer") },
  ])

  expect rule.members() == ["guest", "clerk", "chair", "observer"]
  expect rule.dual().members() == rule.members()
  expect rule.with_absent(["guest"]).members() == ["clerk", "chair", "observer"]
  expect "{rule}" == "1 of (0 * (1 of (guest, clerk)), chair, 0 * observer)"

  expect rule.is_equivalent(member("chair")) and rule.minimal_groups() == [["chair"]]
  expect rule.losses_survived() == :up_to(0) and rule.shortest_blocking_group() == ["chair"]
  expect rule.overlap(member("observer")) == :separate(["chair"], ["observer"])
}

test "names are compared exactly" {
  // The last two are both "é", as one character and as two.
  names: List<Text> = ["ann", "Ann", "ann ", "", "\u{e9}", "e\u{301}"]
  rule = any_of(members(names))
  expect rule.members() == names
  for name in names {
    expect names.filter(other => member(name).accepts([other])) == [name]
    expect rule.with_absent([name]).members() == names.filter(other => other != name)
  }
}

// Every name in a rule, from left to right, as often as it's written.
fn names_as_written(rule: Rule) -> List<Text> {
  match rule {
    :always_met | :never_met => []
    :member(name) => [name]
    :vote(vote) => vote.seats.flat_map(seat => names_as_written(seat.rule))
  }
}

test "the members of any rule are listed once each, as they first appear" (seed: u64) {
  var rng = random.new(seed)
  rule = draw_plan(edit rng).rule()
  var expected = List<Text>()
  for name in names_as_written(rule) { expected.push_unique(name) }
  expect rule.members() == expected
}

test "only the listed members matter" (seed: u64) {
  var rng = random.new(seed)
  plan = draw_plan(edit rng)
  rule = plan.rule()
  listed = rule.members()
  for group in 0..=everyone {
    expect rule.accepts(names_of(group).filter(name => listed.has(name))) == plan.accepts(group)
  }
}
