import quorum { all_of, any_of, at_least, majority, members }
import random
import ./model { Plan, draw_plan, everyone, group_of, names_of }

test "reads and writes overlap only if they need more than all the replicas between them" {
  replicas = members(["a", "b", "c", "d", "e"])
  writes = at_least(3, replicas)
  expect at_least(3, replicas).overlap(writes) == :always
  expect at_least(2, replicas).overlap(writes) == :separate(["a", "b"], ["c", "d", "e"])
}

test "swapping a member in one step can split a cluster, and a joint rule can't" {
  before = majority(members(["a", "b", "c"]))
  after = majority(members(["a", "b", "d"]))
  expect before.overlap(after) == :separate(["a", "c"], ["b", "d"])
  joint = all_of([before, after])
  expect joint.always_overlaps(before) and joint.always_overlaps(after)
}

test "a rule that nobody meets overlaps anything, and one that an empty group meets doesn't" {
  anyone = any_of(members(["a", "b"]))
  expect anyone.overlap(:never_met) == :always and all_of([]).overlap(:never_met) == :always
  expect anyone.overlap(:always_met) == :separate(["a"], [])
  expect all_of([]).overlap(:always_met) == :separate([], [])
}

test "a member with several seats is shown once" {
  first = all_of(members(["b", "a", "b"]) + [any_of(members(["a", "c"]))])
  expect first.overlap(at_least(3, members(["d", "c", "d"]))) == :separate(["a", "b"], ["c", "d"])
}

test "a majority of even weight can't split in two, unless one of its seats can" {
  houses = ["a", "b"].map(house => majority(members(["{house}1", "{house}2"])))
  expect majority(houses).always_overlaps(majority(houses))

  loose = majority(["a", "b"].map(house => any_of(members(["{house}1", "{house}2"]))))
  expect loose.overlap(loose) == :separate(["a1", "b1"], ["a2", "b2"])
}

test "a rule always overlaps its dual" (seed: u64) {
  var rng = random.new(seed)
  rule = draw_plan(edit rng).rule()
  expect rule.always_overlaps(rule.dual())
}

test "overlap agrees with trying every pair of groups" (seed: u64) {
  var rng = random.new(seed)
  first = draw_plan(edit rng)
  second = draw_plan(edit rng)
  check_overlap(first, second)
  check_overlap(first, first)
}

fn check_overlap(first: Plan, second: Plan) {
  match first.rule().overlap(second.rule()) {
    :always => {
      second_accepts = List.filled_by(everyone + 1, group => second.accepts(group))
      for group in 0..=everyone {
        if not first.accepts(group) { continue }
        for other, is_enough in second_accepts { expect not is_enough or (group & other) != 0 }
      }
    }
    :separate(one, other) => {
      expect first.is_minimal(group_of(one)) and second.is_minimal(group_of(other))
      expect (group_of(one) & group_of(other)) == 0
      expect one == names_of(group_of(one)) and other == names_of(group_of(other))
    }
  }
}
