// Whether the groups that meet two rules must share a member.
part of quorum

// `separate` holds a group for each rule, in the rules' order. They share nobody, and neither has a
// member to spare. Each is sorted, with no name twice.
pub type Overlap = always | separate(List<Text>, List<Text>)

// Says that every group that meets this rule shares a member with every group that meets the other,
// or shows two that don't. That is `always` if either rule is never met, as there are no such two.
pub fn Rule.overlap(self, other: Rule) -> Overlap {
  claim if result is :always { must_overlap(self, other) }
  claim if result is :separate(first, second) {
    is_minimal(self, first) and is_minimal(other, second) and not share_a_member(first, second)
  }

  claim if result is :separate(first, second) { is_ascending(first) and is_ascending(second) }
  claim terminates
  claim never panics except ["deep recursion", "deep values"]

  // The rules overlap if whoever meets this one also blocks the other.
  blockers = other.dual()
  group = counterexample(self, blockers) else {
    prove every first: List<Text> {
      every second: List<Text> {
        if meets(self, first) and meets(other, second) { share_a_member(first, second) }
      }
    } by {
      outsiders_carry_on(other, first, second)
    }

    return :always
  }

  rest = other.members().filter(name => not group.has(name))
  proof the_rest_decide(other, group, rest)
  :separate(@trim(group), other.trim(rest))
}

// Returns true if every group that meets this rule shares a member with every group that meets the
// other.
pub fn Rule.always_overlaps(self, other: Rule) -> Bool {
  claim result == must_overlap(self, other)
  claim terminates
  claim never panics except ["deep recursion", "deep values"]

  @overlap(other) is :always
}

pub spec fn must_overlap(rule: Rule, other: Rule) -> Bool {
  every first: List<Text> {
    every second: List<Text> {
      if meets(rule, first) and meets(other, second) { share_a_member(first, second) }
    }
  }
}

// A majority can't split in two, whatever its weights, unless one of its seats can. A member can't,
// so this covers majorities of majorities to any depth.
pub proof fn a_majority_never_splits(seats: List<Seat>) {
  require every seat in seats { must_overlap(seat.rule, seat.rule) }
  claim if weighted_majority(seats) returns rule { must_overlap(rule, rule) }

  // No seat is met by both of two separate groups, so they can't each have more than half.
  prove every first: List<Text> {
    every second: List<Text> {
      if not share_a_member(first, second) {
        support(seats, first) + support(seats, second) <= seats.sum(seat => seat.weight)
      }
    }
  }
}

// The same holds where each rule has one vote.
pub proof fn an_equal_majority_never_splits(rules: List<Rule>) {
  require every rule in rules { must_overlap(rule, rule) }
  claim if majority(rules) returns rule { must_overlap(rule, rule) }
}

// A rule survives any loss that leaves a sufficient group untouched.
proof fn outsiders_carry_on(rule: Rule, lost: [Text], group: [Text]) {
  claim if meets(rule, group) and not share_a_member(lost, group) { survives(rule, lost) }

  if rule is :vote(vote) and not share_a_member(lost, group) {
    prove every seat in vote.seats {
      if meets(seat.rule, group) { survives(seat.rule, lost) }
    } by {
      outsiders_carry_on(seat.rule, lost, group)
    }
  }
}
