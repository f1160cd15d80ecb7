// Whether the groups that meet two rules must share a member.
part of quorum

// `separate` holds a group for each rule, in the rules' order. They share nobody, and neither has a
// member to spare. Each is sorted, with no name twice.
pub type Overlap = always | separate(List<Text>, List<Text>)

// Says that every group that meets this rule shares a member with every group that meets the other,
// or shows two that don't. That is `always` if either rule is never met, as there are no such two.
pub fn Rule.overlap(self, other: Rule) -> Overlap {
  claim if result is :always { must_overlap(self, other) }
  claim if result is :separate(first, second) {
    is_minimal(self, first) and is_minimal(other, second) and not share_a_member(first, second)
  }

  claim if result is :separate(first, second) { is_ascending(first) and is_ascending(second) }
  claim terminates
  claim never panics except ["deep recursion", "deep values"]

  // The rules overlap if whoever meets this one also blocks the other.
  blockers = other.dual()
  group = counterexample(self, blockers) else {
    prove every first: List<Text> {
      every second: List<Text> {
        if meets(self, first) and meets(other, second) { share_a_member(first, second) }
      }
    } by {
      outsiders_carry_on(other, first, second)
    }

    return :always
  }

  rest = other.members().filter(name => not group.has(name))
  proof the_rest_decide(other, group, rest)
  :separate(@trim(group), other.trim(rest))
}

// Returns true if every group that meets this rule shares a member with every group that meets the
// other.
pub fn Rule.always_overlaps(self, other: Rule) -> Bool {
  claim result == must_overlap(self, other)
  claim terminates
  claim never panics except ["deep recursion", "deep values"]

  @overlap(other) is :always
}

// Drops the members that a sufficient group can spare, and sorts the rest.
fn Rule.trim(self, group: [Text]) -> List<Text> {
  proved require meets(self, group) and has_no_repeats(group)
  claim is_ascending(result)
  claim is_minimal(self, result) and every name in result { group.has(name) }

  var kept = group.sorted()
  proof more_is_enough(self, group, kept)
  candidates = kept.reversed()
  for at, name in candidates {
    invariant meets(self, kept) and every own in kept { candidates.has(own) }
    invariant is_ascending(kept)
    invariant every i in 0..at {
      if kept.has(candidates[i]) { not meets(self, all_but(kept, [candidates[i]])) }
    }

    fewer = kept.filter(own => own != name)
    proof more_is_enough(self, all_but(kept, [name]), fewer)
    prove every own in kept {
      if meets(self, all_but(fewer, [own])) { meets(self, all_but(kept, [own])) }
    } by {
      more_is_enough(self, all_but(fewer, [own]), all_but(kept, [own]))
    }

    if @accepts(fewer) { kept = fewer }
  }

  kept
}

pub spec fn must_overlap(rule: Rule, other: Rule) -> Bool {
  every first: List<Text> {
    every second: List<Text> {
      if meets(rule, first) and meets(other, second) { share_a_member(first, second) }
    }
  }
}

pub spec fn share_a_member(first: [Text], second: [Text]) -> Bool {
  any name in first { second.has(name) }
}

// Whether a group is enough, and wouldn't be without any one of its members.
pub spec fn is_minimal(rule: Rule, group: [Text]) -> Bool {
  meets(rule, group) and every name in group { not meets(rule, all_but(group, [name])) }
}

// A majority can't split in two, whatever its weights, unless one of its seats can. A member can't,
// so this covers majorities of majorities to any depth.
pub proof fn a_majority_never_splits(seats: List<Seat>) {
  require every seat in seats { must_overlap(seat.rule, seat.rule) }
  claim if weighted_majority(seats) returns rule { must_overlap(rule, rule) }

  // No seat is met by both of two separate groups, so they can't each have more than half.
  prove every first: List<Text> {
    every second: List<Text> {
      if not share_a_member(first, second) {
        support(seats, first) + support(seats, second) <= seats.sum(seat => seat.weight)
      }
    }
  }
}

// The same holds where each rule has one vote.
pub proof fn an_equal_majority_never_splits(rules: List<Rule>) {
  require every rule in rules { must_overlap(rule, rule) }
  claim if majority(rules) returns rule { must_overlap(rule, rule) }
}

// A rule survives any loss that leaves a sufficient group untouched.
proof fn outsiders_carry_on(rule: Rule, lost: [Text], group: [Text]) {
  claim if meets(rule, group) and not share_a_member(lost, group) { survives(rule, lost) }

  if rule is :vote(vote) and not share_a_member(lost, group) {
    prove every seat in vote.seats {
      if meets(seat.rule, group) { survives(seat.rule, lost) }
    } by {
      outsiders_carry_on(seat.rule, lost, group)
    }
  }
}
