// Whether every group that meets one rule meets another.
part of quorum

// Returns true if every group that's enough for this rule is enough for the other.
pub fn Rule.implies(self, other: Rule) -> Bool {
  claim result == entails(self, other)
  claim terminates
  claim never panics except ["deep recursion", "deep values"]

  counterexample(self, other) is none
}

// Returns true if the two rules accept the same groups, however they're written.
pub fn Rule.is_equivalent(self, other: Rule) -> Bool {
  claim result == every group: List<Text> { meets(self, group) == meets(other, group) }
  claim terminates
  claim never panics except ["deep recursion", "deep values"]

  @implies(other) and other.implies(self)
}

pub spec fn entails(premise: Rule, goal: Rule) -> Bool {
  every group: List<Text> {
    if meets(premise, group) { meets(goal, group) }
  }
}
