// Reducing a rule to its smallest sufficient groups.
part of quorum

// Returns each sufficient group that has no member to spare. The names in a group are sorted, and
// so are the groups, shortest first, so equivalent rules give equal lists.
//
// Careful: there can be very many. A majority of 15 has 6,435, and one of 25 has over five million.
pub fn Rule.minimal_groups(self) -> List<List<Text>> {
  claim are_minimal_groups(self, result)
  claim every group in result { is_ascending(group) }
  claim are_shortest_first(result)
  claim terminates
  claim never panics except ["deep recursion", "deep values"]

  // Multiplying the seats out is quicker, and gives up if that would make too many groups.
  var search = GroupSearch { order: search_order(self) }
  found = @expanded_groups() else search.find(self)
  var groups = found.map(group => group.sorted())
  prove every at, group in groups { is_minimal(self, group) } by {
    order_is_ignored(self, found[at], group)
  }

  prove every at, group in groups { is_within(group, found[at]) }
  prove are_minimal_groups(self, groups)
  prove every at, group in groups { is_ascending(group) and is_within(found[at], group) }
  prove groups.all_distinct(group => group)
  sort_shortest_first(edit groups)
  groups
}

fn sort_shortest_first(edit groups: List<List<Text>>) {
  claim is_permutation(groups, old groups)
  claim if (old groups).all_distinct(group => group) { are_shortest_first(groups) }

  groups.sort_by(group => (group.size, group[..]))
}

// Drops the members that a sufficient group can spare, and sorts the rest.
fn Rule.trim(self, group: [Text]) -> List<Text> {
  proved require meets(self, group) and has_no_repeats(group)
  claim is_ascending(result)
  claim is_minimal(self, result) and every name in result { group.has(name) }

  var kept = group.sorted()
  proof more_is_enough(self, group, kept)
  candidates = kept.reversed()
  for at, name in candidates {
    invariant meets(self, kept) and every own in kept { candidates.has(own) }
    invariant is_ascending(kept)
    invariant every i in 0..at {
      if kept.has(candidates[i]) { not meets(self, all_but(kept, [candidates[i]])) }
    }

    fewer = kept.filter(own => own != name)
    proof more_is_enough(self, all_but(kept, [name]), fewer)
    prove every own in kept {
      if meets(self, all_but(fewer, [own])) { meets(self, all_but(kept, [own])) }
    } by {
      more_is_enough(self, all_but(fewer, [own]), all_but(kept, [own]))
    }

    if @accepts(fewer) { kept = fewer }
  }

  kept
}

// Whether a group is enough, and wouldn't be without any one of its members.
pub spec fn is_minimal(rule: Rule, group: [Text]) -> Bool {
  meets(rule, group) and every name in group { not meets(rule, all_but(group, [name])) }
}

// Whether these groups are each minimal, and every sufficient group contains one of them.
pub spec fn are_minimal_groups(rule: Rule, groups: [List<Text>]) -> Bool {
  (every group in groups { is_minimal(rule, group) }) and every enough: List<Text> {
    if meets(rule, enough) {
      any group in groups { is_within(group, enough) }
    }
  }
}

// Whether shorter groups come first, and those of one size are sorted, with none twice.
pub spec fn are_shortest_first(groups: [List<Text>]) -> Bool {
  every j in 0..groups.size {
    every i in 0..j { comes_before(groups[i], groups[j]) }
  }
}

pub spec fn comes_before(group: [Text], other: [Text]) -> Bool {
  group.size < other.size or (group.size == other.size and group < other)
}

// Whether no group has a name twice, or is an earlier group again in any order.
spec fn are_all_different(groups: [List<Text>]) -> Bool {
  every j, group in groups {
    has_no_repeats(group) and every i in 0..j { not is_within(group, groups[i]) }
  }
}

// Two rules have `==` lists of smallest groups exactly when they accept the same groups.
pub proof fn equal_groups_mean_equivalent(rule: Rule, other: Rule) {
  claim if rule.minimal_groups() returns groups and other.minimal_groups() returns others {
    (groups == others) == (entails(rule, other) and entails(other, rule))
  }

  if rule.minimal_groups() returns groups and other.minimal_groups() returns others {
    only_one_listing(rule, groups, other, others)
  }
}

proof fn only_one_listing(rule: Rule, groups: [List<Text>], other: Rule, others: [List<Text>]) {
  require are_minimal_groups(rule, groups), are_minimal_groups(other, others)
  require every group in groups { is_ascending(group) }, are_shortest_first(groups)
  require every group in others { is_ascending(group) }, are_shortest_first(others)
  claim (groups == others) == (entails(rule, other) and entails(other, rule))

  if entails(rule, other) and entails(other, rule) {
    groups_are_shared(rule, groups, other, others)
    groups_are_shared(other, others, rule, groups)
    same_members_sorted(groups, others, (a, b) => comes_before(a, b))
  }
}

proof fn groups_are_shared(rule: Rule, groups: [List<Text>], other: Rule, others: [List<Text>]) {
  require entails(rule, other), entails(other, rule)
  require are_minimal_groups(rule, groups), every group in groups { is_ascending(group) }
  require are_minimal_groups(other, others), every group in others { is_ascending(group) }
  claim every group in groups { others.has(group) }

  prove every group in groups {
    every inner in others {
      if is_within(inner, group) { inner == group }
    }
  } by {
    nothing_smaller_is_enough(rule, group, inner)
    same_members_sorted(inner, group, (a, b) => a < b)
  }
}

proof fn nothing_smaller_is_enough(rule: Rule, group: [Text], inner: [Text]) {
  require is_minimal(rule, group), meets(rule, inner), is_within(inner, group)
  claim is_within(group, inner)

  prove every name in group { inner.has(name) } by {
    if not inner.has(name) { more_is_enough(rule, inner, all_but(group, [name])) }
  }
}

proof fn order_is_ignored(rule: Rule, group: [Text], reordered: [Text]) {
  require is_minimal(rule, group), is_within(group, reordered), is_within(reordered, group)
  claim is_minimal(rule, reordered)

  prove every name in reordered { not meets(rule, all_but(reordered, [name])) } by {
    more_is_enough(rule, all_but(reordered, [name]), all_but(group, [name]))
  }
}
