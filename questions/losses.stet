// How few members can meet a rule, and how few can block it.
part of quorum

// `up_to(0)` means that there's a member whom the rule can't do without. A rule that's `never_met`
// fails with nobody lost, and one that's always met survives `unlimited` losses.
pub type Losses = never_met | up_to(Size) | unlimited

// Returns how many members can be lost, whichever they are, with the rest still enough.
pub fn Rule.losses_survived(self) -> Losses {
  claim match result {
    :never_met => not survives(self, [])
    :up_to(count) => (every lost: List<Text> {
      if lost.size <= count { survives(self, lost) }
    }) and any lost: List<Text> { lost.size == count + 1 and not survives(self, lost) }
    :unlimited => every lost: List<Text> { survives(self, lost) }
  }

  claim terminates
  claim never panics except ["deep recursion", "deep values"]

  blockers = @shortest_blocking_group() else return :unlimited
  if blockers.is_empty() { :never_met } else { :up_to(blockers.size - 1) }
}

// Returns one of the shortest groups whose loss stops the rule, sorted, or none if it's always met.
pub fn Rule.shortest_blocking_group(self) -> List<Text>? {
  claim if result is some(blockers) { not survives(self, blockers) and is_ascending(blockers) }
  claim every lost: List<Text> {
    if not survives(self, lost) { result is some(blockers) and blockers.size <= lost.size }
  }

  claim terminates
  claim never panics except ["deep recursion", "deep values"]

  @dual().shortest_group()
}

// Returns one of the shortest sufficient groups, sorted, or none if the rule is never met.
pub fn Rule.shortest_group(self) -> List<Text>? {
  claim is_shortest(self, result)
  claim if result is some(group) { is_ascending(group) }
  claim terminates
  claim never panics except ["deep recursion", "deep values"]

  var search = ShortestSearch { order: search_order(self) }
  var group = try search.find(self)
  spec found = group
  group.sort()
  proof more_is_enough(self, found, group)
  proof shortest_has_no_repeats(self, group)
  group
}

// Whether `best` is enough and no sufficient group is shorter, or else no group is enough.
pub spec fn is_shortest(rule: Rule, best: List<Text>?) -> Bool {
  (if best is some(found) { meets(rule, found) }) and every group: List<Text> {
    if meets(rule, group) { best is some(found) and found.size <= group.size }
  }
}

// A group with a name twice would be just as sufficient, and shorter, with it once.
proof fn shortest_has_no_repeats(rule: Rule, group: List<Text>) {
  require is_shortest(rule, group)
  claim has_no_repeats(group)

  prove every j in 0..group.size {
    every i in 0..j { group[i] != group[j] }
  } by {
    if group[i] == group[j] { more_is_enough(rule, group, group.without(j)) }
  }
}
