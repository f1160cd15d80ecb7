// Why the groups that expansion.stet lists are a rule's smallest.
part of quorum

spec fn has_one_within(groups: [List<Text>], larger: [Text]) -> Bool {
  any group in groups { is_within(group, larger) }
}

spec fn are_enough(rule: Rule, groups: [List<Text>]) -> Bool {
  every group in groups { meets(rule, group) }
}

// Whether every sufficient group contains one of these.
spec fn covers(groups: [List<Text>], rule: Rule) -> Bool {
  every enough: List<Text> {
    if meets(rule, enough) { has_one_within(groups, enough) }
  }
}

spec fn is_expansion(rule: Rule, expansion: Expansion) -> Bool {
  covers(expansion.groups, rule) and if expansion.is_exact { are_enough(rule, expansion.groups) }
}

spec fn are_open(drafts: [Draft]) -> Bool {
  every draft in drafts { draft.missing >= 1 }
}

// Whether each draft gets all the weight that it doesn't lack from the seats before `at`.
spec fn are_earned(drafts: [Draft], vote: Vote, at: Int) -> Bool {
  0 <= at <= vote.seats.size and every draft in drafts {
    support(vote.seats[..at], draft.names) + draft.missing >= vote.needed
  }
}

// Whether a group contains a draft, and gets what that lacks from the seats from `at` on.
spec fn has_a_start(drafts: [Draft], vote: Vote, at: Int, group: [Text]) -> Bool {
  0 <= at <= vote.seats.size and any draft in drafts {
    is_within(draft.names, group) and draft.missing <= support(vote.seats[at..], group)
  }
}

spec fn is_joined(draft: Draft, group: [Text], weight: Int, joined: Draft) -> Bool {
  joined.names == draft.names + group and joined.missing == draft.missing - weight
}

// Whether `grown` has each draft joined to each group, each draft that can wait, and nothing new
// besides.
spec fn are_grown(
  drafts: [Draft],
  weight: Int,
  groups: [List<Text>],
  later: Int,
  grown: [Draft],
) -> Bool {
  (every draft in drafts { draft.missing > later or grown.has(draft) })
    and (every draft in drafts {
      every group in groups {
        any own in grown { is_joined(draft, group, weight, own) }
      }
    })
    and every own in grown {
      drafts.has(own) or any draft in drafts {
        any group in groups { is_joined(draft, group, weight, own) }
      }
    }
}

proof fn a_seat_is_added(
  vote: Vote,
  at: Int,
  own: Expansion,
  later: Int,
  drafts: [Draft],
  grown: [Draft],
) {
  require 0 <= at < vote.seats.size, is_expansion(vote.seats[at].rule, own)
  require later == vote.seats[at + 1..].sum(seat => seat.weight)
  require are_grown(drafts, vote.seats[at].weight, own.groups, later, grown)
  claim if own.is_exact and are_earned(drafts, vote, at) { are_earned(grown, vote, at + 1) }
  claim every enough: List<Text> {
    if has_a_start(drafts, vote, at, enough) { has_a_start(grown, vote, at + 1, enough) }
  }

  seat = vote.seats[at]
  if own.is_exact and are_earned(drafts, vote, at) {
    prove every draft in drafts {
      every group in own.groups {
        support(vote.seats[..at + 1], draft.names + group) + draft.missing - seat.weight
          >= vote.needed
      }
    } by {
      more_gives_support(vote.seats[..at], draft.names, draft.names + group)
      more_is_enough(seat.rule, group, draft.names + group)
    }
  }
}

proof fn finished_drafts_are_enough(vote: Vote, at: Int, drafts: [Draft]) {
  claim if are_earned(drafts, vote, at) {
    every draft in drafts { draft.missing > 0 or meets(:vote(vote), draft.names) }
  }
}

// Whether no group contains another.
spec fn are_apart(groups: [List<Text>]) -> Bool {
  every j, group in groups {
    every i, other in groups { i == j or not is_within(other, group) }
  }
}

spec fn are_reduced(groups: [List<Text>]) -> Bool {
  are_apart(groups) and every group in groups { has_no_repeats(group) }
}

// Whether `inner` has those of the groups that contain no other, once each and with no name twice.
spec fn are_innermost(inner: [List<Text>], groups: [List<Text>]) -> Bool {
  are_reduced(inner)
    and (every own in inner { has_one_within(groups, own) })
    and every group in groups { has_one_within(inner, group) }
}

proof fn a_later_group_is_apart(groups: [List<Text>], group: List<Text>) {
  require are_apart(groups), is_ascending(group)
  require every other in groups { is_ascending(other) and comes_before(other, group) }
  require not any other in groups { other.size < group.size and is_within(other, group) }
  claim are_apart(groups + [group])

  prove every other in groups { not is_within(other, group) and not is_within(group, other) } by {
    only_shorter_fit_within(other, group)
  }
}

proof fn only_shorter_fit_within(group: [Text], larger: [Text]) {
  require is_ascending(group), is_ascending(larger)
  claim if is_within(group, larger) { group.size < larger.size or group == larger }

  if is_within(group, larger) {
    pigeonhole(group, name => name, larger)
    if group.size == larger.size { same_members_sorted(group, larger, (a, b) => a < b) }
  }
}

proof fn the_innermost_will_do(rule: Rule, groups: [List<Text>], inner: [List<Text>]) {
  require covers(groups, rule), are_innermost(inner, groups)
  claim covers(inner, rule)
  claim if are_enough(rule, groups) { are_enough(rule, inner) }

  prove every own in inner {
    every group in groups {
      if meets(rule, group) and is_within(group, own) { meets(rule, own) }
    }
  } by {
    more_is_enough(rule, group, own)
  }
}
