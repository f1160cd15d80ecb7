// The search for all of a rule's smallest groups, which fixes one member at a time.
part of quorum

type GroupSearch { order: List<Text>, known: Map<Rule, List<List<Text>>> = Map() }
  claim every rule, groups in @known {
    are_minimal_groups(rule, groups) and are_all_different(groups)
  }

// allow(deep-input): Each call fixes a member, so it goes no deeper than the rule has members.
fn GroupSearch.find(edit self, rule: Rule) -> List<List<Text>> {
  proved require has_all_members(@order, rule)
  claim are_minimal_groups(rule, result)
  claim are_all_different(result)
  claim terminates
  decreases mention_count(rule)

  if rule is :never_met { return [] }
  if rule is :always_met { return [[]] }
  if @known.get(rule) is some(groups) { return copy groups }

  name = next_member(rule, @order)
  (if_present, if_absent) = rule.split(name)
  without = @find(if_absent)
  if is_plainly_needless(if_present, if_absent) { return without }

  rests = @find(if_present)

  // The groups that do without this member are still minimal for the whole rule.
  prove every group in without { is_minimal(rule, group) and not group.has(name) } by {
    // They can't have the member, whom what's left of the rule no longer mentions.
    only_needed(if_absent, group, name)
  }

  // The member joins only the groups that aren't enough without them.
  var groups = copy without
  for at, rest in rests {
    invariant every group in groups { is_minimal(rule, group) }
    invariant every i in 0..at { meets(if_absent, rests[i]) or groups.has(rests[i] + [name]) }
    invariant every group in groups {
      not group.has(name) or any i in 0..at { group == rests[i] + [name] }
    }

    if if_absent.accepts(rest) { continue }
    proof only_needed(if_present, rest, name)
    prove every own in rest + [name] { not meets(rule, all_but(rest + [name], [own])) } by {
      more_is_enough(
        rule,
        all_but(rest + [name], [own]),
        if own == name { rest } else { all_but(rest, [own]) + [name] },
      )
    }

    // Each earlier group either lacks the member, or has a different rest.
    prove every i in 0..at { not is_within(rest, rests[i]) }
    prove every i in 0..at { not is_within(rest + [name], rests[i] + [name]) }

    // So the new group differs from them all.
    prove every group in groups { not is_within(rest + [name], group) }
    groups.push(rest + [name])
  }

  @known[rule] = groups
  groups
}

// Comparing longer lists of seats, to see if a member is needless, takes longer than the search.
const most_seats_compared = 16

// If this returns true, the member that a rule was split on makes no difference to it. Searching
// both halves would then find the same groups twice, and a vote of such members doubles that each
// time.
fn is_plainly_needless(if_present: Rule, if_absent: Rule) -> Bool {
  claim if result { entails(if_present, if_absent) }

  if if_absent is :vote(vote) and vote.seats.size > most_seats_compared { return false }
  plainly_implies(if_present, if_absent)
}

// A minimal group has nobody whom the rule doesn't mention.
proof fn only_needed(rule: Rule, group: [Text], name: Text) {
  require is_minimal(rule, group), not mentions(rule, name)
  claim not group.has(name)

  only_members_count(rule, group, all_but(group, [name]))
}
