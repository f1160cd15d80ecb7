// Rules that count only so many members from any one domain.
part of quorum

// Is met by a group that has `count` of these members, with no more than `limit` of them from any
// one domain of this kind. The group may have more from a domain, but they don't count. A member
// who is in no such domain isn't limited.
//
// Panics if a name is listed twice, no domain is of the kind, or a listed member is in two that
// are.
pub fn spread_at_least(
  count: Needed,
  names: [Text],
  layout: Layout,
  kind: Text,
  limit: Count,
) -> Rule {
  claim every group: List<Text> {
    meets(result, group) == (limited_count(group, names, layout.domains, kind, limit) >= count)
  }

  // It never returns after one of the caller's mistakes.
  claim has_no_repeats(names) and has_kind(layout.domains, kind)
  claim are_in_one_at_most(names, layout.domains, kind)

  if first_repeat(names) is some(name) { panic("{name} is listed twice") }
  layout.check_kind(kind)

  var places = List<Rule>(), placed = Set<Text>()
  for at, domain in layout.domains {
    invariant every name in names {
      homes(name, layout.domains[..at], kind) == Int(placed.has(name))
    }

    invariant every group: List<Text> {
      places.count(place => meets(place, group))
        == names.count(name => placed.has(name) and group.has(name))
          - excess(group, names, layout.domains[..at], kind, limit)
    }

    if domain.kind != kind { continue }
    inside = names.filter(name => domain.members.has(name))
    if inside.first_where(name => placed.has(name)) is some(name) {
      panic("{name} is in two domains of the kind {kind}")
    }

    spec before = placed
    placed.extend(inside)
    prove every group: List<Text> {
      inside.count(name => group.has(name)) == count_from(domain, group, names)
    }

    prove every group: List<Text> {
      names.count(name => placed.has(name) and group.has(name))
        == names.count(name => before.has(name) and group.has(name))
          + count_from(domain, group, names)
    } by {
      counts_add_up(
        names,
        name => placed.has(name) and group.has(name),
        name => before.has(name) and group.has(name),
        name => domain.members.has(name) and group.has(name),
      )
    }

    places.append(limited_places(inside, limit))
  }

  unlimited = names.filter(name => not placed.has(name))
  prove every group: List<Text> {
    names.count(name => placed.has(name) and group.has(name))
        + unlimited.count(name => group.has(name))
      == names.count(name => group.has(name))
  }

  at_least(count, places + members(unlimited))
}

// Returns rules of which a group meets one for each of these members that it has, up to the limit.
// The first is met by any one of them, the second by any two, and so on.
fn limited_places(names: [Text], limit: Count) -> List<Rule> {
  claim every group: List<Text> {
    result.count(place => meets(place, group)) == min(names.count(name => group.has(name)), limit)
  }

  rules = members(names)
  if names.size <= limit { return rules }
  List.filled_by(limit, at => at_least(at + 1, rules))
}

// The smallest groups are exactly the groups of `count` listed members that keep within the limit.
pub proof fn smallest_groups_are_spread(
  count: Needed,
  names: List<Text>,
  layout: Layout,
  kind: Text,
  limit: Count,
) {
  claim if spread_at_least(count, names, layout, kind, limit) returns rule
      and rule.minimal_groups() returns groups {
    every group: List<Text> {
      groups.has(group)
        == (is_ascending(group)
          and group.size == count
          and is_within(group, names)
          and keeps_limit(group, layout.domains, kind, limit))
    }
  }

  if spread_at_least(count, names, layout, kind, limit) returns rule
      and rule.minimal_groups() returns groups {
    prove every group: List<Text> {
      if is_ascending(group) {
        is_minimal(rule, group)
          == (group.size == count
            and is_within(group, names)
            and keeps_limit(group, layout.domains, kind, limit))
      }
    } by {
      minimal_means_spread(rule, group, count, names, layout.domains, kind, limit)
    }

    each_minimal_group_is_listed(rule, groups)
  }
}

// A group that meets the rule has all but `limit` of the count outside any one domain of the kind,
// so a write that it confirmed outlives that domain if the count is over the limit.
pub proof fn the_rest_are_elsewhere(
  count: Needed,
  names: List<Text>,
  layout: Layout,
  kind: Text,
  limit: Count,
  group: List<Text>,
  domain: Domain,
) {
  require layout.domains.has(domain), domain.kind == kind
  claim if spread_at_least(count, names, layout, kind, limit) returns rule and meets(rule, group) {
    names.count(name => group.has(name) and not domain.members.has(name)) >= count - limit
  }

  counts_add_up(
    names,
    name => group.has(name),
    name => group.has(name) and not domain.members.has(name),
    name => domain.members.has(name) and group.has(name),
  )
}

// Whether a group has no more than `limit` from any one domain of this kind.
pub spec fn keeps_limit(group: [Text], domains: [Domain], kind: Text, limit: Int) -> Bool {
  every domain in domains {
    if domain.kind == kind { group.count(name => domain.members.has(name)) <= limit }
  }
}

// How many of a group count: its listed members, less those who are over a domain's limit.
pub spec fn limited_count(
  group: [Text],
  names: [Text],
  domains: [Domain],
  kind: Text,
  limit: Int,
) -> Int {
  names.count(name => group.has(name)) - excess(group, names, domains, kind, limit)
}

pub spec fn excess(group: [Text], names: [Text], domains: [Domain], kind: Text, limit: Int) -> Int {
  domains.sum(domain => if domain.kind == kind {
    max(count_from(domain, group, names) - limit, 0)
  } else {
    0
  })
}

// How many listed members a group has from this domain.
pub spec fn count_from(domain: Domain, group: [Text], names: [Text]) -> Int {
  names.count(name => domain.members.has(name) and group.has(name))
}

// How many domains of this kind a member is in.
pub spec fn homes(name: Text, domains: [Domain], kind: Text) -> Int {
  domains.count(domain => domain.kind == kind and domain.members.has(name))
}

pub spec fn are_in_one_at_most(names: [Text], domains: [Domain], kind: Text) -> Bool {
  every name in names { homes(name, domains, kind) <= 1 }
}
