// Why the smallest groups of a rule with a limit are those that have its count and keep its limit.
part of quorum

proof fn minimal_means_spread(
  rule: Rule,
  group: [Text],
  count: Int,
  names: [Text],
  domains: [Domain],
  kind: Text,
  limit: Int,
) {
  require count >= 0, limit >= 0, has_no_repeats(group), has_no_repeats(names)
  require are_in_one_at_most(names, domains, kind)
  require every other: List<Text> {
    meets(rule, other) == (limited_count(other, names, domains, kind, limit) >= count)
  }

  claim is_minimal(rule, group)
    == (group.size == count
      and is_within(group, names)
      and keeps_limit(group, domains, kind, limit))

  // A member can leave at no cost if they aren't listed, or if their domain is over the limit.
  prove every name in group {
    limited_count(all_but(group, [name]), names, domains, kind, limit)
      == limited_count(group, names, domains, kind, limit)
        - Int(adds_to_count(name, group, names, domains, kind, limit))
  } by {
    one_member_leaves(name, group, names, domains, kind, limit)
  }

  if not is_within(group, names) { return }
  prove every domain in domains {
    count_from(domain, group, names) == group.count(name => domain.members.has(name))
  } by {
    count_either_way(group, names, name => domain.members.has(name))
  }

  // So a minimal group keeps the limit. Then all its members count, and it has just enough of them.
  if keeps_limit(group, domains, kind, limit) {
    count_either_way(group, names, _ => true)
    prove limited_count(group, names, domains, kind, limit) == group.size
  }
}

// Whether a member is listed, and in no domain of the kind from which the group has too many.
spec fn adds_to_count(
  name: Text,
  group: [Text],
  names: [Text],
  domains: [Domain],
  kind: Text,
  limit: Int,
) -> Bool {
  names.has(name) and every domain in domains {
    if domain.kind == kind and domain.members.has(name) {
      count_from(domain, group, names) <= limit
    }
  }
}

proof fn one_member_leaves(
  name: Text,
  group: [Text],
  names: [Text],
  domains: [Domain],
  kind: Text,
  limit: Int,
) {
  require group.has(name), has_no_repeats(names), are_in_one_at_most(names, domains, kind)
  claim limited_count(all_but(group, [name]), names, domains, kind, limit)
    == limited_count(group, names, domains, kind, limit)
      - Int(adds_to_count(name, group, names, domains, kind, limit))

  rest = all_but(group, [name])
  prove names.count(own => rest.has(own))
    == names.count(own => group.has(own)) - Int(names.has(name))
  prove every domain in domains {
    count_from(domain, rest, names)
      == count_from(domain, group, names) - Int(names.has(name) and domain.members.has(name))
  }

  // The member is in one of these at most, and leaving takes one from its excess.
  over = domains.count(
    domain => names.has(name)
      and domain.kind == kind
      and domain.members.has(name)
      and count_from(domain, group, names) > limit
  )

  prove excess(rest, names, domains, kind, limit)
    == excess(group, names, domains, kind, limit) - over
}

// A group of listed members can be counted along either list.
proof fn count_either_way(group: [Text], names: [Text], is_wanted: fn(Text) -> Bool) {
  require has_no_repeats(group), has_no_repeats(names), is_within(group, names)
  claim names.count(name => is_wanted(name) and group.has(name)) == group.count(is_wanted)

  by_names = names.filter(name => is_wanted(name) and group.has(name))
  by_group = group.filter(is_wanted)
  pigeonhole(by_names, name => name, by_group)
  pigeonhole(by_group, name => name, by_names)
}

proof fn each_minimal_group_is_listed(rule: Rule, groups: [List<Text>]) {
  require are_minimal_groups(rule, groups), every group in groups { is_ascending(group) }
  claim every group: List<Text> {
    groups.has(group) == (is_ascending(group) and is_minimal(rule, group))
  }

  prove every group: List<Text> {
    every inner in groups {
      if is_ascending(group) and is_minimal(rule, group) and is_within(inner, group) {
        inner == group
      }
    }
  } by {
    nothing_smaller_is_enough(rule, group, inner)
    same_members_sorted(inner, group, (a, b) => a < b)
  }
}

proof fn counts_add_up(
  names: [Text],
  either: fn(Text) -> Bool,
  first: fn(Text) -> Bool,
  second: fn(Text) -> Bool,
) {
  require every name in names { Int(either(name)) == Int(first(name)) + Int(second(name)) }
  claim names.count(either) == names.count(first) + names.count(second)
}
