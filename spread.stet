// Rules that count only so many members from any one domain.
part of quorum

// Is met by a group that has `count` of these members, with no more than `limit` of them from any
// one domain of this kind. The group may have more from a domain, but they don't count. A member
// who is in no such domain isn't limited.
//
// Panics if a name is listed twice, no domain is of the kind, or a listed member is in two that
// are.
pub fn spread_at_least(
  count: Needed,
  names: [Text],
  layout: Layout,
  kind: Text,
  limit: Count,
) -> Rule {
  if first_repeat(names) is some(name) { panic("{name} is listed twice") }
  layout.check_kind(kind)

  var places = List<Rule>(), placed = Set<Text>()
  for domain in layout.domains {
    if domain.kind != kind { continue }
    inside = names.filter(name => domain.members.has(name))
    if inside.first_where(name => placed.has(name)) is some(name) {
      panic("{name} is in two domains of the kind {kind}")
    }

    placed.extend(inside)
    places.append(limited_places(inside, limit))
  }

  at_least(count, places + members(names.filter(name => not placed.has(name))))
}

// Returns rules of which a group meets one for each of these members that it has, up to the limit.
fn limited_places(names: [Text], limit: Count) -> List<Rule> {
  rules = members(names)
  if names.size <= limit { return rules }
  List.filled_by(limit, at => at_least(at + 1, rules))
}
