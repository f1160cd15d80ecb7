// Whether two rules still overlap, if those who were hit come back with their data wiped, or lie.
part of quorum

// `separate` holds an allowed outage, and then a group for each rule, in the rules' order. The
// outage hits all whom the groups share, and needs each of its domains and members to do so.
// Neither group has a member to spare. Each is sorted, with no name twice.
pub type OutageOverlap = always | separate(Outage, List<Text>, List<Text>)

// Says that, after any allowed outage, every group that meets this rule and every group that meets
// the other share a member who wasn't hit, or shows two that don't. That is `always` if either rule
// is never met. Panics if the allowance has a kind that no domain has.
pub fn Rule.overlap_despite(
  self,
  other: Rule,
  layout: Layout,
  allowance: Allowance,
) -> OutageOverlap {
  layout.check_kinds(allowance)

  // The rules still overlap if whoever meets this one blocks the other without those who were hit.
  breach = find_breach(self, other.dual(), layout, Budget { allowance }) else return :always
  honest = breach.group.filter(name => not layout.hits(breach.outage, name))
  rest = other.members().filter(name => not honest.has(name))
  proof the_rest_decide(other, unhit(breach.group, layout.domains, breach.outage), rest)
  first = @trim(breach.group)
  second = other.trim(rest)
  :separate(layout.trim(breach.outage, first.filter(name => second.has(name))), first, second)
}

// Drops the domains and single members that an outage can spare, and still hit all of `names`.
fn Layout.trim(self, outage: Outage, names: [Text]) -> Outage {
  by_domain = Outage { domains: outage.domains }
  members = outage.members.filter(name => names.has(name) and not @hits(by_domain, name))
  var kept = Outage { domains: outage.domains, members }
  for domain in outage.domains {
    fewer = Outage { domains: kept.domains.filter(own => own != domain), members }
    if names.all(name => @hits(fewer, name)) { kept = fewer }
  }

  kept
}
