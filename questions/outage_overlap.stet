// Whether two rules still overlap, if those who were hit come back with their data wiped, or lie.
part of quorum

// `separate` holds an allowed outage, and then a group for each rule, in the rules' order. The
// outage hits all whom the groups share, and needs each of its domains and members to do so.
// Neither group has a member to spare. Each is sorted, with no name twice.
pub type OutageOverlap = always | separate(Outage, List<Text>, List<Text>)

// Says that, after any allowed outage, every group that meets this rule and every group that meets
// the other share a member who wasn't hit, or shows two that don't. That is `always` if either rule
// is never met. Panics if the allowance has a kind that no domain has.
pub fn Rule.overlap_despite(
  self,
  other: Rule,
  layout: Layout,
  allowance: Allowance,
) -> OutageOverlap {
  claim (result is :always) == must_overlap_despite(self, other, layout.domains, allowance)
  claim if result is :separate(outage, first, second) {
    is_allowed(layout.domains, allowance, outage)
      and is_minimal(self, first)
      and is_minimal(other, second)
      and is_just_enough(layout.domains, outage, in_both(first, second))
  }

  claim if result is :separate(outage, first, second) {
    is_listed(layout.domains, outage) and is_ascending(first) and is_ascending(second)
  }

  claim has_kinds(layout.domains, allowance)
  claim terminates
  claim never panics except [Layout.check_kind, "deep recursion", "deep values"]

  layout.check_kinds(allowance)

  // The rules still overlap if whoever meets this one blocks the other without those who were hit.
  spec domains = layout.domains
  blockers = other.dual()
  budget = Budget { allowance }
  breach = find_breach(self, blockers, layout, budget) else {
    prove every outage: Outage {
      every first: List<Text> {
        every second: List<Text> {
          if is_allowed(domains, allowance, outage)
              and meets(self, first)
              and meets(other, second) {
            share_a_member(unhit(first, domains, outage), second)
          }
        }
      }
    } by {
      outsiders_carry_on(other, unhit(first, domains, outage), second)
    }

    return :always
  }

  honest = breach.group.filter(name => not layout.hits(breach.outage, name))
  rest = other.members().filter(name => not honest.has(name))
  proof the_rest_decide(other, unhit(breach.group, domains, breach.outage), rest)
  first = @trim(breach.group)
  second = other.trim(rest)
  shared = first.filter(name => second.has(name))
  prove not share_a_member(unhit(first, domains, breach.outage), second)
  outage = layout.trim(breach.outage, shared)
  :separate(outage, first, second)
}

// Drops the domains and single members that an outage can spare, and still hit all of `names`.
fn Layout.trim(self, outage: Outage, names: [Text]) -> Outage {
  proved require hits_all(@domains, outage, names) and is_listed(@domains, outage)
  claim is_just_enough(@domains, result, names) and is_listed(@domains, result)
  claim is_within(result.domains, outage.domains) and result.members.size <= outage.members.size

  by_domain = Outage { domains: outage.domains }
  members = outage.members.filter(name => names.has(name) and not @hits(by_domain, name))
  var kept = Outage { domains: outage.domains, members }
  for at, domain in outage.domains {
    invariant kept.members == members and is_within(kept.domains, outage.domains)
    invariant hits_all(@domains, kept, names) and is_ascending(kept.domains)
    invariant every i in 0..at {
      if kept.domains.has(outage.domains[i]) {
        not hits_all(@domains, without_domain(kept, outage.domains[i]), names)
      }
    }

    fewer = Outage { domains: kept.domains.filter(own => own != domain), members }
    prove every own in kept.domains {
      if hits_all(@domains, without_domain(fewer, own), names) {
        hits_all(@domains, without_domain(kept, own), names)
      }
    } by {
      more_domains_hit_more(@domains, without_domain(fewer, own), without_domain(kept, own))
    }

    if names.all(name => @hits(fewer, name)) { kept = fewer }
  }

  kept
}

pub spec fn must_overlap_despite(
  rule: Rule,
  other: Rule,
  domains: [Domain],
  allowance: Allowance,
) -> Bool {
  every outage: Outage {
    every first: List<Text> {
      every second: List<Text> {
        if is_allowed(domains, allowance, outage) and meets(rule, first) and meets(other, second) {
          share_a_member(unhit(first, domains, outage), second)
        }
      }
    }
  }
}

pub spec fn hits_all(domains: [Domain], outage: Outage, names: [Text]) -> Bool {
  every name in names { is_hit(domains, outage, name) }
}

// Whether an outage hits all of `names`, and wouldn't without any one of its domains or members.
pub spec fn is_just_enough(domains: [Domain], outage: Outage, names: [Text]) -> Bool {
  hits_all(domains, outage, names)
    and (every own in outage.domains { not hits_all(domains, without_domain(outage, own), names) })
    and every own in outage.members { not hits_all(domains, without_member(outage, own), names) }
}

pub spec fn without_domain(outage: Outage, name: Text) -> Outage {
  Outage { ..outage, domains: outage.domains.filter(own => own != name) }
}

pub spec fn without_member(outage: Outage, name: Text) -> Outage {
  Outage { ..outage, members: outage.members.filter(own => own != name) }
}

proof fn more_domains_hit_more(domains: [Domain], outage: Outage, larger: Outage) {
  require is_within(outage.domains, larger.domains), outage.members == larger.members
  claim every name: Text {
    if is_hit(domains, outage, name) { is_hit(domains, larger, name) }
  }
}

// With nothing allowed, the verdict is that of `overlap`.
pub proof fn overlap_agrees_if_nothing_is_allowed(
  rule: Rule,
  other: Rule,
  layout: Layout,
  allowance: Allowance,
) {
  require allows_nothing(allowance)
  claim if rule.overlap_despite(other, layout, allowance) returns answer
      and rule.overlap(other) returns plain {
    (answer is :always) == (plain is :always)
  }

  prove every outage: Outage {
    every group: List<Text> {
      if is_allowed(layout.domains, allowance, outage) {
        is_within(group, unhit(group, layout.domains, outage))
      }
    }
  } by {
    only_members_are_hit(layout.domains, outage)
  }

  prove must_overlap_despite(rule, other, layout.domains, allowance) == must_overlap(rule, other)
}
