// Why a rule that needs all of its seats can be asked about outages one seat at a time.
part of quorum

proof fn no_seat_is_stopped(vote: Vote, domains: [Domain], budget: Budget) {
  require vote.is_all()
  require every seat in vote.seats { is_stoppage(seat.rule, domains, budget, none) }
  claim is_stoppage(:vote(vote), domains, budget, none)

  prove every outage: Outage {
    if is_within_budget(domains, budget, outage) { not stops(outage, :vote(vote), domains) }
  }
}

// Domains that have none of a rule's members make no difference to it.
proof fn far_domains_are_ignored(
  rule: Rule,
  domains: List<Domain>,
  near: List<Domain>,
  names: Set<Text>,
  budget: Budget,
  found: Outage?,
) {
  require have_own_names(domains)
  require every name: Text { names.has(name) == mentions(rule, name) }
  require near == domains.filter(domain => domain.members.any(name => names.has(name)))
  require is_stoppage(rule, near, budget, found)
  claim is_stoppage(rule, domains, budget, found)

  prove every outage: Outage { stops(outage, rule, domains) == stops(outage, rule, near) } by {
    only_members_are_lost(rule, members_hit(domains, outage), members_hit(near, outage))
  }

  if found is some(outage) {
    prove every domain in domains {
      if outage.domains.has(domain.name) { domain.members.any(name => names.has(name)) }
    }
  }
}
