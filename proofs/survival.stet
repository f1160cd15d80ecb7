// Why a rule that needs all of its seats can be asked about outages one seat at a time.
part of quorum

proof fn every_seat_must_survive(vote: Vote, lost: [Text]) {
  require vote.is_all()
  claim survives(:vote(vote), lost) == every seat in vote.seats { survives(seat.rule, lost) }
}

proof fn a_seat_stops_them_all(
  vote: Vote,
  at: Int,
  domains: [Domain],
  budget: Budget,
  found: Outage?,
) {
  require vote.is_all(), 0 <= at < vote.seats.size, found is not none
  require is_stoppage(vote.seats[at].rule, domains, budget, found)
  claim is_stoppage(:vote(vote), domains, budget, found)

  if found is some(outage) { every_seat_must_survive(vote, members_hit(domains, outage)) }
}

proof fn no_seat_is_stopped(vote: Vote, domains: [Domain], budget: Budget) {
  require vote.is_all()
  require every seat in vote.seats { is_stoppage(seat.rule, domains, budget, none) }
  claim is_stoppage(:vote(vote), domains, budget, none)

  prove every outage: Outage {
    if is_within_budget(domains, budget, outage) { not stops(outage, :vote(vote), domains) }
  } by {
    every_seat_must_survive(vote, members_hit(domains, outage))
  }
}

// Domains that have none of a rule's members make no difference to it.
proof fn far_domains_are_ignored(
  rule: Rule,
  domains: List<Domain>,
  near: List<Domain>,
  names: Set<Text>,
  budget: Budget,
  found: Outage?,
) {
  require have_own_names(domains)
  require every name: Text { names.has(name) == mentions(rule, name) }
  require near == domains.filter(domain => domain.members.any(name => names.has(name)))
  require is_stoppage(rule, near, budget, found)
  claim is_stoppage(rule, domains, budget, found)

  prove every outage: Outage { stops(outage, rule, domains) == stops(outage, rule, near) } by {
    prove every name: Text {
      if mentions(rule, name) { is_hit(domains, outage, name) == is_hit(near, outage, name) }
    }

    only_members_are_lost(rule, members_hit(domains, outage), members_hit(near, outage))
  }

  if found is some(outage) {
    prove every domain in domains {
      if outage.domains.has(domain.name) { domain.members.any(name => names.has(name)) }
    }

    prove every kind: Text {
      failed_count(domains, outage, kind) == failed_count(near, outage, kind)
    }
  } else {
    prove every outage: Outage {
      every kind: Text {
        failed_count(near, outage, kind) <= failed_count(domains, outage, kind)
      }
    }
  }
}
