// The search for an outage that stops a rule.
part of quorum

// Returns an outage within the budget that stops the rule, if there is one. A sharded rule is asked
// about one seat at a time, since a search of the whole would try the outages of unrelated shards
// in every combination. Any other rule is searched whole.
// allow(deep-input): Each call enters a seat, so it goes no deeper than the rule is nested.
fn Rule.find_stoppage(self, layout: Layout, budget: Budget) -> Outage? {
  claim is_stoppage(self, layout.domains, budget, result)
  claim terminates

  vote = match self {
    :vote(own) if is_sharded(own) => own
    else => return @search_for_stoppage(layout, budget)
  }

  // An outage stops the rule just when it stops a seat. Each seat only has to look through the
  // domains that matter to the rule, which may be few of the layout's.
  names = @member_set()
  near = Layout {
    domains: layout.domains.filter(domain => domain.members.any(name => names.has(name))),
  }

  for at, seat in vote.seats {
    invariant every i in 0..at { is_stoppage(vote.seats[i].rule, near.domains, budget, none) }

    found = seat.rule.find_stoppage(near, budget)
    if found is not none {
      proof far_domains_are_ignored(self, layout.domains, near.domains, names, budget, found)
      return found
    }
  }

  proof no_seat_is_stopped(vote, near.domains, budget)
  proof far_domains_are_ignored(self, layout.domains, near.domains, names, budget, none)
  none
}

// Whether a vote needs all of several votes, each of which is soon answered for by itself. If it
// has only members' seats, its weights answer for them all at once.
fn is_sharded(vote: Vote) -> Bool {
  claim if result { vote.is_all() }

  vote.is_all() and not vote.is_flat() and vote.seats.all(seat => is_easy_for_outages(seat.rule))
}

// Whether the search for an outage that stops a rule is likely to end soon.
// `is_easy_for_shortest` also counts pools, and seats that share few members or none. Those only
// help if members are lost one by one, as a domain can hit several seats, or just some of a pool.
fn is_easy_for_outages(rule: Rule) -> Bool {
  :vote(vote) = rule else return true
  vote.is_flat() or is_sharded(vote) or is_small(rule)
}

// Tries the outages against the whole rule at once.
fn Rule.search_for_stoppage(self, layout: Layout, budget: Budget) -> Outage? {
  claim is_stoppage(self, layout.domains, budget, result)

  spec domains = layout.domains
  names = @members()
  everyone = all_of(members(names))
  prove every group: List<Text> { meets(everyone, group) == is_within(names, group) }
  prove every outage: Outage {
    every group: List<Text> {
      if meets(everyone, group) {
        stops(outage, self, domains) != meets(self, unhit(group, domains, outage))
      }
    }
  } by {
    the_rest_decide(self, members_hit(domains, outage), unhit(group, domains, outage))
  }

  breach = find_breach(everyone, self, layout, budget) else {
    prove every outage: Outage {
      if is_within_budget(domains, budget, outage) { not stops(outage, self, domains) }
    } by {
      counting_less_keeps_the_budget(domains, budget, outage)
    }

    return none
  }

  breach.outage
}

// Whether `found` is an outage within the budget that stops the rule, or else there is none.
spec fn is_stoppage(rule: Rule, domains: [Domain], budget: Budget, found: Outage?) -> Bool {
  if found is some(outage) {
    is_within_budget(domains, budget, outage)
      and is_listed(domains, outage)
      and stops(outage, rule, domains)
  } else {
    every outage: Outage {
      if is_within_budget(domains, budget, outage) { not stops(outage, rule, domains) }
    }
  }
}
