// A quick test that no outage does harm, which compares weights and tries no outages.
//
// An outage can only take so much weight from a vote. A group that has that much to spare still
// meets the vote, whoever is hit.
part of quorum

// Who is known to be in the group. If everyone is, it may take several losses to stop a seat.
type Turnout = everyone | unknown

// Shares of a seat are counted in this many parts, which divide evenly by each number up to 12.
const whole = 27_720

// A domain or a single member, and its shares of a vote's seats, each times that seat's weight.
type Exposure { counted: Counted, name: Text, weight: Needed }

// If this returns true, no outage of these domains that's within the budget is a breach.
fn is_plainly_safe(premise: Rule, goal: Rule, domains: [Domain], budget: Budget) -> Bool {
  if needs_everyone(premise) {
    goal.fortified(domains, budget, :everyone) is not :never_met
  } else {
    plainly_implies(premise, goal.fortified(domains, budget, :unknown))
  }
}

// Returns a stricter rule. A group that meets it still meets this one after any outage of these
// domains that's within the budget.
fn Rule.fortified(self, domains: [Domain], budget: Budget, turnout: Turnout) -> Rule {
  vote = match self {
    :always_met | :never_met => return self
    :member(name) => {
      can_be_hit = budget.affords(:members) or is_exposed([name], domains, budget)
      return if can_be_hit { :never_met } else { self }
    }
    :vote(own) => own
  }

  most = most_weight(exposures(vote, domains, turnout), budget) else return :never_met
  at_risk = most / whole
  if at_risk == 0 { return self }

  // A group can have weight to spare, or meet enough seats that are fortified themselves.
  raised = weighted_at_least(vote.needed + at_risk, vote.seats)
  seats =
    vote.seats.map(seat => Seat { ..seat, rule: seat.rule.fortified(domains, budget, turnout) })
  any_of([raised, weighted_at_least(vote.needed, seats)])
}

fn exposures(vote: Vote, domains: [Domain], turnout: Turnout) -> List<Exposure> {
  by_domain = domains.map(domain => Exposure {
    counted: :domains(domain.kind),
    name: domain.name,
    weight: weighted_shares(vote, domain.members, turnout),
  })

  by_member = Rule.vote(vote).members().map(name => Exposure {
    counted: :members,
    name,
    weight: weighted_shares(vote, [name], turnout),
  })

  by_domain + by_member
}

fn weighted_shares(vote: Vote, lost: [Text], turnout: Turnout) -> Needed {
  vote.seats.sum(seat => i128(seat.weight) * share(seat.rule, lost, turnout))
}

// Returns how far these losses go toward stopping a rule. Losses that stop it together have shares
// that add up to the whole, or more.
fn share(rule: Rule, lost: [Text], turnout: Turnout) -> i128 {
  match rule {
    :always_met | :never_met => 0
    :member(name) => if lost.has(name) { whole } else { 0 }
    :vote(vote) => {
      shares = weighted_shares(vote, lost, turnout)
      if shares == 0 { return 0 }
      spare = if turnout is :everyone { total_weight(vote.seats) - vote.needed } else { 0 }
      min((shares + spare) / (spare + 1), whole)
    }
  }
}

// Returns the most that the exposures within a budget can weigh, or none if that's too large to
// hold.
//
// Each place in the budget is given a price. Whatever the prices, no outage weighs more than all of
// the places, plus what each exposure weighs above its price. The prices here make that exact.
fn most_weight(exposures: [Exposure], budget: Budget) -> Needed? {
  counts = Set.of(exposures.map(exposure => exposure.counted)).into_list()
  ranked = counts.map(
    counted => heaviest_first(
      exposures.filter(own => own.counted == counted).map(own => own.weight)
    )
  )
  var allowed = List<Needed>()
  for at, counted in counts {
    allowed.extend(ranked[at].first_items(budget.allowance.count(counted)))
  }

  base_price = heaviest_first(allowed).get(budget.total) else 0
  var most = try base_price.checked_mul(budget.total)
  for at, counted in counts {
    count = budget.allowance.count(counted)
    price = max(ranked[at].get(count) else 0, base_price)
    most = try most.checked_add(try (price - base_price).checked_mul(count))
    for weight in ranked[at] { most = try most.checked_add(max(weight - price, 0)) }
  }

  most
}

fn heaviest_first(weights: [Needed]) -> List<Needed> { weights.sorted().reversed() }
