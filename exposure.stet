// A quick test that no outage does harm, which compares weights and tries no outages.
//
// An outage can only take so much weight from a vote. A group that has that much to spare still
// meets the vote, whoever is hit.
part of quorum

// A domain or a single member, and the weight of the seats that it can affect.
type Exposure { counted: Counted, name: Text, weight: Needed }

// Returns a stricter rule. A group that meets it still meets this one after any outage of these
// domains that's within the budget.
fn Rule.fortified(self, domains: [Domain], budget: Budget) -> Rule {
  vote = match self {
    :always_met | :never_met => return self
    :member(name) => {
      can_be_hit = budget.affords(:members) or is_exposed([name], domains, budget)
      return if can_be_hit { :never_met } else { self }
    }
    :vote(own) => own
  }

  at_risk = most_weight(exposures(vote, domains), budget) else return :never_met
  if at_risk == 0 { return self }

  // A group can have weight to spare, or meet enough seats that are fortified themselves.
  raised = weighted_at_least(vote.needed.checked_add(at_risk) else return :never_met, vote.seats)
  seats = vote.seats.map(seat => Seat { ..seat, rule: seat.rule.fortified(domains, budget) })
  any_of([raised, weighted_at_least(vote.needed, seats)])
}

fn exposures(vote: Vote, domains: [Domain]) -> List<Exposure> {
  by_domain = domains.map(domain => Exposure {
    counted: :domains(domain.kind),
    name: domain.name,
    weight: weight_affected(vote.seats, domain.members),
  })

  by_member = Rule.vote(vote)
    .members()
    .map(name => Exposure { counted: :members, name, weight: weight_affected(vote.seats, [name]) })

  by_domain + by_member
}

fn weight_affected(seats: [Seat], names: [Text]) -> Needed {
  seats.sum(seat => i128(if mentions_any(seat.rule, names) { seat.weight } else { 0 }))
}

fn mentions_any(rule: Rule, names: [Text]) -> Bool {
  match rule {
    :always_met | :never_met => false
    :member(name) => names.has(name)
    :vote(vote) => vote.seats.any(seat => mentions_any(seat.rule, names))
  }
}

// Returns the most that the exposures within a budget can weigh, or none if that's too large to
// hold.
//
// Each place in the budget is given a price. Whatever the prices, no outage weighs more than all of
// the places, plus what each exposure weighs above its price. The prices here make that exact.
fn most_weight(exposures: [Exposure], budget: Budget) -> Needed? {
  counts = Set.of(exposures.map(exposure => exposure.counted)).into_list()
  ranked = counts.map(
    counted => heaviest_first(
      exposures.filter(own => own.counted == counted).map(own => own.weight)
    )
  )
  var allowed = List<Needed>()
  for at, counted in counts {
    allowed.extend(ranked[at].first_items(budget.allowance.count(counted)))
  }

  base_price = heaviest_first(allowed).get(budget.total) else 0
  var most = try base_price.checked_mul(budget.total)
  for at, counted in counts {
    count = budget.allowance.count(counted)
    price = max(ranked[at].get(count) else 0, base_price)
    most = try most.checked_add(try (price - base_price).checked_mul(count))
    for weight in ranked[at] { most = try most.checked_add(max(weight - price, 0)) }
  }

  most
}

fn heaviest_first(weights: [Needed]) -> List<Needed> { weights.sorted().reversed() }
