// A quick test that no outage does harm, which compares weights and tries no outages.
//
// An outage can only take so much weight from a vote. A group that has that much to spare still
// meets the vote, whoever is hit.
part of quorum

// Who is known to be in the group. If everyone is, it may take several losses to stop a seat.
type Turnout = everyone | unknown

// Shares of a seat are counted in this many parts, which divide evenly by each number up to 12.
const whole = 27_720

// A domain or a single member, and its shares of a vote's seats, each times that seat's weight.
type Exposure { counted: Counted, name: Text, weight: Needed }

// If this returns true, no outage of these domains that's within the budget is a breach.
fn is_plainly_safe(premise: Rule, goal: Rule, domains: [Domain], budget: Budget) -> Bool {
  proved require every name: Text {
    if mentions(goal, name) { mentions(premise, name) }
  }

  claim if result { is_safe(premise, goal, domains, budget) }

  if not needs_everyone(premise) {
    return plainly_implies(premise, goal.fortified(domains, budget, :unknown))
  }

  stricter = goal.fortified(domains, budget, :everyone)
  if stricter is :never_met { return false }
  prove every group: List<Text> {
    if meets(premise, group) {
      meets(stricter, group) and has_turnout(group, goal, :everyone)
    }
  } by {
    everyone_is_enough(stricter, group)
  }

  true
}

// Returns a stricter rule. A group that meets it still meets this one after any outage of these
// domains that's within the budget.
fn Rule.fortified(self, domains: [Domain], budget: Budget, turnout: Turnout) -> Rule {
  claim withstands(result, self, domains, budget, turnout)
  claim every name: Text {
    if mentions(result, name) { mentions(self, name) }
  }

  vote = match self {
    :always_met | :never_met => return self
    :member(name) => {
      if budget.affords(:members) or is_exposed([name], domains, budget) { return :never_met }
      prove every outage: Outage {
        if is_within_budget_counting_only(domains, budget, outage) {
          not is_hit(domains, outage, name)
        }
      }

      return self
    }
    :vote(own) => own
  }

  at_risk = weight_at_risk(vote, domains, budget, turnout) else return :never_met
  if at_risk == 0 { return self }

  // A group can have weight to spare, or meet enough seats that are fortified themselves.
  raised = weighted_at_least(vote.needed.checked_add(at_risk) else return :never_met, vote.seats)
  prove withstands(raised, self, domains, budget, turnout)
  var seats = List<Seat>()
  for at, seat in vote.seats {
    invariant seats.size == at
    invariant every done in seats {
      every name: Text {
        if mentions(done.rule, name) { mentions(self, name) }
      }
    }

    seats.push(Seat { weight: seat.weight, rule: seat.rule.fortified(domains, budget, turnout) })
  }

  proof seats_withstand(vote, seats, domains, budget, turnout)
  by_seats = weighted_at_least(vote.needed, seats)
  prove withstands(by_seats, self, domains, budget, turnout)
  weighted_at_least(1, [Seat { weight: 1, rule: raised }, Seat { weight: 1, rule: by_seats }])
}

// Returns a limit on the weight that an outage can take from a group, unless it's too large to
// hold.
fn weight_at_risk(vote: Vote, domains: [Domain], budget: Budget, turnout: Turnout) -> Needed? {
  claim if result is some(at_risk) {
    every outage: Outage {
      every group: List<Text> {
        if is_within_budget_counting_only(domains, budget, outage)
            and has_turnout(group, :vote(vote), turnout) {
          support(vote.seats, group) - support(vote.seats, unhit(group, domains, outage)) <= at_risk
        }
      }
    }
  }

  names = Rule.vote(vote).members()
  all = exposures(vote, domains, names, turnout)
  most = try most_weight(all, budget)
  prove every outage: Outage {
    every group: List<Text> {
      if is_within_budget_counting_only(domains, budget, outage)
          and has_turnout(group, :vote(vote), turnout) {
        whole * (support(vote.seats, group) - support(vote.seats, unhit(group, domains, outage)))
          <= most
      }
    }
  } by {
    exposures_cost_no_more(all, domains, names, budget, outage)
    shares_cover_weight(
      vote.seats,
      losses(domains, names, outage),
      group,
      unhit(group, domains, outage),
      turnout,
    )
  }

  most / whole
}

fn exposures(vote: Vote, domains: [Domain], names: [Text], turnout: Turnout) -> List<Exposure> {
  claim every outage: Outage {
    weight_in(result, outage)
      == losses(domains, names, outage).sum(lost => exact_shares(vote.seats, lost, turnout))
  }

  claim are_exposures_of(result, domains, names)

  var all = List<Exposure>()
  for at, domain in domains {
    invariant are_exposures_of(all, domains[..at], [])
    invariant every outage: Outage {
      weight_in(all, outage) == domains[..at].sum(done => if outage.domains.has(done.name) {
        exact_shares(vote.seats, done.members, turnout)
      } else {
        0
      })
    }

    weight = weighted_shares(vote, domain.members, turnout)
    all.push(Exposure { counted: :domains(domain.kind), name: domain.name, weight })
  }

  for at, name in names {
    invariant are_exposures_of(all, domains, names[..at])
    invariant every outage: Outage {
      weight_in(all, outage)
        == domains.sum(done => if outage.domains.has(done.name) {
          exact_shares(vote.seats, done.members, turnout)
        } else {
          0
        })
          + names[..at].sum(done => if outage.members.has(done) {
            exact_shares(vote.seats, [done], turnout)
          } else {
            0
          })
    }

    all.push(Exposure { counted: :members, name, weight: weighted_shares(vote, [name], turnout) })
  }

  all
}

fn weighted_shares(vote: Vote, lost: [Text], turnout: Turnout) -> Needed {
  claim result == exact_shares(vote.seats, lost, turnout)
  claim result <= vote.seats.size * whole * Int.max_value()

  var shares: i128 = 0
  for at, seat in vote.seats {
    invariant 0 <= shares <= at * whole * Int.max_value()

    shares += i128(seat.weight) * share(seat.rule, lost, turnout)
  }

  shares
}

// Returns how far these losses go toward stopping a rule. Losses that stop it together have shares
// that add up to the whole, or more.
fn share(rule: Rule, lost: [Text], turnout: Turnout) -> i128 {
  claim result == exact_share(rule, lost, turnout) and 0 <= result <= whole

  match rule {
    :always_met | :never_met => 0
    :member(name) => if lost.has(name) { whole } else { 0 }
    :vote(vote) => {
      shares = weighted_shares(vote, lost, turnout)
      if shares == 0 { return 0 }
      spare = if turnout is :everyone { vote.spare() } else { 0 }
      min((shares + spare) / (spare + 1), whole)
    }
  }
}

// Returns the most that the exposures within a budget can weigh, unless it's too large to hold.
//
// Each place in the budget is given a price. Whatever the prices, no outage weighs more than all of
// the places, plus what each exposure weighs above its price. The prices here make that exact.
fn most_weight(exposures: [Exposure], budget: Budget) -> Needed? {
  claim if result is some(most) {
    every outage: Outage {
      if exposures_keep_budget(exposures, budget, outage) { weight_in(exposures, outage) <= most }
    }
  }

  counts = Set.of(exposures.map(exposure => exposure.counted)).into_list()
  prove every exposure in exposures { counts.has(exposure.counted) }
  ranked = counts.map(
    counted => heaviest_first(
      exposures.filter(own => own.counted == counted).map(own => own.weight)
    )
  )

  var allowed = List<Needed>()
  for at, counted in counts {
    allowed.extend(ranked[at].first_items(budget.allowance.count(counted)))
  }

  base_price = heaviest_first(allowed).get(budget.total) else 0
  var most: Needed = try base_price.checked_mul(budget.total)
  for at, counted in counts {
    invariant every outage: Outage {
      if exposures_keep_budget(exposures, budget, outage) {
        weight_above(exposures, outage, counts[..at], base_price) + base_price * budget.total
          <= most
      }
    }

    count = budget.allowance.count(counted)
    price = max(ranked[at].get(count) else 0, base_price)
    places = try (price - base_price).checked_mul(count)
    above = try weight_above_price(exposures, counted, price)
    prove every outage: Outage {
      if exposures_keep_budget(exposures, budget, outage) {
        weight_above(exposures, outage, counts[..at] + [counted], base_price)
          <= weight_above(exposures, outage, counts[..at], base_price) + places + above
      }
    } by {
      a_price_limits_weight(exposures, outage, counts[..at], counted, base_price, price, count)
    }

    most = try most.checked_add(try places.checked_add(above))
  }

  prove every outage: Outage {
    if exposures_keep_budget(exposures, budget, outage) { weight_in(exposures, outage) <= most }
  } by {
    the_base_price_limits_weight(exposures, outage, counts, base_price, budget.total)
  }

  most
}

fn heaviest_first(weights: [Needed]) -> List<Needed> { weights.sorted().reversed() }

fn weight_above_price(exposures: [Exposure], counted: Counted, price: Needed) -> Needed? {
  claim if result is some(above) {
    above
      == exposures.sum(own => if own.counted == counted { max(own.weight - price, 0) } else { 0 })
  }

  var above: Needed = 0
  for exposure in exposures {
    if exposure.counted == counted {
      above = try above.checked_add(max(exposure.weight - price, 0))
    }
  }

  above
}
