// Why an outage takes no more weight from a vote than exposure.stet works out.
part of quorum

spec fn has_turnout(group: [Text], rule: Rule, turnout: Turnout) -> Bool {
  turnout is :unknown or has_all_members(group, rule)
}

// Whether a group that meets `stricter` still meets `rule` after any outage within the budget.
spec fn withstands(
  stricter: Rule,
  rule: Rule,
  domains: [Domain],
  budget: Budget,
  turnout: Turnout,
) -> Bool {
  every outage: Outage {
    every group: List<Text> {
      if is_within_budget_counting_only(domains, budget, outage)
          and has_turnout(group, rule, turnout)
          and meets(stricter, group) {
        meets(rule, unhit(group, domains, outage))
      }
    }
  }
}

proof fn seats_withstand(
  vote: Vote,
  seats: [Seat],
  domains: [Domain],
  budget: Budget,
  turnout: Turnout,
) {
  require seats.size == vote.seats.size
  require every at, seat in seats {
    seat.weight == vote.seats[at].weight
      and withstands(seat.rule, vote.seats[at].rule, domains, budget, turnout)
  }

  claim every outage: Outage {
    every group: List<Text> {
      if is_within_budget_counting_only(domains, budget, outage)
          and has_turnout(group, :vote(vote), turnout) {
        support(seats, group) <= support(vote.seats, unhit(group, domains, outage))
      }
    }
  }
}

spec fn exact_share(rule: Rule, lost: [Text], turnout: Turnout) -> Int {
  claim 0 <= result <= whole

  match rule {
    :always_met | :never_met => 0
    :member(name) => if lost.has(name) { whole } else { 0 }
    :vote(vote) => part_of(
      vote.seats.sum(seat => seat.weight * exact_share(seat.rule, lost, turnout)),
      spare_weight(vote, turnout),
    )
  }
}

spec fn exact_shares(seats: [Seat], lost: [Text], turnout: Turnout) -> Int {
  claim result >= 0

  seats.sum(seat => seat.weight * exact_share(seat.rule, lost, turnout))
}

// The weight that any sufficient group with this turnout can spare.
spec fn spare_weight(vote: Vote, turnout: Turnout) -> Int {
  if turnout is :everyone { vote.seats.sum(seat => seat.weight) - vote.needed } else { 0 }
}

spec fn part_of(shares: Int, spare: Int) -> Int {
  claim 0 <= result <= whole

  if shares <= 0 or spare < 0 { 0 } else { min((shares + spare) / (spare + 1), whole) }
}

// Who is lost with each of an outage's domains, and with each of its members among `names`.
spec fn losses(domains: [Domain], names: [Text], outage: Outage) -> [[Text]] {
  claim every name in names {
    if is_hit(domains, outage, name) {
      any lost in result { lost.has(name) }
    }
  }

  domains.filter(domain => outage.domains.has(domain.name)).map(domain => domain.members[..])
    + names.filter(name => outage.members.has(name)).map(name => [name][..])
}

// Whether `rest` has all of a group who matter to a rule, except for some who were lost.
spec fn is_left_of(rest: [Text], group: [Text], rule: Rule, all_lost: [[Text]]) -> Bool {
  every name in group {
    if mentions(rule, name) {
      rest.has(name) or any lost in all_lost { lost.has(name) }
    }
  }
}

// Losses that stop a rule have shares that add up to the whole.
proof fn shares_add_up(
  rule: Rule,
  all_lost: [[Text]],
  group: [Text],
  rest: [Text],
  turnout: Turnout,
) {
  require is_left_of(rest, group, rule, all_lost), has_turnout(group, rule, turnout)
  claim is_paid_for(rule, all_lost, group, rest, turnout)

  if rule is :vote(vote) and meets(rule, group) and not meets(rule, rest) {
    prove every seat in vote.seats { is_paid_for(seat.rule, all_lost, group, rest, turnout) } by {
      shares_add_up(seat.rule, all_lost, group, rest, turnout)
    }

    weights_add_up(vote.seats, all_lost, group, rest, turnout)
    if turnout is :everyone {
      prove every seat in vote.seats { meets(seat.rule, group) } by {
        everyone_is_enough(seat.rule, group)
      }
    }

    prove support(vote.seats, group) - support(vote.seats, rest) >= spare_weight(vote, turnout) + 1
    parts_add_up(
      all_lost.map(lost => exact_shares(vote.seats, lost, turnout)),
      spare_weight(vote, turnout),
    )
    prove every lost in all_lost {
      exact_share(rule, lost, turnout)
        == part_of(exact_shares(vote.seats, lost, turnout), spare_weight(vote, turnout))
    }
  }
}

spec fn is_paid_for(
  rule: Rule,
  all_lost: [[Text]],
  group: [Text],
  rest: [Text],
  turnout: Turnout,
) -> Bool {
  all_lost.sum(lost => exact_share(rule, lost, turnout))
    >= if meets(rule, group) and not meets(rule, rest) { whole } else { 0 }
}

proof fn weights_add_up(
  seats: [Seat],
  all_lost: [[Text]],
  group: [Text],
  rest: [Text],
  turnout: Turnout,
) {
  require every seat in seats { is_paid_for(seat.rule, all_lost, group, rest, turnout) }
  claim whole * (support(seats, group) - support(seats, rest))
    <= all_lost.sum(lost => exact_shares(seats, lost, turnout))

  if seats.last() is some(seat) {
    earlier = seats[..seats.size - 1]
    weights_add_up(earlier, all_lost, group, rest, turnout)
    one_more_seat(earlier, seat, all_lost, turnout)
  }
}

proof fn one_more_seat(seats: [Seat], seat: Seat, all_lost: [[Text]], turnout: Turnout) {
  claim all_lost.sum(lost => exact_shares(seats + [seat], lost, turnout))
    == all_lost.sum(lost => exact_shares(seats, lost, turnout))
      + seat.weight * all_lost.sum(lost => exact_share(seat.rule, lost, turnout))

  if all_lost.size > 0 {
    one_more_seat(seats, seat, all_lost[..all_lost.size - 1], turnout)
  }
}

// Rounding up and stopping at the whole lose nothing.
proof fn parts_add_up(shares: [Int], spare: Int) {
  require spare >= 0
  claim shares.sum(own => part_of(own, spare)) >= whole
    or shares.sum(own => part_of(own, spare)) * (spare + 1) >= shares.sum()

  if shares.last() is some(last) { parts_add_up(shares[..shares.size - 1], spare) }
}

proof fn shares_cover_weight(
  seats: [Seat],
  all_lost: [[Text]],
  group: [Text],
  rest: [Text],
  turnout: Turnout,
) {
  require every seat in seats {
    is_left_of(rest, group, seat.rule, all_lost) and has_turnout(group, seat.rule, turnout)
  }

  claim whole * (support(seats, group) - support(seats, rest))
    <= all_lost.sum(lost => exact_shares(seats, lost, turnout))

  prove every seat in seats { is_paid_for(seat.rule, all_lost, group, rest, turnout) } by {
    shares_add_up(seat.rule, all_lost, group, rest, turnout)
  }

  weights_add_up(seats, all_lost, group, rest, turnout)
}

spec fn is_in(exposure: Exposure, outage: Outage) -> Bool {
  if exposure.counted is :members {
    outage.members.has(exposure.name)
  } else {
    outage.domains.has(exposure.name)
  }
}

spec fn weight_in(exposures: [Exposure], outage: Outage) -> Int {
  exposures.sum(own => if is_in(own, outage) { own.weight } else { 0 })
}

spec fn count_in(exposures: [Exposure], outage: Outage, counted: Counted) -> Int {
  exposures.count(own => own.counted == counted and is_in(own, outage))
}

// Whether the exposures that an outage has are within the budget.
spec fn exposures_keep_budget(exposures: [Exposure], budget: Budget, outage: Outage) -> Bool {
  exposures.count(own => is_in(own, outage)) <= budget.total and every counted: Counted {
    count_in(exposures, outage, counted) <= budget.allowance.count(counted)
  }
}

// Whether there's one exposure for each of these domains and names.
spec fn are_exposures_of(exposures: [Exposure], domains: [Domain], names: [Text]) -> Bool {
  every outage: Outage {
    exposures.count(own => is_in(own, outage))
        == domains.count(domain => outage.domains.has(domain.name))
          + names.count(name => outage.members.has(name))
      and count_in(exposures, outage, :members) == names.count(name => outage.members.has(name))
      and every kind: Text {
        count_in(exposures, outage, :domains(kind)) == failed_count(domains, outage, kind)
      }
  }
}

proof fn exposures_cost_no_more(
  exposures: [Exposure],
  domains: [Domain],
  names: [Text],
  budget: Budget,
  outage: Outage,
) {
  require are_exposures_of(exposures, domains, names),
    has_no_repeats(names),
    is_within_budget_counting_only(domains, budget, outage)
  claim exposures_keep_budget(exposures, budget, outage)

  pigeonhole(names.filter(name => outage.members.has(name)), name => name, outage.members)
}

// How far an outage's exposures are above the base price, of those that come under these counts.
spec fn weight_above(
  exposures: [Exposure],
  outage: Outage,
  counts: [Counted],
  base_price: Int,
) -> Int {
  exposures.sum(own => if counts.has(own.counted) and is_in(own, outage) {
    max(own.weight - base_price, 0)
  } else {
    0
  })
}

proof fn a_price_limits_weight(
  exposures: [Exposure],
  outage: Outage,
  counts: [Counted],
  counted: Counted,
  base_price: Int,
  price: Int,
  count: Int,
) {
  require base_price <= price, count_in(exposures, outage, counted) <= count
  claim weight_above(exposures, outage, counts + [counted], base_price)
    <= weight_above(exposures, outage, counts, base_price)
      + (price - base_price) * count
      + exposures.sum(own => if own.counted == counted { max(own.weight - price, 0) } else { 0 })

  if exposures.last() is some(last) {
    left = if last.counted == counted and is_in(last, outage) { count - 1 } else { count }
    a_price_limits_weight(
      exposures[..exposures.size - 1],
      outage,
      counts,
      counted,
      base_price,
      price,
      left,
    )
  }
}

proof fn the_base_price_limits_weight(
  exposures: [Exposure],
  outage: Outage,
  counts: [Counted],
  base_price: Int,
  total: Int,
) {
  require base_price >= 0, exposures.count(own => is_in(own, outage)) <= total
  require every own in exposures { counts.has(own.counted) }
  claim weight_in(exposures, outage)
    <= weight_above(exposures, outage, counts, base_price) + base_price * total

  if exposures.last() is some(last) {
    left = if is_in(last, outage) { total - 1 } else { total }
    the_base_price_limits_weight(exposures[..exposures.size - 1], outage, counts, base_price, left)
  }
}
