// A quick test of implication, which may miss one but never finds one that's false. It compares
// whole sites (pools.stet), pairs seats and compares their weights (exchange.stet), and takes votes
// apart into their seats. It never fixes a member.
//
// Large, uneven weights give nearly every group a different total, so a search that only remembers
// what it has seen would try them all. This lets it stop where the way that two rules are written
// settles the matter.
part of quorum

// Votes are only taken apart near the top of a rule, since doing so at every level takes
// exponential time. Further down, they're only compared seat by seat.
const levels_taken_apart = 6

// Checking each case of one rule against each of another is slower than a search if there are many.
const most_cases = 16

// Pools give an exact answer, but up to this many seats are compared sooner one by one.
const most_seats_without_pools = 16

// If this returns true, `premise` implies `goal`. False says nothing.
fn plainly_implies(premise: Rule, goal: Rule) -> Bool {
  claim if result { entails(premise, goal) }
  claim if premise is :never_met or goal is :always_met { result }

  implies_within(premise, goal, levels_taken_apart)
}

// allow(deep-input): Each call enters a seat, so it goes no deeper than the rules are nested.
fn implies_within(premise: Rule, goal: Rule, levels: Size) -> Bool {
  claim if result { entails(premise, goal) }
  claim if premise is :never_met or goal is :always_met { result }
  claim terminates
  decreases (vote_count(premise) + vote_count(goal), 1)

  if premise is :never_met or goal is :always_met { return true }
  if premise is :member(name) and goal is :member(other) { return name == other }

  if premise is :vote(given)
      and goal is :vote(wanted)
      and max(given.seats.size, wanted.seats.size) > most_seats_without_pools
      and cheapest_by_pools(given, wanted.seats) is some(cheapest) {
    return cheapest.cost >= wanted.needed
  }

  lower = max(levels - 1, 0)
  if premise is :vote(given)
      and goal is :vote(wanted)
      and implies_seat_by_seat(given, wanted, lower) {
    return true
  }

  if levels == 0 { return false }
  if premise is :vote(vote) and vote.seats.size <= most_cases and vote.is_any() {
    return vote.seats.all(seat => implies_within(seat.rule, goal, lower))
  }

  if goal is :vote(vote) and vote.seats.size <= most_cases and vote.is_all() {
    return vote.seats.all(seat => implies_within(premise, seat.rule, lower))
  }

  (premise is :vote(vote) and needs_a_seat_that_implies(vote, goal, lower))
    or (goal is :vote(vote) and implies_a_deciding_seat(premise, vote, lower))
}

// Pairs each seat of the premise with one of the goal that it implies. Even if all the unpaired
// seats are met, the pairs have to bring the weight that's still missing, which may be enough for
// the goal.
fn implies_seat_by_seat(given: Vote, wanted: Vote, levels: Size) -> Bool {
  claim if result { entails(:vote(given), :vote(wanted)) }
  claim terminates
  decreases (vote_count(:vote(given)) + vote_count(:vote(wanted)), 0)

  var missing = given.needed, pairs = List<Pairing>()
  var unpaired = List.filled_by(wanted.seats.size, at => at)
  for at, seat in given.seats {
    invariant missing >= 1 and every left in unpaired { 0 <= left < wanted.seats.size }
    invariant every group: List<Text> {
      wanted_support(pairs, group) + unpaired.sum(left => if meets(wanted.seats[left].rule, group) {
        wanted.seats[left].weight
      } else {
        0
      }) == support(wanted.seats, group)
    }

    invariant every group: List<Text> {
      given_support(pairs, group) - missing >= support(given.seats[..at], group) - given.needed
    }

    var found = 0
    while found < unpaired.size
        and not implies_within(seat.rule, wanted.seats[unpaired[found]].rule, levels) {
      found += 1
    }

    if found < unpaired.size {
      pairs.push(Pairing { given: seat.weight, wanted: wanted.seats[unpaired.remove(found)] })
    } else {
      missing -= seat.weight
      if missing <= 0 { return false }
    }
  }

  is_worth(pairs, missing, wanted.needed)
}

fn needs_a_seat_that_implies(premise: Vote, goal: Rule, levels: Size) -> Bool {
  claim if result { entails(:vote(premise), goal) }
  claim terminates
  decreases (vote_count(:vote(premise)) + vote_count(goal), 0)

  spare = premise.spare()
  premise.seats.any(seat => seat.weight > spare and implies_within(seat.rule, goal, levels))
}

fn implies_a_deciding_seat(premise: Rule, goal: Vote, levels: Size) -> Bool {
  claim if result { entails(premise, :vote(goal)) }
  claim terminates
  decreases (vote_count(premise) + vote_count(:vote(goal)), 0)

  goal.seats.any(seat => seat.weight >= goal.needed and implies_within(premise, seat.rule, levels))
}
