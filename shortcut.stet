// A quick test of implication, which compares weights and tries no groups.
//
// Large, uneven weights give nearly every group a different total, so a search that only remembers
// what it has seen would try them all. This lets it stop where the weights alone settle the matter.
part of quorum

// If this returns true, `premise` implies `goal`. False says nothing.
fn plainly_implies(premise: Rule, goal: Rule) -> Bool {
  claim if result { entails(premise, goal) }
  claim if premise is :never_met or goal is :always_met { result }

  // The last two only look one level down, since trying them at every level takes exponential time.
  implies_seat_by_seat(premise, goal)
    or (premise is :vote(vote) and needs_a_seat_that_implies(vote, goal))
    or (goal is :vote(vote) and implies_a_deciding_seat(premise, vote))
}

// Pairs each seat of the premise with one of the goal that it implies. The goal then falls short of
// the premise's support by no more than the weight that found no match.
fn implies_seat_by_seat(premise: Rule, goal: Rule) -> Bool {
  claim if result { entails(premise, goal) }
  claim if premise is :never_met or goal is :always_met { result }
  claim terminates
  decreases vote_count(premise)

  if premise is :never_met or goal is :always_met { return true }
  if premise is :member(name) { return goal is :member(other) and name == other }
  :vote(given) = premise else return false
  :vote(wanted) = goal else return false

  var margin = given.needed - wanted.needed, unpaired = copy wanted.seats
  for at, seat in given.seats {
    invariant every group: List<Text> {
      support(wanted.seats, group) - support(unpaired, group) - wanted.needed
        >= support(given.seats[..at], group) - given.needed + margin
    }

    if margin < 0 { return false }
    var found = 0
    while found < unpaired.size and not implies_seat_by_seat(seat.rule, unpaired[found].rule) {
      found += 1
    }

    if found < unpaired.size {
      margin -= max(seat.weight - unpaired.remove(found).weight, 0)
    } else {
      margin -= seat.weight
    }
  }

  margin >= 0
}

fn needs_a_seat_that_implies(premise: Vote, goal: Rule) -> Bool {
  claim if result { entails(:vote(premise), goal) }

  spare = total_weight(premise.seats) - premise.needed
  premise.seats.any(seat => seat.weight > spare and implies_seat_by_seat(seat.rule, goal))
}

fn implies_a_deciding_seat(premise: Rule, goal: Vote) -> Bool {
  claim if result { entails(premise, :vote(goal)) }

  goal.seats.any(seat => seat.weight >= goal.needed and implies_seat_by_seat(premise, seat.rule))
}

spec fn vote_count(rule: Rule) -> Int {
  claim result >= 0

  if rule is :vote(vote) { 1 + vote.seats.sum(seat => vote_count(seat.rule)) } else { 0 }
}
