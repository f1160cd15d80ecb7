// The groups that can block a rule.
part of quorum

// Returns the rule that's met by the groups that can block this one, by staying away.
pub fn Rule.dual(self) -> Rule {
  claim every group: List<Text> { meets(result, group) == not survives(self, group) }
  claim is_mirror(self, result)

  match self {
    :always_met => :never_met
    :never_met => :always_met
    :member(name) => :member(name)
    :vote(vote) => {
      var seats = List<Seat>()
      for at, seat in vote.seats {
        invariant seats.size == at
        invariant every i, done in seats {
          done.weight == vote.seats[i].weight and is_mirror(vote.seats[i].rule, done.rule)
        }

        invariant every group: List<Text> {
          support(seats, group) + support_left(vote.seats[..at], group)
            == seats.sum(done => done.weight)
        }

        seats.push(Seat { weight: seat.weight, rule: seat.rule.dual() })
      }

      // To block a vote is to take away more weight than it can spare.
      :vote(Vote { needed: vote.spare() + 1, seats })
    }
  }
}

// Whether a rule is met by everyone who isn't lost.
pub spec fn survives(rule: Rule, lost: [Text]) -> Bool {
  match rule {
    :always_met => true
    :never_met => false
    :member(name) => not lost.has(name)
    :vote(vote) =>
      vote.seats.sum(seat => if survives(seat.rule, lost) { seat.weight } else { 0 }) >= vote.needed
  }
}

spec fn support_left(seats: [Seat], lost: [Text]) -> Int {
  seats.sum(seat => if survives(seat.rule, lost) { seat.weight } else { 0 })
}

// Taking the dual twice gives the original rule, just as it was written.
pub proof fn dual_twice_is_the_original(rule: Rule) {
  claim rule.dual().dual() == rule

  mirrored_twice(rule, rule.dual(), rule.dual().dual())
}

// Whether two rules have the same seats, with each vote needing just more than the other can spare.
pub spec fn is_mirror(rule: Rule, mirror: Rule) -> Bool {
  match rule {
    :always_met => mirror is :never_met
    :never_met => mirror is :always_met
    :member(name) => mirror is :member(same) and same == name
    :vote(vote) => mirror is :vote(other)
      and other.seats.size == vote.seats.size
      and other.seats.sum(seat => seat.weight) == vote.seats.sum(seat => seat.weight)
      and vote.needed + other.needed == vote.seats.sum(seat => seat.weight) + 1
      and every at, seat in vote.seats {
        other.seats[at].weight == seat.weight and is_mirror(seat.rule, other.seats[at].rule)
      }
  }
}

proof fn mirrored_twice(rule: Rule, once: Rule, twice: Rule) {
  require is_mirror(rule, once), is_mirror(once, twice)
  claim twice == rule

  if rule is :vote(first) and once is :vote(second) and twice is :vote(third) {
    prove every at, seat in first.seats { third.seats[at].rule == seat.rule } by {
      mirrored_twice(seat.rule, second.seats[at].rule, third.seats[at].rule)
    }
  }
}
