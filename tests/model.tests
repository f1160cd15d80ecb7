// A slow, plain model of rules over six people, written from the spec's words. A group is a number
// with a bit for each person, so a test can try every group.
import quorum { Rule, Seat }
import random

pub const people: List<Text> = ["a", "b", "c", "d", "e", "f"]
pub const everyone = 63

// A rule as its user would write it.
pub type Plan =
  | person(Int)
  | all_of(List<Plan>)
  | any_of(List<Plan>)
  | majority(List<Plan>)
  | at_least(Int, List<Plan>)
  | weighted_majority(List<(Int, Plan)>)
  | weighted_at_least(Int, List<(Int, Plan)>)

pub fn Plan.accepts(self, group: Int) -> Bool {
  match self {
    :person(at) => has_person(group, at)
    :all_of(parts) => parts.all(part => part.accepts(group))
    :any_of(parts) => parts.any(part => part.accepts(group))
    :majority(parts) =>
      parts.count(part => part.accepts(group)) > parts.count(part => not part.accepts(group))
    :at_least(count, parts) => parts.count(part => part.accepts(group)) >= count
    :weighted_majority(seats) =>
      weight_voting(seats, group, true) > weight_voting(seats, group, false)
    :weighted_at_least(needed, seats) => weight_voting(seats, group, true) >= needed
  }
}

fn weight_voting(seats: [(Int, Plan)], group: Int, answer: Bool) -> Int {
  seats.sum(((weight, part)) => if part.accepts(group) == answer { weight } else { 0 })
}

// Builds the real rule.
pub fn Plan.rule(self) -> Rule {
  match self {
    :person(at) => quorum.member(people[at])
    :all_of(parts) => quorum.all_of(parts.map(part => part.rule()))
    :any_of(parts) => quorum.any_of(parts.map(part => part.rule()))
    :majority(parts) => quorum.majority(parts.map(part => part.rule()))
    :at_least(count, parts) => quorum.at_least(count, parts.map(part => part.rule()))
    :weighted_majority(seats) => quorum.weighted_majority(real_seats(seats))
    :weighted_at_least(needed, seats) => quorum.weighted_at_least(needed, real_seats(seats))
  }
}

fn real_seats(seats: [(Int, Plan)]) -> List<Seat> {
  seats.map(((weight, part)) => Seat { weight, rule: part.rule() })
}

// Draws a plan up to three levels deep. It may repeat people, have no parts, give a part no weight,
// or need more than there is.
pub fn draw_plan(edit rng: random.Rng) -> Plan {
  depth = 1 + rng.below(3)
  draw_vote(edit rng, depth)
}

fn draw_vote(edit rng: random.Rng, depth: Int) -> Plan {
  var parts = List<Plan>()
  for _ in 0..rng.below(8) {
    is_nested = depth > 1 and rng.below(2) == 0
    parts.push(if is_nested { draw_vote(edit rng, depth - 1) } else { :person(rng.below(6)) })
  }

  seats = parts.map(part => (Int(rng.below(6)), part))
  match rng.below(6) {
    0 => :all_of(parts)
    1 => :any_of(parts)
    2 => :majority(parts)
    3 => :at_least(rng.below(parts.size + 2), parts)
    4 => :weighted_majority(seats)
    else => :weighted_at_least(rng.below(seats.sum(seat => seat.0) + 2), seats)
  }
}

pub fn has_person(group: Int, at: Int) -> Bool { ((group >> at) & 1) == 1 }

pub fn names_of(group: Int) -> List<Text> {
  var names = List<Text>()
  for at, name in people {
    if has_person(group, at) { names.push(name) }
  }

  names
}

pub fn group_of(names: [Text]) -> Int {
  names.sum(name => 1 << (people.find(name) else panic("{name} isn't one of the people")))
}

// Whether a group is enough, and no other group inside it is.
pub fn Plan.is_minimal(self, group: Int) -> Bool {
  for inner in 0..group {
    if (inner & group) == inner and @accepts(inner) { return false }
  }

  @accepts(group)
}
