// A slow, plain model of rules over six people, written from the spec's words. A group is a number
// with a bit for each person, so a test can try every group.
import quorum { Domain, Layout, Rule, Seat }
import random

pub const people: List<Text> = ["a", "b", "c", "d", "e", "f"]
pub const everyone = 63

// A rule as its user would write it.
pub type Plan =
  | person(Int)
  | all_of(List<Plan>)
  | any_of(List<Plan>)
  | majority(List<Plan>)
  | at_least(Int, List<Plan>)
  | weighted_majority(List<(Int, Plan)>)
  | weighted_at_least(i128, List<(Int, Plan)>)
  | spread(Spread)
  | dual(Plan)
  | substitute(Plan, Int, Plan)
  | with_present(Plan, Int)
  | with_absent(Plan, Int)

// Any `count` of these names, with no more than `limit` from one site.
pub data Spread { count: Int, names: List<Text>, domains: List<Domain>, limit: Int }

pub fn Plan.accepts(self, group: Int) -> Bool {
  match self {
    :person(at) => has_bit(group, at)
    :all_of(parts) => parts.all(part => part.accepts(group))
    :any_of(parts) => parts.any(part => part.accepts(group))
    :majority(parts) =>
      parts.count(part => part.accepts(group)) > parts.count(part => not part.accepts(group))
    :at_least(count, parts) => parts.count(part => part.accepts(group)) >= count
    :weighted_majority(seats) =>
      weight_voting(seats, group, true) > weight_voting(seats, group, false)
    :weighted_at_least(needed, seats) => weight_voting(seats, group, true) >= needed
    :spread(spread) => spread.accepts(group)
    :dual(plan) => not plan.accepts(everyone - group)
    :substitute(plan, at, replacement) =>
      plan.accepts(if replacement.accepts(group) { group | (1 << at) } else { group & ~(1 << at) })
    :with_present(plan, fixed) => plan.accepts(group | fixed)
    :with_absent(plan, fixed) => plan.accepts(group & ~fixed)
  }
}

fn weight_voting(seats: [(Int, Plan)], group: Int, answer: Bool) -> i128 {
  seats.sum(((weight, part)) => i128(if part.accepts(group) == answer { weight } else { 0 }))
}

// Whether a group is just the count of listed people, with no site over the limit.
pub fn Spread.is_exactly(self, group: Int) -> Bool {
  if group.count_ones() != @count { return false }
  chosen = names_of(group)
  chosen.all(name => @names.has(name))
    and @domains.all(
      domain => domain.kind != "site" or chosen.count(name => domain.members.has(name)) <= @limit
    )
}

fn Spread.accepts(self, group: Int) -> Bool {
  for inner in 0..=group {
    if (inner & group) == inner and @is_exactly(inner) { return true }
  }

  false
}

// Builds the real rule.
pub fn Plan.rule(self) -> Rule {
  match self {
    :person(at) => quorum.member(people[at])
    :all_of(parts) => quorum.all_of(parts.map(part => part.rule()))
    :any_of(parts) => quorum.any_of(parts.map(part => part.rule()))
    :majority(parts) => quorum.majority(parts.map(part => part.rule()))
    :at_least(count, parts) => quorum.at_least(count, parts.map(part => part.rule()))
    :weighted_majority(seats) => quorum.weighted_majority(real_seats(seats))
    :weighted_at_least(needed, seats) => quorum.weighted_at_least(needed, real_seats(seats))
    :spread(Spread { count, names, domains, limit }) =>
      quorum.spread_at_least(count, names, Layout(domains), "site", limit)
    :dual(plan) => plan.rule().dual()
    :substitute(plan, at, replacement) => plan.rule().substitute(people[at], replacement.rule())
    :with_present(plan, fixed) => plan.rule().with_present(names_of(fixed))
    :with_absent(plan, fixed) => plan.rule().with_absent(names_of(fixed))
  }
}

fn real_seats(seats: [(Int, Plan)]) -> List<Seat> {
  seats.map(((weight, part)) => Seat { weight, rule: part.rule() })
}

// Draws a plan whose votes nest up to three deep. It may repeat people, have no parts, give a part
// no weight or the most there can be, or need more than there is. At any level, a vote may have
// been turned into its dual, or had people substituted or fixed. Some have a limit for sites.
pub fn draw_plan(edit rng: random.Rng) -> Plan {
  depth = 1 + rng.below(3)
  draw_derived(edit rng, depth)
}

fn draw_derived(edit rng: random.Rng, depth: Int) -> Plan {
  var plan: Plan = if rng.chance(0.1) {
    :spread(draw_spread(edit rng))
  } else {
    draw_vote(edit rng, depth)
  }

  for _ in 0..2 {
    at = rng.below(6)
    fixed = rng.below(64) & rng.below(64)
    match rng.below(16) {
      0 => plan = :dual(plan)
      1 => plan = :substitute(plan, at, draw_part(edit rng, min(depth, 2)))
      2 => plan = :with_present(plan, fixed)
      3 => plan = :with_absent(plan, fixed)
      else => {}
    }
  }

  plan
}

fn draw_part(edit rng: random.Rng, depth: Int) -> Plan {
  is_nested = depth > 1 and rng.below(2) == 0
  if is_nested { draw_derived(edit rng, depth - 1) } else { :person(rng.below(6)) }
}

fn draw_vote(edit rng: random.Rng, depth: Int) -> Plan {
  var parts = List<Plan>()
  size = max(rng.below(8), rng.below(4))  // An empty vote is settled, so those are kept rare.
  for _ in 0..size { parts.push(draw_part(edit rng, depth)) }

  scale = Scale.all[rng.below(Scale.all.size)]
  seats = parts.map(part => (draw_weight(edit rng, scale), part))
  match rng.below(8) {
    0 => :all_of(parts)
    1 => :any_of(parts)
    2 => :majority(parts)
    3 => :at_least(rng.below(parts.size + 2), parts)
    4 | 5 => :weighted_majority(seats)
    else => :weighted_at_least(draw_threshold(edit rng, seats), seats)
  }
}

// The size of one vote's weights. `huge` ones tie, or nearly do, at totals that no Int holds.
type Scale = small | uneven | huge | mixed

fn draw_weight(edit rng: random.Rng, scale: Scale) -> Int {
  match scale {
    :small => rng.below(6)
    :uneven => rng.below(1 << rng.between(1, 62))
    :huge => Int.max_value() - rng.below(3)
    :mixed => draw_weight(edit rng, if rng.chance(0.5) { :small } else { :huge })
  }
}

// Draws a number within one of what some of the seats weigh, since that's where an answer changes.
fn draw_threshold(edit rng: random.Rng, seats: [(Int, Plan)]) -> i128 {
  var needed = i128(rng.between(-1, 1))
  for (weight, _) in seats {
    if rng.chance(0.5) { needed += weight }
  }

  max(needed, 0)
}

// Draws up to three sites, which may be empty or repeat a member, and two racks that cross them. A
// listed person is in one site or none, and anyone else may be in several.
pub fn draw_spread(edit rng: random.Rng) -> Spread {
  var names = names_of(rng.below(64) | rng.below(64) | rng.below(64))
  rng.shuffle(edit names)

  sites = rng.between(1, 3)
  var domains = List.filled_by(sites, at => Domain { name: people[at], kind: "site", members: [] })
  for name in people + ["stranger"] {
    if rng.chance(0.15) { continue }
    home = rng.below(sites)
    for _ in 0..rng.between(1, 3) {
      domains[if names.has(name) { home } else { rng.below(sites) }].members.push(name)
    }
  }

  for name in ["site", "rack"] {
    domains.push(Domain { name, kind: "rack", members: names_of(rng.below(64)) })
  }

  rng.shuffle(edit domains)
  count = [0, 1, 2, 2, 2, 2, 3, 3, 3, 3, 4, 4, 5, 6, 7][rng.below(15)]
  Spread {
    count,
    names,
    domains,
    limit: [0, 1, 1, 1, 1, 1, 2, 2, 2, 3, 4, Int.max_value()][rng.below(12)],
  }
}

// Whether a set of people, or of domains, has the one at this position.
pub fn has_bit(set: Int, at: Int) -> Bool { ((set >> at) & 1) == 1 }

pub fn names_of(group: Int) -> List<Text> {
  var names = List<Text>()
  for at, name in people {
    if has_bit(group, at) { names.push(name) }
  }

  names
}

pub fn group_of(names: [Text]) -> Int {
  names.sum(name => 1 << (people.find(name) else panic("{name} isn't one of the people")))
}

// Whether a group is enough, and no other group inside it is.
pub fn Plan.is_minimal(self, group: Int) -> Bool {
  for inner in 0..group {
    if (inner & group) == inner and @accepts(inner) { return false }
  }

  @accepts(group)
}

// The other tests would pass without showing much if nearly every plan were trivial.
test "most drawn rules depend on several people, and many need more than an Int holds" {
  var rng = random.new(1)
  rules = List.filled_by(500, _ => draw_plan(edit rng).rule())
  expect rules.count(rule => rule.members().size >= 3) >= 250
  expect rules.count(rule => rule is :vote(vote) and vote.needed > Int.max_value()) >= 25
  expect rules.has(:always_met) and rules.has(:never_met)
}

test "in many drawn rules with a limit, it rules out some groups but not all" {
  var rng = random.new(1)
  spreads = List.filled_by(500, _ => draw_spread(edit rng))
  limited = spreads.count(spread => {
    rule = Plan.spread(spread).rule()
    rule != :never_met
      and not quorum.at_least(spread.count, quorum.members(spread.names)).implies(rule)
  })

  expect limited >= 100
}
