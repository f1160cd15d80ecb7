// Drawn families of ordinary rules, whose answers are known from their shape. They have enough
// members that a search which tried their groups, or their totals of weight, would never finish.
import quorum { Rule, Seat, all_of, any_of, at_least, majority, members, weighted_at_least }
import random
import ./helpers { draw_stakes, numbered, servers, shuffled }

// A rule for each server of a site.
fn members_of(site: Int, count: Size) -> List<Rule> { members(numbered("{site}-", count)) }

// The least weight that's more than this share of the stakes.
fn more_than(percent: Int, seats: [Seat]) -> Int {
  seats.sum(seat => seat.weight) * percent / 100 + 1
}

// What the heaviest 0, 1, 2 and so on of these weights add up to.
fn heaviest_totals(weights: [Int]) -> List<Int> {
  var totals: List<Int> = [0]
  for at, weight in weights.sorted().reversed() { totals.push(totals[at] + weight) }
  totals
}

// The fewest members who bring `needed`, if each seat takes one, two or three of its own. Of the
// seats that take the same number, the heaviest are best, so this tries each count of each.
fn fewest_members(seats: [Seat], costs: [Int], needed: Int) -> Int? {
  totals = [1, 2, 3].map(
    cost => heaviest_totals(List.filled_by(seats.size, at => if costs[at] == cost {
      seats[at].weight
    } else {
      0
    }))
  )

  var sizes = List<Int>()
  for ones, first in totals[0] {
    for twos, second in totals[1] {
      threes = totals[2].find_where(third => first + second + third >= needed) else continue
      sizes.push(ones + 2 * twos + 3 * threes)
    }
  }

  sizes.min()
}

test "any weighted vote of separate sites has its shortest groups found" (seed: u64) {
  var rng = random.new(seed)
  to_meet = List.filled_by(40, _ => rng.between(1, 3))
  to_block = List.filled_by(40, _ => rng.between(1, 3))
  sites =
    List.filled_by(40, at => at_least(to_meet[at], members_of(at, to_meet[at] + to_block[at] - 1)))
  seats = draw_stakes(edit rng, sites)
  needed = more_than(rng.between(30, 70), seats)
  spare = seats.sum(seat => seat.weight) - needed

  rule = weighted_at_least(needed, seats)
  expect rule.shortest_group()?.size == fewest_members(seats, to_meet, needed)
  expect rule.shortest_blocking_group()?.size == fewest_members(seats, to_block, spare + 1)
}

test "a few servers that are in two sites each don't stop that" (seed: u64) {
  var rng = random.new(seed)
  seats = draw_stakes(edit rng, List.filled_by(40, site => at_least(2, members_of(site, 3))))
  separate = weighted_at_least(more_than(50, seats), seats)
  fewest = separate.shortest_group()?.size else panic("a majority can be met")

  var rule = copy separate
  count = rng.between(1, 3)
  for site in 0..count {
    rule = rule.substitute("{site}-0", quorum.member("{site + 20}-0"))
  }

  // Each shared server can save one member at most.
  group = rule.shortest_group() else panic("a majority can be met")
  expect rule.accepts(group) and fewest - count <= group.size <= fewest
}

test "a count of servers is checked against their sites, whichever comes first" (seed: u64) {
  var rng = random.new(seed)
  sites = List.filled_by(21, site => members_of(site, 3))
  by_site = majority(shuffled(edit rng, sites.map(site => majority(site))))
  count = rng.between(38, 45)
  by_count = at_least(count, shuffled(edit rng, sites.flat_map(site => copy site)))

  // It takes 22 servers to meet the sites' rule, and there are 63.
  both = shuffled(edit rng, [by_site, by_count])
  expect both[0].always_overlaps(both[1]) == (count + 22 > 63)
}

test "a count of servers is joined to a need for every site, in any order" (seed: u64) {
  var rng = random.new(seed)
  sites = List.filled_by(24, site => members_of(site, 2))
  count = rng.between(20, 30)
  by_count = at_least(count, shuffled(edit rng, sites.flat_map(site => copy site)))
  rule = all_of(shuffled(edit rng, [by_count] + sites.map(site => any_of(site))))
  expect rule.shortest_group()?.size == max(count, 24)
}

test "a count of holders is joined to a vote by stake, in either order" (seed: u64) {
  var rng = random.new(seed)
  holders = members(servers(80))
  seats = draw_stakes(edit rng, holders)
  needed = more_than(rng.between(50, 75), seats)
  count = rng.between(20, 50)
  rule = all_of(shuffled(edit rng, [at_least(count, holders), weighted_at_least(needed, seats)]))
  expect rule.shortest_group()?.size == max(count, fewest_holders(seats, needed))
}

fn fewest_holders(seats: [Seat], needed: Int) -> Int {
  totals = heaviest_totals(seats.map(seat => seat.weight))
  totals.find_where(total => total >= needed) else panic("everyone together is enough")
}

// Draws a house with several ways to pass a vote. Each takes its own majority of the same stakes,
// and perhaps some officers, so the house can't split in two.
fn draw_house(edit rng: random.Rng, house: Int) -> Rule {
  holders = members(numbered("{house}-", 60))
  seats = draw_stakes(edit rng, holders)
  ways = List.filled_by(rng.between(2, 4), way => {
    officers = members(numbered("officer {house}-{way}-", rng.below(3)))
    vote = weighted_at_least(more_than(rng.between(50, 80), seats), seats)
    all_of(shuffled(edit rng, officers + [vote]))
  })

  if rng.chance(0.5) { any_of(ways) } else { all_of([at_least(15, holders), any_of(ways)]) }
}

test "houses with several ways to pass overlap themselves, alone or together" (seed: u64) {
  var rng = random.new(seed)
  rule = majority(List.filled_by(rng.between(1, 3), house => draw_house(edit rng, house)))
  expect rule.always_overlaps(rule)
}

test "a count of holders is checked against a vote by stake, whichever comes first" (seed: u64) {
  var rng = random.new(seed)
  holders = members(servers(60))
  seats = draw_stakes(edit rng, holders)
  needed = more_than(rng.between(40, 80), seats)

  // They overlap if there aren't enough holders to go round. The count is drawn near that point.
  fewest = fewest_holders(seats, needed)
  count = 60 - fewest + rng.between(-3, 3)
  by_count = at_least(count, shuffled(edit rng, holders))
  both = shuffled(edit rng, [by_count, weighted_at_least(needed, seats)])
  expect both[0].always_overlaps(both[1]) == (count + fewest > 60)
}

test "a vote is the same in any unit" (seed: u64) {
  var rng = random.new(seed)
  seats = draw_stakes(edit rng, members(servers(60)))
  needed = more_than(rng.between(30, 70), seats)
  rules = List.filled_by(2, _ => {
    unit = 1 + rng.below(1 << rng.between(1, 32))
    weighted_at_least(i128(needed) * unit, seats.map(seat => Seat {
      ..seat,
      weight: seat.weight * unit,
    }))
  })

  expect rules[0].is_equivalent(rules[1])
}
