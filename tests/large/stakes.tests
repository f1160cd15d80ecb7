// Votes with so many large, uneven weights that trying their groups would never finish.
import quorum {
  Allowance, Layout, Rule, Seat, all_of, any_of, at_least, majority, member, members,
  weighted_at_least, weighted_majority,
}
import random
import ../helpers { draw_stakes, numbered, runs, servers, shuffled }
import ./weights { fewest_to_block, heaviest_totals, heaviest_within, more_than }

fn stakes(prefix: Str, count: Size) -> List<Seat> {
  var rng = random.new(1)
  draw_stakes(edit rng, members(numbered(prefix, count)))
}

test "two majorities of the same stakes overlap, in whatever order they're listed" {
  seats = stakes("holder", 80)
  expect weighted_majority(seats).always_overlaps(weighted_majority(seats.reversed()))
}

test "two fifths of the stakes can be had twice" {
  seats = stakes("holder", 80)
  rule = weighted_at_least(seats.sum(seat => seat.weight) * 2 / 5, seats)
  expect not rule.always_overlaps(rule)
}

test "a majority of houses overlaps itself" {
  rule = majority(["a", "b", "c"].map(house => weighted_majority(stakes(house, 40))))
  expect rule.always_overlaps(rule)
}

test "a joint rule overlaps the rules that it joins" {
  before = weighted_majority(stakes("holder", 60))
  after = weighted_majority(stakes("holder", 65))
  joint = all_of([before, after])
  expect joint.always_overlaps(before) and after.always_overlaps(joint)
  expect joint.always_overlaps(joint)
}

test "the worst losses are the heaviest stakes" {
  seats = stakes("holder", 60)
  expect weighted_majority(seats).losses_survived() == :up_to(fewest_to_block(seats) - 1)
}

test "it takes two of three houses to block" {
  rule = majority(["a", "b", "c"].map(house => weighted_majority(stakes(house, 25))))
  expect rule.losses_survived() == :up_to(2 * fewest_to_block(stakes("a", 25)) - 1)
}

test "a vote that passes by two thirds, or by a majority with the chair, overlaps itself" {
  seats = stakes("holder", 50)
  rule = any_of([
    weighted_at_least(seats.sum(seat => seat.weight) * 2 / 3, seats),
    all_of([weighted_majority(seats), member("chair")]),
  ])

  expect rule.always_overlaps(rule)
}

test "two thirds of the stakes overlap two thirds of the holders, and majorities don't" {
  seats = stakes("holder", 60)
  holders = seats.map(seat => seat.rule)
  by_stake = weighted_at_least(seats.sum(seat => seat.weight) * 2 / 3, seats)
  expect by_stake.always_overlaps(at_least(40, holders))
  expect not majority(holders).always_overlaps(weighted_majority(seats))
}

test "stakes that are counted in a smaller unit give the same majority" {
  seats = stakes("holder", 60)
  tenths = seats.map(seat => Seat { ..seat, weight: 10 * seat.weight })
  expect weighted_majority(seats).is_equivalent(weighted_majority(tenths))
}

fn fewest_holders(seats: [Seat], needed: Int) -> Int {
  totals = heaviest_totals(seats.map(seat => seat.weight))
  totals.find_where(total => total >= needed) else panic("everyone together is enough")
}

test "a count of holders is joined to a vote by stake, in either order" (seed: u64) {
  var rng = random.new(seed)
  holders = members(servers(80))
  seats = draw_stakes(edit rng, holders)
  needed = more_than(rng.between(50, 75), seats)
  count = rng.between(20, 50)
  rule = all_of(shuffled(edit rng, [at_least(count, holders), weighted_at_least(needed, seats)]))
  expect rule.shortest_group()?.size == max(count, fewest_holders(seats, needed))
}

test "a count of holders is checked against a vote by stake, whichever comes first" (seed: u64) {
  var rng = random.new(seed)
  holders = members(servers(60))
  seats = draw_stakes(edit rng, holders)
  needed = more_than(rng.between(40, 80), seats)

  // They overlap if there aren't enough holders to go round. The count is drawn near that point.
  fewest = fewest_holders(seats, needed)
  count = 60 - fewest + rng.between(-3, 3)
  by_count = at_least(count, shuffled(edit rng, holders))
  both = shuffled(edit rng, [by_count, weighted_at_least(needed, seats)])
  expect both[0].always_overlaps(both[1]) == (count + fewest > 60)
}

// Draws a house with several ways to pass a vote. Each takes its own majority of the same stakes,
// and perhaps some officers, so the house can't split in two.
fn draw_house(edit rng: random.Rng, house: Int) -> Rule {
  holders = members(numbered("{house}-", 60))
  seats = draw_stakes(edit rng, holders)
  ways = List.filled_by(rng.between(2, 4), way => {
    officers = members(numbered("officer {house}-{way}-", rng.below(3)))
    vote = weighted_at_least(more_than(rng.between(50, 80), seats), seats)
    all_of(shuffled(edit rng, officers + [vote]))
  })

  if rng.chance(0.5) { any_of(ways) } else { all_of([at_least(15, holders), any_of(ways)]) }
}

test "houses with several ways to pass overlap themselves, alone or together" (seed: u64) {
  var rng = random.new(seed)
  rule = majority(List.filled_by(rng.between(1, 3), house => draw_house(edit rng, house)))
  expect rule.always_overlaps(rule)
}

test "a vote is the same in any unit" (seed: u64) {
  var rng = random.new(seed)
  seats = draw_stakes(edit rng, members(servers(60)))
  needed = more_than(rng.between(30, 70), seats)
  rules = List.filled_by(2, _ => {
    unit = 1 + rng.below(1 << rng.between(1, 32))
    weighted_at_least(i128(needed) * unit, seats.map(seat => Seat {
      ..seat,
      weight: seat.weight * unit,
    }))
  })

  expect rules[0].is_equivalent(rules[1])
}

test "a vote by stake can lose its heaviest parties until they outweigh what it can spare" (
  seed: u64,
) {
  var rng = random.new(seed)
  holders = servers(90)
  seats = draw_stakes(edit rng, members(holders))
  spare = seats.sum(seat => seat.weight) * rng.between(25, 49) / 100
  rule = weighted_at_least(seats.sum(seat => seat.weight) - spare, seats)

  layout = Layout(runs("party", holders, 3))
  parties = seats.chunks(3).map(party => party.sum(seat => seat.weight))
  survived = heaviest_within(parties, spare)
  expect rule.more_domains_survived(layout, Allowance(), "party") == :up_to(survived)
  expect rule.survival(layout, Allowance([("party", 30)], members: 90)) is :stopped(outage)
    and outage.size() == survived + 1
}
