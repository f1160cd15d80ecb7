// Votes with so many large, uneven weights that trying their groups would never finish.
import quorum {
  Seat, all_of, any_of, majority, member, members, weighted_at_least, weighted_majority,
}
import random
import ../helpers { draw_stakes, numbered }

fn stakes(prefix: Str, count: Size) -> List<Seat> {
  var rng = random.new(1)
  draw_stakes(edit rng, members(numbered(prefix, count)))
}

test "two majorities of the same stakes overlap, in whatever order they're listed" {
  seats = stakes("holder", 80)
  expect weighted_majority(seats).always_overlaps(weighted_majority(seats.reversed()))
}

test "two fifths of the stakes can be had twice" {
  seats = stakes("holder", 80)
  rule = weighted_at_least(seats.sum(seat => seat.weight) * 2 / 5, seats)
  expect not rule.always_overlaps(rule)
}

test "a majority of houses overlaps itself" {
  rule = majority(["a", "b", "c"].map(house => weighted_majority(stakes(house, 40))))
  expect rule.always_overlaps(rule)
}

test "a joint rule overlaps the rules that it joins" {
  before = weighted_majority(stakes("holder", 60))
  after = weighted_majority(stakes("holder", 65))
  joint = all_of([before, after])
  expect joint.always_overlaps(before) and after.always_overlaps(joint)
  expect joint.always_overlaps(joint)
}

// How many of the heaviest seats it takes to hold at least half of the weight.
fn fewest_to_block(seats: [Seat]) -> Int {
  var left = seats.map(seat => seat.weight).sorted()
  total = left.sum()
  while 2 * left.sum() > total { _ = left.pop() }
  seats.size - left.size
}

test "the worst losses are the heaviest stakes" {
  seats = stakes("holder", 60)
  expect weighted_majority(seats).losses_survived() == :up_to(fewest_to_block(seats) - 1)
}

test "it takes two of three houses to block" {
  rule = majority(["a", "b", "c"].map(house => weighted_majority(stakes(house, 25))))
  expect rule.losses_survived() == :up_to(2 * fewest_to_block(stakes("a", 25)) - 1)
}

test "sites with uneven stakes are blocked by two servers in each of the heaviest" {
  seats = stakes("site", 30).map(seat => Seat {
    ..seat,
    rule: majority(members(["{seat.rule}-a", "{seat.rule}-b", "{seat.rule}-c"])),
  })

  expect weighted_majority(seats).losses_survived() == :up_to(2 * fewest_to_block(seats) - 1)
}

test "a vote that passes by two thirds, or by a majority with the chair, overlaps itself" {
  seats = stakes("holder", 50)
  rule = any_of([
    weighted_at_least(seats.sum(seat => seat.weight) * 2 / 3, seats),
    all_of([weighted_majority(seats), member("chair")]),
  ])

  expect rule.always_overlaps(rule)
}

test "two thirds of the stakes overlap two thirds of the holders, and majorities don't" {
  seats = stakes("holder", 60)
  holders = seats.map(seat => seat.rule)
  by_stake = weighted_at_least(seats.sum(seat => seat.weight) * 2 / 3, seats)
  expect by_stake.always_overlaps(quorum.at_least(40, holders))
  expect not majority(holders).always_overlaps(weighted_majority(seats))
}

test "stakes that are counted in a smaller unit give the same majority" {
  seats = stakes("holder", 60)
  tenths = seats.map(seat => Seat { ..seat, weight: 10 * seat.weight })
  expect weighted_majority(seats).is_equivalent(weighted_majority(tenths))
}
