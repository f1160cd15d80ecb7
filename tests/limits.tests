// The least and the most that a caller can ask for.
import quorum { Seat, at_least, member, members, weighted_at_least, weighted_majority }
import ./helpers { panics }

fn lone_seat(weight: Int) -> List<Seat> { [Seat { weight, rule: member("a") }] }

test "a negative weight panics" {
  expect weighted_majority(lone_seat(1)) == member("a")
  expect weighted_majority(lone_seat(0)) == :never_met
  weight = each(-1, Int.min_value())
  expect panics(() => { _ = weighted_majority(lone_seat(weight)) })
}

test "a seat can't be given a negative weight later" {
  weight = each(-1, 0)
  did_panic = panics(() => {
    var seats = lone_seat(1)
    seats[0].weight = weight
    _ = weighted_majority(seats)
  })

  expect did_panic == (weight < 0)
}

test "a negative count panics" {
  expect at_least(0, members(["a"])) == :always_met
  count = each(-1, Int.min_value())
  expect panics(() => { _ = at_least(count, members(["a"])) })
}

test "a negative threshold panics" {
  expect weighted_at_least(0, lone_seat(1)) == :always_met
  needed = each(-1, Int.min_value())
  expect panics(() => { _ = weighted_at_least(needed, lone_seat(1)) })
}

test "a vote that needs more than it has is never met, however much more" {
  count = each(3, Size.largest() + 1, Int.max_value())
  expect at_least(count, members(["a", "b"])) == :never_met
  expect weighted_at_least(i128.max_value(), lone_seat(count)) == :never_met
}
