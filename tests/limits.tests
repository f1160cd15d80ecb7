// The least and the most that a caller can ask for.
import quorum { Rule, Seat, at_least, member, members, weighted_at_least, weighted_majority }
import sim
import tasks

// Returns the rule that's built, or none if building it panics.
fn attempt(build: concurrent fn() -> Rule) -> Rule? {
  sim.allow_panics(1)
  tasks.isolated(() => build()) catch stop {
    expect stop.reason is :panic
    return none
  }
}

fn lone_seat(weight: Int) -> List<Seat> { [Seat { weight, rule: member("a") }] }

test "a negative weight panics" {
  expect attempt(() => weighted_majority(lone_seat(1))) == member("a")
  expect attempt(() => weighted_majority(lone_seat(0))) == :never_met
  weight = each(-1, Int.min_value())
  expect attempt(() => weighted_majority(lone_seat(weight))) is none
}

test "a seat can't be given a negative weight later" {
  weight = each(-1, 0)
  built = attempt(() => {
    var seats = lone_seat(1)
    seats[0].weight = weight
    weighted_majority(seats)
  })

  expect (built is none) == (weight < 0)
}

test "a negative count panics" {
  expect attempt(() => at_least(0, members(["a"]))) == :always_met
  count = each(-1, Int.min_value())
  expect attempt(() => at_least(count, members(["a"]))) is none
}

test "a negative threshold panics" {
  expect attempt(() => weighted_at_least(0, lone_seat(1))) == :always_met
  needed = each(-1, Int.min_value())
  expect attempt(() => weighted_at_least(needed, lone_seat(1))) is none
}

test "a vote that needs more than it has is never met, however much more" {
  count = each(3, Size.largest() + 1, Int.max_value())
  expect at_least(count, members(["a", "b"])) == :never_met
  expect weighted_at_least(i128.max_value(), lone_seat(count)) == :never_met
}
