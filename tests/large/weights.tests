// Sums of weights, from which stakes.tests and sites.tests work out the answers that they expect.
import quorum { Seat }

// The least weight that's more than this share of the stakes.
pub fn more_than(percent: Int, seats: [Seat]) -> Int {
  seats.sum(seat => seat.weight) * percent / 100 + 1
}

// What the heaviest 0, 1, 2 and so on of these weights add up to.
pub fn heaviest_totals(weights: [Int]) -> List<Int> {
  var totals: List<Int> = [0]
  for at, weight in weights.sorted().reversed() { totals.push(totals[at] + weight) }
  totals
}

// How many of the heaviest weights add up to no more than `spare`.
pub fn heaviest_within(weights: [Int], spare: Int) -> Int {
  var left = spare
  for at, weight in weights.sorted().reversed() {
    left -= weight
    if left < 0 { return at }
  }

  weights.size
}

// How many of the heaviest seats it takes to hold at least half of the weight.
pub fn fewest_to_block(seats: [Seat]) -> Int {
  var left = seats.map(seat => seat.weight).sorted()
  total = left.sum()
  while 2 * left.sum() > total { _ = left.pop() }
  seats.size - left.size
}
