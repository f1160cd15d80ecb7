// Comparing two votes that give the same seats different weights, such as by stake and by heads.
//
// One vote's weight is exchanged for the other's at a fixed rate. A group that meets the first vote
// then has at least its needed weight at that rate, less what each seat loses by the exchange.
part of quorum

// A seat of the goal, and the weight of a premise's seat that implies it.
type Pairing { given: Weight, wanted: read Seat }

// So much of the premise's weight is taken to be worth so much of the goal's.
type Rate { given: Weight, wanted: Weight }

// If this returns true, seats with `given` weight in the premise have `wanted` weight in the goal.
fn is_worth(pairs: [Pairing], given: Needed, wanted: Needed) -> Bool {
  claim if result { carries_over(pairs, given, wanted) }

  is_worth_at(Rate { given: 1, wanted: 1 }, pairs, given, wanted)
    or (best_rate(pairs, given) is some(rate) and is_worth_at(rate, pairs, given, wanted))
}

fn is_worth_at(rate: Rate, pairs: [Pairing], given: Needed, wanted: Needed) -> Bool {
  claim if result { carries_over(pairs, given, wanted) }

  // If the products are too large to hold, the question is left to the search.
  brought = given.checked_mul(rate.wanted) else return false
  too_little = max(wanted - 1, 0).checked_mul(rate.given) else return false
  var margin = brought - too_little
  for at, pair in pairs {
    invariant every group: List<Text> {
      rate.given * wanted_support(pairs[..at], group) - too_little
        >= rate.wanted * given_support(pairs[..at], group) - brought + margin
    }

    if margin <= 0 { return false }
    margin -= max(i128(pair.given) * rate.wanted - i128(pair.wanted.weight) * rate.given, 0)
  }

  margin > 0
}

// Collects `given` weight from the seats that help the goal least, and returns the last one's rate.
// No other rate shows more. Rounding here can only cost speed, since `is_worth_at` is exact.
fn best_rate(pairs: [Pairing], given: Needed) -> Rate? {
  var rates = pairs.map(pair => Rate { given: pair.given, wanted: pair.wanted.weight })
  rates.retain(rate => rate.given > 0)
  rates.sort_by(rate => F64(rate.wanted) / F64(rate.given))

  var missing: i128 = given
  for rate in rates {
    if missing <= rate.given {
      common = rate.given.gcd(rate.wanted)
      return Rate { given: rate.given / common, wanted: rate.wanted / common }
    }

    missing -= rate.given
  }

  none
}

spec fn carries_over(pairs: [Pairing], given: Int, wanted: Int) -> Bool {
  every group: List<Text> {
    if given_support(pairs, group) >= given { wanted_support(pairs, group) >= wanted }
  }
}

spec fn given_support(pairs: [Pairing], group: [Text]) -> Int {
  pairs.sum(pair => if meets(pair.wanted.rule, group) { pair.given } else { 0 })
}

spec fn wanted_support(pairs: [Pairing], group: [Text]) -> Int {
  pairs.sum(pair => if meets(pair.wanted.rule, group) { pair.wanted.weight } else { 0 })
}
