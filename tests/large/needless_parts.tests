// Rules with few smallest groups, though a part of them that never matters has far too many.
import quorum { Rule, Seat, all_of, any_of, at_least, majority, member, members, weighted_majority }
import random
import ../helpers { numbered, servers, shuffled }
import ../model { draw_plan, people }

fn shares() -> List<Seat> {
  List.filled_by(45, at => Seat { weight: (at + 10).pow(4), rule: member("h{at}") })
}

test "once the treasurer is present, the chair needs no shares" {
  chair = member("chair")
  ways: List<Rule> = [
    all_of([chair, member("treasurer")]),
    all_of([chair, weighted_majority(shares())]),
  ]
  rule = any_of(each(ways, ways.reversed()))
  expect rule.with_present(["treasurer"]).minimal_groups() == [["chair"]]
}

// Draws a rule with far too many groups to list. The six people may hold shares in it.
fn draw_huge(edit rng: random.Rng) -> Rule {
  holders = members(shuffled(edit rng, servers(60) + people)[..60])
  if rng.chance(0.3) {
    return majority(holders.chunks(3).map(site => majority(site)))
  }

  weighted_majority(holders.map(rule => Seat { weight: 1 + rng.below(1 << 40), rule }))
}

// Returns the same rule in other words, which bring in a huge one to no effect.
fn padded(edit rng: random.Rng, rule: Rule) -> Rule {
  huge = draw_huge(edit rng)
  again = any_of(rule.minimal_groups().map(group => all_of(members(group))))
  match rng.below(3) {
    0 => any_of(shuffled(edit rng, [again, all_of(shuffled(edit rng, [rule, huge]))]))
    1 => all_of(shuffled(edit rng, [again, any_of(shuffled(edit rng, [rule, huge]))]))
    else => majority(shuffled(edit rng, [again, rule, huge]))
  }
}

test "a part that never matters changes no smallest group, wherever it is" (seed: u64) {
  var rng = random.new(seed)
  parts = List.filled_by(rng.between(1, 3), _ => draw_plan(edit rng).rule())
  count = rng.between(1, parts.size)
  expect at_least(count, parts.map(part => padded(edit rng, part))).minimal_groups()
    == at_least(count, parts).minimal_groups()
}

test "nor does it if the rest of the rule has thousands" {
  var rng = random.new(each(1, 2, 3))
  chair = member("chair")
  board = majority(members(numbered("director", 15)))
  rule = any_of(shuffled(edit rng, [board, chair, all_of([chair, draw_huge(edit rng)])]))
  expect rule.minimal_groups() == [["chair"]] + board.minimal_groups()
}

test "a huge part that does matter isn't passed over" {
  // Any two holders can be spared, unless they have over a sixth of the shares.
  seats = shares()
  total = seats.sum(seat => seat.weight)
  by_shares = quorum.weighted_at_least(total - total / 6, seats)
  by_heads = at_least(43, seats.map(seat => seat.rule))
  groups = all_of([by_shares, by_heads]).minimal_groups()
  expect groups == by_heads.minimal_groups().filter(group => by_shares.accepts(group))
  expect groups.size < by_heads.minimal_groups().size
}
