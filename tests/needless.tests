// Rules with few smallest groups, though a part of them that never matters has far too many.
import quorum { Rule, Seat, all_of, any_of, member, weighted_majority }

fn shares() -> List<Seat> {
  List.filled_by(45, at => Seat { weight: (at + 10).pow(4), rule: member("h{at}") })
}

test "once the treasurer is present, the chair needs no shares" {
  chair = member("chair")
  ways: List<Rule> = [
    all_of([chair, member("treasurer")]),
    all_of([chair, weighted_majority(shares())]),
  ]
  rule = any_of(each(ways, ways.reversed()))
  expect rule.with_present(["treasurer"]).minimal_groups() == [["chair"]]
}
