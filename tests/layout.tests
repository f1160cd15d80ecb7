// Building layouts and allowances, and the mistakes that a caller can make with them.
import quorum { Allowance, Domain, Layout, Rule, member }
import ./helpers { panics, site }

fn east() -> Domain { site("east", ["a"]) }

fn west() -> Domain { site("west", ["a"]) }

test "layouts and allowances are plain values" {
  expect Layout([east()]) == Layout([east()]) and Layout([east()]) != Layout()
  expect Layout([west(), east()]).domains == [west(), east()]
  expect Allowance() == Allowance([], members: 0) and Allowance() != Allowance(members: 1)
  expect Allowance([("site", 2)]).domains == [("site", 2)]
}

test "two domains with one name panic, whatever their kinds" {
  name = each("east", "East", "a")
  last = Domain { name, kind: each("site", "rack"), members: [] }
  expect panics(() => { _ = Layout([east(), west(), last]) }) == (name == "east")
}

test "a kind given twice panics, whatever its counts" {
  kind = each("site", "feed")
  count = each(0, 1, 2)
  expect panics(() => { _ = Allowance([("site", 1), ("rack", 1), (kind, count)]) })
    == (kind == "site")
}

test "a negative count in an allowance panics" {
  count = each(Int.min_value(), -1, 0, Int.max_value())
  expect panics(() => { _ = Allowance(members: count) }) == (count < 0)
  expect panics(() => { _ = Allowance([("site", count)]) }) == (count < 0)
}

test "allowing a kind that no domain has panics, even if it couldn't matter" {
  kind = each("site", "sites", "east")
  layout = Layout([east()])
  allowance = Allowance([(kind, each(0, 1))])
  rule = each(member("a"), Rule.always_met, Rule.never_met)
  expect panics(() => { _ = rule.survival(layout, allowance) }) == (kind != "site")
  expect panics(() => { _ = rule.more_members_survived(layout, allowance) }) == (kind != "site")
  expect panics(() => { _ = rule.more_domains_survived(layout, allowance, "site") })
    == (kind != "site")
  expect panics(() => { _ = rule.overlap_despite(rule, layout, allowance) }) == (kind != "site")
}

test "asking about a kind that no domain has panics, even if it couldn't matter" {
  kind = each("site", "sites", "east")
  layout = Layout([east()])
  allowance = Allowance(members: each(0, 1))
  rule = each(member("a"), Rule.always_met, Rule.never_met)
  expect panics(() => { _ = rule.more_domains_survived(layout, allowance, kind) })
    == (kind != "site")
}
