// Rules with a limit that have far too many groups to try, whose answers are known from their
// shape.
import quorum { Allowance, Layout, Rule, majority, members, spread_at_least }
import random
import ./helpers { runs, servers }

fn five_sites() -> Layout { Layout(runs("site", servers(45), 9)) }

fn of_45(count: Int, limit: Int) -> Rule {
  spread_at_least(count, servers(45), five_sites(), "site", limit)
}

test "any 23 of 45 servers, with five at most from each site, always overlap" {
  expect of_45(23, limit: 5).overlap(of_45(23, limit: 5)) == :always
}

test "any 22 of 45 servers, with five at most from each site, can miss each other" {
  rule = of_45(22, limit: 5)
  :separate(first, second) = rule.overlap(rule) else panic("they're said to overlap")
  expect not first.any(name => second.has(name))
  for group in [first, second] {
    expect group.size == 22 and group.all(name => servers(45).has(name))
    expect five_sites().domains.all(site => group.count(name => site.members.has(name)) <= 5)
  }
}

test "uneven sites overlap unless they can fill the count twice, however they're listed" (
  seed: u64,
) {
  var rng = random.new(seed)
  var names = servers(36), sites = runs("site", names, 6)
  for edit site in sites { site.members.truncate(rng.between(2, 6)) }
  rng.shuffle(edit names)
  rng.shuffle(edit sites)
  limit = rng.between(1, 5)

  // Two separate groups can use this many servers between them, and can share them out evenly.
  usable = names.size - sites.sum(site => max(site.members.size - 2 * limit, 0))
  count = usable / 2 + rng.below(2)
  rule = spread_at_least(count, names, Layout(sites), "site", limit)
  expect rule.always_overlaps(rule) == (2 * count > usable)
}

test "23 of 45 with five from each site are a majority, and are stopped by seven of one site" {
  rule = of_45(23, limit: 5)
  plain = majority(members(List.filled_by(45, at => "n{at % 5 * 9 + at / 5}")))
  expect rule.implies(plain) and not plain.implies(rule) and plain.always_overlaps(rule)
  expect rule.losses_survived() == :up_to(6)
  expect rule.survival(five_sites(), Allowance([("site", 1)])) is :stopped(_)
}

test "23 of 45 with six from each site survive any site, and four more servers" {
  expect of_45(23, limit: 6).more_members_survived(five_sites(), Allowance([("site", 1)]))
    == :up_to(4)
}

test "a layout can list a whole fleet, of which a rule with a limit counts a few" {
  fleet = servers(20_000)
  names = List.filled_by(45, at => fleet[at * 10])
  rule = spread_at_least(23, names, Layout(runs("rack", fleet, 20)), "rack", limit: 1)
  expect rule.accepts(names) and rule.losses_survived() == :up_to(0)
}
