// Rules that need a plain count of many servers.
import quorum { Allowance, Layout, at_least, majority, members }
import random
import ../helpers { runs, servers }

test "a large cluster can add one member in a step, but not two" {
  before = majority(members(servers(51)))
  expect before.always_overlaps(majority(members(servers(52))))
  expect not before.always_overlaps(majority(members(servers(53))))
}

test "any 999 of 1,000 have a group without each member" {
  groups = at_least(999, members(servers(1000))).minimal_groups()
  expect groups.size == 1000 and groups.all(group => group.size == 999)
}

test "67 of 100 survive and overlap with 33 members hit, but not with 34" {
  rule = at_least(67, members(servers(100)))
  expect rule.survival(Layout(), Allowance(members: 33)) == :survives
  expect rule.overlap_despite(rule, Layout(), Allowance(members: 33)) == :always

  expect rule.survival(Layout(), Allowance(members: 34)) is :stopped(outage)
    and outage.domains.is_empty()
    and outage.members.size == 34
    and rule.with_absent(outage.members) == :never_met

  expect rule.overlap_despite(rule, Layout(), Allowance(members: 34))
      is :separate(hit, first, second)
    and hit.domains.is_empty()
    and hit.members.size == 34
    and [first, second].all(group => group.size == 67 and rule.accepts(group))
    and first.filter(name => second.has(name)) == hit.members
}

fn site_rack_and(singles: Size) -> Allowance {
  Allowance([("site", 1), ("rack", 1)], members: singles)
}

test "31 of 45 servers, in five sites of three racks of three" {
  names = servers(45)
  rule = at_least(31, members(names))
  layout = Layout(runs("site", names, 9) + runs("rack", names, 3))
  expect rule.survival(layout, site_rack_and(2)) == :survives
  expect rule.more_members_survived(layout, site_rack_and(2)) == :up_to(0)
  expect rule.overlap_despite(rule, layout, site_rack_and(4)) == :always
  expect rule.overlap_despite(rule, layout, site_rack_and(5)) is :separate(outage, _, _)
    and outage.domains.size == 2
    and outage.members.size == 5
  expect rule.more_domains_survived(layout, Allowance(), "rack") == :up_to(4)
  expect rule.more_domains_survived(layout, Allowance(), "site") == :up_to(1)
}

test "a count of servers is checked against 33 racks, however it lists them" (seed: u64) {
  var rng = random.new(seed)
  var names = servers(99)
  layout = Layout(runs("rack", names, 3))
  rng.shuffle(edit names)
  needed = rng.between(60, 75)
  rule = at_least(needed, members(names))

  singles = rng.below(10)
  expect rule.more_domains_survived(layout, Allowance(members: singles), "rack")
    == :up_to((99 - needed - singles) / 3)

  // Two groups share at least this many, and the racks are drawn near the number that hits as many.
  shared = 2 * needed - 99
  racks = (shared - singles) / 3 + rng.below(2)
  answer = rule.overlap_despite(rule, layout, Allowance([("rack", racks)], members: singles))
  expect (answer is :always) == (3 * racks + singles < shared)
}

test "a layout can list a whole fleet, of which a rule mentions a few" {
  fleet = servers(20_000)
  layout = Layout(runs("host", fleet, 1) + runs("rack", fleet, 20))
  rule = majority(members(List.filled_by(45, at => fleet[at * 10])))
  expect rule.more_domains_survived(layout, Allowance([("host", 3)], members: 1), "rack")
    == :up_to(9)
}
