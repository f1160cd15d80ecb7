// Questions with far too many outages to try, whose answers are known from their shape.
import quorum { Allowance, Layout, at_least, majority, members, weighted_at_least }
import random
import ./helpers { draw_stakes, runs, servers }

test "67 of 100 survive and overlap with 33 members hit, but not with 34" {
  rule = at_least(67, members(servers(100)))
  expect rule.survival(Layout(), Allowance(members: 33)) == :survives
  expect rule.overlap_despite(rule, Layout(), Allowance(members: 33)) == :always

  expect rule.survival(Layout(), Allowance(members: 34)) is :stopped(outage)
    and outage.domains.is_empty()
    and outage.members.size == 34
    and rule.with_absent(outage.members) == :never_met

  expect rule.overlap_despite(rule, Layout(), Allowance(members: 34))
      is :separate(hit, first, second)
    and hit.domains.is_empty()
    and hit.members.size == 34
    and [first, second].all(group => group.size == 67 and rule.accepts(group))
    and first.filter(name => second.has(name)) == hit.members
}

fn site_rack_and(singles: Size) -> Allowance {
  Allowance([("site", 1), ("rack", 1)], members: singles)
}

test "31 of 45 servers, in five sites of three racks of three" {
  names = servers(45)
  rule = at_least(31, members(names))
  layout = Layout(runs("site", names, 9) + runs("rack", names, 3))
  expect rule.survival(layout, site_rack_and(2)) == :survives
  expect rule.more_members_survived(layout, site_rack_and(2)) == :up_to(0)
  expect rule.overlap_despite(rule, layout, site_rack_and(4)) == :always
  expect rule.overlap_despite(rule, layout, site_rack_and(5)) is :separate(outage, _, _)
    and outage.domains.size == 2
    and outage.members.size == 5
  expect rule.more_domains_survived(layout, Allowance(), "rack") == :up_to(4)
  expect rule.more_domains_survived(layout, Allowance(), "site") == :up_to(1)
}

test "a count of servers is checked against 33 racks, however it lists them" (seed: u64) {
  var rng = random.new(seed)
  var names = servers(99)
  layout = Layout(runs("rack", names, 3))
  rng.shuffle(edit names)
  needed = rng.between(60, 75)
  rule = at_least(needed, members(names))

  singles = rng.below(10)
  expect rule.more_domains_survived(layout, Allowance(members: singles), "rack")
    == :up_to((99 - needed - singles) / 3)

  // Two groups share at least this many, and the racks are drawn near the number that hits as many.
  shared = 2 * needed - 99
  racks = (shared - singles) / 3 + rng.below(2)
  answer = rule.overlap_despite(rule, layout, Allowance([("rack", racks)], members: singles))
  expect (answer is :always) == (3 * racks + singles < shared)
}

// How many of the heaviest weights add up to no more than `spare`.
fn heaviest_within(weights: [Int], spare: Int) -> Int {
  var left = spare
  for at, weight in weights.sorted().reversed() {
    left -= weight
    if left < 0 { return at }
  }

  weights.size
}

test "a vote by stake can lose its heaviest parties until they outweigh what it can spare" (
  seed: u64,
) {
  var rng = random.new(seed)
  holders = servers(90)
  seats = draw_stakes(edit rng, members(holders))
  spare = seats.sum(seat => seat.weight) * rng.between(25, 49) / 100
  rule = weighted_at_least(seats.sum(seat => seat.weight) - spare, seats)

  layout = Layout(runs("party", holders, 3))
  parties = seats.chunks(3).map(party => party.sum(seat => seat.weight))
  survived = heaviest_within(parties, spare)
  expect rule.more_domains_survived(layout, Allowance(), "party") == :up_to(survived)
  expect rule.survival(layout, Allowance([("party", 30)], members: 90)) is :stopped(outage)
    and outage.size() == survived + 1
}

test "single members are counted as quickly as losses, in a weighted vote of 40 sites" (seed: u64) {
  var rng = random.new(seed)
  sites = runs("site", servers(120), 3)
  rule = quorum.weighted_majority(
    draw_stakes(edit rng, sites.map(site => majority(members(site.members))))
  )
  expect rule.losses_survived() is :up_to(count)
    and rule.more_members_survived(Layout(sites), Allowance()) == :up_to(count)
}

test "a weighted vote of 33 sites survives some sites, and two members for each further one" (
  seed: u64,
) {
  var rng = random.new(seed)
  sites = runs("site", servers(99), 3)
  seats = draw_stakes(edit rng, sites.map(site => majority(members(site.members))))
  spare = seats.sum(seat => seat.weight) * rng.between(25, 49) / 100
  rule = weighted_at_least(seats.sum(seat => seat.weight) - spare, seats)

  survived = heaviest_within(seats.map(seat => seat.weight), spare)
  pairs = rng.below(3)
  expect rule.more_domains_survived(Layout(sites), Allowance(members: 2 * pairs), "site")
    == :up_to(survived - pairs)
}

test "a majority of 11 sites of 11 can lose six members for each site that's left to lose" {
  sites = runs("site", servers(121), 11)
  rule = majority(sites.map(site => majority(members(site.members))))
  lost = each(0..=5)
  expect rule.more_members_survived(Layout(sites), Allowance([("site", lost)]))
    == :up_to(6 * (6 - lost) - 1)
}

test "a layout can list a whole fleet, of which a rule mentions a few" {
  fleet = servers(20_000)
  layout = Layout(runs("host", fleet, 1) + runs("rack", fleet, 20))
  rule = majority(members(List.filled_by(45, at => fleet[at * 10])))
  expect rule.more_domains_survived(layout, Allowance([("host", 3)], members: 1), "rack")
    == :up_to(9)
}
