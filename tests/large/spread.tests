// Rules with a limit for each site: first on a few dozen servers, and then on a few large sites,
// where each site has a long run of votes.
import quorum {
  Allowance, Domain, Layout, Rule, all_of, at_least, majority, member, members, spread_at_least,
}
import random
import ../helpers { runs, servers, shuffled }

fn five_sites() -> Layout { Layout(runs("site", servers(45), 9)) }

fn of_45(count: Int, limit: Int) -> Rule {
  spread_at_least(count, servers(45), five_sites(), "site", limit)
}

test "any 23 of 45 servers, with five at most from each site, always overlap" {
  expect of_45(23, limit: 5).overlap(of_45(23, limit: 5)) == :always
}

test "any 22 of 45 servers, with five at most from each site, can miss each other" {
  rule = of_45(22, limit: 5)
  :separate(first, second) = rule.overlap(rule) else panic("they're said to overlap")
  expect not first.any(name => second.has(name))
  for group in [first, second] {
    expect group.size == 22 and group.all(name => servers(45).has(name))
    expect five_sites().domains.all(site => group.count(name => site.members.has(name)) <= 5)
  }
}

test "uneven sites overlap unless they can fill the count twice, however they're listed" (
  seed: u64,
) {
  var rng = random.new(seed)
  var names = servers(36), sites = runs("site", names, 6)
  for edit site in sites { site.members.truncate(rng.between(2, 6)) }
  rng.shuffle(edit names)
  rng.shuffle(edit sites)
  limit = rng.between(1, 5)

  // Two separate groups can use this many servers between them, and can share them out evenly.
  usable = names.size - sites.sum(site => max(site.members.size - 2 * limit, 0))
  count = usable / 2 + rng.below(2)
  rule = spread_at_least(count, names, Layout(sites), "site", limit)
  expect rule.always_overlaps(rule) == (2 * count > usable)
}

test "23 of 45 with five from each site are a majority, and are stopped by seven of one site" {
  rule = of_45(23, limit: 5)
  plain = majority(members(List.filled_by(45, at => "n{at % 5 * 9 + at / 5}")))
  expect rule.implies(plain) and not plain.implies(rule) and plain.always_overlaps(rule)
  expect rule.losses_survived() == :up_to(6)
  expect rule.survival(five_sites(), Allowance([("site", 1)])) is :stopped(_)
}

test "23 of 45 with six from each site survive any site, and four more servers" {
  expect of_45(23, limit: 6).more_members_survived(five_sites(), Allowance([("site", 1)]))
    == :up_to(4)
}

test "a layout can list a whole fleet, of which a rule with a limit counts a few" {
  fleet = servers(20_000)
  names = List.filled_by(45, at => fleet[at * 10])
  rule = spread_at_least(23, names, Layout(runs("rack", fleet, 20)), "rack", limit: 1)
  expect rule.accepts(names) and rule.losses_survived() == :up_to(0)
}

fn writes_on_200(per_site: Size, limit: Size) -> Rule {
  spread_at_least(101, servers(200), Layout(runs("site", servers(200), per_site)), "site", limit)
}

test "101 of 200 servers, in two sites or four, overlap a plain majority in any order" {
  (per_site, limit) = each((100, 60), (50, 30))
  writes = writes_on_200(per_site, limit)
  alternating = List.filled_by(200, at => "n{at % 2 * 100 + at / 2}")
  reads = majority(members(each(alternating, servers(200))))
  expect reads.overlap(writes) == :always and writes.overlap(reads) == :always
}

test "101 of 200 servers survive 59 losses in two sites, and 39 in four" {
  expect writes_on_200(100, limit: 60).losses_survived() == :up_to(59)
  expect writes_on_200(50, limit: 30).losses_survived() == :up_to(39)
}

const fleet_size = 120

// Deals the fleet out among two to six uneven sites.
fn draw_sites(edit rng: random.Rng) -> List<Domain> {
  count = rng.between(2, 6)
  var sites = List.filled_by(count, at => Domain { name: "site{at}", kind: "site", members: [] })
  for name in servers(fleet_size) {
    sites[min(rng.below(count), rng.below(count))].members.push(name)
  }

  sites
}

fn shuffled_rule(edit rng: random.Rng, count: Int, sites: [Domain], limit: Int) -> Rule {
  names = shuffled(edit rng, servers(fleet_size))
  spread_at_least(count, names, Layout(shuffled(edit rng, sites)), "site", limit)
}

// How many servers count, if all are present.
fn usable(sites: [Domain], limit: Int) -> Int { sites.sum(site => min(site.members.size, limit)) }

// Losses in a site only tell once its spare servers have gone, so this tries each set of sites.
fn fewest_to_stop(count: Int, sites: [Domain], limit: Int) -> Int {
  needed = usable(sites, limit) - count + 1
  var fewest = fleet_size
  for set in 0..(1 << sites.size) {
    hit = List
      .filled_by(sites.size, at => Int(at))
      .filter(at => ((set >> at) & 1) == 1)
      .map(at => sites[at])
    spare = hit.sum(site => site.members.size) - usable(hit, limit)
    if usable(hit, limit) >= needed { fewest = min(fewest, spare + needed) }
  }

  fewest
}

test "drawn large sites are stopped by the cheapest set of them, in any order" (seed: u64) {
  var rng = random.new(seed)
  sites = draw_sites(edit rng)
  limit = rng.between(5, 40)
  count = rng.between(1, usable(sites, limit))
  rule = shuffled_rule(edit rng, count, sites, limit)
  expect rule.losses_survived() == :up_to(fewest_to_stop(count, sites, limit) - 1)
  expect rule.shortest_group()?.size == count
}

test "drawn large sites overlap a count unless there are servers enough for both" (seed: u64) {
  var rng = random.new(seed)
  sites = draw_sites(edit rng)
  limit = rng.between(5, 40)
  count = rng.between(1, usable(sites, limit))
  plain = shuffled_rule(edit rng, count, sites, limit)

  // A leader who is one of the servers makes the smallest groups no larger.
  writes = if rng.chance(0.3) { all_of([member("n7"), plain]) } else { plain }
  readers = fleet_size - count + rng.below(2)
  reads = at_least(readers, members(shuffled(edit rng, servers(fleet_size))))
  both = shuffled(edit rng, [writes, reads])
  expect both[0].always_overlaps(both[1]) == (count + readers > fleet_size)
}

test "two limits on drawn large sites overlap unless the sites can fill both counts" (seed: u64) {
  var rng = random.new(seed)
  sites = draw_sites(edit rng)
  (limit, other_limit) = (rng.between(5, 40), rng.between(5, 40))
  count = usable(sites, limit) - rng.below(5)
  room = usable(sites, limit + other_limit) - count
  other_count = min(room + rng.below(2), usable(sites, other_limit))
  writes = shuffled_rule(edit rng, count, sites, limit)
  reads = shuffled_rule(edit rng, other_count, sites, other_limit)
  expect writes.always_overlaps(reads) == (other_count > room)
}
