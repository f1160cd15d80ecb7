// Votes of many sites, each of which has a vote of its own. First the sites count alike, and then
// they have uneven weights.
import quorum {
  Allowance, Layout, Rule, Seat, all_of, any_of, at_least, majority, member, members,
  weighted_at_least, weighted_majority,
}
import random
import ../helpers { draw_stakes, numbered, runs, servers, shuffled }
import ./weights { fewest_to_block, heaviest_totals, heaviest_within, more_than }

// A rule for each server of a site.
fn members_of(site: Int, count: Size) -> List<Rule> { members(numbered("{site}-", count)) }

test "seven sites of seven survive any fifteen losses" {
  rule = majority(List.filled_by(7, site => majority(members_of(site, 7))))
  expect rule.always_overlaps(rule) and rule.losses_survived() == :up_to(15)
}

test "a rule about all the servers can come before or after one about their sites" {
  by_site = majority(List.filled_by(17, site => majority(members_of(site, 3))))
  everyone = members(List.filled_by(51, at => "{at % 17}-{at / 17}"))
  reads = at_least(34, everyone)
  expect by_site.always_overlaps(reads) and reads.always_overlaps(by_site)
  expect all_of([by_site, majority(everyone)]).losses_survived() == :up_to(17)
  expect all_of([majority(everyone), by_site]).losses_survived() == :up_to(17)
}

test "a count of servers is checked against their sites, whichever comes first" (seed: u64) {
  var rng = random.new(seed)
  sites = List.filled_by(21, site => members_of(site, 3))
  by_site = majority(shuffled(edit rng, sites.map(site => majority(site))))
  count = rng.between(38, 45)
  by_count = at_least(count, shuffled(edit rng, sites.flat_map(site => copy site)))

  // It takes 22 servers to meet the sites' rule, and there are 63.
  both = shuffled(edit rng, [by_site, by_count])
  expect both[0].always_overlaps(both[1]) == (count + 22 > 63)
}

test "a count of servers is joined to a need for every site, in any order" (seed: u64) {
  var rng = random.new(seed)
  sites = List.filled_by(24, site => members_of(site, 2))
  count = rng.between(20, 30)
  by_count = at_least(count, shuffled(edit rng, sites.flat_map(site => copy site)))
  rule = all_of(shuffled(edit rng, [by_count] + sites.map(site => any_of(site))))
  expect rule.shortest_group()?.size == max(count, 24)
}

test "a majority of 11 sites of 11 can lose six members for each site that's left to lose" {
  sites = runs("site", servers(121), 11)
  rule = majority(sites.map(site => majority(members(site.members))))
  lost = each(0..=5)
  expect rule.more_members_survived(Layout(sites), Allowance([("site", lost)]))
    == :up_to(6 * (6 - lost) - 1)
}

test "sites with uneven stakes are blocked by two servers in each of the heaviest" {
  var rng = random.new(1)
  seats = draw_stakes(edit rng, members(numbered("site", 30))).map(seat => Seat {
    ..seat,
    rule: majority(members(["{seat.rule}-a", "{seat.rule}-b", "{seat.rule}-c"])),
  })

  expect weighted_majority(seats).losses_survived() == :up_to(2 * fewest_to_block(seats) - 1)
}

// The fewest members who bring `needed`, if each seat takes one, two or three of its own. Of the
// seats that take the same number, the heaviest are best, so this tries each count of each.
fn fewest_members(seats: [Seat], costs: [Int], needed: Int) -> Int? {
  totals = [1, 2, 3].map(
    cost => heaviest_totals(List.filled_by(seats.size, at => if costs[at] == cost {
      seats[at].weight
    } else {
      0
    }))
  )

  var sizes = List<Int>()
  for ones, first in totals[0] {
    for twos, second in totals[1] {
      threes = totals[2].find_where(third => first + second + third >= needed) else continue
      sizes.push(ones + 2 * twos + 3 * threes)
    }
  }

  sizes.min()
}

test "any weighted vote of separate sites has its shortest groups found" (seed: u64) {
  var rng = random.new(seed)
  to_meet = List.filled_by(40, _ => rng.between(1, 3))
  to_block = List.filled_by(40, _ => rng.between(1, 3))
  sites =
    List.filled_by(40, at => at_least(to_meet[at], members_of(at, to_meet[at] + to_block[at] - 1)))
  seats = draw_stakes(edit rng, sites)
  needed = more_than(rng.between(30, 70), seats)
  spare = seats.sum(seat => seat.weight) - needed

  rule = weighted_at_least(needed, seats)
  expect rule.shortest_group()?.size == fewest_members(seats, to_meet, needed)
  expect rule.shortest_blocking_group()?.size == fewest_members(seats, to_block, spare + 1)
}

test "a few servers that are in two sites each don't stop that" (seed: u64) {
  var rng = random.new(seed)
  seats = draw_stakes(edit rng, List.filled_by(40, site => at_least(2, members_of(site, 3))))
  separate = weighted_at_least(more_than(50, seats), seats)
  fewest = separate.shortest_group()?.size else panic("a majority can be met")

  var rule = copy separate
  count = rng.between(1, 3)
  for site in 0..count { rule = rule.substitute("{site}-0", member("{site + 20}-0")) }

  // Each shared server can save one member at most.
  group = rule.shortest_group() else panic("a majority can be met")
  expect rule.accepts(group) and fewest - count <= group.size <= fewest
}

test "single members are counted as quickly as losses, in a weighted vote of 40 sites" (seed: u64) {
  var rng = random.new(seed)
  sites = runs("site", servers(120), 3)
  rule =
    weighted_majority(draw_stakes(edit rng, sites.map(site => majority(members(site.members)))))
  expect rule.losses_survived() is :up_to(count)
    and rule.more_members_survived(Layout(sites), Allowance()) == :up_to(count)
}

test "a weighted vote of 33 sites survives some sites, and two members for each further one" (
  seed: u64,
) {
  var rng = random.new(seed)
  sites = runs("site", servers(99), 3)
  seats = draw_stakes(edit rng, sites.map(site => majority(members(site.members))))
  spare = seats.sum(seat => seat.weight) * rng.between(25, 49) / 100
  rule = weighted_at_least(seats.sum(seat => seat.weight) - spare, seats)

  survived = heaviest_within(seats.map(seat => seat.weight), spare)
  pairs = rng.below(3)
  expect rule.more_domains_survived(Layout(sites), Allowance(members: 2 * pairs), "site")
    == :up_to(survived - pairs)
}
