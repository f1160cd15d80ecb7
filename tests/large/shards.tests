// Stores that need every one of many shards, whose servers overlap.
import quorum { Allowance, Layout, Margin, Rule, Seat, all_of, any_of, majority, member, members }
import random
import ../helpers { runs, servers, shuffled }

fn shards_of_five() -> List<List<Text>> {
  List.filled_by(48, at => [0, 1, 4, 9, 16].map(step => "n{(at + step) % 48}"))
}

fn shards_of_three() -> List<List<Text>> {
  List.filled_by(1000, at => {
    gap = at % 10 + 1
    [0, gap, 3 * gap + 20].map(step => "n{(at / 10 + step) % 100}")
  })
}

fn majorities(shards: [List<Text>]) -> List<Rule> { shards.map(shard => majority(members(shard))) }

fn are_of_one_shard(names: [Text], shards: [List<Text>]) -> Bool {
  shards.any(shard => names.all(name => shard.has(name)))
}

test "48 shards of five survive two losses, and are stopped by three servers of one shard" {
  store = all_of(majorities(shards_of_five()))
  expect store.losses_survived() == :up_to(2)
  expect store.more_members_survived(Layout(), Allowance()) == :up_to(2)
  expect store.survival(Layout(), Allowance(members: 3)) is :stopped(outage)
    and outage.size() == 3
    and outage.domains.is_empty()
    and are_of_one_shard(outage.members, shards_of_five())
}

test "the shortest group for any of 48 shards is three servers of one" {
  expect any_of(majorities(shards_of_five())).shortest_group() is some(group)
    and group.size == 3
    and are_of_one_shard(group, shards_of_five())
}

test "48 shards of five survive any one rack, and then no more servers" {
  store = all_of(majorities(shards_of_five()))
  layout = Layout(runs("rack", servers(48), 4))
  expect store.survival(layout, Allowance([("rack", 1)])) == :survives
  expect store.more_members_survived(layout, Allowance([("rack", 1)])) == :up_to(0)
}

test "a thousand shards of three survive one loss" {
  store = all_of(majorities(shards_of_three()))
  expect store.losses_survived() == :up_to(1)
  expect store.shortest_blocking_group() is some(group)
    and group.size == 2
    and are_of_one_shard(group, shards_of_three())
}

// Draws a shard on these nine servers. It may have weights or a leader, or be moving between two
// sets of five.
fn draw_shard(edit rng: random.Rng, names: [Text]) -> Rule {
  copies = members(names)
  match rng.below(4) {
    0 => majority(copies[..rng.between(5, 9)])
    1 => quorum.weighted_majority(copies.map(rule => Seat { weight: rng.between(2, 3), rule }))
    2 => any_of([all_of([member(names[0]), majority(copies)]), quorum.at_least(6, copies)])
    else => all_of([majority(copies[..5]), majority(copies[3..8])])
  }
}

// Draws shards that have no two copies in one rack of four.
fn draw_shards(edit rng: random.Rng, count: Size, fleet: [Text]) -> List<Rule> {
  racks = runs("rack", fleet, 4)
  List.filled_by(count, _ => {
    names = shuffled(edit rng, racks)[..9].map(rack => rack.members[rng.below(4)])
    draw_shard(edit rng, names)
  })
}

test "a drawn store is blocked as soon as its weakest shard, and one shard is met as soon" (
  seed: u64,
) {
  var rng = random.new(seed)
  shards = draw_shards(edit rng, 60, servers(80))
  tables = shards.chunks(rng.between(1, 60))
  expect all_of(tables.map(table => all_of(table))).shortest_blocking_group()?.size
    == shards.filter_map(shard => shard.shortest_blocking_group()?.size).min()
  expect any_of(tables.map(table => any_of(table))).shortest_group()?.size
    == shards.filter_map(shard => shard.shortest_group()?.size).min()
}

fn least_margin(margins: [Margin]) -> Margin {
  if margins.has(:already_stopped) { return :already_stopped }
  counts = margins.filter_map(margin => if margin is :up_to(count) { count } else { none })
  :up_to(counts.min() else return :unlimited)
}

fn expect_the_weakest_to_decide(shards: [Rule], layout: Layout, allowance: Allowance) {
  store = all_of(shards)
  expect store.more_members_survived(layout, allowance)
    == least_margin(shards.map(shard => shard.more_members_survived(layout, allowance)))
  expect store.more_domains_survived(layout, allowance, "rack")
    == least_margin(shards.map(shard => shard.more_domains_survived(layout, allowance, "rack")))
}

test "a drawn store can lose as much more as its weakest shard can" (seed: u64) {
  var rng = random.new(seed)
  shards = draw_shards(edit rng, 20, servers(48))
  allowance = Allowance([("rack", rng.below(2))], members: rng.below(2))
  expect_the_weakest_to_decide(shards, Layout(runs("rack", servers(48), 4)), allowance)
}

test "so can a store of 500 shards, placed with no regard to its racks and sites" {
  var rng = random.new(1)
  fleet = servers(300)
  shards = List.filled_by(500, _ => majority(members(shuffled(edit rng, fleet)[..15])))
  layout = Layout(runs("rack", fleet, 2) + runs("site", shuffled(edit rng, fleet), 4))
  expect_the_weakest_to_decide(shards, layout, Allowance([("site", 1), ("rack", 1)]))
}

test "a seat that's awkward by itself isn't searched by itself" {
  var rng = random.new(1)
  holders = members(servers(60))
  by_stake =
    quorum.weighted_majority(holders.map(rule => Seat { weight: 1 + rng.below(1 << 40), rule }))
  awkward = any_of([by_stake, majority(holders.chunks(3).map(site => majority(site)))])
  expect all_of([awkward, quorum.at_least(59, holders)]).losses_survived() == :up_to(1)
}
