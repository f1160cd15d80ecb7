// Stores that need every one of many shards, whose servers overlap.
import quorum { Allowance, Layout, Rule, all_of, any_of, majority, members }
import ./outage_sizes { runs }
import ./shapes { servers }

fn shards_of_five() -> List<List<Text>> {
  List.filled_by(48, at => [0, 1, 4, 9, 16].map(step => "n{(at + step) % 48}"))
}

fn shards_of_three() -> List<List<Text>> {
  List.filled_by(1000, at => {
    gap = at % 10 + 1
    [0, gap, 3 * gap + 20].map(step => "n{(at / 10 + step) % 100}")
  })
}

fn majorities(shards: [List<Text>]) -> List<Rule> { shards.map(shard => majority(members(shard))) }

fn are_of_one_shard(names: [Text], shards: [List<Text>]) -> Bool {
  shards.any(shard => names.all(name => shard.has(name)))
}

test "48 shards of five survive two losses, and are stopped by three servers of one shard" {
  store = all_of(majorities(shards_of_five()))
  expect store.losses_survived() == :up_to(2)
  expect store.more_members_survived(Layout(), Allowance()) == :up_to(2)
  expect store.survival(Layout(), Allowance(members: 3)) is :stopped(outage)
    and outage.size() == 3
    and outage.domains.is_empty()
    and are_of_one_shard(outage.members, shards_of_five())
}

test "the shortest group for any of 48 shards is three servers of one" {
  expect any_of(majorities(shards_of_five())).shortest_group() is some(group)
    and group.size == 3
    and are_of_one_shard(group, shards_of_five())
}

test "48 shards of five survive any one rack, and then no more servers" {
  store = all_of(majorities(shards_of_five()))
  layout = Layout(runs("rack", servers(48), 4))
  expect store.survival(layout, Allowance([("rack", 1)])) == :survives
  expect store.more_members_survived(layout, Allowance([("rack", 1)])) == :up_to(0)
}

test "a thousand shards of three survive one loss" {
  store = all_of(majorities(shards_of_three()))
  expect store.losses_survived() == :up_to(1)
  expect store.shortest_blocking_group() is some(group)
    and group.size == 2
    and are_of_one_shard(group, shards_of_three())
}
