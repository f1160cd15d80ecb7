// Times the questions about outages that bench/README.md gives times for.
import quorum { Allowance, Layout, Rule, Seat, all_of, at_least, members }
import random
import ./helpers { domains, numbered, time }

fn two_thirds(rules: [Rule]) -> Rule { at_least(2 * rules.size / 3 + 1, rules) }

fn two_thirds_by_stake(rules: [Rule]) -> Rule {
  var rng = random.new(1)
  seats = rules.map(rule => Seat { weight: 1 + rng.below(1 << 40), rule })
  quorum.weighted_at_least(2 * seats.sum(seat => seat.weight) / 3 + 1, seats)
}

// Each rule is allowed one domain of each kind, and two members.
fn time_questions(title: Str, rule: Rule, layout: Layout) {
  kinds = Set.of(layout.domains.map(domain => domain.kind)).into_list()
  allowance = Allowance(kinds.map(kind => (kind, quorum.Count(1))), members: 2)
  Console.print(title)
  time("survives", () => "{rule.survival(layout, allowance) is :survives}")
  time("members", () => "{rule.more_members_survived(layout, allowance)}")
  for kind in kinds {
    time(kind, () => "{rule.more_domains_survived(layout, allowance, kind)}")
  }

  time("overlaps itself", () => "{rule.overlap_despite(rule, layout, allowance) is :always}")
  wider = Allowance(allowance.domains, members: 8)
  time("and with 8 members", () => "{rule.overlap_despite(rule, layout, wider) is :always}")
}

fn time_servers(count: Size, per_site: Size, per_rack: Size) {
  servers = numbered("node", count)
  sites = domains("site", servers, at => at / per_site)
  racks = domains("rack", servers, at => at / per_rack)
  time_questions(
    "Two thirds of {count} servers",
    two_thirds(members(servers)),
    Layout(sites + racks),
  )
}

fn time_feeds(side: Size) {
  servers = numbered("node", side * side)
  sites = domains("site", servers, at => at / side)
  feeds = domains("feed", servers, at => at % side)
  rule = two_thirds(sites.map(site => two_thirds(members(site.members))))
  time_questions("{side} sites of {side}, with feeds", rule, Layout(sites + feeds))
}

fn time_weighted_sites(count: Size) {
  sites = domains("site", numbered("node", 3 * count), at => at / 3)
  rule = two_thirds_by_stake(sites.map(site => quorum.majority(members(site.members))))
  time_questions("{count} sites of 3, with uneven stakes", rule, Layout(sites))
}

fn time_stakes_and_sites(count: Size) {
  sites = domains("site", numbered("node", 3 * count), at => at / 3)
  by_site = two_thirds(sites.map(site => quorum.majority(members(site.members))))
  rule = all_of([two_thirds_by_stake(members(numbered("node", 3 * count))), by_site])
  time_questions("{3 * count} uneven stakes, and their {count} sites", rule, Layout(sites))
}

// Each shard has its copies in racks of its own.
fn time_shards(count: Size, copies: Size, fleet: Size) {
  var rng = random.new(1), racks = domains("rack", numbered("node", fleet), at => at / 4)
  store = all_of(List.filled_by(count, _ => {
    rng.shuffle(edit racks)
    quorum.majority(members(racks[..copies].map(rack => rack.members[rng.below(4)])))
  }))

  time_questions("{count} shards of {copies} on {fleet} servers", store, Layout(racks))
  time("losses survived", () => "{store.losses_survived()}")
}

fn main() {
  time_servers(45, 9, 3)
  time_servers(1000, 100, 10)
  holders = numbered("node", 100)
  time_questions(
    "100 uneven stakes in 25 parties",
    two_thirds_by_stake(members(holders)),
    Layout(domains("party", holders, at => at % 25)),
  )
  time_feeds(7)
  time_feeds(11)
  time_weighted_sites(50)
  time_stakes_and_sites(15)
  time_shards(1000, copies: 9, fleet: 200)
}
