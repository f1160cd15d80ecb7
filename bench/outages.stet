// Times the questions about outages that README.md gives times for.
import quorum { Allowance, Domain, Layout, Rule, Seat, all_of, at_least, members }
import random

fn numbered(count: Size) -> List<Text> { List.filled_by(count, at => "node{at}") }

// Puts each run of `size` names in a domain.
fn runs(kind: Str, names: [Text], size: Size) -> List<Domain> {
  List.filled_by(names.size / size, at => Domain {
    name: "{kind}{at}",
    kind,
    members: names[at * size..(at + 1) * size],
  })
}

// Deals the names out among `count` domains, which so cross the runs.
fn dealt(kind: Str, names: [Text], count: Size) -> List<Domain> {
  List.filled_by(count, at => Domain {
    name: "{kind}{at}",
    kind,
    members: List.filled_by(names.size / count, row => names[row * count + at]),
  })
}

fn two_thirds(rules: [Rule]) -> Rule { at_least(2 * rules.size / 3 + 1, rules) }

fn two_thirds_by_stake(rules: [Rule]) -> Rule {
  var rng = random.new(1)
  seats = rules.map(rule => Seat { weight: 1 + rng.below(1 << 40), rule })
  quorum.weighted_at_least(2 * seats.sum(seat => seat.weight) / 3 + 1, seats)
}

fn time(question: Str, answer: fn() -> Text) {
  start = Clock.monotonic()
  Console.print("  {question}: {answer()}, in {Clock.monotonic() - start}")
}

// Each rule is allowed one domain of each kind, and two members.
fn time_questions(title: Str, rule: Rule, domains: [Domain]) {
  layout = Layout(domains)
  kinds = Set.of(domains.map(domain => domain.kind)).into_list()
  allowance = Allowance(kinds.map(kind => (kind, quorum.Count(1))), members: 2)
  Console.print(title)
  time("survives", () => "{rule.survival(layout, allowance) is :survives}")
  time("members", () => "{rule.more_members_survived(layout, allowance)}")
  for kind in kinds {
    time(kind, () => "{rule.more_domains_survived(layout, allowance, kind)}")
  }

  time("overlaps itself", () => "{rule.overlap_despite(rule, layout, allowance) is :always}")
  wider = Allowance(allowance.domains, members: 8)
  time("and with 8 members", () => "{rule.overlap_despite(rule, layout, wider) is :always}")
}

fn time_servers(count: Size, per_site: Size, per_rack: Size) {
  servers = numbered(count)
  domains = runs("site", servers, per_site) + runs("rack", servers, per_rack)
  time_questions("Two thirds of {count} servers", two_thirds(members(servers)), domains)
}

fn time_feeds(side: Size) {
  servers = numbered(side * side)
  sites = runs("site", servers, side)
  rule = two_thirds(sites.map(site => two_thirds(members(site.members))))
  time_questions("{side} sites of {side}, with feeds", rule, sites + dealt("feed", servers, side))
}

fn time_weighted_sites(count: Size) {
  sites = runs("site", numbered(3 * count), 3)
  rule = two_thirds_by_stake(sites.map(site => quorum.majority(members(site.members))))
  time_questions("{count} sites of 3, with uneven stakes", rule, sites)
}

fn time_stakes_and_sites(count: Size) {
  sites = runs("site", numbered(3 * count), 3)
  by_site = two_thirds(sites.map(site => quorum.majority(members(site.members))))
  rule = all_of([two_thirds_by_stake(members(numbered(3 * count))), by_site])
  time_questions("{3 * count} uneven stakes, and their {count} sites", rule, sites)
}

// Each shard has its copies in racks of its own.
fn time_shards(count: Size, copies: Size, fleet: Size) {
  var rng = random.new(1), racks = runs("rack", numbered(fleet), 4)
  store = all_of(List.filled_by(count, _ => {
    rng.shuffle(edit racks)
    quorum.majority(members(racks[..copies].map(rack => rack.members[rng.below(4)])))
  }))

  time_questions("{count} shards of {copies} on {fleet} servers", store, racks)
  time("losses survived", () => "{store.losses_survived()}")
}

fn main() {
  time_servers(45, 9, 3)
  time_servers(1000, 100, 10)
  holders = numbered(100)
  time_questions(
    "100 uneven stakes in 25 parties",
    two_thirds_by_stake(members(holders)),
    dealt("party", holders, 25),
  )
  time_feeds(7)
  time_feeds(11)
  time_weighted_sites(50)
  time_stakes_and_sites(15)
  time_shards(1000, copies: 9, fleet: 200)
}
