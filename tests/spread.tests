// Rules that count only so many members from any one domain.
import quorum {
  Allowance, Domain, Layout, Rule, all_of, at_least, member, members, spread_at_least,
}
import random
import ./helpers { panics, site }
import ./model { Plan, draw_spread, everyone, names_of }

const five: List<Text> = ["a", "b", "c", "d", "e"]

fn three_sites() -> List<Domain> {
  [site("east", ["a", "b", "c"]), site("west", ["d"]), site("north", ["e"])]
}

fn of_five(count: i128, limit: Int) -> Rule {
  spread_at_least(count, five, Layout(three_sites()), "site", limit)
}

test "any three, with no more than two from one site" {
  rule = of_five(3, limit: 2)
  expect rule.accepts(["a", "b", "d"]) and rule.accepts(["a", "d", "e"])
  expect rule.accepts(["a", "b", "d", "e"])
  expect not rule.accepts(["a", "b", "c"]) and not rule.accepts(["a", "d"])

  every_three = at_least(3, members(five)).minimal_groups()
  expect rule.minimal_groups().size == 9
  expect rule.minimal_groups() == every_three.filter(group => group != ["a", "b", "c"])
}

test "a group may be over the limit, but its extra members don't count" {
  expect of_five(3, limit: 2).accepts(["a", "b", "c", "d"])
  expect not of_five(4, limit: 2).accepts(["a", "b", "c", "d"])
}

test "any three with one from each site need all three sites" {
  expect of_five(3, limit: 1).minimal_groups()
    == [["a", "d", "e"], ["b", "d", "e"], ["c", "d", "e"]]
}

test "a count that can't be reached within the limit is never met" {
  expect of_five(4, limit: 1) == :never_met and of_five(1, limit: 0) == :never_met
  expect of_five(each(6, i128.max_value()), limit: Int.max_value()) == :never_met
}

test "a limit that no site is over changes nothing" {
  expect of_five(3, limit: each(3, 9, Int.max_value())).is_equivalent(at_least(3, members(five)))
}

test "with a count of 0, the empty group is enough" {
  expect of_five(0, limit: each(0, 1, 9)).accepts([])
  expect spread_at_least(0, [], Layout(three_sites()), "site", limit: 1).accepts([])
}

test "a member whom an outer rule needs also counts toward their site's limit" {
  expect all_of([member("a"), of_five(3, limit: 1)]).minimal_groups() == [["a", "d", "e"]]
}

test "any three with two from each site survive one loss, and are blocked by d and e, or by three" {
  rule = of_five(3, limit: 2)
  expect rule.losses_survived() == :up_to(1)
  expect rule.dual().minimal_groups() == [
    ["d", "e"],
    ["a", "b", "c"],
    ["a", "b", "d"],
    ["a", "b", "e"],
    ["a", "c", "d"],
    ["a", "c", "e"],
    ["b", "c", "d"],
    ["b", "c", "e"],
  ]
}

test "a rule with a limit can have members fixed or substituted" {
  expect of_five(3, limit: 2).with_absent(["d"]).minimal_groups()
    == [["a", "b", "e"], ["a", "c", "e"], ["b", "c", "e"]]
  expect of_five(3, limit: 1).substitute("a", member("d")).minimal_groups() == [["d", "e"]]
}

test "with a limit of 0, only those who are in no site are members" {
  rule = spread_at_least(2, five, Layout([site("east", ["a", "b", "c"])]), "site", limit: 0)
  expect rule.members() == ["d", "e"] and rule.minimal_groups() == [["d", "e"]]
}

test "limits for two kinds each pick their own members" {
  feed = Domain { name: "main", kind: "feed", members: ["c", "d", "e"] }
  layout = Layout([site("east", ["a", "b", "c"]), feed])
  both = all_of(["site", "feed"].map(kind => spread_at_least(3, five, layout, kind, limit: 1)))
  expect both.minimal_groups() == [["a", "b", "d", "e"]]
}

test "a count that's out of reach overlaps itself whatever is lost, and is stopped by nothing" {
  rule = of_five(4, limit: 1)
  layout = Layout(three_sites())
  every_site = Allowance([("site", 3)])
  expect rule == :never_met and rule.overlap(rule) == :always
  expect rule.overlap_despite(rule, layout, every_site) == :always
  expect "{rule.survival(layout, every_site)}" == "stopped by losing nothing"
}

test "other kinds, unlisted names and repeats play no part, and those in no party aren't limited" {
  names: List<Text> = ["ann", "bob", "cy", "di"]
  layout = Layout([
    Domain { name: "red", kind: "party", members: ["ann", "bob", "bob", "zed"] },
    Domain { name: "blue", kind: "party", members: ["zed"] },
    Domain { name: "lee", kind: "family", members: ["ann", "cy"] },
  ])

  expect spread_at_least(3, names, layout, "party", limit: 1).minimal_groups()
    == [["ann", "cy", "di"], ["bob", "cy", "di"]]
  expect spread_at_least(2, names, layout, "party", limit: 0).minimal_groups() == [["cy", "di"]]
}

test "the smallest groups are just those of the count that keep within the limit" (seed: u64) {
  var rng = random.new(seed)
  spread = draw_spread(edit rng)
  groups = List.filled_by(everyone + 1, group => group).filter(group => spread.is_exactly(group))
  expect Plan.spread(spread).rule().minimal_groups()
    == groups.map(group => names_of(group)).sorted()
}

test "a negative count or limit panics" {
  count = each(Int.min_value(), -1, 0, 3)
  limit = each(Int.min_value(), -1, 0, 2)
  expect panics(() => { _ = of_five(count, limit) }) == (count < 0 or limit < 0)
}

// Tries a rule that's open, always met or never met, with a limit that matters or doesn't.
fn is_refused(names: [Text], domains: [Domain], kind: Text) -> Bool {
  layout = Layout(domains)
  count = each(0, 3, 9)
  limit = each(0, 2, 9)
  panics(() => { _ = spread_at_least(count, names, layout, kind, limit) })
}

test "a kind that no domain has panics" {
  kind = each("site", "sites", "east")
  expect is_refused(each(five, []), three_sites(), kind) == (kind != "site")
}

test "a name that's listed twice panics, even if it's in no site" {
  name = each("a", "f", "g")
  expect is_refused(five + ["f", name], three_sites(), "site") == (name != "g")
}

test "a listed member who is in two domains of the kind panics" {
  name = each("a", "e", "zed")
  kind = each("site", "rack")
  domains = three_sites() + [Domain { name: "south", kind, members: [name] }]
  expect is_refused(five, domains, "site") == (name != "zed" and kind == "site")
}
