import quorum {
  Allowance, Domain, Layout, Outage, Rule, all_of, any_of, at_least, majority, member, members,
}
import random
import ./helpers { site }
import ./model { Plan, draw_plan }
import ./outage_model { Setting, draw_setting }

fn three_of_five() -> Rule { majority(members(["a", "b", "c", "d", "e"])) }

fn c_in_east() -> Layout {
  Layout([site("east", ["a", "b", "c"]), site("west", ["d"]), site("north", ["e"])])
}

fn c_in_west() -> Layout {
  Layout([site("east", ["a", "b"]), site("west", ["c", "d"]), site("north", ["e"])])
}

test "a majority of five is stopped by a site of three, but not by a site of two" {
  one_site = Allowance([("site", 1)])
  expect three_of_five().survival(c_in_east(), one_site) == :stopped(Outage { domains: ["east"] })
  expect three_of_five().survival(c_in_west(), one_site) == :survives
}

fn copies(needed: Size) -> Rule {
  at_least(needed, members(["x1", "x2", "y1", "y2", "z1", "z2"]))
}

fn zones() -> Layout {
  Layout(["x", "y", "z"].map(name => Domain {
    name,
    kind: "zone",
    members: ["{name}1", "{name}2"],
  }))
}

test "three of six copies survive a zone and a member, and four don't" {
  allowance = Allowance([("zone", 1)], members: 1)
  expect copies(3).survival(zones(), allowance) == :survives
  expect copies(4).survival(zones(), allowance) is :stopped(outage)
    and outage.domains is [zone]
    and outage.members is [name]
    and not name.starts_with(zone)
}

test "a majority of sites survives a site and a feed that crosses them, but no more" {
  sites = ["e", "w", "n"].map(name => site(name, ["{name}1", "{name}2", "{name}3"]))
  feeds = [1, 2, 3].map(at => Domain {
    name: "feed {at}",
    kind: "feed",
    members: ["e{at}", "w{at}", "n{at}"],
  })

  layout = Layout(sites + feeds)
  rule = majority(sites.map(own => majority(members(own.members))))
  expect rule.survival(layout, Allowance([("site", 1), ("feed", 1)])) == :survives

  outage = stoppage(rule.survival(layout, Allowance([("site", 1), ("feed", 1)], members: 1)))
  failed = layout.domains.filter(own => outage.domains.has(own.name))
  expect failed.map(own => own.kind) == ["site", "feed"] and outage.members.size == 1
  expect rule.with_absent(failed.flat_map(own => own.members) + outage.members) == :never_met

  fewest = stoppage(rule.survival(layout, Allowance([("site", 2), ("feed", 1)], members: 1)))
  expect fewest.domains is ["e", "n"] | ["e", "w"] | ["n", "w"] and fewest.members.is_empty()
}

fn stoppage(answer: quorum.Survival) -> Outage {
  :stopped(outage) = answer else panic("the rule survives")
  outage
}

fn ann_or_both() -> Rule { any_of([member("ann"), all_of(members(["bob", "cy"]))]) }

fn party_named_ann() -> Layout {
  Layout([Domain { name: "ann", kind: "party", members: ["bob", "cy", "cy", "zed"] }])
}

test "a domain isn't confused with a member of the same name" {
  expect ann_or_both().survival(party_named_ann(), Allowance([("party", 5)], members: 1))
    == :stopped(Outage { domains: ["ann"], members: ["ann"] })
}

test "a rule that's always met survives, and one that's never met is stopped by the empty outage" {
  allowance = Allowance([("party", 5)], members: 1)
  expect all_of([]).survival(party_named_ann(), allowance) == :survives
  expect any_of([]).survival(party_named_ann(), allowance) == :stopped(Outage {})
}

test "members who are already fixed make no difference to a domain" {
  expect three_of_five().with_absent(["e"]).survival(c_in_west(), Allowance([("site", 1)]))
      is :stopped(alone)
    and [Outage { domains: ["east"] }, Outage { domains: ["west"] }].has(alone)

  allowance = Allowance([("site", 1)], members: 1)
  expect three_of_five().with_present(["a"]).survival(c_in_west(), allowance) is :stopped(outage)
    and outage.domains == ["west"]
    and outage.members is ["b" | "e"]
}

test "a chair who is fixed as present can't be lost" {
  rule = all_of([member("chair"), majority(members(["a", "b", "c"]))])
  layout = Layout([site("east", ["chair", "a"])])
  one_site = Allowance([("site", 1)])
  expect rule.losses_survived() == :up_to(0)
  expect rule.survival(layout, one_site) == :stopped(Outage { domains: ["east"] })

  chaired = rule.with_present(["chair"])
  expect chaired.losses_survived() == :up_to(1) and chaired.survival(layout, one_site) == :survives
}

test "survival agrees with trying every outage" (seed: u64) {
  var rng = random.new(seed)
  plan = draw_plan(edit rng)
  setting = draw_setting(edit rng)
  fatal = setting.fatal_failures(plan)
  match plan.rule().survival(setting.layout(), setting.allowance()) {
    :survives => expect fatal.is_empty()
    :stopped(outage) => {
      expect fatal.has(setting.read(outage))
      expect outage.size() == fatal.map(failure => failure.size()).min()
    }
  }
}

// The model's tests would pass without showing much if nearly every answer were of one sort.
test "many drawn rules survive, and many are stopped by domains and members together" {
  var rng = random.new(1)
  answers = List.filled_by(1000, _ => {
    setting = draw_setting(edit rng)
    draw_plan(edit rng).rule().survival(setting.layout(), setting.allowance())
  })

  expect answers.count(answer => answer is :survives) >= 200
  expect answers.count(
    answer => answer is :stopped(outage) and outage.domains.size >= 1 and outage.members.size >= 1
  ) >= 20
}

test "a majority of five can lose two more members, and a site only if none has three" {
  expect three_of_five().more_domains_survived(c_in_east(), Allowance(), "site") == :up_to(0)
  expect three_of_five().more_members_survived(c_in_east(), Allowance()) == :up_to(2)
  expect three_of_five().more_domains_survived(c_in_west(), Allowance(), "site") == :up_to(1)
  expect three_of_five().more_members_survived(c_in_west(), Allowance()) == :up_to(2)
}

test "more losses are counted on top of the allowance" {
  expect copies(3).more_members_survived(zones(), Allowance([("zone", 1)])) == :up_to(1)
  expect copies(4).more_members_survived(zones(), Allowance([("zone", 1)])) == :up_to(0)
  expect copies(4).more_members_survived(zones(), Allowance([("zone", 2)])) == :already_stopped
}

test "no number of parties stops a rule that a member of no party can meet" {
  allowance = Allowance([("party", each(0, 5, Int.max_value()))])
  expect ann_or_both().more_domains_survived(party_named_ann(), Allowance(), "party") == :unlimited
  expect ann_or_both().more_domains_survived(party_named_ann(), allowance, "party") == :unlimited
  expect ann_or_both().more_members_survived(party_named_ann(), allowance)
    == :up_to(if allowance.count_for("party") == 0 { 1 } else { 0 })
}

// Adds one more at a time until the model is stopped. No setting has more than six of anything.
fn model_margin(plan: Plan, with_more: fn(Int) -> Setting) -> quorum.Margin {
  for more in 0..=6 {
    if with_more(more).fatal_failures(plan).is_empty() { continue }
    return if more == 0 { :already_stopped } else { :up_to(more - 1) }
  }

  :unlimited
}

test "the number more agrees with adding one at a time and trying every outage" (seed: u64) {
  var rng = random.new(seed)
  plan = draw_plan(edit rng)
  setting = draw_setting(edit rng)
  expect plan.rule().more_members_survived(setting.layout(), setting.allowance())
    == model_margin(plan, more => Setting {
      ..setting,
      singles: setting.singles.saturating_add(more),
    })

  for kind in Set.of(setting.domains.map(domain => domain.kind)) {
    count = setting.counts.sum(((own, count)) => if own == kind { count } else { 0 })
    others = setting.counts.filter(((own, _)) => own != kind)
    expect plan.rule().more_domains_survived(setting.layout(), setting.allowance(), kind)
      == model_margin(plan, more => Setting {
        ..setting,
        counts: others + [(kind, count.saturating_add(more))],
      })
  }
}

test "with nothing allowed, the number more is the number of losses survived" (seed: u64) {
  var rng = random.new(seed)
  rule = draw_plan(edit rng).rule()
  expected: quorum.Margin = match rule.losses_survived() {
    :never_met => :already_stopped
    :up_to(count) => :up_to(count)
    :unlimited => :unlimited
  }

  expect rule.more_members_survived(draw_setting(edit rng).layout(), Allowance()) == expected
}

test "repeats and strangers in a domain don't even change which outage is shown" (seed: u64) {
  var rng = random.new(seed)
  rule = draw_plan(edit rng).rule()
  setting = draw_setting(edit rng)
  allowance = setting.allowance()
  tidy = Layout(setting.domains.map(own => Domain {
    ..own,
    members: rule.members().filter(name => own.members.has(name)),
  }))

  expect rule.survival(setting.layout(), allowance) == rule.survival(tidy, allowance)
  expect rule.overlap_despite(rule, setting.layout(), allowance)
    == rule.overlap_despite(rule, tidy, allowance)
}
