import quorum { Allowance, Domain, Layout, Outage, all_of, any_of, majority, member, members }
import random
import ./helpers { site }
import ./model { draw_plan }
import ./outage_examples {
  ann_or_both, c_in_east, c_in_west, copies, party_named_ann, three_of_five, zones,
}
import ./outage_model { draw_setting }

test "a majority of five is stopped by a site of three, but not by a site of two" {
  one_site = Allowance([("site", 1)])
  expect three_of_five().survival(c_in_east(), one_site) == :stopped(Outage { domains: ["east"] })
  expect three_of_five().survival(c_in_west(), one_site) == :survives
}

test "three of six copies survive a zone and a member, and four don't" {
  allowance = Allowance([("zone", 1)], members: 1)
  expect copies(3).survival(zones(), allowance) == :survives
  expect copies(4).survival(zones(), allowance) is :stopped(outage)
    and outage.domains is [zone]
    and outage.members is [name]
    and not name.starts_with(zone)
}

test "a majority of sites survives a site and a feed that crosses them, but no more" {
  sites = ["e", "w", "n"].map(name => site(name, ["{name}1", "{name}2", "{name}3"]))
  feeds = [1, 2, 3].map(at => Domain {
    name: "feed {at}",
    kind: "feed",
    members: ["e{at}", "w{at}", "n{at}"],
  })

  layout = Layout(sites + feeds)
  rule = majority(sites.map(own => majority(members(own.members))))
  expect rule.survival(layout, Allowance([("site", 1), ("feed", 1)])) == :survives

  outage = stoppage(rule.survival(layout, Allowance([("site", 1), ("feed", 1)], members: 1)))
  failed = layout.domains.filter(own => outage.domains.has(own.name))
  expect failed.map(own => own.kind) == ["site", "feed"] and outage.members.size == 1
  expect rule.with_absent(failed.flat_map(own => own.members) + outage.members) == :never_met

  fewest = stoppage(rule.survival(layout, Allowance([("site", 2), ("feed", 1)], members: 1)))
  expect fewest.domains is ["e", "n"] | ["e", "w"] | ["n", "w"] and fewest.members.is_empty()
}

fn stoppage(answer: quorum.Survival) -> Outage {
  :stopped(outage) = answer else panic("the rule survives")
  outage
}

test "a domain isn't confused with a member of the same name" {
  expect ann_or_both().survival(party_named_ann(), Allowance([("party", 5)], members: 1))
    == :stopped(Outage { domains: ["ann"], members: ["ann"] })
}

test "a rule that's always met survives, and one that's never met is stopped by the empty outage" {
  allowance = Allowance([("party", 5)], members: 1)
  expect all_of([]).survival(party_named_ann(), allowance) == :survives
  expect any_of([]).survival(party_named_ann(), allowance) == :stopped(Outage {})
}

test "members who are already fixed make no difference to a domain" {
  expect three_of_five().with_absent(["e"]).survival(c_in_west(), Allowance([("site", 1)]))
      is :stopped(alone)
    and [Outage { domains: ["east"] }, Outage { domains: ["west"] }].has(alone)

  allowance = Allowance([("site", 1)], members: 1)
  expect three_of_five().with_present(["a"]).survival(c_in_west(), allowance) is :stopped(outage)
    and outage.domains == ["west"]
    and outage.members is ["b" | "e"]
}

test "a chair who is fixed as present can't be lost" {
  rule = all_of([member("chair"), majority(members(["a", "b", "c"]))])
  layout = Layout([site("east", ["chair", "a"])])
  one_site = Allowance([("site", 1)])
  expect rule.losses_survived() == :up_to(0)
  expect rule.survival(layout, one_site) == :stopped(Outage { domains: ["east"] })

  chaired = rule.with_present(["chair"])
  expect chaired.losses_survived() == :up_to(1) and chaired.survival(layout, one_site) == :survives
}

test "survival agrees with trying every outage" (seed: u64) {
  var rng = random.new(seed)
  plan = draw_plan(edit rng)
  setting = draw_setting(edit rng)
  fatal = setting.fatal_failures(plan)
  match plan.rule().survival(setting.layout(), setting.allowance()) {
    :survives => expect fatal.is_empty()
    :stopped(outage) => {
      expect fatal.has(setting.read(outage))
      expect outage.size() == fatal.map(failure => failure.size()).min()
    }
  }
}

// The model's tests would pass without showing much if nearly every answer were of one sort.
test "many drawn rules survive, and many are stopped by domains and members together" {
  var rng = random.new(1)
  answers = List.filled_by(1000, _ => {
    setting = draw_setting(edit rng)
    draw_plan(edit rng).rule().survival(setting.layout(), setting.allowance())
  })

  expect answers.count(answer => answer is :survives) >= 200
  expect answers.count(
    answer => answer is :stopped(outage) and outage.domains.size >= 1 and outage.members.size >= 1
  ) >= 20
}

test "repeats and strangers in a domain don't even change which outage is shown" (seed: u64) {
  var rng = random.new(seed)
  rule = draw_plan(edit rng).rule()
  setting = draw_setting(edit rng)
  allowance = setting.allowance()
  tidy = Layout(setting.domains.map(own => Domain {
    ..own,
    members: rule.members().filter(name => own.members.has(name)),
  }))

  expect rule.survival(setting.layout(), allowance) == rule.survival(tidy, allowance)
  expect rule.overlap_despite(rule, setting.layout(), allowance)
    == rule.overlap_despite(rule, tidy, allowance)
}
