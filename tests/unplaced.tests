// Finding the names that a layout has in no domain of a kind.
import quorum { Allowance, Domain, Layout, at_least, members }
import random
import ./helpers { panics }
import ./model { people }
import ./outage_model { draw_setting }

fn east_and_west(east_kind: Text, third: Text) -> List<Domain> {
  [
    Domain { name: "east", kind: east_kind, members: ["a", "b", third] },
    Domain { name: "west", kind: "site", members: ["d"] },
  ]
}

const asked: List<Text> = ["d", "c", "b", "a", "c"]

test "nobody is unplaced in a layout with no slip" {
  layout = Layout(east_and_west("site", "c"))
  expect layout.unplaced(asked, "site").is_empty()
  expect layout.unplaced([], "site").is_empty()
}

test "a domain with a mistyped kind leaves its members unplaced" {
  expect Layout(east_and_west("Site", "c")).unplaced(asked, "site") == ["a", "b", "c"]
}

test "a mistyped member is unplaced, even if a domain of another kind has them" {
  sites = east_and_west("site", "C")
  rack = Domain { name: "rack", kind: "rack", members: ["c"] }
  expect Layout(sites).unplaced(asked, "site") == ["c"]
  expect Layout(sites + [rack]).unplaced(asked, "site") == ["c"]
}

test "the other questions take a layout with a slip as it's written" {
  rule = at_least(2, members(["a", "b", "c", "d"]))
  site = Allowance([("site", 1)])
  expect rule.survival(Layout(east_and_west("site", "c")), site) is :stopped(_)
  expect rule.survival(Layout(east_and_west("Site", "c")), site) == :survives
  expect rule.survival(Layout(east_and_west("site", "C")), site) == :survives
}

test "one site that's written as two leaves nobody unplaced, and passes as safe" {
  names: List<Text> = ["a", "b", "c", "d"]
  layout = Layout([
    Domain { name: "east1", kind: "site", members: ["a", "b"] },
    Domain { name: "east2", kind: "site", members: ["c"] },
    Domain { name: "west", kind: "site", members: ["d"] },
  ])

  expect layout.unplaced(names, "site").is_empty()
  expect at_least(2, members(names)).survival(layout, Allowance([("site", 1)])) == :survives
}

test "asking who is unplaced in a kind that no domain has panics, even for no names" {
  layout = Layout(east_and_west("site", "c"))
  kind = each("site", "sites", "east")
  names = asked[..each(0, 5)]
  expect panics(() => { _ = layout.unplaced(names, kind) }) == (kind != "site")
}

test "the unplaced are those whom losing every domain of the kind leaves standing" (seed: u64) {
  var rng = random.new(seed)
  setting = draw_setting(edit rng)
  names = List.filled_by(rng.below(9), _ => people[rng.below(6)])
  for domain in setting.domains {
    all_lost = Allowance([(domain.kind, Int.max_value())])
    standing = people.filter(
      name => names.has(name)
        and quorum.member(name).survival(setting.layout(), all_lost) is :survives
    )

    expect setting.layout().unplaced(names, domain.kind) == standing
  }
}
