// Small rules and layouts that survival.tests and margin.tests both ask about.
import quorum { Domain, Layout, Rule, all_of, any_of, at_least, majority, member, members }
import ./helpers { site }

pub fn three_of_five() -> Rule { majority(members(["a", "b", "c", "d", "e"])) }

pub fn c_in_east() -> Layout {
  Layout([site("east", ["a", "b", "c"]), site("west", ["d"]), site("north", ["e"])])
}

pub fn c_in_west() -> Layout {
  Layout([site("east", ["a", "b"]), site("west", ["c", "d"]), site("north", ["e"])])
}

pub fn copies(needed: Size) -> Rule {
  at_least(needed, members(["x1", "x2", "y1", "y2", "z1", "z2"]))
}

pub fn zones() -> Layout {
  Layout(["x", "y", "z"].map(name => Domain {
    name,
    kind: "zone",
    members: ["{name}1", "{name}2"],
  }))
}

pub fn ann_or_both() -> Rule { any_of([member("ann"), all_of(members(["bob", "cy"]))]) }

pub fn party_named_ann() -> Layout {
  Layout([Domain { name: "ann", kind: "party", members: ["bob", "cy", "cy", "zed"] }])
}
