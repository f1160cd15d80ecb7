// Lists of names, such as groups, apart from any rule.
part of quorum

fn sorted_once(names: [Text]) -> List<Text> {
  claim is_ascending(result) and every name: Text { result.has(name) == names.has(name) }

  var sorted = names.sorted()
  sorted.dedup()
  sorted
}

fn first_repeat(names: [Text]) -> Text? {
  claim (result is none) == has_no_repeats(names)

  var seen = Set<Text>()
  for at, name in names {
    invariant every other: Text { seen.has(other) == names[..at].has(other) }

    if seen.has(name) { return name }
    seen.add(name)
  }

  none
}

pub spec fn has_no_repeats(names: [Text]) -> Bool { names.all_distinct(name => name) }

// Whether names are sorted, with none twice. A group can be listed this way in only one order.
pub spec fn is_ascending(names: [Text]) -> Bool {
  every j in 0..names.size {
    every i in 0..j { names[i] < names[j] }
  }
}

pub spec fn is_within(group: [Text], larger: [Text]) -> Bool {
  every name in group { larger.has(name) }
}

pub spec fn share_a_member(first: [Text], second: [Text]) -> Bool {
  any name in first { second.has(name) }
}

pub spec fn in_both(first: [Text], second: [Text]) -> [Text] {
  first.filter(name => second.has(name))
}

pub spec fn all_but(group: [Text], names: [Text]) -> [Text] {
  claim every name: Text {
    result.has(name) == (group.has(name) and not names.has(name))
  }

  group.filter(name => not names.has(name))
}
