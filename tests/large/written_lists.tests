// Rules that are written out group by group.
import quorum { Rule, all_of, any_of, member, members }
import random
import ../helpers { servers, shuffled }

// Each row of a 9 by 9 grid, with the rest of each column.
fn crosses() -> List<List<Text>> {
  line = List.filled_by(9, at => Int(at))
  line.flat_map(row => line.map(column => {
    others = line.filter(other => other != row).map(other => 9 * other + column)
    (line.map(other => 9 * row + other) + others).map(at => "n{at}")
  }))
}

fn written_out(groups: [List<Text>]) -> Rule { any_of(groups.map(group => all_of(members(group)))) }

// Puts groups in the order of an answer.
fn listed(groups: [List<Text>]) -> List<List<Text>> {
  groups.map(group => group.sorted()).sorted().sorted_by(group => group.size)
}

test "the 81 crosses of a grid are given back, without a repeat or a larger group" {
  extra: List<List<Text>> = each([], [servers(81), crosses()[0]])
  groups = written_out(crosses() + extra).minimal_groups()
  expect groups.size == 81 and groups == listed(crosses())
}

fn contains(group: [Text], other: [Text]) -> Bool { other.all(name => group.has(name)) }

test "a drawn list gives back its groups that contain no other, however it's nested" (seed: u64) {
  var rng = random.new(seed)
  var groups = List.filled_by(60, _ => copy shuffled(edit rng, servers(60))[..rng.between(6, 16)])
  for at in 0..15 {
    groups.push(shuffled(edit rng, groups[at] + groups[at + rng.below(2)]))
  }

  rng.shuffle(edit groups)

  innermost = groups.filter(
    group => groups.all(other => not contains(group, other) or contains(other, group))
  )

  expected = listed(Set.of(innermost.map(group => Set.of(group).keys().sorted())).keys())
  rule = any_of(groups.chunks(rng.between(1, 75)).map(part => written_out(part)))
  expect rule.minimal_groups() == expected
  expect all_of(shuffled(edit rng, [rule, member("chair")])).minimal_groups()
    == listed(expected.map(group => group + ["chair"]))
}
