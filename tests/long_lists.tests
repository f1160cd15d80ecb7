// Rules that are written out group by group, or whose smallest groups are few but long.
import quorum { Rule, all_of, any_of, members }
import ./shapes { servers }

// Each row of a 9 by 9 grid, with the rest of each column.
fn crosses() -> List<List<Text>> {
  line = List.filled_by(9, at => Int(at))
  line.flat_map(row => line.map(column => {
    others = line.filter(other => other != row).map(other => 9 * other + column)
    (line.map(other => 9 * row + other) + others).map(at => "n{at}")
  }))
}

fn written_out(groups: [List<Text>]) -> Rule { any_of(groups.map(group => all_of(members(group)))) }

// Puts groups in the order of an answer.
fn listed(groups: [List<Text>]) -> List<List<Text>> {
  groups.map(group => group.sorted()).sorted().sorted_by(group => group.size)
}

test "the 81 crosses of a grid are given back, without a repeat or a larger group" {
  extra: List<List<Text>> = each([], [servers(81), crosses()[0]])
  groups = written_out(crosses() + extra).minimal_groups()
  expect groups.size == 81 and groups == listed(crosses())
}
