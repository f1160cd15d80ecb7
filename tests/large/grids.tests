// Rules that need a row or a column of a grid.
import quorum { Rule, all_of, any_of, members }
import ../helpers { numbered }

fn a_full_row(side: Size) -> Rule {
  any_of(List.filled_by(side, row => all_of(members(numbered("{row},", side)))))
}

fn a_full_column(side: Size) -> Rule {
  columns = List.filled_by(side, column => List.filled_by(side, row => "{row},{column}"))
  any_of(columns.map(column => all_of(members(column))))
}

test "a row of a grid meets every column, but not every row" {
  expect a_full_row(10).always_overlaps(a_full_column(10))
  expect not a_full_row(10).always_overlaps(a_full_row(10))
}

test "a row and a column together can be had in 36 ways, and stopped by a diagonal" {
  cross = all_of([a_full_row(6), a_full_column(6)])
  groups = cross.minimal_groups()
  expect groups.size == 36 and groups.all(group => group.size == 11)
  expect cross.always_overlaps(cross) and cross.losses_survived() == :up_to(5)
}
