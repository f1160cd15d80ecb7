// Rules with far too many groups to try, whose answers are known from their shape.
import quorum { Rule, all_of, any_of, majority, members }
import ./helpers { numbered, servers }

fn a_full_row(side: Size) -> Rule {
  any_of(List.filled_by(side, row => all_of(members(numbered("{row},", side)))))
}

fn a_full_column(side: Size) -> Rule {
  columns = List.filled_by(side, column => List.filled_by(side, row => "{row},{column}"))
  any_of(columns.map(column => all_of(members(column))))
}

test "a row of a grid meets every column, but not every row" {
  expect a_full_row(10).always_overlaps(a_full_column(10))
  expect not a_full_row(10).always_overlaps(a_full_row(10))
}

test "a row and a column together can be had in 36 ways, and stopped by a diagonal" {
  cross = all_of([a_full_row(6), a_full_column(6)])
  groups = cross.minimal_groups()
  expect groups.size == 36 and groups.all(group => group.size == 11)
  expect cross.always_overlaps(cross) and cross.losses_survived() == :up_to(5)
}

test "seven sites of seven survive any fifteen losses" {
  rule = majority(List.filled_by(7, site => majority(members(numbered("{site}-", 7)))))
  expect rule.always_overlaps(rule) and rule.losses_survived() == :up_to(15)
}

test "a large cluster can add one member in a step, but not two" {
  before = majority(members(servers(51)))
  expect before.always_overlaps(majority(members(servers(52))))
  expect not before.always_overlaps(majority(members(servers(53))))
}

test "a rule about all the servers can come before or after one about their sites" {
  by_site = majority(List.filled_by(17, site => majority(members(numbered("{site}-", 3)))))
  everyone = members(List.filled_by(51, at => "{at % 17}-{at / 17}"))
  reads = quorum.at_least(34, everyone)
  expect by_site.always_overlaps(reads) and reads.always_overlaps(by_site)
  expect all_of([by_site, majority(everyone)]).losses_survived() == :up_to(17)
  expect all_of([majority(everyone), by_site]).losses_survived() == :up_to(17)
}
