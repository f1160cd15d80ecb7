// Rules with a limit on a few large sites, where each site has a long run of votes.
import quorum { Layout, Rule, majority, members, spread_at_least }
import ./outage_sizes { runs }
import ./shapes { servers }

fn writes_on_200(per_site: Size, limit: Size) -> Rule {
  spread_at_least(101, servers(200), Layout(runs("site", servers(200), per_site)), "site", limit)
}

test "101 of 200 servers, in two sites or four, overlap a plain majority in any order" {
  (per_site, limit) = each((100, 60), (50, 30))
  writes = writes_on_200(per_site, limit)
  alternating = List.filled_by(200, at => "n{at % 2 * 100 + at / 2}")
  reads = majority(members(each(alternating, servers(200))))
  expect reads.overlap(writes) == :always and writes.overlap(reads) == :always
}

test "101 of 200 servers survive 59 losses in two sites, and 39 in four" {
  expect writes_on_200(100, limit: 60).losses_survived() == :up_to(59)
  expect writes_on_200(50, limit: 30).losses_survived() == :up_to(39)
}
