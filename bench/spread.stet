// Times the rules with a limit for each site that bench/README.md gives times for.
import quorum { Allowance, Layout, spread_at_least }
import ./helpers { domains, numbered, time }

// Each rack has three servers, and three feeds cross the racks and the sites.
fn layout_of(servers: [Text], per_site: Size) -> Layout {
  Layout(
    domains("site", servers, at => at / per_site)
      + domains("rack", servers, at => at / 3)
      + domains("feed", servers, at => at % 3)
  )
}

// Times a majority of the servers. The larger it is, the fewer of the slow questions are asked.
fn time_questions(sites: Size, per_site: Size, limit: Size) {
  servers = numbered("node", sites * per_site)
  layout = layout_of(servers, per_site)
  count = servers.size / 2 + 1
  Console.print("{count} of {sites} sites of {per_site}, with no more than {limit} from one")
  time("can be met", () => "{spread_at_least(count, servers, layout, "site", limit) != :never_met}")

  rule = spread_at_least(count, servers, layout, "site", limit)
  site_and_one = Allowance([("site", 1)], members: 1)
  time("survives a site and a member", () => "{rule.survival(layout, site_and_one) is :survives}")
  time("overlaps itself", () => "{rule.always_overlaps(rule)}")

  plain = quorum.majority(quorum.members(servers.reversed()))
  time("overlaps a plain majority", () => "{plain.always_overlaps(rule)}")
  time("losses survived", () => "{rule.losses_survived()}")
  if servers.size > 200 { return }

  fewer = spread_at_least(count - 1, servers, layout, "site", limit)
  time("needing one fewer, overlaps itself", () => "{fewer.always_overlaps(fewer)}")
  if servers.size > 100 { return }

  one = Allowance(members: 1)
  rack = Allowance([("rack", 1)])
  time("overlaps despite a member", () => "{rule.overlap_despite(rule, layout, one) is :always}")
  time("members beyond a rack", () => "{rule.more_members_survived(layout, rack)}")
  if servers.size > 45 { return }

  by_feed = spread_at_least(count, servers, layout, "feed", count / 2)
  time("overlaps a rule with a limit for feeds", () => "{rule.always_overlaps(by_feed)}")
}

fn main() {
  time_questions(5, 9, limit: 5)
  time_questions(3, 15, limit: 10)
  time_questions(2, 25, limit: 20)
  time_questions(10, 10, limit: 6)
  time_questions(10, 20, limit: 12)
  time_questions(2, 100, limit: 60)
  time_questions(10, 100, limit: 60)
}
