import quorum { Allowance, Domain, Layout, Outage, all_of, any_of, at_least, member, members }
import random
import ./model { Plan, draw_plan, everyone, group_of, names_of }
import ./outage_model { Failure, Setting, draw_setting }

fn hosts() -> Layout {
  Layout([
    Domain { name: "h1", kind: "host", members: ["a", "b"] },
    Domain { name: "h2", kind: "host", members: ["c"] },
    Domain { name: "h3", kind: "host", members: ["d"] },
  ])
}

test "three of four still overlap if a member lies, but not if a host of two does" {
  rule = at_least(3, members(["a", "b", "c", "d"]))
  expect rule.overlap_despite(rule, hosts(), Allowance(members: 1)) == :always
  expect rule.overlap_despite(rule, hosts(), Allowance([("host", 1)]))
      is :separate(outage, first, second)
    and outage == Outage { domains: ["h1"] }
    and [first, second].sorted() == [["a", "b", "c"], ["a", "b", "d"]]
}

test "groups that share nobody are shown with the empty outage" {
  expect member("a").overlap_despite(member("b"), hosts(), Allowance([("host", 1)], members: 1))
    == :separate(Outage {}, ["a"], ["b"])
}

test "a rule that's never met overlaps every rule, whoever is hit" {
  allowance = Allowance([("host", 5)], members: 1)
  other = each(all_of([]), any_of([]), member("a"))
  expect any_of([]).overlap_despite(other, hosts(), allowance) == :always
  expect other.overlap_despite(any_of([]), hosts(), allowance) == :always
}

test "overlap despite outages agrees with trying every outage and pair of groups" (seed: u64) {
  var rng = random.new(seed)
  first = draw_plan(edit rng)
  second = draw_plan(edit rng)
  setting = draw_setting(edit rng)
  check_overlap(first, second, setting)
  check_overlap(first, first, setting)
}

test "with nothing allowed, the verdict is that of plain overlap" (seed: u64) {
  var rng = random.new(seed)
  first = draw_plan(edit rng).rule()
  second = draw_plan(edit rng).rule()
  answer = first.overlap_despite(second, draw_setting(edit rng).layout(), Allowance())
  expect (answer is :always) == first.always_overlaps(second)
}

fn sufficient_groups(plan: Plan) -> List<Int> {
  List.filled_by(everyone + 1, group => Int(group)).filter(group => plan.accepts(group))
}

fn check_overlap(first: Plan, second: Plan, setting: Setting) {
  match first.rule().overlap_despite(second.rule(), setting.layout(), setting.allowance()) {
    :always => {
      others = sufficient_groups(second)
      overlaps = Set.of(sufficient_groups(first).flat_map(one => others.map(other => one & other)))
      for hit in Set.of(setting.allowed_failures().map(failure => setting.hit(failure))) {
        expect overlaps.all(shared => (shared & ~hit) != 0)
      }
    }
    :separate(outage, one, other) => {
      expect first.is_minimal(group_of(one)) and second.is_minimal(group_of(other))
      expect one == names_of(group_of(one)) and other == names_of(group_of(other))

      shared = group_of(one) & group_of(other)
      failure = setting.read(outage)
      expect (shared & ~setting.hit(failure)) == 0
      for at in 0..6 {
        fewer_domains = Failure { ..failure, domains: failure.domains & ~(1 << at) }
        fewer_singles = Failure { ..failure, singles: failure.singles & ~(1 << at) }
        for fewer in [fewer_domains, fewer_singles] {
          expect fewer == failure or (shared & ~setting.hit(fewer)) != 0
        }
      }
    }
  }
}
