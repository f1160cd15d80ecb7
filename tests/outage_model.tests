// A slow, plain model of outages among the six people of model.tests, written from the spec's
// words. It lists every outage there is. A set of domains, like a group, is a number with a bit for
// each.
import quorum { Allowance, Domain, Layout, Outage }
import random
import ./model { Plan, everyone, group_of, has_bit, names_of, people }

const kinds: List<Text> = ["site", "rack", "a"]

// A layout and an allowance as their user would write them.
pub data Setting { domains: List<Domain>, counts: List<(Text, Int)>, singles: Int }

pub data Failure { domains: Int, singles: Int }

pub fn Failure.size(self) -> Int { @domains.count_ones() + @singles.count_ones() }

pub fn Setting.layout(self) -> Layout { Layout(@domains) }

pub fn Setting.allowance(self) -> Allowance {
  Allowance(@counts.map(((kind, count)) => (kind, quorum.Count(count))), members: @singles)
}

fn Setting.failed_domains(self, failure: Failure) -> List<Domain> {
  var failed = List<Domain>()
  for at, domain in @domains {
    if has_bit(failure.domains, at) { failed.push(domain) }
  }

  failed
}

pub fn Setting.hit(self, failure: Failure) -> Int {
  var hit = failure.singles
  for domain in @failed_domains(failure) {
    for name in domain.members {
      if people.find(name) is some(at) { hit |= 1 << at }
    }
  }

  hit
}

pub fn Setting.allows(self, failure: Failure) -> Bool {
  failed = @failed_domains(failure)
  failure.singles.count_ones() <= @singles
    and failed.all(
      domain => @counts.any(
        ((kind, count)) => kind == domain.kind
          and failed.count(other => other.kind == kind) <= count
      )
    )
}

pub fn Setting.allowed_failures(self) -> List<Failure> {
  var failures = List<Failure>()
  for domains in 0..(1 << @domains.size) {
    if not @allows(Failure { domains, singles: 0 }) { continue }
    for singles in 0..=everyone {
      if singles.count_ones() <= @singles { failures.push(Failure { domains, singles }) }
    }
  }

  failures
}

// The allowed failures after which those who weren't hit aren't enough.
pub fn Setting.fatal_failures(self, plan: Plan) -> List<Failure> {
  is_enough = List.filled_by(everyone + 1, group => plan.accepts(group))
  @allowed_failures().filter(failure => not is_enough[everyone - @hit(failure)])
}

// Reads an outage from an answer, and checks that it's allowed and listed as promised.
pub fn Setting.read(self, outage: Outage) -> Failure {
  for names in [outage.domains, outage.members] { expect names == Set.of(names).keys().sorted() }

  domains = outage.domains.sum(
    name => 1
      << (@domains.find_where(domain => domain.name == name)
        else panic("no domain is named {name}"))
  )
  failure = Failure { domains, singles: group_of(outage.members) }
  expect @allows(failure)
  failure
}

// Draws up to five domains, which may be empty, nest, cross, repeat a member, list a stranger or
// have a member's name. A kind may be left out of the allowance, or have any count at all.
pub fn draw_setting(edit rng: random.Rng) -> Setting {
  var names: List<Text> = ["a", "b", "f", "east", "west", "site", ""]
  rng.shuffle(edit names)

  var domains = List<Domain>()
  for name in names[..rng.below(6)] {
    var members = names_of(rng.below(64) & rng.below(64))
    for _ in 0..rng.below(3) {
      members.push(if rng.chance(0.7) { people[rng.below(6)] } else { names[rng.below(7)] })
    }

    rng.shuffle(edit members)
    domains.push(Domain { name, kind: kinds[min(rng.below(3), rng.below(3))], members })
  }

  var counts = List<(Text, Int)>()
  for kind in Set.of(domains.map(domain => domain.kind)) {
    if rng.chance(0.8) { counts.push((kind, draw_count(edit rng))) }
  }

  Setting { domains, counts, singles: if rng.chance(0.3) { 0 } else { draw_count(edit rng) } }
}

fn draw_count(edit rng: random.Rng) -> Int {
  [0, 1, 1, 1, 1, 2, 2, 3, 7, Int.max_value()][rng.below(10)]
}
