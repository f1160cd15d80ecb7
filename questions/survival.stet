// Whether a rule survives the outages that are allowed.
part of quorum

pub type Survival = survives | stopped(Outage)

// Says that those who aren't hit are enough after every allowed outage, or shows one that stops the
// rule, with the fewest domains and single members. For a rule that's never met, that's the empty
// outage. Panics if the allowance has a kind that no domain has.
pub fn Rule.survival(self, layout: Layout, allowance: Allowance) -> Survival {
  claim (result is :survives) == survives_all(self, layout.domains, allowance)
  claim if result is :stopped(outage) {
    is_allowed(layout.domains, allowance, outage)
      and is_listed(layout.domains, outage)
      and stops(outage, self, layout.domains)
  }

  claim if result is :stopped(outage) {
    every other: Outage {
      if is_allowed(layout.domains, allowance, other) and stops(other, self, layout.domains) {
        outage.size() <= other.size()
      }
    }
  }

  claim has_kinds(layout.domains, allowance)
  claim terminates
  claim never panics except [Layout.check_kind, "deep recursion", "deep values"]

  layout.check_kinds(allowance)

  var best = @find_stoppage(layout, Budget { allowance }) else return :survives

  var low = 0
  while low < best.size() {
    // No allowed outage that's smaller than `low` stops the rule.
    invariant low >= 0 and every other: Outage {
      if is_allowed(layout.domains, allowance, other) and stops(other, self, layout.domains) {
        low <= other.size()
      }
    }

    decreases best.size() - low

    total = (low + best.size()) / 2
    match @find_stoppage(layout, Budget { allowance: copy allowance, total }) {
      some(smaller) => best = smaller
      none => low = total + 1
    }
  }

  :stopped(best)
}

// Whether those who aren't hit aren't enough.
pub spec fn stops(outage: Outage, rule: Rule, domains: [Domain]) -> Bool {
  not survives(rule, members_hit(domains, outage))
}

pub spec fn survives_all(rule: Rule, domains: [Domain], allowance: Allowance) -> Bool {
  every outage: Outage {
    if is_allowed(domains, allowance, outage) { not stops(outage, rule, domains) }
  }
}
