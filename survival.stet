// Whether a rule survives the outages that are allowed.
part of quorum

pub type Survival = survives | stopped(Outage)

// Says that those who aren't hit are enough after every allowed outage, or shows one that stops the
// rule, with the fewest domains and single members. For a rule that's never met, that's the empty
// outage. Panics if the allowance has a kind that no domain has.
pub fn Rule.survival(self, layout: Layout, allowance: Allowance) -> Survival {
  layout.check_kinds(allowance)

  var best = @find_stoppage(layout, Budget { allowance }) else return :survives

  // No outage that's smaller than `low` stops the rule.
  var low = 0
  while low < best.size() {
    total = (low + best.size()) / 2
    match @find_stoppage(layout, Budget { allowance: copy allowance, total }) {
      some(smaller) => best = smaller
      none => low = total + 1
    }
  }

  :stopped(best)
}

// Returns an outage within the budget that stops the rule, if there is one.
fn Rule.find_stoppage(self, layout: Layout, budget: Budget) -> Outage? {
  everyone = all_of(members(@members()))
  find_breach(everyone, self, layout, budget)?.outage
}
