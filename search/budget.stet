// How much a search for an outage may still let fail.
part of quorum

// What an outage may still have. `total` limits its domains and single members, counted together.
type Budget { allowance: Allowance, total: Count = Int.max_value() }

fn Budget.affords(self, counted: Counted) -> Bool { @total > 0 and @allowance.count(counted) > 0 }

fn Budget.after(self, counted: Counted) -> Budget {
  proved require @affords(counted)
  claim is_after(self, counted, result)

  Budget {
    allowance: @allowance.with_count(counted, @allowance.count(counted) - 1),
    total: @total - 1,
  }
}

// Whether an outage is allowed, and lists no more domains and single members than the total.
spec fn is_within_budget(domains: [Domain], budget: Budget, outage: Outage) -> Bool {
  is_allowed(domains, budget.allowance, outage) and outage.size() <= budget.total
}

// The same, but any other domains that the outage lists cost nothing. Partway through a search, the
// domains that it has decided are already paid for, and only those that are left count.
spec fn is_within_budget_counting_only(domains: [Domain], budget: Budget, outage: Outage) -> Bool {
  is_allowed(domains, budget.allowance, outage)
    and domains.count(domain => outage.domains.has(domain.name)) + outage.members.size
      <= budget.total
}

proof fn counting_less_keeps_the_budget(domains: [Domain], budget: Budget, outage: Outage) {
  require have_own_names(domains), is_within_budget(domains, budget, outage)
  claim is_within_budget_counting_only(domains, budget, outage)

  no_more_than_named(domains, outage)
}
