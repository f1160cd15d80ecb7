// How much more than its allowance a rule can lose.
part of quorum

// `up_to(n)` means that the rule survives any n more, and that some n + 1 more stop it. It's
// `already_stopped` if the allowance itself can stop it, and `unlimited` if no number more does.
pub type Margin = already_stopped | up_to(Size) | unlimited

// Returns how many more domains of this kind the rule can lose, on top of the allowance. Panics if
// no domain is of this kind, or of one in the allowance.
pub fn Rule.more_domains_survived(
  self,
  layout: Layout,
  allowance: Allowance,
  kind: Text,
) -> Margin {
  layout.check_kinds(allowance)
  layout.check_kind(kind)
  @margin(layout, allowance, :domains(kind))
}

// Returns how many more single members the rule can lose, on top of the allowance. Panics if the
// allowance has a kind that no domain has.
pub fn Rule.more_members_survived(self, layout: Layout, allowance: Allowance) -> Margin {
  layout.check_kinds(allowance)
  @margin(layout, allowance, :members)
}

fn Rule.margin(self, layout: Layout, allowance: Allowance, counted: Counted) -> Margin {
  if @find_stoppage(layout, Budget { allowance }) is not none { return :already_stopped }
  any_number = Budget { allowance: allowance.with_count(counted, Int.max_value()) }
  worst = @find_stoppage(layout, any_number) else return :unlimited

  // The rule survives if the count is `safe`, and not if it's `fatal`.
  allowed = allowance.count(counted)
  var safe: Count = allowed, fatal = worst.size()
  while fatal - safe > 1 {
    count = (safe + fatal) / 2
    budget = Budget { allowance: allowance.with_count(counted, count) }
    if @find_stoppage(layout, budget) is none { safe = count } else { fatal = count }
  }

  :up_to(safe - allowed)
}
