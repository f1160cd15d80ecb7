// How much more than its allowance a rule can lose.
part of quorum

// `up_to(n)` means that the rule survives any n more, and that some n + 1 more stop it. It's
// `already_stopped` if the allowance itself can stop it, and `unlimited` if no number more does.
pub type Margin = already_stopped | up_to(Size) | unlimited

// Returns how many more domains of this kind the rule can lose, on top of the allowance. Panics if
// no domain is of this kind, or of one in the allowance.
pub fn Rule.more_domains_survived(
  self,
  layout: Layout,
  allowance: Allowance,
  kind: Text,
) -> Margin {
  claim is_margin(self, layout.domains, allowance, :domains(kind), result)
  claim has_kinds(layout.domains, allowance) and has_kind(layout.domains, kind)
  claim terminates
  claim never panics except [Layout.check_kind, "deep recursion", "deep values"]

  layout.check_kinds(allowance)
  layout.check_kind(kind)
  @margin(layout, allowance, :domains(kind))
}

// Returns how many more single members the rule can lose, on top of the allowance. Panics if the
// allowance has a kind that no domain has.
pub fn Rule.more_members_survived(self, layout: Layout, allowance: Allowance) -> Margin {
  claim is_margin(self, layout.domains, allowance, :members, result)
  claim has_kinds(layout.domains, allowance)
  claim terminates
  claim never panics except [Layout.check_kind, "deep recursion", "deep values"]

  layout.check_kinds(allowance)
  @margin(layout, allowance, :members)
}

fn Rule.margin(self, layout: Layout, allowance: Allowance, counted: Counted) -> Margin {
  claim is_margin(self, layout.domains, allowance, counted, result)
  claim terminates

  spec domains = layout.domains
  if @find_stoppage(layout, Budget { allowance }) is not none { return :already_stopped }
  allowed = allowance.count(counted)
  worst = @find_stoppage_with(layout, allowance, counted, Int.max_value()) else return :unlimited

  var safe: Count = allowed, fatal = worst.size()
  proof its_size_is_enough(domains, allowance, counted, Int.max_value() - allowed, worst)
  while fatal - safe > 1 {
    // The rule survives if the count is `safe`, and not if it's `fatal`.
    invariant safe >= allowed and survives_with(self, domains, allowance, counted, safe - allowed)
    invariant not survives_with(self, domains, allowance, counted, fatal - allowed)
    decreases fatal - safe

    count = safe + (fatal - safe) / 2
    is_survived = @find_stoppage_with(layout, allowance, counted, count) is none
    if is_survived { safe = count } else { fatal = count }
  }

  :up_to(safe - allowed)
}

// Returns an outage that stops the rule, if there is one once this count is changed.
fn Rule.find_stoppage_with(
  self,
  layout: Layout,
  allowance: Allowance,
  counted: Counted,
  count: Count,
) -> Outage? {
  spec more = count - allowance.count(counted)

  claim if result is some(outage) {
    is_allowed_with(layout.domains, allowance, counted, more, outage)
      and stops(outage, self, layout.domains)
  } else {
    survives_with(self, layout.domains, allowance, counted, more)
  }

  @find_stoppage(layout, Budget { allowance: allowance.with_count(counted, count) })
}

pub spec fn is_margin(
  rule: Rule,
  domains: [Domain],
  allowance: Allowance,
  counted: Counted,
  margin: Margin,
) -> Bool {
  match margin {
    :already_stopped => not survives_all(rule, domains, allowance)
    :up_to(more) => survives_with(rule, domains, allowance, counted, more)
      and not survives_with(rule, domains, allowance, counted, more + 1)
    :unlimited => every more: Count { survives_with(rule, domains, allowance, counted, more) }
  }
}

// Whether a rule survives every outage that's allowed once `more` is added to one count.
pub spec fn survives_with(
  rule: Rule,
  domains: [Domain],
  allowance: Allowance,
  counted: Counted,
  more: Int,
) -> Bool {
  every outage: Outage {
    if is_allowed_with(domains, allowance, counted, more, outage) {
      not stops(outage, rule, domains)
    }
  }
}

pub spec fn is_allowed_with(
  domains: [Domain],
  allowance: Allowance,
  counted: Counted,
  more: Int,
  outage: Outage,
) -> Bool {
  outage.members.size <= allowance.members + (if counted is :members { more } else { 0 })
    and every kind: Text {
      failed_count(domains, outage, kind)
        <= allowance.count_for(kind)
          + (if counted is :domains(own) and own == kind { more } else { 0 })
    }
}

// No outage needs a count that's above its own size.
proof fn its_size_is_enough(
  domains: [Domain],
  allowance: Allowance,
  counted: Counted,
  more: Int,
  outage: Outage,
) {
  require have_own_names(domains), is_allowed_with(domains, allowance, counted, more, outage)
  claim is_allowed_with(
    domains,
    allowance,
    counted,
    outage.size() - allowance.count(counted),
    outage,
  )

  no_more_than_named(domains, outage)
}

// With nothing allowed, the count of single members is that of `losses_survived`.
pub proof fn members_agree_if_nothing_is_allowed(rule: Rule, layout: Layout, allowance: Allowance) {
  require allows_nothing(allowance)
  claim if rule.more_members_survived(layout, allowance) returns margin
      and rule.losses_survived() returns losses {
    match losses {
      :never_met => margin is :already_stopped
      :up_to(count) => margin is :up_to(more) and more == count
      :unlimited => margin is :unlimited
    }
  }

  if rule.more_members_survived(layout, allowance) returns margin
      and rule.losses_survived() returns losses {
    only_losses_are_allowed(rule, layout.domains, allowance, 0)
    if margin is :up_to(more) {
      only_losses_are_allowed(rule, layout.domains, allowance, more)
    }

    if losses is :up_to(count) {
      only_losses_are_allowed(rule, layout.domains, allowance, count + 1)
    }
  }
}

proof fn only_losses_are_allowed(rule: Rule, domains: [Domain], allowance: Allowance, more: Int) {
  require allows_nothing(allowance)
  claim survives_with(rule, domains, allowance, :members, more) == every lost: List<Text> {
    if lost.size <= more { survives(rule, lost) }
  }

  prove every outage: Outage {
    if is_allowed_with(domains, allowance, :members, more, outage) {
      stops(outage, rule, domains) != survives(rule, outage.members)
    }
  } by {
    only_members_are_hit(domains, outage)
  }

  prove every lost: List<Text> {
    if lost.size <= more and survives_with(rule, domains, allowance, :members, more) {
      survives(rule, lost)
    }
  } by {
    prove is_allowed_with(domains, allowance, :members, more, Outage { members: lost })
  }
}
