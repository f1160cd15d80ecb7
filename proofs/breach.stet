// Why each step of the search in breach.stet keeps its answer right.
part of quorum

spec fn can_be_hit(names: [Text], domains: [Domain], budget: Budget) -> Bool {
  any domain in domains {
    budget.affords(:domains(domain.kind)) and share_a_member(domain.members, names)
  }
}

// Whether `left` is what a budget has after one domain or member.
spec fn is_after(budget: Budget, counted: Counted, left: Budget) -> Bool {
  left.total == budget.total - 1
    and left.allowance.members == budget.allowance.members - Int(counted is :members)
    and every kind: Text {
      left.allowance.count_for(kind)
        == budget.allowance.count_for(kind) - Int(counted is :domains(own) and own == kind)
    }
}

// Whether `rest` is what's left of a rule if these members are absent.
spec fn is_without(rule: Rule, names: [Text], rest: Rule) -> Bool {
  every group: List<Text> { meets(rest, group) == meets(rule, all_but(group, names)) }
}

// Only an outage's single members can hit someone who isn't exposed.
proof fn only_hit_alone(names: [Text], domains: [Domain], budget: Budget, outage: Outage) {
  require is_within_budget_counting_only(domains, budget, outage)
  require not can_be_hit(names, domains, budget)
  claim every name in names { is_hit(domains, outage, name) == outage.members.has(name) }
}

proof fn only_afforded_domains_fail(domains: [Domain], budget: Budget, outage: Outage) {
  require is_within_budget_counting_only(domains, budget, outage)
  claim every domain in domains {
    if outage.domains.has(domain.name) { budget.affords(:domains(domain.kind)) }
  }
}

proof fn helpers_may_join(
  premise: Rule,
  rest: Rule,
  helpers: List<Text>,
  goal: Rule,
  domains: [Domain],
  budget: Budget,
  found: Breach?,
) {
  require every group: List<Text> { meets(rest, group) == meets(premise, group + helpers) }
  require are_strangers(goal, helpers), is_answer(rest, goal, domains, budget, found)
  require are_members(helpers, premise)
  require every name: Text {
    if mentions(rest, name) { mentions(premise, name) and not helpers.has(name) }
  }

  claim if found is some(breach) {
    is_breach(premise, goal, domains, budget, breach.group + helpers, breach.outage)
  } else {
    is_safe(premise, goal, domains, budget)
  }

  prove every group: List<Text> {
    if meets(premise, group) { meets(rest, group) }
  } by {
    more_is_enough(premise, group, group + helpers)
  }

  if found is some(breach) {
    only_members_count(
      goal,
      unhit(breach.group + helpers, domains, breach.outage),
      unhit(breach.group, domains, breach.outage),
    )
  }
}

proof fn spoilers_may_leave(
  premise: Rule,
  goal: Rule,
  rest: Rule,
  spoilers: List<Text>,
  domains: [Domain],
  budget: Budget,
  found: Breach?,
) {
  require is_without(goal, spoilers, rest), are_strangers(premise, spoilers)
  require is_answer(premise, rest, domains, budget, found)
  claim is_answer(premise, goal, domains, budget, found)

  if found is some(breach) {
    left = unhit(breach.group, domains, breach.outage)
    more_is_enough(goal, left, all_but(left, spoilers))
  }
}

// What the first domain adds to an outage's counts, and to those whom it hits.
proof fn the_first_domain(domains: [Domain], outage: Outage) {
  require domains.size >= 1
  claim every kind: Text {
    failed_count(domains, outage, kind)
      == failed_count(domains[1..], outage, kind)
        + Int(domains[0].kind == kind and outage.domains.has(domains[0].name))
  }

  claim domains.count(domain => outage.domains.has(domain.name))
    == domains[1..].count(domain => outage.domains.has(domain.name))
      + Int(outage.domains.has(domains[0].name))
  claim every name: Text {
    is_hit(domains, outage, name)
      == (is_hit(domains[1..], outage, name)
        or (outage.domains.has(domains[0].name) and domains[0].members.has(name)))
  }
}

// Outages that agree on these domains count the same among them.
proof fn same_domains_count_the_same(domains: [Domain], outage: Outage, other: Outage) {
  require every domain in domains {
    outage.domains.has(domain.name) == other.domains.has(domain.name)
  }

  claim every kind: Text {
    failed_count(domains, outage, kind) == failed_count(domains, other, kind)
  }
}

proof fn a_domain_joins(
  premise: Rule,
  goal: Rule,
  rest: Rule,
  domains: [Domain],
  budget: Budget,
  left: Budget,
  breach: Breach,
  larger: Outage,
) {
  spec group = breach.group
  spec outage = breach.outage

  require domains.size >= 1, have_own_names(domains), is_without(goal, domains[0].members, rest)
  require is_after(budget, :domains(domains[0].kind), left)
  require is_breach(premise, rest, domains[1..], left, group, outage)
  require larger.domains == outage.domains + [domains[0].name], larger.members == outage.members

  claim is_breach(premise, goal, domains, budget, group, larger)

  same_domains_count_the_same(domains[1..], outage, larger)
  more_is_enough(
    goal,
    unhit(group, domains, larger),
    all_but(unhit(group, domains[1..], outage), domains[0].members),
  )
}

// Whether no outage that has the first domain is a breach.
spec fn is_safe_if_it_fails(premise: Rule, goal: Rule, domains: [Domain], budget: Budget) -> Bool {
  domains.size >= 1 and every outage: Outage {
    every group: List<Text> {
      if outage.domains.has(domains[0].name)
          and is_within_budget_counting_only(domains, budget, outage)
          and meets(premise, group) {
        meets(goal, unhit(group, domains, outage))
      }
    }
  }
}

proof fn safe_if_it_fails(
  premise: Rule,
  goal: Rule,
  rest: Rule,
  domains: [Domain],
  budget: Budget,
  left: Budget,
) {
  require domains.size >= 1, is_without(goal, domains[0].members, rest)
  require is_after(budget, :domains(domains[0].kind), left),
    is_safe(premise, rest, domains[1..], left)
  claim is_safe_if_it_fails(premise, goal, domains, budget)

  prove every outage: Outage {
    every group: List<Text> {
      if outage.domains.has(domains[0].name)
          and is_within_budget_counting_only(domains, budget, outage)
          and meets(premise, group) {
        meets(goal, unhit(group, domains, outage))
      }
    }
  } by {
    the_first_domain(domains, outage)
    more_is_enough(
      goal,
      all_but(unhit(group, domains[1..], outage), domains[0].members),
      unhit(group, domains, outage),
    )
  }
}

proof fn a_domain_stays_up(
  premise: Rule,
  goal: Rule,
  domains: [Domain],
  budget: Budget,
  found: Breach?,
) {
  require domains.size >= 1,
    have_own_names(domains),
    is_answer(premise, goal, domains[1..], budget, found)
  require if budget.affords(:domains(domains[0].kind)) {
    is_safe_if_it_fails(premise, goal, domains, budget)
  }

  claim is_answer(premise, goal, domains, budget, found)

  if found is some(breach) {
    prove not breach.outage.domains.has(domains[0].name)
    more_is_enough(
      goal,
      unhit(breach.group, domains, breach.outage),
      unhit(breach.group, domains[1..], breach.outage),
    )
  }
}

// Whether no outage that has this single member is a breach.
spec fn is_safe_if_hit(
  premise: Rule,
  goal: Rule,
  name: Text,
  domains: [Domain],
  budget: Budget,
) -> Bool {
  every outage: Outage {
    every group: List<Text> {
      if outage.members.has(name)
          and is_within_budget_counting_only(domains, budget, outage)
          and meets(premise, group) {
        meets(goal, unhit(group, domains, outage))
      }
    }
  }
}

proof fn safe_if_hit(
  premise: Rule,
  goal: Rule,
  name: Text,
  domains: [Domain],
  budget: Budget,
  left: Budget,
) {
  require is_after(budget, :members, left),
    is_safe(premise, goal, domains, left),
    not mentions(goal, name)
  claim is_safe_if_hit(premise, goal, name, domains, budget)

  prove every outage: Outage {
    every group: List<Text> {
      if outage.members.has(name)
          and is_within_budget_counting_only(domains, budget, outage)
          and meets(premise, group) {
        meets(goal, unhit(group, domains, outage))
      }
    }
  } by {
    others = Outage { ..outage, members: outage.members.filter(own => own != name) }
    only_members_count(goal, unhit(group, domains, others), unhit(group, domains, outage))
  }
}

// A member is in the group and hit, or in it and not hit, or not in it.
proof fn safe_in_each_case(
  premise: Rule,
  goal: Rule,
  if_unhit: Stage,
  if_out: Stage,
  name: Text,
  domains: [Domain],
  budget: Budget,
) {
  require every group: List<Text> {
    meets(premise, group)
      == meets(if group.has(name) { if_unhit.premise } else { if_out.premise }, group)
  }

  require every group: List<Text> {
    meets(goal, group) == meets(if group.has(name) { if_unhit.goal } else { if_out.goal }, group)
  }

  require not can_be_hit([name], domains, budget)
  require if budget.affords(:members) {
    is_safe_if_hit(if_unhit.premise, if_out.goal, name, domains, budget)
  }

  require is_safe(if_unhit.premise, if_unhit.goal, domains, budget),
    is_safe(if_out.premise, if_out.goal, domains, budget)
  claim is_safe(premise, goal, domains, budget)

  prove every outage: Outage {
    every group: List<Text> {
      if is_within_budget_counting_only(domains, budget, outage) and meets(premise, group) {
        meets(goal, unhit(group, domains, outage))
      }
    }
  } by {
    only_hit_alone([name], domains, budget, outage)
  }
}

// A shortest blocking group has nobody whom the rule doesn't mention.
proof fn only_needed_losses(rule: Rule, lost: List<Text>) {
  require not survives(rule, lost)
  require every other: List<Text> {
    if not survives(rule, other) { lost.size <= other.size }
  }

  claim every name in lost { mentions(rule, name) }

  only_members_are_lost(rule, lost, lost.filter(name => mentions(rule, name)))
}

proof fn only_members_are_lost(rule: Rule, lost: [Text], other: [Text]) {
  require every name: Text {
    if mentions(rule, name) { lost.has(name) == other.has(name) }
  }

  claim survives(rule, lost) == survives(rule, other)

  if rule is :vote(vote) {
    prove every seat in vote.seats { survives(seat.rule, lost) == survives(seat.rule, other) } by {
      only_members_are_lost(seat.rule, lost, other)
    }
  }
}

proof fn reordering_is_ignored(
  premise: Rule,
  goal: Rule,
  domains: [Domain],
  reordered: [Domain],
  budget: Budget,
  found: Breach?,
) {
  require is_permutation(domains, reordered), is_answer(premise, goal, domains, budget, found)
  claim is_answer(premise, goal, reordered, budget, found)

  prove every outage: Outage {
    every kind: Text {
      failed_count(domains, outage, kind) == failed_count(reordered, outage, kind)
    }
  }

  prove every outage: Outage {
    is_within_budget_counting_only(domains, budget, outage)
      == is_within_budget_counting_only(reordered, budget, outage)
  }

  prove every outage: Outage {
    every name: Text {
      is_hit(domains, outage, name) == is_hit(reordered, outage, name)
    }
  }

  prove every outage: Outage {
    every group: List<Text> {
      unhit(group, domains, outage) == unhit(group, reordered, outage)
    }
  }
}

proof fn other_domains_are_ignored(
  premise: Rule,
  goal: Rule,
  domains: List<Domain>,
  order: List<Text>,
  budget: Budget,
  found: Breach?,
) {
  spec kept = domains.filter(domain => can_hit(domain, order, budget))

  require have_own_names(domains), has_all_members(order, premise)
  require is_answer(premise, goal, kept, budget, found)

  claim is_answer(premise, goal, domains, budget, found)

  if found is some(breach) {
    prove every domain in domains {
      if breach.outage.domains.has(domain.name) { can_hit(domain, order, budget) }
    }

    more_is_enough(
      goal,
      unhit(breach.group, domains, breach.outage),
      unhit(breach.group, kept, breach.outage),
    )
  } else {
    prove every outage: Outage {
      every group: List<Text> {
        if is_within_budget_counting_only(domains, budget, outage) and meets(premise, group) {
          meets(goal, unhit(group, domains, outage))
        }
      }
    } by {
      // The group can do without those who aren't in the order, so it doesn't matter what hits
      // them.
      own = group.filter(name => order.has(name))
      only_members_count(premise, group, own)
      only_afforded_domains_fail(domains, budget, outage)
      prove every kind: Text {
        failed_count(kept, outage, kind) <= failed_count(domains, outage, kind)
      }

      prove every name in own {
        if is_hit(domains, outage, name) { is_hit(kept, outage, name) }
      }

      more_is_enough(goal, unhit(own, kept, outage), unhit(group, domains, outage))
    }
  }
}

proof fn sorting_is_ignored(
  premise: Rule,
  goal: Rule,
  domains: [Domain],
  budget: Budget,
  group: List<Text>,
  outage: Outage,
  sorted: Outage,
) {
  require is_breach(premise, goal, domains, budget, group, outage)
  require is_permutation(sorted.domains, outage.domains),
    is_permutation(sorted.members, outage.members)
  claim is_breach(premise, goal, domains, budget, group, sorted)

  same_domains_count_the_same(domains, outage, sorted)
  more_is_enough(goal, unhit(group, domains, sorted), unhit(group, domains, outage))
}

// An outage has no more of a layout's domains than it has names for them.
proof fn no_more_than_named(domains: [Domain], outage: Outage) {
  require have_own_names(domains)
  claim domains.count(domain => outage.domains.has(domain.name)) <= outage.domains.size

  pigeonhole(
    domains.filter(domain => outage.domains.has(domain.name)),
    domain => domain.name,
    outage.domains,
  )
}
