// The search for an outage that does harm.
//
// It looks for a group that meets one rule, the premise, while those of it who aren't hit fail to
// meet another, the goal. Like the search for a counterexample, it fixes one member at a time and
// remembers what it has cleared. Before it fixes a member, it decides which of their domains fail.
part of quorum

type Breach { outage: Outage = Outage {}, group: List<Text> = [] }

// Whether a domain can still fail, and has any of these members.
fn can_hit(domain: Domain, names: [Text], budget: Budget) -> Bool {
  budget.affords(:domains(domain.kind)) and domain.members.any(name => names.has(name))
}

fn is_exposed(names: [Text], domains: [Domain], budget: Budget) -> Bool {
  claim result == can_be_hit(names, domains, budget)

  domains.any(domain => can_hit(domain, names, budget))
}

// What's left to search. The domains before `at` have been decided.
type Stage { premise: Rule, goal: Rule, at: Size = 0, budget: Budget }

type BreachSearch { order: List<Text>, domains: List<Domain>, cleared: Set<Stage> = Set() }
  claim have_own_names(@domains)
  claim every stage in @cleared {
    stage.at <= @domains.size
      and is_safe(stage.premise, stage.goal, @domains[stage.at..], stage.budget)
  }

// Returns an outage within the budget, and a group that meets `premise` while those of it who
// aren't hit don't meet `goal`, if there are any such.
fn find_breach(premise: Rule, goal: Rule, layout: Layout, budget: Budget) -> Breach? {
  claim is_answer(premise, goal, layout.domains, budget, result)
  claim if result is some(breach) {
    is_ascending(breach.outage.domains) and is_ascending(breach.outage.members)
  }

  order = joint_search_order(premise, goal)
  domains = layout.domains.filter(domain => can_hit(domain, order, budget))
  var search = BreachSearch { order, domains: domain_order(domains, order) }
  found = search.find(Stage { premise, goal, budget })
  proof reordering_is_ignored(premise, goal, search.domains, domains, budget, found)
  proof other_domains_are_ignored(premise, goal, layout.domains, search.order, budget, found)

  breach = try found
  outage = Outage {
    domains: breach.outage.domains.sorted(),
    members: breach.outage.members.sorted(),
  }

  proof sorting_is_ignored(
    premise, goal, layout.domains, budget, breach.group, breach.outage, outage,
  )
  Breach { outage, group: breach.group }
}

// allow(deep-input): Each call fixes a member or decides a domain, so their number limits the depth.
fn BreachSearch.find(edit self, stage: Stage) -> Breach? {
  proved require has_all_members(@order, stage.premise) and stage.at <= @domains.size
  claim is_answer(stage.premise, stage.goal, @domains[stage.at..], stage.budget, result)
  claim terminates
  decreases (mention_count(stage.premise) + mention_count(stage.goal), @domains.size - stage.at, 1)

  Stage { premise, goal, at, budget } = stage
  if premise is :never_met or goal is :always_met { return none }
  proof nobody_is_not_enough(goal)
  if premise is :always_met { return Breach {} }

  // Those whom just one of the rules mentions only have to be tried one way.
  in_premise = premise.member_set()
  in_goal = goal.member_set()
  helpers = in_premise.difference(in_goal).into_list()
  if not helpers.is_empty() { return @find_with_helpers(stage, helpers) }
  spoilers = in_goal.difference(in_premise).into_list()
  if not spoilers.is_empty() { return @find_without_spoilers(stage, spoilers) }

  // Before it branches, the search looks for an earlier answer, or one from the weights alone.
  if @cleared.has(stage) { return none }
  if is_plainly_safe(premise, goal, @domains[at..], budget) { return none }

  // The next member's domains are decided before the member is. If no domain matters any more, the
  // search for a shortest blocking group may do the rest, and that has more ways to be quick.
  name = next_member(premise, @order)
  names = goal.members()
  found = if is_exposed([name], @domains[at..], budget) {
    @find_by_domain(stage)
  } else if needs_everyone(premise) and not is_exposed(names, @domains[at..], budget) {
    proof everyone_is_enough(premise, names)
    @find_by_losses(stage, names)
  } else {
    @find_by_member(stage, name)
  }

  if found is none { @cleared.put(stage) }
  found
}

// The group may as well have all who only help the premise.
fn BreachSearch.find_with_helpers(edit self, stage: Stage, helpers: List<Text>) -> Breach? {
  proved require has_all_members(@order, stage.premise) and stage.at <= @domains.size
  proved require helpers.size > 0 and are_members(helpers, stage.premise)
  proved require are_strangers(stage.goal, helpers)
  claim is_answer(stage.premise, stage.goal, @domains[stage.at..], stage.budget, result)
  claim terminates
  decreases (mention_count(stage.premise) + mention_count(stage.goal), @domains.size - stage.at, 0)

  Stage { premise, goal, at, budget } = stage
  next = Stage { ..copy stage, premise: premise.with_present(helpers) }
  found = @find(next)
  proof helpers_may_join(premise, next.premise, helpers, goal, @domains[at..], budget, found)
  breach = try found
  Breach { ..breach, group: breach.group + helpers }
}

// It may as well leave out all who only help the goal.
fn BreachSearch.find_without_spoilers(edit self, stage: Stage, spoilers: List<Text>) -> Breach? {
  proved require has_all_members(@order, stage.premise) and stage.at <= @domains.size
  proved require spoilers.size > 0 and are_members(spoilers, stage.goal)
  proved require are_strangers(stage.premise, spoilers)
  claim is_answer(stage.premise, stage.goal, @domains[stage.at..], stage.budget, result)
  claim terminates
  decreases (mention_count(stage.premise) + mention_count(stage.goal), @domains.size - stage.at, 0)

  Stage { premise, goal, at, budget } = stage
  next = Stage { ..copy stage, goal: goal.with_absent(spoilers) }
  found = @find(next)
  proof spoilers_may_leave(premise, goal, next.goal, spoilers, @domains[at..], budget, found)
  found
}

// Tries the outages that have the next domain, and those that don't.
fn BreachSearch.find_by_domain(edit self, stage: Stage) -> Breach? {
  proved require has_all_members(@order, stage.premise) and stage.at < @domains.size
  claim is_answer(stage.premise, stage.goal, @domains[stage.at..], stage.budget, result)
  claim terminates
  decreases (mention_count(stage.premise) + mention_count(stage.goal), @domains.size - stage.at, 0)

  Stage { premise, goal, at, budget } = stage
  spec domains = @domains[at..]
  domain = @domains[at]
  counted = Counted.domains(domain.kind)
  if budget.affords(counted) {
    next = Stage {
      premise,
      goal: goal.with_absent(domain.members),
      at: at + 1,
      budget: budget.after(counted),
    }

    if @find(next) is some(breach) {
      spec before = breach
      outage = Outage { ..breach.outage, domains: breach.outage.domains + [domain.name] }
      proof a_domain_joins(premise, goal, next.goal, domains, budget, next.budget, before, outage)
      return Breach { ..breach, outage }
    }

    proof safe_if_it_fails(premise, goal, next.goal, domains, budget, next.budget)
  }

  found = @find(Stage { ..stage, at: at + 1 })
  proof a_domain_stays_up(premise, goal, domains, budget, found)
  found
}

// Tries a member who is in no domain that can still fail. They're in the group and hit, or in it
// and not hit, or not in it.
fn BreachSearch.find_by_member(edit self, stage: Stage, name: Text) -> Breach? {
  proved require has_all_members(@order, stage.premise) and stage.at <= @domains.size
  proved require mentions(stage.premise, name)
  proved require not can_be_hit([name], @domains[stage.at..], stage.budget)
  claim is_answer(stage.premise, stage.goal, @domains[stage.at..], stage.budget, result)
  claim terminates
  decreases (mention_count(stage.premise) + mention_count(stage.goal), @domains.size - stage.at, 0)

  Stage { premise, goal, at, budget } = stage
  (premise_with, premise_without) = premise.split(name)
  (goal_with, goal_without) = goal.split(name)
  if_unhit = Stage { premise: premise_with, goal: goal_with, at, budget }
  if_out = Stage { premise: premise_without, goal: goal_without, at, budget }
  spec domains = @domains[at..]
  if budget.affords(:members) {
    if_hit = Stage { ..if_unhit, goal: if_out.goal, budget: budget.after(:members) }
    if @find(if_hit) is some(breach) {
      spec before = unhit(breach.group, domains, breach.outage)
      group = breach.group + [name]
      outage = Outage { ..breach.outage, members: breach.outage.members + [name] }
      proof more_is_enough(if_hit.goal, unhit(group, domains, outage), before)
      return Breach { outage, group }
    }

    proof safe_if_hit(if_hit.premise, if_hit.goal, name, domains, budget, if_hit.budget)
  }

  if @find(if_unhit) is some(breach) {
    spec before = unhit(breach.group, domains, breach.outage)
    proof more_is_enough(
      goal,
      unhit(breach.group + [name], domains, breach.outage),
      before + [name],
    )
    return Breach { ..breach, group: breach.group + [name] }
  }

  if @find(if_out) is some(breach) { return breach }
  proof safe_in_each_case(premise, goal, if_unhit, if_out, name, domains, budget)
  none
}

// If the group has to have all of `names`, and no domain can hit them, only single losses matter.
fn BreachSearch.find_by_losses(self, stage: Stage, names: List<Text>) -> Breach? {
  proved require stage.at <= @domains.size
    and not can_be_hit(names, @domains[stage.at..], stage.budget)
  proved require are_members(names, stage.premise) and meets(stage.premise, names)
  proved require has_all_members(names, stage.goal)
  proved require every group: List<Text> {
    if meets(stage.premise, group) { is_within(names, group) }
  }

  claim is_answer(stage.premise, stage.goal, @domains[stage.at..], stage.budget, result)

  Stage { premise, goal, at, budget } = stage
  spec domains = @domains[at..]
  prove every outage: Outage {
    every group: List<Text> {
      if is_within_budget_counting_only(domains, budget, outage) and meets(premise, group) {
        survives(goal, outage.members) == meets(goal, unhit(group, domains, outage))
      }
    }
  } by {
    only_hit_alone(names, domains, budget, outage)
    the_rest_decide(goal, outage.members, unhit(group, domains, outage))
  }

  outage = Outage { members: try goal.shortest_blocking_group() }
  if outage.size() > min(budget.total, budget.allowance.members) { return none }
  proof the_rest_decide(goal, outage.members, unhit(names, domains, outage))
  proof only_needed_losses(goal, outage.members)
  Breach { outage, group: names }
}

// If this returns true, a group has to have all of the rule's members to meet it.
fn needs_everyone(rule: Rule) -> Bool {
  claim every group: List<Text> {
    if result and meets(rule, group) { has_all_members(group, rule) }
  }

  :vote(vote) = rule else return true
  vote.is_all() and vote.seats.all(seat => needs_everyone(seat.rule))
}

// Whether there's no breach.
spec fn is_safe(premise: Rule, goal: Rule, domains: [Domain], budget: Budget) -> Bool {
  every outage: Outage {
    every group: List<Text> {
      if is_within_budget_counting_only(domains, budget, outage) and meets(premise, group) {
        meets(goal, unhit(group, domains, outage))
      }
    }
  }
}

// Whether an outage within the budget hits so many of a group that meets `premise` that the rest
// don't meet `goal`. The outage lists only these domains and the premise's members, once each.
spec fn is_breach(
  premise: Rule,
  goal: Rule,
  domains: [Domain],
  budget: Budget,
  group: [Text],
  outage: Outage,
) -> Bool {
  meets(premise, group)
    and not meets(goal, unhit(group, domains, outage))
    and is_within_budget(domains, budget, outage)
    and names_only(domains, outage)
    and has_no_repeats(outage.domains)
    and are_members(outage.members, premise)
    and are_members(group, premise)
}

spec fn is_answer(
  premise: Rule,
  goal: Rule,
  domains: [Domain],
  budget: Budget,
  found: Breach?,
) -> Bool {
  if found is some(breach) {
    is_breach(premise, goal, domains, budget, breach.group, breach.outage)
  } else {
    is_safe(premise, goal, domains, budget)
  }
}
