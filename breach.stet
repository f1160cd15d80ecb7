// The search for an outage that does harm.
//
// It looks for a group that meets one rule, the premise, while those of it who aren't hit fail to
// meet another, the goal. Like the search for a counterexample, it fixes one member at a time and
// remembers what it has cleared. Before it fixes a member, it decides which of their domains fail.
part of quorum

type Breach { outage: Outage = Outage {}, group: List<Text> = [] }

// What an outage may still have. `total` limits its domains and single members, counted together.
type Budget { allowance: Allowance, total: Count = Int.max_value() }

fn Budget.affords(self, counted: Counted) -> Bool { @total > 0 and @allowance.count(counted) > 0 }

fn Budget.after(self, counted: Counted) -> Budget {
  proved require @affords(counted)

  Budget {
    allowance: @allowance.with_count(counted, @allowance.count(counted) - 1),
    total: @total - 1,
  }
}

// Whether a domain can still fail, and has any of these members.
fn can_hit(domain: Domain, names: [Text], budget: Budget) -> Bool {
  budget.affords(:domains(domain.kind)) and domain.members.any(name => names.has(name))
}

fn is_exposed(names: [Text], domains: [Domain], budget: Budget) -> Bool {
  domains.any(domain => can_hit(domain, names, budget))
}

// What's left to search. The domains before `at` have been decided.
type Stage { premise: Rule, goal: Rule, at: Size = 0, budget: Budget }

type BreachSearch { order: List<Text>, domains: List<Domain>, cleared: Set<Stage> = Set() }

// Returns an outage within the budget, and a group that meets `premise` while those of it who
// aren't hit don't meet `goal`, if there are any such.
fn find_breach(premise: Rule, goal: Rule, layout: Layout, budget: Budget) -> Breach? {
  order = joint_search_order(premise, goal)
  domains = layout.domains.filter(domain => can_hit(domain, order, budget))
  var search = BreachSearch { order, domains: domain_order(domains, order) }
  breach = try search.find(Stage { premise, goal, budget })
  outage = Outage {
    domains: breach.outage.domains.sorted(),
    members: breach.outage.members.sorted(),
  }

  Breach { outage, group: breach.group }
}

// allow(deep-input): Each call fixes a member or decides a domain, so their number limits the depth.
fn BreachSearch.find(edit self, stage: Stage) -> Breach? {
  proved require has_all_members(@order, stage.premise) and stage.at <= @domains.size
  claim terminates
  decreases (mention_count(stage.premise) + mention_count(stage.goal), @domains.size - stage.at, 1)

  Stage { premise, goal, at, budget } = stage
  if premise is :never_met or goal is :always_met { return none }
  if premise is :always_met { return Breach {} }

  // The group may as well have those who only help the premise, and not those who only help the
  // goal.
  in_premise = premise.member_set()
  in_goal = goal.member_set()
  helpers = in_premise.difference(in_goal).into_list()
  if not helpers.is_empty() {
    breach = try @find(Stage { ..copy stage, premise: premise.with_present(helpers) })
    return Breach { ..breach, group: breach.group + helpers }
  }

  spoilers = in_goal.difference(in_premise).into_list()
  if not spoilers.is_empty() {
    return @find(Stage { ..copy stage, goal: goal.with_absent(spoilers) })
  }

  if @cleared.has(stage) { return none }
  if is_plainly_safe(premise, goal, @domains[at..], budget) { return none }

  name = next_member(premise, @order)
  found = if is_exposed([name], @domains[at..], budget) {
    @find_by_domain(stage)
  } else if needs_everyone(premise) and not is_exposed(goal.members(), @domains[at..], budget) {
    find_by_losses(stage)
  } else {
    @find_by_member(stage, name)
  }

  if found is none { @cleared.put(stage) }
  found
}

// Tries the outages that have the next domain, and those that don't.
fn BreachSearch.find_by_domain(edit self, stage: Stage) -> Breach? {
  proved require has_all_members(@order, stage.premise) and stage.at < @domains.size
  claim terminates
  decreases (mention_count(stage.premise) + mention_count(stage.goal), @domains.size - stage.at, 0)

  Stage { premise, goal, at, budget } = stage
  domain = @domains[at]
  if budget.affords(:domains(domain.kind)) {
    rest = goal.with_absent(domain.members)
    if @find(Stage { premise, goal: rest, at: at + 1, budget: budget.after(:domains(domain.kind)) })
        is some(breach) {
      outage = Outage { ..breach.outage, domains: breach.outage.domains + [domain.name] }
      return Breach { ..breach, outage }
    }
  }

  @find(Stage { ..stage, at: at + 1 })
}

// Tries a member who is in no domain that can still fail. They're in the group and hit, or in it
// and not hit, or not in it.
fn BreachSearch.find_by_member(edit self, stage: Stage, name: Text) -> Breach? {
  proved require has_all_members(@order, stage.premise) and stage.at <= @domains.size
  proved require mentions(stage.premise, name)
  claim terminates
  decreases (mention_count(stage.premise) + mention_count(stage.goal), @domains.size - stage.at, 0)

  Stage { premise, goal, at, budget } = stage
  (premise_with, premise_without) = premise.split(name)
  (goal_with, goal_without) = goal.split(name)
  if budget.affords(:members) {
    if_hit = Stage { premise: premise_with, goal: goal_without, at, budget: budget.after(:members) }

    if @find(if_hit) is some(breach) {
      outage = Outage { ..breach.outage, members: breach.outage.members + [name] }
      return Breach { outage, group: breach.group + [name] }
    }
  }

  if @find(Stage { premise: premise_with, goal: goal_with, at, budget }) is some(breach) {
    return Breach { ..breach, group: breach.group + [name] }
  }

  @find(Stage { premise: premise_without, goal: goal_without, at, budget })
}

// If the group has everyone and no domain can hit them, this is just a question of losses.
fn find_by_losses(stage: Stage) -> Breach? {
  lost = try stage.goal.shortest_blocking_group()
  if lost.size > min(stage.budget.total, stage.budget.allowance.members) { return none }
  Breach { outage: Outage { members: lost }, group: stage.premise.members() }
}

// If this returns true, a group has to have all of the rule's members to meet it.
fn needs_everyone(rule: Rule) -> Bool {
  claim every group: List<Text> {
    if result and meets(rule, group) { has_all_members(group, rule) }
  }

  :vote(vote) = rule else return true
  vote.is_all() and vote.seats.all(seat => needs_everyone(seat.rule))
}

// Whether an outage is within the budget, counting only these domains.
spec fn fits(domains: [Domain], budget: Budget, outage: Outage) -> Bool {
  is_allowed(domains, budget.allowance, outage)
    and domains.count(domain => outage.domains.has(domain.name)) + outage.members.size
      <= budget.total
}

// Whether there's no breach.
spec fn is_safe(premise: Rule, goal: Rule, domains: [Domain], budget: Budget) -> Bool {
  every outage: Outage {
    every group: List<Text> {
      if fits(domains, budget, outage) and meets(premise, group) {
        meets(goal, unhit(group, domains, outage))
      }
    }
  }
}

// Only an outage's single members can hit someone who isn't exposed.
proof fn only_hit_alone(names: [Text], domains: [Domain], budget: Budget, outage: Outage) {
  require fits(domains, budget, outage)
  require every domain in domains {
    if budget.affords(:domains(domain.kind)) { not share_a_member(domain.members, names) }
  }

  claim every name in names { is_hit(domains, outage, name) == outage.members.has(name) }

  only_afforded_domains_fail(domains, budget, outage)
}

proof fn only_afforded_domains_fail(domains: [Domain], budget: Budget, outage: Outage) {
  require fits(domains, budget, outage)
  claim every domain in domains {
    if outage.domains.has(domain.name) { budget.affords(:domains(domain.kind)) }
  }

  prove every domain in domains {
    if outage.domains.has(domain.name) { failed_count(domains, outage, domain.kind) >= 1 }
  }
}
