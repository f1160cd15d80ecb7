// The search for a group that meets one rule and not another.
//
// It fixes a member as present and then as absent in both rules, and goes on with what's
// left of them. Many choices leave the same pair of rules, so it remembers the pairs it has
// cleared.
part of quorum

// Returns a group that meets `premise` and not `goal`, if there is one.
fn counterexample(premise: Rule, goal: Rule) -> List<Text>? {
  claim if result is some(group) {
    meets(premise, group) and not meets(goal, group)
  } else {
    entails(premise, goal)
  }

  claim if result is some(group) { has_no_repeats(group) }

  var search = CounterexampleSearch { order: joint_search_order(premise, goal) }
  search.find(premise, goal)
}

type CounterexampleSearch { order: List<Text>, cleared: Set<(Rule, Rule)> = Set() }
  claim every pair in @cleared { entails(pair.0, pair.1) }

// allow(deep-input): Each call fixes a member, so it goes no deeper than the rules have members.
fn CounterexampleSearch.find(edit self, premise: Rule, goal: Rule) -> List<Text>? {
  proved require has_all_members(@order, premise)
  claim if result is some(group) {
    meets(premise, group) and not meets(goal, group)
  } else {
    entails(premise, goal)
  }

  claim if result is some(group) {
    has_no_repeats(group) and every name in group { mentions(premise, name) }
  }

  claim terminates
  decreases mention_count(premise) + mention_count(goal)

  if plainly_implies(premise, goal) { return none }
  proof nobody_is_not_enough(goal)
  if premise is :always_met { return [] }

  // A counterexample may as well have those who only help the premise, and not those who only help
  // the goal.
  in_premise = premise.member_set()
  in_goal = goal.member_set()
  helpers = in_premise.difference(in_goal).into_list()
  if not helpers.is_empty() {
    prove every group: List<Text> {
      if meets(premise, group) { meets(premise, group + helpers) }
    } by {
      more_is_enough(premise, group, group + helpers)
    }

    group = try @find(premise.with_present(helpers), goal)
    proof only_members_count(goal, group + helpers, group)
    return group + helpers
  }

  spoilers = in_goal.difference(in_premise).into_list()
  if not spoilers.is_empty() {
    prove every group: List<Text> {
      if meets(goal, all_but(group, spoilers)) { meets(goal, group) }
    } by {
      more_is_enough(goal, all_but(group, spoilers), group)
    }

    group = try @find(premise, goal.with_absent(spoilers))
    proof more_is_enough(goal, group, all_but(group, spoilers))
    return group
  }

  // If the members fall into pools, the group that does least for the goal settles the matter.
  if premise is :vote(given)
      and goal is :vote(wanted)
      and cheapest_by_pools(given, wanted.seats) is some(cheapest) {
    if cheapest.cost >= wanted.needed { return none }
    group = premise.members().filter(name => cheapest.group.has(name))
    if premise.accepts(group) and not goal.accepts(group) { return group }
  }

  pair = (copy premise, copy goal)
  if @cleared.has(pair) { return none }

  name = next_member(premise, @order)
  (premise_with, premise_without) = premise.split(name)
  (goal_with, goal_without) = goal.split(name)
  if @find(premise_with, goal_with) is some(group) { return group + [name] }
  if @find(premise_without, goal_without) is some(group) { return group }
  @cleared.put(pair)
  none
}
