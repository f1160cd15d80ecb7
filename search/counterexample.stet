// The search for a group that meets one rule and not another.
//
// It fixes a member as present and then as absent in both rules, and goes on with what's
// left of them. Many choices leave the same pair of rules, so it remembers the pairs it has
// cleared.
part of quorum

// Returns a group that meets `premise` and not `goal`, if there is one.
fn counterexample(premise: Rule, goal: Rule) -> List<Text>? {
  claim if result is some(group) {
    meets(premise, group) and not meets(goal, group)
  } else {
    entails(premise, goal)
  }

  claim if result is some(group) { has_no_repeats(group) }

  var search = CounterexampleSearch { order: joint_search_order(premise, goal) }
  search.find(premise, goal)
}

type CounterexampleSearch { order: List<Text>, cleared: Set<(Rule, Rule)> = Set() }
  claim every pair in @cleared { entails(pair.0, pair.1) }

// Tries its methods from the cheapest to the costliest.
// allow(deep-input): Each call fixes a member, so it goes no deeper than the rules have members.
fn CounterexampleSearch.find(edit self, premise: Rule, goal: Rule) -> List<Text>? {
  proved require has_all_members(@order, premise)
  claim settles(premise, goal, result)
  claim terminates
  decreases (mention_count(premise) + mention_count(goal), 1)

  // The way that the rules are written may settle the matter, with nobody fixed.
  if plainly_implies(premise, goal) { return none }
  proof nobody_is_not_enough(goal)
  if premise is :always_met { return [] }

  // Those whom just one of the rules mentions only have to be tried one way.
  in_premise = premise.member_set()
  in_goal = goal.member_set()
  helpers = in_premise.difference(in_goal).into_list()
  if not helpers.is_empty() { return @find_with_helpers(premise, goal, helpers) }
  spoilers = in_goal.difference(in_premise).into_list()
  if not spoilers.is_empty() { return @find_without_spoilers(premise, goal, spoilers) }

  // Pools answer for whole sites at once. Failing that, each member has to be tried both ways.
  match compare_by_pools(premise, goal) {
    :implied => none
    :counterexample(group) => group
    :unknown => @find_by_member(premise, goal)
  }
}

// A counterexample may as well have those who only help the premise.
fn CounterexampleSearch.find_with_helpers(
  edit self,
  premise: Rule,
  goal: Rule,
  helpers: List<Text>,
) -> List<Text>? {
  proved require has_all_members(@order, premise)
  proved require helpers.size > 0 and are_members(helpers, premise) and are_strangers(goal, helpers)
  claim settles(premise, goal, result)
  claim terminates
  decreases (mention_count(premise) + mention_count(goal), 0)

  prove every group: List<Text> {
    if meets(premise, group) { meets(premise, group + helpers) }
  }

  group = try @find(premise.with_present(helpers), goal)
  proof only_members_count(goal, group + helpers, group)
  group + helpers
}

// It may as well leave out those who only help the goal.
fn CounterexampleSearch.find_without_spoilers(
  edit self,
  premise: Rule,
  goal: Rule,
  spoilers: List<Text>,
) -> List<Text>? {
  proved require has_all_members(@order, premise)
  proved require spoilers.size > 0
    and are_members(spoilers, goal)
    and are_strangers(premise, spoilers)
  claim settles(premise, goal, result)
  claim terminates
  decreases (mention_count(premise) + mention_count(goal), 0)

  group = try @find(premise, goal.with_absent(spoilers))
  proof more_is_enough(goal, group, all_but(group, spoilers))
  group
}

type Comparison = implied | counterexample(List<Text>) | unknown

// If the members fall into pools, the group that does least for the goal settles the matter.
fn compare_by_pools(premise: Rule, goal: Rule) -> Comparison {
  claim if result is :implied { settles(premise, goal, none) }
  claim if result is :counterexample(group) { settles(premise, goal, group) }

  :vote(given) = premise else return :unknown
  :vote(wanted) = goal else return :unknown
  cheapest = cheapest_by_pools(given, wanted.seats) else return :unknown
  if cheapest.cost >= wanted.needed { return :implied }
  group = premise.members().filter(name => cheapest.group.has(name))
  if premise.accepts(group) and not goal.accepts(group) { :counterexample(group) } else { :unknown }
}

// Tries the groups that have the next member, and those that don't.
fn CounterexampleSearch.find_by_member(edit self, premise: Rule, goal: Rule) -> List<Text>? {
  proved require has_all_members(@order, premise) and not is_settled(premise)
  claim settles(premise, goal, result)
  claim terminates
  decreases (mention_count(premise) + mention_count(goal), 0)

  pair = (copy premise, copy goal)
  if @cleared.has(pair) { return none }

  name = next_member(premise, @order)
  (premise_with, premise_without) = premise.split(name)
  (goal_with, goal_without) = goal.split(name)
  if @find(premise_with, goal_with) is some(group) { return group + [name] }
  if @find(premise_without, goal_without) is some(group) { return group }
  @cleared.put(pair)
  none
}

// Whether `found` is some of the premise's members who meet it and not the goal, or else no group
// does that.
spec fn settles(premise: Rule, goal: Rule, found: List<Text>?) -> Bool {
  if found is some(group) {
    meets(premise, group) and not meets(goal, group) and are_members(group, premise)
  } else {
    entails(premise, goal)
  }
}
