// Why no group gains more for its cost than pools.stet works out.
part of quorum

spec fn head_count(names: [Text], group: [Text]) -> Int { names.count(name => group.has(name)) }

// How many steps a group meets, of those whose pools come before `end`.
spec fn steps_met(steps: [Step], pools: [Pool], end: Int, group: [Text]) -> Int {
  steps.count(step => step.pool < end and is_reached(step, pools, group))
}

spec fn is_reached(step: Step, pools: [Pool], group: [Text]) -> Bool {
  step.pool < pools.size and step.needed <= head_count(pools[step.pool], group)
}

// How many of one pool's steps are met if so many of its members are present.
spec fn steps_up_to(steps: [Step], at: Int, present: Int) -> Int {
  steps.count(step => step.pool == at and step.needed <= present)
}

spec fn are_choices(choices: [Choice], at: Int, pool: Pool, gains: [Step], costs: [Step]) -> Bool {
  choices.size == pool.size + 1 and every present, choice in choices {
    choice.gain == steps_up_to(gains, at, present)
      and choice.cost == steps_up_to(costs, at, present)
  }
}

// Whether no group gains more from the pools before `end` than the row allows for its cost.
spec fn limits_gain(row: [i128], gains: [Step], costs: [Step], pools: [Pool], end: Int) -> Bool {
  every group: List<Text> {
    every budget, most in row {
      if steps_met(costs, pools, end, group) <= budget {
        steps_met(gains, pools, end, group) <= most
      }
    }
  }
}

// Whether `gain` is as much as any of the choices and the earlier pools gain within a budget.
spec fn is_best(gain: Int, choices: [Choice], earlier: [i128], budget: Int) -> Bool {
  budget < earlier.size and every choice in choices {
    if choice.cost <= budget { earlier[budget - choice.cost] + choice.gain <= gain }
  }
}

proof fn a_pool_joins(
  row: [i128],
  next: [i128],
  choices: [Choice],
  gains: [Step],
  costs: [Step],
  pools: [Pool],
  at: Int,
) {
  require 0 <= at < pools.size, are_choices(choices, at, pools[at], gains, costs)
  require limits_gain(row, gains, costs, pools, at)
  require every budget, gain in next { is_best(gain, choices, row, budget) }
  claim limits_gain(next, gains, costs, pools, at + 1)

  prove every group: List<Text> {
    every budget, most in next {
      if steps_met(costs, pools, at + 1, group) <= budget {
        steps_met(gains, pools, at + 1, group) <= most
      }
    }
  } by {
    one_more_pool(gains, pools, at, group)
    one_more_pool(costs, pools, at, group)

    // The group makes one of the choices, and the rest of its cost limits its earlier gain.
    choice = choices[head_count(pools[at], group)]
    prove steps_met(gains, pools, at, group) <= row[budget - choice.cost]
  }
}

proof fn one_more_pool(steps: [Step], pools: [Pool], at: Int, group: [Text]) {
  require 0 <= at < pools.size
  claim steps_met(steps, pools, at + 1, group)
    == steps_met(steps, pools, at, group) + steps_up_to(steps, at, head_count(pools[at], group))
}

proof fn each_member_meets_a_step(steps: [Step], pools: [Pool], at: Int, group: [Text]) {
  require 0 <= at < pools.size
  require every below, step in steps { step.pool == at and step.needed == below + 1 }
  claim steps_met(steps, pools, pools.size, group) == min(head_count(pools[at], group), steps.size)

  if steps.size > 0 {
    each_member_meets_a_step(steps[..steps.size - 1], pools, at, group)
  }
}
