// Votes in which it only matters how many members a group has from each site, and not which.
//
// A rule with a limit is such a vote, and so are a plain count and a count of sites' majorities.
// They're compared a whole site at a time, where a search would fix one member at a time.
part of quorum

// Members who count alike in both of the votes that are being compared, sorted.
type Pool = List<Text>

// A seat of weight 1 that's met by any `needed` members of the pool at this position.
type Step { pool: Size, needed: i128 }

// How many steps of each vote a group meets, by having some number of one pool's members.
type Choice { gain: Size, cost: Size }

type Cheapest { group: Set<Text>, cost: Size }

// Returns a group that meets the vote, and as few of the `costly` seats as it can, unless their
// members don't fall into pools. Only the cost is proved, so a caller has to check the group.
fn cheapest_by_pools(vote: Vote, costly: [Seat]) -> Cheapest? {
  claim if result is some(cheapest) {
    every group: List<Text> {
      if meets(:vote(vote), group) { support(costly, group) >= cheapest.cost }
    }
  }

  pools = try find_pools(vote.seats, costly)
  gains = try steps_of(vote.seats, pools)
  costs = try steps_of(costly, pools)

  // `rows[at][budget]` is the most that the first `at` pools can gain, at no more than that cost.
  var rows: List<List<i128>> = [List.filled(costs.size + 1, i128(0))]
  for at, pool in pools {
    invariant rows.size == at + 1 and every row in rows { row.size == costs.size + 1 }
    invariant every row in rows {
      every gain in row { 0 <= gain <= at * Size.largest() }
    }

    invariant limits_gain(rows[at], gains, costs, pools, at)

    choices = choices_of(at, pool, gains, costs)
    row = List.filled_by(costs.size + 1, budget => best_gain(choices, rows[at], budget))
    proof a_pool_joins(rows[at], row, choices, gains, costs, pools, at)
    rows.push(row)
  }

  cost = try rows[pools.size].find_where(gain => gain >= vote.needed)

  // Going back through the pools, take as many from each as its best gain called for.
  var group = Set<Text>(), left = cost
  for at, pool in reverse pools {
    invariant 0 <= left <= cost

    choices = choices_of(at, pool, gains, costs)
    present = try choices.find_where(
      own => own.cost <= left and rows[at + 1][left] - rows[at][left - own.cost] == own.gain
    )

    group.extend(pool[..present])
    left -= choices[present].cost
  }

  Cheapest { group, cost }
}

// Returns a choice for each number of the pool's members, from none to all.
fn choices_of(at: Size, pool: Pool, gains: [Step], costs: [Step]) -> List<Choice> {
  claim are_choices(result, at, pool, gains, costs)

  own_gains = gains.filter(step => step.pool == at)
  own_costs = costs.filter(step => step.pool == at)
  List.filled_by(pool.size + 1, present => Choice {
    gain: own_gains.count(step => step.needed <= present),
    cost: own_costs.count(step => step.needed <= present),
  })
}

// Returns the most that one of the choices and the earlier pools can gain within a budget.
fn best_gain(choices: [Choice], earlier: [i128], budget: Size) -> i128 {
  proved require budget < earlier.size
  proved require every gain in earlier { gain <= i128.max_value() - Size.largest() }
  claim is_best(result, choices, earlier, budget)
  claim result == 0 or any gain in earlier { 0 <= result <= gain + Size.largest() }

  var best: i128 = 0
  for choice in choices {
    if choice.cost <= budget {
      best = max(best, earlier[budget - choice.cost] + choice.gain)
    }
  }

  best
}

// Makes a pool of each nested vote's members, and one for each other member. Returns none if two
// pools cross, or if there's no nested vote, as weights alone then settle the matter.
fn find_pools(first: [Seat], second: [Seat]) -> List<Pool>? {
  if not (have_weight_one(first) and have_weight_one(second)) { return none }

  var pools = Set<Pool>(), placed = Set<Text>()
  for seats in [first, second] {
    for seat in seats {
      :vote(vote) = seat.rule else continue
      pool = try pool_of(vote)
      if pools.has(pool) { continue }
      if pool.any(name => placed.has(name)) { return none }
      placed.extend(pool)
      pools.put(pool)
    }
  }

  if pools.is_empty() { return none }
  for seats in [first, second] {
    for seat in seats {
      if seat.rule is :member(name) and not placed.has(name) { pools.put([name]) }
    }
  }

  pools.into_list()
}

fn have_weight_one(seats: [Seat]) -> Bool { seats.all(seat => seat.weight == 1) }

// Returns a vote's members, if it's a plain count of them.
fn pool_of(vote: Vote) -> Pool? {
  claim if result is some(pool) {
    every group: List<Text> { support(vote.seats, group) == head_count(pool, group) }
  }

  var names = List<Text>()
  for at, seat in vote.seats {
    invariant every group: List<Text> {
      support(vote.seats[..at], group) == head_count(names, group)
    }

    :member(name) = seat.rule else return none
    if seat.weight != 1 { return none }
    names.push(name)
  }

  names.sorted()
}

// Returns a step for each seat, unless the seats tell some of a pool's members apart.
fn steps_of(seats: [Seat], pools: [Pool]) -> List<Step>? {
  claim if result is some(steps) {
    every group: List<Text> {
      support(seats, group) == steps_met(steps, pools, pools.size, group)
    }
  }

  var steps = List<Step>(), seated = List<Text>()
  for at, seat in seats {
    invariant every group: List<Text> {
      support(seats[..at], group)
        == steps_met(steps, pools, pools.size, group) + head_count(seated, group)
    }

    if seat.weight != 1 { return none }
    match seat.rule {
      :always_met | :never_met => return none
      :member(name) => seated.push(name)
      :vote(vote) =>
        steps.push(Step { pool: try pools.find(try pool_of(vote)), needed: vote.needed })
    }
  }

  steps + try steps_of_members(seated, pools)
}

// The same for members who have seats of their own. If all of a pool do, that's as good as a step
// for one of them, a step for two, and so on.
fn steps_of_members(names: [Text], pools: [Pool]) -> List<Step>? {
  claim if result is some(steps) {
    every group: List<Text> {
      head_count(names, group) == steps_met(steps, pools, pools.size, group)
    }
  }

  seated = Set.of(names)
  var steps = List<Step>(), pooled = List<Text>()
  for at, pool in pools {
    invariant every group: List<Text> {
      head_count(pooled, group) == steps_met(steps, pools, pools.size, group)
    }

    if not pool.any(name => seated.has(name)) { continue }
    own = List.filled_by(pool.size, below => Step { pool: at, needed: below + 1 })
    prove every group: List<Text> {
      head_count(pool, group) == steps_met(own, pools, pools.size, group)
    } by {
      each_member_meets_a_step(own, pools, at, group)
    }

    steps.append(own)
    pooled.extend(pool)
  }

  spec before = pooled
  pooled.sort()
  sorted = names.sorted()
  if pooled != sorted { return none }
  prove every group: List<Text> { head_count(pooled, group) == head_count(before, group) }
  steps
}
