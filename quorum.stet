// Rules about which groups are enough, such as "two of these three sites, each by its own
// majority".
//
// A member is a name, compared exactly. A group is a list of names, in which order, repeats and
// names that the rule doesn't mention make no difference.

pub module

must only panic explicitly

// The public calls are in this file and the next two folders. These build, change and print rules.
part rules/dual, rules/layout, rules/membership, rules/names, rules/showing, rules/spread
part rules/substitution

// These are the questions that a caller can ask about a rule.
part questions/groups, questions/implication, questions/losses, questions/overlap
part questions/margin, questions/outage_overlap, questions/survival

// The private searches that answer them. Each is exact, and can take exponential time.
part search/breach, search/budget, search/counterexample, search/groups, search/order
part search/shortest, search/stoppage

// These only make the searches quick, by answering at once for rules of certain shapes.
part shortcuts/exchange, shortcuts/expansion, shortcuts/exposure, shortcuts/knapsack
part shortcuts/plain_implication, shortcuts/pools

// The longer proofs, each named for the file that it's about. None of this runs.
part proofs/breach, proofs/expansion, proofs/exposure, proofs/pools, proofs/spread, proofs/stoppage

// A rule is a plain value. `==` compares how two rules are written.
pub type Rule = always_met | never_met | member(Text) | vote(Vote)

pub type Weight = Int where it >= 0

// This is wide enough for any total of weights.
pub type Needed = i128 where it >= 0

// A rule that adds its weight to a vote when it's met.
pub data Seat { weight: Weight, rule: Rule }

// Is met when the seats that are met weigh at least `needed`. A vote whose outcome is already
// settled is replaced by that outcome, so only the cases `always_met` and `never_met` can be the
// same for every group.
pub type Vote { pub readonly needed: i128, pub readonly seats: List<Seat> }
  claim 1 <= @needed <= @seats.sum(seat => seat.weight)
  claim every seat in @seats { not is_settled(seat.rule) }
  claim @seats.size >= 2

// Returns the most weight that a vote can do without, and still be met.
fn Vote.spare(self) -> i128 {
  claim result == @seats.sum(seat => seat.weight) - @needed

  total_weight(@seats) - @needed
}

// Whether any one seat is enough.
fn Vote.is_any(self) -> Bool { @seats.all(seat => seat.weight >= @needed) }

// Whether every seat is needed.
fn Vote.is_all(self) -> Bool {
  spare = @spare()
  @seats.all(seat => seat.weight > spare)
}

// Whether every seat is a single member's.
fn Vote.is_flat(self) -> Bool { @seats.all(seat => seat.rule is :member(_)) }

// Is met by any group that has this member.
pub fn member(take name: Text) -> Rule {
  claim every group: List<Text> { meets(result, group) == group.has(old name) }

  :member(name)
}

// Returns a rule for each name, as in `majority(members(["ann", "bob", "cy"]))`.
pub fn members(names: [Text]) -> List<Rule> {
  claim result.size == names.size
  claim every at, name in names { result[at] is :member(same) and same == name }

  names.map(name => member(name))
}

// Is met when the seats that are met weigh at least `needed`.
pub fn weighted_at_least(needed: Needed, take seats: List<Seat>) -> Rule {
  claim every group: List<Text> {
    meets(result, group) == (support(old seats, group) >= needed)
  }

  // Nobody is dropped unless the whole vote is settled, even if their seat has no weight.
  claim every name: Text {
    mentions(result, name)
      == (not is_settled(result) and any seat in old seats { mentions(seat.rule, name) })
  }

  // A vote with nothing to simplify is kept as it was written.
  claim if is_open_vote(needed, old seats) {
    result is :vote(vote) and vote.needed == needed and vote.seats == old seats
  }

  claim mention_count(result) <= (old seats).sum(seat => mention_count(seat.rule))

  var missing = needed, open = List<Seat>()
  for at, seat in take seats {
    invariant every kept in open { not is_settled(kept.rule) and (old seats).has(kept) }
    invariant every i in 0..at { is_settled((old seats)[i].rule) or open.has((old seats)[i]) }
    invariant if is_open_vote(needed, old seats) { missing == needed and open == (old seats)[..at] }
    invariant every group: List<Text> {
      support(open, group) - missing == support((old seats)[..at], group) - needed
    }

    invariant open.sum(kept => mention_count(kept.rule))
      == (old seats)[..at].sum(done => mention_count(done.rule))

    match seat.rule {
      :always_met => missing -= seat.weight
      :never_met => {}
      else => open.push(seat)
    }
  }

  if missing <= 0 { return :always_met }
  if missing > total_weight(open) { return :never_met }
  if open.size == 1 { return open.remove(0).rule }
  :vote(Vote { needed: missing, seats: open })
}

// Is met when the seats that are met have more than half of all the weight.
pub fn weighted_majority(take seats: List<Seat>) -> Rule {
  claim every group: List<Text> {
    meets(result, group) == (2 * support(old seats, group) > (old seats).sum(seat => seat.weight))
  }

  weighted_at_least(total_weight(seats) / 2 + 1, seats)
}

// Is met when at least `count` of the rules are.
pub fn at_least(count: Needed, rules: [Rule]) -> Rule {
  claim every group: List<Text> {
    meets(result, group) == (rules.count(rule => meets(rule, group)) >= count)
  }

  weighted_at_least(count, rules.map(rule => Seat { weight: 1, rule }))
}

// Is met when more than half of the rules are.
pub fn majority(rules: [Rule]) -> Rule {
  claim every group: List<Text> {
    meets(result, group) == (2 * rules.count(rule => meets(rule, group)) > rules.size)
  }

  at_least(rules.size / 2 + 1, rules)
}

// Is met when all of the rules are, and so always if there are none.
pub fn all_of(rules: [Rule]) -> Rule {
  claim every group: List<Text> {
    meets(result, group) == every rule in rules { meets(rule, group) }
  }

  at_least(rules.size, rules)
}

// Is met when any of the rules is, and so never if there are none.
pub fn any_of(rules: [Rule]) -> Rule {
  claim every group: List<Text> {
    meets(result, group) == any rule in rules { meets(rule, group) }
  }

  at_least(1, rules)
}

// Returns true if the group is enough.
pub fn Rule.accepts(self, group: [Text]) -> Bool {
  claim result == meets(self, group)

  match self {
    :always_met => true
    :never_met => false
    :member(name) => group.has(name)
    :vote(vote) => {
      var weight: i128 = 0
      for seat in vote.seats {
        if seat.rule.accepts(group) { weight += seat.weight }
      }

      weight >= vote.needed
    }
  }
}

fn is_settled(rule: Rule) -> Bool { rule is :always_met | :never_met }

fn total_weight(seats: [Seat]) -> i128 {
  claim result == seats.sum(seat => seat.weight)

  seats.sum(seat => i128(seat.weight))
}

// What it means for a group to meet a rule. The package's claims are all in these terms.
pub spec fn meets(rule: Rule, group: [Text]) -> Bool {
  match rule {
    :always_met => true
    :never_met => false
    :member(name) => group.has(name)
    :vote(vote) =>
      vote.seats.sum(seat => if meets(seat.rule, group) { seat.weight } else { 0 }) >= vote.needed
  }
}

// The weight of the seats that a group meets.
pub spec fn support(seats: [Seat], group: [Text]) -> Int {
  seats.sum(seat => if meets(seat.rule, group) { seat.weight } else { 0 })
}

// Whether a vote has several seats, and neither it nor any of them is settled.
pub spec fn is_open_vote(needed: Int, seats: [Seat]) -> Bool {
  seats.size >= 2
    and 1 <= needed <= seats.sum(seat => seat.weight)
    and every seat in seats { not is_settled(seat.rule) }
}

// Adding members never makes a sufficient group insufficient.
pub proof fn more_is_enough(rule: Rule, group: [Text], larger: [Text]) {
  require every name in group { larger.has(name) }
  claim if meets(rule, group) { meets(rule, larger) }

  if rule is :vote(vote) {
    prove every seat in vote.seats {
      if meets(seat.rule, group) { meets(seat.rule, larger) }
    } by {
      more_is_enough(seat.rule, group, larger)
    }
  }
}
