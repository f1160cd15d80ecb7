// Who a rule mentions.
part of quorum

// Returns the names in the rule, once each, in the order in which they first appear.
pub fn Rule.members(self) -> List<Text> {
  claim every name: Text { result.has(name) == mentions(self, name) }
  claim has_no_repeats(result)

  @member_set().into_list()
}

fn Rule.member_set(self) -> Set<Text> {
  claim every name: Text { result.has(name) == mentions(self, name) }

  var names = Set<Text>()
  collect_members(self, edit names)
  names
}

fn collect_members(rule: Rule, edit names: Set<Text>) {
  claim every name: Text {
    names.has(name) == ((old names).has(name) or mentions(rule, name))
  }

  match rule {
    :always_met | :never_met => {}
    :member(name) => names.add(name)
    :vote(vote) => for at, seat in vote.seats {
      invariant every name: Text {
        names.has(name)
          == ((old names).has(name) or any i in 0..at { mentions(vote.seats[i].rule, name) })
      }

      collect_members(seat.rule, edit names)
    }
  }
}

pub spec fn mentions(rule: Rule, name: Text) -> Bool {
  match rule {
    :always_met | :never_met => false
    :member(own) => own == name
    :vote(vote) => any seat in vote.seats { mentions(seat.rule, name) }
  }
}

spec fn has_all_members(order: [Text], rule: Rule) -> Bool {
  every name: Text {
    if mentions(rule, name) { order.has(name) }
  }
}

spec fn are_members(names: [Text], rule: Rule) -> Bool {
  has_no_repeats(names) and every name in names { mentions(rule, name) }
}

// How many times a rule names a member. Searches end because fixing a member lowers it.
pub spec fn mention_count(rule: Rule) -> Int {
  claim result >= if is_settled(rule) { 0 } else { 1 }

  match rule {
    :always_met | :never_met => 0
    :member(_) => 1
    :vote(vote) => vote.seats.sum(seat => mention_count(seat.rule))
  }
}

// How many votes a rule has. Entering a seat lowers it.
spec fn vote_count(rule: Rule) -> Int {
  claim result >= 0

  if rule is :vote(vote) { 1 + vote.seats.sum(seat => vote_count(seat.rule)) } else { 0 }
}

// A group can do without the names that a rule doesn't mention.
pub proof fn only_members_count(rule: Rule, group: [Text], other: [Text]) {
  require every name in group {
    if mentions(rule, name) { other.has(name) }
  }

  claim if meets(rule, group) { meets(rule, other) }

  if rule is :vote(vote) {
    prove every seat in vote.seats {
      if meets(seat.rule, group) { meets(seat.rule, other) }
    } by {
      only_members_count(seat.rule, group, other)
    }
  }
}

// A rule survives a loss exactly when the rest of its members are enough.
pub proof fn the_rest_decide(rule: Rule, lost: [Text], rest: [Text]) {
  require every name: Text {
    if mentions(rule, name) { rest.has(name) != lost.has(name) }
  }

  claim survives(rule, lost) == meets(rule, rest)

  if rule is :vote(vote) {
    prove every seat in vote.seats { survives(seat.rule, lost) == meets(seat.rule, rest) } by {
      the_rest_decide(seat.rule, lost, rest)
    }
  }
}

proof fn someone_is_mentioned(rule: Rule) {
  require not is_settled(rule)
  claim any name: Text { mentions(rule, name) }

  if rule is :member(name) { prove mentions(rule, name) }
  if rule is :vote(vote) { someone_is_mentioned(vote.seats[0].rule) }
}

// Only `always_met` is met by nobody.
proof fn nobody_is_not_enough(rule: Rule) {
  claim meets(rule, []) == (rule is :always_met)

  if rule is :vote(vote) {
    prove every seat in vote.seats { not meets(seat.rule, []) } by {
      nobody_is_not_enough(seat.rule)
    }
  }
}

// Only `never_met` isn't met by all of its members.
proof fn everyone_is_enough(rule: Rule, group: [Text]) {
  require has_all_members(group, rule), rule is not :never_met
  claim meets(rule, group)

  if rule is :vote(vote) {
    prove every seat in vote.seats { meets(seat.rule, group) } by {
      everyone_is_enough(seat.rule, group)
    }
  }
}

// A vote has a second seat, which mentions someone.
proof fn a_seat_is_smaller(vote: Vote, at: Int) {
  require 0 <= at < vote.seats.size
  claim mention_count(vote.seats[at].rule) < mention_count(:vote(vote))
}
