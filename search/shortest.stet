// The search for a rule's shortest sufficient group.
part of quorum

type ShortestSearch { order: List<Text>, known: Map<Rule, List<Text>?> = Map() }
  claim every rule, group in @known { is_shortest(rule, group) }

// A way to find a vote's shortest group.
type Method = best_seat | knapsack | shared_first | pools(List<Text>) | each_member

// Each shared member who's fixed out of turn can double the search.
const few_shared_members = 8

// Returns the first method that suits a vote. Their order also decides which of several equally
// short groups is shown.
fn choose_method(vote: Vote, shared: Set<Text>) -> Method {
  proved require are_shared(shared, vote)
  claim match result {
    :best_seat => vote.is_any()
    :knapsack => are_disjoint(vote.seats)
    :pools(group) => is_shortest(:vote(vote), group)
    :shared_first | :each_member => true
  }

  claim terminates
  decreases (vote_count(:vote(vote)), 1)

  // Seats that share no members can each be answered for alone.
  if shared.is_empty() {
    return if vote.is_any() { :best_seat } else { :knapsack }
  }

  // If only a few members tie the seats together, fixing those first soon parts them.
  if shared.size <= few_shared_members { return :shared_first }

  // If any one seat will do, it doesn't matter whom they share. But a seat that isn't easy is
  // better searched along with the others, since a short group for one of those cuts it short.
  if vote.is_any() and has_easy_seats(vote) { return :best_seat }

  // A rule with a limit has seats that share whole sites, and is answered a site at a time.
  if shortest_by_pools(vote) is some(group) { return :pools(group) }

  // This suits any vote, but can take exponential time.
  :each_member
}

// Whether a rule's shortest group is sure to be found soon.
fn is_easy_for_shortest(rule: Rule) -> Bool {
  claim terminates
  decreases (vote_count(rule), 2)

  :vote(vote) = rule else return true

  // Easy seats make such a vote easy whichever method it gets, and choosing one is costly if they
  // nest deeply.
  if vote.is_any() { return has_easy_seats(vote) or is_small(rule) }

  Sharing { member_count, shared } = sharing_in(vote)
  member_count <= few_members or match choose_method(vote, shared) {
    :best_seat | :knapsack | :shared_first => has_easy_seats(vote)
    :pools(_) => true
    :each_member => false
  }
}

fn has_easy_seats(vote: Vote) -> Bool {
  claim terminates
  decreases (vote_count(:vote(vote)), 0)

  vote.seats.all(seat => is_easy_for_shortest(seat.rule))
}

// A rule with no more members than this is soon searched, however awkward it is.
const few_members = 16

fn is_small(rule: Rule) -> Bool { rule.member_set().size <= few_members }

// allow(deep-input): Each call fixes a member or enters a seat, so the rule's size limits the depth.
fn ShortestSearch.find(edit self, rule: Rule) -> List<Text>? {
  proved require has_all_members(@order, rule)
  claim is_shortest(rule, result)
  claim terminates
  decreases (mention_count(rule), 1)

  vote = match rule {
    :never_met => return none
    :always_met => return []
    :member(name) => return [name]
    :vote(own) => own
  }

  if @known.get(rule) is some(group) { return copy group }

  shared = sharing_in(vote).shared
  best: List<Text>? = match choose_method(vote, shared) {
    :best_seat => pick_shortest(vote, @find_for_each_seat(vote))
    :knapsack => join_shortest(vote, @find_for_each_seat(vote))
    :shared_first => {
      first = @order.first_where(name => shared.has(name))
      @find_by_member(rule, first else next_member(rule, @order))
    }
    :pools(group) => group
    :each_member => @find_by_member(rule, next_member(rule, @order))
  }

  @known[rule] = best
  best
}

// Returns a shortest group for each of a vote's seats.
fn ShortestSearch.find_for_each_seat(edit self, vote: Vote) -> List<List<Text>> {
  proved require has_all_members(@order, :vote(vote))
  claim result.size == vote.seats.size
  claim every at, seat in vote.seats { is_shortest(seat.rule, result[at]) }
  claim terminates
  decreases (mention_count(:vote(vote)), 0)

  var groups = List<List<Text>>()
  for at, seat in vote.seats {
    invariant groups.size == at and @order == old @order

    proof a_seat_is_smaller(vote, at)
    proof everyone_is_enough(seat.rule, @order)
    groups.push(@find(seat.rule) else panic("a seat that isn't settled can be met"))
  }

  groups
}

// Picks the shortest of `groups`, which has a shortest group for each seat.
fn pick_shortest(vote: Vote, groups: [List<Text>]) -> List<Text>? {
  proved require vote.is_any() and groups.size == vote.seats.size
  proved require every at, seat in vote.seats { is_shortest(seat.rule, groups[at]) }
  claim is_shortest(:vote(vote), result)

  at = try groups.find_min_by(group => group.size)
  copy groups[at]
}

// Returns a shortest group for a vote whose members fall into pools, as in a rule with a limit.
fn shortest_by_pools(vote: Vote) -> List<Text>? {
  claim if result is not none { is_shortest(:vote(vote), result) }

  rule = Rule.vote(vote)
  names = rule.members()
  heads = names.map(name => Seat { weight: 1, rule: member(name) })
  cheapest = try cheapest_by_pools(vote, heads)
  prove every other: List<Text> { support(heads, other) <= other.size } by {
    pigeonhole(names.filter(name => other.has(name)), name => name, other)
  }

  group = cheapest.group.keys()
  if group.size <= cheapest.cost and rule.accepts(group) { group } else { none }
}

// Tries the groups that have this member, and those that don't.
fn ShortestSearch.find_by_member(edit self, rule: Rule, name: Text) -> List<Text>? {
  proved require has_all_members(@order, rule) and mentions(rule, name)
  claim is_shortest(rule, result)
  claim terminates
  decreases (mention_count(rule), 0)

  (if_present, if_absent) = rule.split(name)
  others = @find(if_present)

  // A group that leaves this member out may as well leave out those whom it could replace, since
  // swapping one for this member gives a group of the same size that `others` already covers.
  replaceable = replaceable_members(lighter_neighbors(rule, name), if_present, if_absent)
  var best = @find(if_absent.with_absent(replaceable))

  // A sufficient group has this member, or one whom it could replace, or else neither.
  prove every group: List<Text> {
    if meets(rule, group) and group.has(name) { others is some(rest) and rest.size < group.size }
  } by {
    only_members_count(if_present, group, all_but(group, [name]))
  }

  prove every group: List<Text> {
    every other in replaceable {
      if meets(if_absent, group) and group.has(other) {
        others is some(rest) and rest.size < group.size
      }
    }
  } by {
    more_is_enough(if_absent, group, group + [other])
  }

  prove every group: List<Text> {
    if meets(if_absent, group) and not share_a_member(replaceable, group) {
      best is some(found) and found.size <= group.size
    }
  } by {
    more_is_enough(if_absent, group, all_but(group, replaceable))
  }

  if best is some(group) {
    proof only_members_count(if_absent, all_but(group, replaceable), all_but(group, [name]))
  }

  if others is some(rest) and not (best is some(group) and group.size <= rest.size) {
    best = rest + [name]
  }

  best
}

// Returns those who sit in a vote beside this member, with less weight.
fn lighter_neighbors(rule: Rule, name: Text) -> List<Text> {
  var names = List<Text>()
  if rule is :vote(vote) {
    own = vote.seats.first_where(seat => seat.rule is :member(other) and other == name)
    for seat in vote.seats {
      if seat.rule is :member(other) {
        if own is some(held) and seat.weight < held.weight { names.push(other) }
      } else {
        names.append(lighter_neighbors(seat.rule, name))
      }
    }
  }

  names
}

// Returns the candidates who plainly do no more for a rule than the member that it was split on.
fn replaceable_members(candidates: [Text], if_present: Rule, if_absent: Rule) -> List<Text> {
  claim every name in result { is_replaceable(name, if_present, if_absent) }

  var names = List<Text>()
  for name in candidates {
    if plainly_implies(if_absent.with_present([name]), if_present.with_absent([name])) {
      names.push(name)
    }
  }

  names
}

spec fn is_replaceable(name: Text, if_present: Rule, if_absent: Rule) -> Bool {
  every group: List<Text> {
    if meets(if_absent, group + [name]) { meets(if_present, all_but(group, [name])) }
  }
}
