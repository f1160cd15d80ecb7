// Listing a rule's smallest groups by multiplying its seats out, if that gives few enough.
//
// A search that fixes one member at a time is slow on a rule that's written group by group, since
// each choice leaves a different list. Multiplying out just reads the groups back.
part of quorum

// An expansion may have this many more groups than its rule has mentions of members. Its groups are
// compared pair by pair, so beyond that a search is usually quicker.
const spare_groups = 4096

// Every sufficient group contains one of these. If `is_exact`, each of them is sufficient too.
type Expansion { groups: List<List<Text>>, is_exact: Bool }

// A group for some of a vote's seats, and the weight that it still lacks.
type Draft { names: List<Text>, missing: i128 }

// Returns the smallest groups, unless they depend on a part of the rule that has too many.
fn Rule.expanded_groups(self) -> List<List<Text>>? {
  claim if result is some(groups) {
    are_minimal_groups(self, groups) and are_all_different(groups)
  }

  mentions = try count_mentions(self)
  Expansion { groups, is_exact } = expand(self, i128(mentions) + spare_groups)

  // If these are enough even without the parts that were taken as met, those parts never mattered.
  if not is_exact and not groups.all(group => @accepts(group)) { return none }
  groups
}

// Returns how many times a rule names a member, unless that's too large to hold.
fn count_mentions(rule: Rule) -> Int? {
  match rule {
    :always_met | :never_met => 0
    :member(_) => 1
    :vote(vote) => {
      var count = 0
      for seat in vote.seats { count = try count.checked_add(try count_mentions(seat.rule)) }
      count
    }
  }
}

// Any part of the rule that would take it over `most` groups is taken as met.
// allow(deep-input): Each call enters a seat, so it goes no deeper than the rule is nested.
fn expand(rule: Rule, most: i128) -> Expansion {
  claim is_expansion(rule, result) and are_reduced(result.groups)
  claim terminates

  vote = match rule {
    :never_met => return Expansion { groups: [], is_exact: true }
    :always_met => return Expansion { groups: [[]], is_exact: true }
    :member(name) => return Expansion { groups: [[name]], is_exact: true }
    :vote(own) => own
  }

  var groups = List<List<Text>>(), is_exact = true
  var drafts: List<Draft> = [Draft { names: [], missing: vote.needed }]
  var later = total_weight(vote.seats)
  for at, seat in vote.seats {
    invariant later == vote.seats[at..].sum(own => own.weight)
    invariant are_open(drafts)
    invariant if is_exact { are_enough(rule, groups) and are_earned(drafts, vote, at) }
    invariant every enough: List<Text> {
      if meets(rule, enough) {
        has_one_within(groups, enough) or has_a_start(drafts, vote, at, enough)
      }
    }

    var own = expand(seat.rule, most)
    if i128(drafts.size) * own.groups.size > most { own = taken_as_met() }
    is_exact = is_exact and own.is_exact
    later -= seat.weight
    spec before = drafts
    grown = add_seat(drafts, seat.weight, own.groups, later)
    proof a_seat_is_added(vote, at, own, later, before, grown)
    proof finished_drafts_are_enough(vote, at + 1, grown)
    drafts = move_finished(grown, edit groups)
    if groups.size + drafts.size > most { return taken_as_met() }
  }

  // Spare groups are dropped at each level, since they would multiply at the next.
  smallest = drop_supersets(groups)
  proof the_innermost_will_do(rule, groups, smallest)
  Expansion { groups: smallest, is_exact }
}

fn taken_as_met() -> Expansion { Expansion { groups: [[]], is_exact: false } }

// Joins each draft to each of a seat's groups. A draft also goes on without the seat, if the
// `later` seats have the weight that it lacks.
fn add_seat(
  take drafts: List<Draft>,
  weight: Weight,
  groups: [List<Text>],
  later: i128,
) -> List<Draft> {
  proved require are_open(drafts)
  claim are_grown(old drafts, weight, groups, later, result)

  var grown = List<Draft>()
  for draft in take drafts {
    if draft.missing <= later { grown.push(draft) }

    // With a single group, the draft needn't be copied, which matters if it's long.
    if groups is [only] {
      grown.push(draft.joined(only, weight))
    } else {
      grown.append(groups.map(group => draft.joined(group, weight)))
    }
  }

  grown
}

fn Draft.joined(take self, group: [Text], weight: Weight) -> Draft {
  proved require @missing >= 1
  claim is_joined(old self, group, weight, result)

  @names.extend(group)
  @missing -= weight
  self
}

// Adds the drafts that lack nothing to `groups`, and returns the others.
fn move_finished(take drafts: List<Draft>, edit groups: List<List<Text>>) -> List<Draft> {
  claim result == (old drafts).filter(draft => draft.missing > 0)
  claim groups
    == old groups + (old drafts).filter(draft => draft.missing <= 0).map(draft => draft.names)

  var open = List<Draft>()
  for draft in take drafts {
    if draft.missing > 0 { open.push(draft) } else { groups.push(draft.names) }
  }

  open
}

// Returns the groups that contain no other, once each and with no name twice.
fn drop_supersets(groups: [List<Text>]) -> List<List<Text>> {
  claim are_innermost(result, groups)

  tidy = tidied(groups)
  var kept = List<List<Text>>()
  for at, group in tidy {
    invariant every own in kept { tidy[..at].has(own) }

    // Each group so far contains one that was kept, and none of those contains another.
    invariant every i in 0..at { has_one_within(kept, tidy[i]) }
    invariant are_shortest_first(kept) and are_apart(kept)

    if contains_a_shorter_one(group, kept) { continue }
    proof a_later_group_is_apart(kept, group)
    kept.push(group)
  }

  prove every group in tidy { has_one_within(kept, group) }
  prove every group in groups { has_one_within(kept, group) } by {
    prove has_one_within(tidy, group)
  }

  kept
}

fn contains_a_shorter_one(group: [Text], others: [List<Text>]) -> Bool {
  proved require are_shortest_first(others)
  claim result == any other in others { other.size < group.size and is_within(other, group) }

  names = Set.of(group)
  shorter = others[..others.partition_point(other => other.size < group.size)]
  shorter.any(other => other.all(name => names.has(name)))
}

// Sorts each group and the list of them, and drops the repeats from both.
fn tidied(groups: [List<Text>]) -> List<List<Text>> {
  claim are_shortest_first(result)
  claim every own in result { is_ascending(own) and has_one_within(groups, own) }
  claim every group in groups { has_one_within(result, group) }

  sorted = groups.map(group => sorted_once(group))
  prove every at, group in groups {
    is_within(sorted[at], group) and is_within(group, sorted[at])
  }

  var tidy = Set.of(sorted).into_list()
  sort_shortest_first(edit tidy)
  prove every own in sorted { tidy.has(own) }
  prove every own in tidy { sorted.has(own) }
  tidy
}
