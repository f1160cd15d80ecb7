// The order in which searches fix members. It only affects their speed, and which of several
// equally good groups they show.
part of quorum

// Lists a rule's members with the heaviest seats first, which settles votes soonest, and each
// nested rule's members together. Among equal seats, the most intricate rule sets the order of its
// members. A search keeps to one order throughout, so that its branches have fixed the same members
// and often leave the same rule.
fn search_order(rule: Rule) -> List<Text> {
  claim has_all_members(result, rule)

  var names = Set<Text>()
  collect_heaviest_first(rule, edit names)
  names.into_list()
}

// The same for a search over two rules. The other sets the order only if it's far more intricate,
// since a counterexample is found soonest in the order of the rule that it has to meet.
fn joint_search_order(rule: Rule, other: Rule) -> List<Text> {
  claim has_all_members(result, rule)

  var names = Set<Text>()
  if intricacy(other) > 2.0 * intricacy(rule) { collect_heaviest_first(other, edit names) }
  collect_heaviest_first(rule, edit names)
  names.into_list()
}

// Lists domains as their first members come in the order, with larger ones before those inside
// them.
fn domain_order(domains: [Domain], order: [Text]) -> List<Domain> {
  claim is_permutation(result, domains)

  domains.sorted_by(
    domain => (
      order.find_where(name => domain.members.has(name)) else order.size,
      -order.count(name => domain.members.has(name)),
    )
  )
}

fn collect_heaviest_first(rule: Rule, edit names: Set<Text>) {
  claim every name: Text {
    names.has(name) == ((old names).has(name) or mentions(rule, name))
  }

  match rule {
    :always_met | :never_met => {}
    :member(name) => names.add(name)
    :vote(vote) => {
      ranks = vote.seats.map(seat => (-seat.weight, -intricacy(seat.rule)))
      positions = List.filled_by(vote.seats.size, at => at).sorted_by(at => ranks[at])
      for done, at in positions {
        invariant every name: Text {
          names.has(name)
            == ((old names).has(name)
              or any i in 0..done { mentions(vote.seats[positions[i]].rule, name) })
        }

        collect_heaviest_first(vote.seats[at].rule, edit names)
      }
    }
  }
}

// Estimates how much a rule suffers if its members are fixed in another rule's order. A plain count
// hardly does, since only one tally has to be kept. Small sites and uneven weights suffer most.
fn intricacy(rule: Rule) -> F64 {
  (bits, mentions) = tally_size(rule)
  bits / mentions
}

// Returns about how many bits hold the tallies of a rule's votes, and how often it names a member.
fn tally_size(rule: Rule) -> (F64, F64) {
  :vote(vote) = rule else return (0.0, 1.0)
  total = vote.seats.sum(seat => F64(seat.weight))
  var bits = min(total.log2(), F64(vote.seats.size)), mentions = 0.0
  for seat in vote.seats {
    (seat_bits, seat_mentions) = tally_size(seat.rule)
    bits += seat_bits
    mentions += seat_mentions
  }

  (bits, mentions)
}

// Returns the first name in the order that an unsettled rule still mentions.
fn next_member(rule: Rule, order: [Text]) -> Text {
  proved require not is_settled(rule) and has_all_members(order, rule)
  claim mentions(rule, result)
  claim never panics except ["deep recursion"]

  proof someone_is_mentioned(rule)
  names = rule.member_set()
  order.first_where(name => names.has(name)) else panic("the order has all of a rule's members")
}
