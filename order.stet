// The order in which searches fix members. It only affects their speed, and which of several
// equally good groups they show.
part of quorum

// Lists a rule's members with the heaviest seats first, which settles votes soonest, and each
// nested rule's members together. A search keeps to one order throughout, so that its branches have
// fixed the same members and often leave the same rule.
fn search_order(rule: Rule) -> List<Text> {
  var names = Set<Text>()
  collect_heaviest_first(rule, edit names)
  names.into_list()
}

fn collect_heaviest_first(rule: Rule, edit names: Set<Text>) {
  match rule {
    :always_met | :never_met => {}
    :member(name) => names.add(name)
    :vote(vote) => {
      positions = List.filled_by(vote.seats.size, at => at).sorted_by(at => -vote.seats[at].weight)
      for at in positions { collect_heaviest_first(vote.seats[at].rule, edit names) }
    }
  }
}

// Returns the first name in the order that an unsettled rule still mentions.
fn next_member(rule: Rule, order: [Text]) -> Text {
  claim mentions(rule, result)

  names = rule.member_set()
  order.first_where(name => names.has(name)) else panic("the order has all of a rule's members")
}
