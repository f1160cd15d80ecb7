// Writing rules and answers out for a person to read.
part of quorum

// A rule prints as `2 of (ann, bob, cy)`, with a weight other than 1 as in `3 * chair`. Names
// aren't escaped, so this isn't a format to read back.
Rule is Shown {
  fn text(self) -> Text {
    var out = ""
    write_rule(self, edit out)
    out
  }
}

fn write_rule(rule: Rule, edit out: Text) {
  match rule {
    :always_met => out.add("always met")
    :never_met => out.add("never met")
    :member(name) => out.add(name)
    :vote(vote) => {
      out.add("{vote.needed} of (")
      for at, seat in vote.seats {
        if at > 0 { out.add(", ") }
        is_weighted_vote = seat.weight != 1 and seat.rule is :vote(_)
        if seat.weight != 1 { out.add("{seat.weight} * ") }
        if is_weighted_vote { out.add("(") }
        write_rule(seat.rule, edit out)
        if is_weighted_vote { out.add(")") }
      }

      out.add(")")
    }
  }
}

Overlap is Shown {
  fn text(self) -> Text {
    match self {
      :always => "always overlap"
      :separate(first, second) => "{group_text(first)} and {group_text(second)} share nobody"
    }
  }
}

fn group_text(group: [Text]) -> Text { "({group.join(", ")})" }
