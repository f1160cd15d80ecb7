// Writing rules and answers out for a person to read.
part of quorum

// A rule prints as `2 of (ann, bob, cy)`, with a weight other than 1 as in `3 * chair`. Names
// aren't escaped, so this isn't a format to read back.
Rule is Shown {
  fn text(self) -> Text {
    var out = ""
    write_rule(self, edit out)
    out
  }
}

fn write_rule(rule: Rule, edit out: Text) {
  match rule {
    :always_met => out.add("always met")
    :never_met => out.add("never met")
    :member(name) => out.add(name)
    :vote(vote) => {
      out.add("{vote.needed} of (")
      for at, seat in vote.seats {
        if at > 0 { out.add(", ") }
        is_weighted_vote = seat.weight != 1 and seat.rule is :vote(_)
        if seat.weight != 1 { out.add("{seat.weight} * ") }
        if is_weighted_vote { out.add("(") }
        write_rule(seat.rule, edit out)
        if is_weighted_vote { out.add(")") }
      }

      out.add(")")
    }
  }
}

Overlap is Shown {
  fn text(self) -> Text {
    match self {
      :always => "always overlap"
      :separate(first, second) => "{group_text(first)} and {group_text(second)} share nobody"
    }
  }
}

// An outage prints as `domains (east, west) and member ann`.
Outage is Shown {
  fn text(self) -> Text {
    if @domains.is_empty() and @members.is_empty() { return "nothing" }
    if @members.is_empty() { return names_text("domain", @domains) }
    if @domains.is_empty() { return names_text("member", @members) }
    "{names_text("domain", @domains)} and {names_text("member", @members)}"
  }
}

Survival is Shown {
  fn text(self) -> Text {
    match self {
      :survives => "survives"
      :stopped(outage) => "stopped by losing {outage}"
    }
  }
}

Margin is Shown {
  fn text(self) -> Text {
    match self {
      :already_stopped => "the allowance can already stop it"
      :up_to(count) => "can lose {count} more"
      :unlimited => "can lose any number more"
    }
  }
}

OutageOverlap is Shown {
  fn text(self) -> Text {
    match self {
      :always => "still overlap"
      :separate(outage, first, second) =>
        "{group_text(first)} and {group_text(second)} share nobody unhit after losing {outage}"
    }
  }
}

fn names_text(noun: Str, names: [Text]) -> Text {
  if names is [name] { "{noun} {name}" } else { "{noun}s {group_text(names)}" }
}

fn group_text(group: [Text]) -> Text { "({group.join(", ")})" }
