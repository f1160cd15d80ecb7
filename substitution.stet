// Putting a rule in a member's place, and fixing members as present or absent.
part of quorum

// Returns the rule with `replacement` in every seat that the member had. The replacement may
// mention anyone, even that member.
pub fn Rule.substitute(self, name: Text, replacement: Rule) -> Rule {
  claim every group: List<Text> {
    meets(result, group) == meets(self, with_attendance(group, [name], meets(replacement, group)))
  }

  @replacing([name], replacement)
}

// Returns what the others still have to meet, given that these members are present.
pub fn Rule.with_present(self, names: [Text]) -> Rule {
  claim every group: List<Text> { meets(result, group) == meets(self, group + names) }
  claim every name: Text {
    if mentions(result, name) { mentions(self, name) and not names.has(name) }
  }

  @replacing(names, :always_met)
}

// Returns what the others have to meet, given that these members are absent. A vote needs as much
// weight as it did before.
pub fn Rule.with_absent(self, names: [Text]) -> Rule {
  claim every group: List<Text> { meets(result, group) == meets(self, all_but(group, names)) }
  claim every name: Text {
    if mentions(result, name) { mentions(self, name) and not names.has(name) }
  }

  @replacing(names, :never_met)
}

fn Rule.replacing(self, names: [Text], replacement: Rule) -> Rule {
  claim every group: List<Text> {
    meets(result, group) == meets(self, with_attendance(group, names, meets(replacement, group)))
  }

  claim every name: Text {
    if mentions(result, name) {
      mentions(replacement, name) or (mentions(self, name) and not names.has(name))
    }
  }

  match self {
    :always_met | :never_met => self
    :member(name) => if names.has(name) { copy replacement } else { self }
    :vote(vote) => {
      var seats = List<Seat>()
      for at, seat in vote.seats {
        invariant every group: List<Text> {
          support(seats, group)
            == support(vote.seats[..at], with_attendance(group, names, meets(replacement, group)))
        }

        invariant every done in seats {
          every name: Text {
            if mentions(done.rule, name) {
              mentions(replacement, name) or (mentions(self, name) and not names.has(name))
            }
          }
        }

        seats.push(Seat { weight: seat.weight, rule: seat.rule.replacing(names, replacement) })
      }

      weighted_at_least(vote.needed, seats)
    }
  }
}

// The group, with these names added to it or taken out of it.
pub spec fn with_attendance(group: [Text], names: [Text], are_present: Bool) -> [Text] {
  if are_present { group + names } else { all_but(group, names) }
}

pub spec fn all_but(group: [Text], names: [Text]) -> [Text] {
  claim every name: Text {
    result.has(name) == (group.has(name) and not names.has(name))
  }

  group.filter(name => not names.has(name))
}
