// Putting a rule in a member's place, and fixing members as present or absent.
part of quorum

// Returns the rule with `replacement` in every seat that the member had. The replacement may
// mention anyone, even that member.
pub fn Rule.substitute(self, name: Text, replacement: Rule) -> Rule {
  claim every group: List<Text> {
    meets(result, group) == meets(self, with_attendance(group, [name], meets(replacement, group)))
  }

  claim if not mentions(self, name) { result == self }

  @replacing([name], replacement)
}

// Returns what the others still have to meet, given that these members are present.
pub fn Rule.with_present(self, names: [Text]) -> Rule {
  claim every group: List<Text> { meets(result, group) == meets(self, group + names) }
  claim every name: Text {
    if mentions(result, name) { mentions(self, name) and not names.has(name) }
  }

  claim is_shortened(self, names, result)
  claim if are_strangers(self, names) { result == self }

  @replacing(names, :always_met)
}

// Returns what the others have to meet, given that these members are absent. A vote needs as much
// weight as it did before.
pub fn Rule.with_absent(self, names: [Text]) -> Rule {
  claim every group: List<Text> { meets(result, group) == meets(self, all_but(group, names)) }
  claim every name: Text {
    if mentions(result, name) { mentions(self, name) and not names.has(name) }
  }

  claim is_shortened(self, names, result)
  claim if are_strangers(self, names) { result == self }

  @replacing(names, :never_met)
}

// Returns what's left of the rule if a member is present, and what's left if they're absent.
fn Rule.split(self, name: Text) -> (Rule, Rule) {
  claim every group: List<Text> {
    meets(self, group) == meets(if group.has(name) { result.0 } else { result.1 }, group)
  }

  claim every group: List<Text> { meets(result.0, group) == meets(self, group + [name]) }
  claim every other: Text {
    if mentions(result.0, other) or mentions(result.1, other) {
      mentions(self, other) and other != name
    }
  }

  claim is_shortened(self, [name], result.0) and is_shortened(self, [name], result.1)

  prove every group: List<Text> {
    meets(self, group) == meets(self, with_attendance(group, [name], group.has(name)))
  } by {
    more_is_enough(self, group, with_attendance(group, [name], group.has(name)))
  }

  (@with_present([name]), @with_absent([name]))
}

fn Rule.replacing(self, names: [Text], replacement: Rule) -> Rule {
  claim every group: List<Text> {
    meets(result, group) == meets(self, with_attendance(group, names, meets(replacement, group)))
  }

  claim every name: Text {
    if mentions(result, name) {
      mentions(replacement, name) or (mentions(self, name) and not names.has(name))
    }
  }

  claim if is_settled(replacement) { is_shortened(self, names, result) }
  claim if are_strangers(self, names) { result == self }

  match self {
    :always_met | :never_met => self
    :member(name) => if names.has(name) { copy replacement } else { self }
    :vote(vote) => {
      var seats = List<Seat>()
      for at, seat in vote.seats {
        invariant every group: List<Text> {
          support(seats, group)
            == support(vote.seats[..at], with_attendance(group, names, meets(replacement, group)))
        }

        invariant if are_strangers(self, names) { seats == vote.seats[..at] }
        invariant every done in seats {
          every name: Text {
            if mentions(done.rule, name) {
              mentions(replacement, name) or (mentions(self, name) and not names.has(name))
            }
          }
        }

        invariant if is_settled(replacement) {
          seats.sum(done => mention_count(done.rule))
              + (if any name in names {
                any i in 0..at { mentions(vote.seats[i].rule, name) }
              } {
                1
              } else {
                0
              })
            <= vote.seats[..at].sum(done => mention_count(done.rule))
        }

        seats.push(Seat { weight: seat.weight, rule: seat.rule.replacing(names, replacement) })
      }

      weighted_at_least(vote.needed, seats)
    }
  }
}

// The group, with these names added to it or taken out of it.
pub spec fn with_attendance(group: [Text], names: [Text], are_present: Bool) -> [Text] {
  if are_present { group + names } else { all_but(group, names) }
}

// Whether the rule mentions none of these names.
pub spec fn are_strangers(rule: Rule, names: [Text]) -> Bool {
  every name in names { not mentions(rule, name) }
}

// Whether fixing these names left the rule no longer, and shorter if it mentioned one.
pub spec fn is_shortened(rule: Rule, names: [Text], rest: Rule) -> Bool {
  mention_count(rest) <= mention_count(rule) and every name in names {
    if mentions(rule, name) { mention_count(rest) < mention_count(rule) }
  }
}
