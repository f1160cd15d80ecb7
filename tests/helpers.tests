// Helpers that several files of tests use.
import quorum { Domain, Rule, Seat }
import random
import sim
import tasks

// The prefix followed by 0, 1, 2 and so on.
pub fn numbered(prefix: Str, count: Size) -> List<Text> {
  List.filled_by(count, at => "{prefix}{at}")
}

// The names n0, n1 and so on.
pub fn servers(count: Size) -> List<Text> { numbered("n", count) }

pub fn site(name: Str, members: [Text]) -> Domain { Domain { name, kind: "site", members } }

// Puts each run of `size` names in a domain.
pub fn runs(kind: Str, names: [Text], size: Size) -> List<Domain> {
  List.filled_by(names.size / size, at => Domain {
    name: "{kind}{at}",
    kind,
    members: names[at * size..(at + 1) * size],
  })
}

pub fn shuffled<T: Copy>(edit rng: random.Rng, items: [T]) -> List<T> {
  var mixed = copy items
  rng.shuffle(edit mixed)
  mixed
}

// Gives each rule a seat with a large, uneven weight.
pub fn draw_stakes(edit rng: random.Rng, rules: [Rule]) -> List<Seat> {
  rules.map(rule => Seat { weight: 1 + rng.below(1_000_000_000), rule })
}

pub fn panics(action: concurrent fn()) -> Bool {
  sim.allow_panics(1)
  tasks.isolated(() => action()) catch stop {
    expect stop.reason is :panic
    return true
  }

  false
}
