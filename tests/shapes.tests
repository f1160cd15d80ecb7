// Helpers for the tests of large rules.
import random

// The names n0, n1 and so on.
pub fn servers(count: Size) -> List<Text> { List.filled_by(count, at => "n{at}") }

pub fn shuffled<T: Copy>(edit rng: random.Rng, items: [T]) -> List<T> {
  var mixed = copy items
  rng.shuffle(edit mixed)
  mixed
}
