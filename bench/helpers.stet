// Helpers that the programs in this folder share.
import quorum { Domain }

// The prefix followed by 0, 1, 2 and so on.
pub fn numbered(prefix: Str, count: Size) -> List<Text> {
  List.filled_by(count, at => "{prefix}{at}")
}

// Puts each name in the domain whose number `home` gives for its position. So `at / 3` makes runs
// of three, and `at % 3` deals the names out among three domains, which cross the runs.
pub fn domains(kind: Str, names: [Text], home: fn(Int) -> Int) -> List<Domain> {
  var by_home = Map<Int, List<Text>>()
  for at, name in names { by_home.get_or_insert(home(at), []).push(name) }
  by_home.map((number, members) => Domain { name: "{kind}{number}", kind, members })
}

pub fn time(question: Str, answer: fn() -> Text) {
  start = Clock.monotonic()
  Console.print("  {question}: {answer()}, in {Clock.monotonic() - start}")
}
