# quorum
A Stet package for rules about which groups are enough, such as "two of these three sites, each by
its own majority". Rules are plain values that you can nest, compare and ask questions about.

Add it to a project with `stet add PATH/TO/THIS/FOLDER me/quorum`, and then:

```stet
import me/quorum { any_of, majority, members }

fn main() {
  sites = [
    majority(members(["e1", "e2", "e3"])),
    majority(members(["w1", "w2", "w3"])),
    majority(members(["n1", "n2", "n3"])),
  ]

  writes = majority(sites)
  Console.print("{writes.accepts(["e1", "e2", "n1", "n3"])}")  // true
  Console.print("{writes.minimal_groups().size}")  // 27
  Console.print("{writes.losses_survived()}")  // up_to(3)
  Console.print("{writes.with_absent(["n1", "n2", "e3"])}")  // 2 of (2 of (e1, e2), 2 of (w1, w2, w3))

  // Is it safe to read from just one site?
  match any_of(sites).overlap(writes) {
    :always => Console.print("yes")
    :separate(readers, writers) =>
      Console.print("no: {readers.join(" ")} miss {writers.join(" ")}")  // no: e1 e2 miss n1 n2 w1 w2
  }
}
```

demo/main.stet is a longer example.

## The calls
A member is a name, compared exactly. A group is a list of names, in which order, repeats and
strangers make no difference.

| To build a rule | It's met when |
|-|-|
| `member(name)` | That member is in the group. `members(names)` makes a list of these. |
| `all_of(rules)`, `any_of(rules)` | All of the rules are met, or any one is. |
| `majority(rules)`, `at_least(count, rules)` | More than half of them are met, or at least `count`. |
| `weighted_majority(seats)`, `weighted_at_least(needed, seats)` | The same, by weight. A seat is `Seat { weight: 3, rule: member("chair") }`. |
| `:always_met`, `:never_met` | Always, or never. |

| On a rule | What it returns |
|-|-|
| `accepts(group)` | Whether the group is enough. |
| `members()` | The names that the rule mentions, once each, as they first appear. |
| `substitute(name, rule)` | The rule with another in that member's place. |
| `with_present(names)`, `with_absent(names)` | What the others still have to meet. An absence doesn't shrink a majority. |
| `dual()` | The rule that's met by the groups that can block this one. |
| `minimal_groups()` | Every sufficient group with nobody to spare, once each, shortest first and then sorted. |
| `shortest_group()`, `shortest_blocking_group()` | A group with the fewest members that meets the rule, or blocks it, if there is one. |
| `losses_survived()` | `:up_to(n)` if any n members can be lost and no more, or else `:never_met` or `:unlimited`. |
| `overlap(other)` | `:always`, or `:separate(first, second)` with two sufficient groups that share nobody. `always_overlaps(other)` gives just a Bool. |
| `implies(other)`, `is_equivalent(other)` | Whether every group that meets this rule meets the other, or the two accept the same groups. `==` only compares how they're written. |

A rule that's never met overlaps every rule, since it has no group to show. So check
`losses_survived()` too before you rely on a rule.

Members who are fixed as present are no longer part of the rule, so `overlap` doesn't count them as
shared. Check it before you fix them.

A rule prints its names just as they are, even with commas in them, so the text is only for people to
read.

## How large a rule can be
There's no limit. `dual` is a single pass over the rule, and so is `accepts`, which looks through the
group for each name. But the searches are exact, and on an awkward rule their time and memory grow
exponentially, so don't run them on rules from someone you don't trust. These times are from
bench/main.stet.

| Rule | Overlap with itself | Losses | Smallest groups |
|-|-|-|-|
| A majority of 21 | | | 1 s and 0.8 GB, for 352,716 |
| A majority of 101, 11 sites of 11, or 100 members or sites with uneven weights | under 1 ms | under 1 ms | too many to list |
| A row and a column of a 7 by 7 grid | under 1 ms | 80 ms | 0.1 s, for 49 |
| Exactly half of 24 large, uneven weights | 0.7 s | under 1 ms | |
| A majority of 36 uneven weights, and also of the same members' 12 sites | under 1 ms | 3 s | |

The last two are awkward. Each further member nearly doubles the time of one, and each further site
about triples that of the other. They aren't the only such rules. Take care beyond about 35 members
wherever those with uneven weights also sit in sites or committees, whether in one rule or in two
that you compare.

## What's proved
These hold for all rules and groups. They stop where a call runs out of memory or stack, they don't
say how long it takes, and they rely on what Stet's standard library claims of its sets and sorts.
- Each way of building, substituting and fixing gives a rule that's met just as the tables say, and
  `accepts` gives that answer.
- Substituting or fixing names that a rule doesn't mention gives a rule that's `==` to it.
- `members()` has just the names that the rule mentions, once each.
- Adding members never makes a sufficient group insufficient.
- The dual accepts exactly the groups whose loss stops the rule, and taking it twice gives a rule
  that's `==` to the original.
- Two rules are said to always overlap exactly when they do. Otherwise the two groups that are shown
  are each enough, share nobody and have no member to spare.
- A majority, weighted or not, always overlaps itself if each of its seats does.
- Each of the smallest groups is enough and has no member to spare, and every sufficient group
  contains one. None is listed twice. The shortest come first, and those of one size are sorted.
- Two rules have `==` lists of smallest groups exactly when they accept the same groups.
- A rule that's said to survive n losses survives any n, and some n + 1 stop it. The shortest groups
  are as short as any, and `implies` and `is_equivalent` are exact.
- Every group that you're given, whether smallest, shortest, blocking or separate, is sorted and has
  no name twice. So its size is its number of members, and you can compare it with `==`.
- The searches end and never panic, and no sum of weights overflows.

## What's checked at run time
A negative weight, count or threshold panics where it's given. Tests try each.

## What's only tested
- That `members()` lists names in the order in which they first appear.
- Just how a rule is simplified as it's built, and so which of the names that you gave it still
  mentions, such as those in a seat of weight 0. The proofs cover this only in part.
- How a rule prints.
- Speed, on drawn families of rules with far too many groups to try: weighted sites, head counts
  beside sites or stakes, several ways to pass, and the same stakes in another unit.

The tests also compare the answers with a plain model that tries every group of six people. Its
rules are drawn at random, with weights from 0 to the largest Int, and with duals, substitutions and
fixed members at any level.
