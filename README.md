# quorum
This is a Stet package for rules about which groups are enough, such as "two of these three sites,
each by its own majority". Replicated stores and committees both depend on such rules, and it's hard to
tell by eye whether one is safe.

You build a rule as a plain value, and then ask questions about it. The package can list its smallest
sufficient groups, say how many members or sites it can lose, and check that two rules always share a
member, so that every read sees the last write. When a check fails, it shows you the groups or the
outage that break it.

## Try it
You need `stet`, and a copy of this package's folder. In an empty folder, make a program and add the
package to it, with the path of your copy in place of `../quorum`:

```sh
stet new . tool empty
stet add ../quorum me/quorum
```

Replace src/main.stet with this program, which checks a store that has three sites of three servers:

```stet
import me/quorum { any_of, majority, members }

fn main() {
  sites = [
    majority(members(["e1", "e2", "e3"])),
    majority(members(["w1", "w2", "w3"])),
    majority(members(["n1", "n2", "n3"])),
  ]

  writes = majority(sites)
  Console.print("{writes.accepts(["e1", "e2", "n1", "n3"])}")
  Console.print("{writes.minimal_groups().size}")
  Console.print("{writes.losses_survived()}")
  Console.print("{writes.with_absent(["n1", "n2", "e3"])}")

  // Is it safe to read from just one site?
  match any_of(sites).overlap(writes) {
    :always => Console.print("yes")
    :separate(readers, writers) =>
      Console.print("no: {readers.join(" ")} miss {writers.join(" ")}")
  }
}
```

Then `stet run` prints:

```text
true
27
up_to(3)
2 of (2 of (e1, e2), 2 of (w1, w2, w3))
no: e1 e2 miss n1 n2 w1 w2
```

So those four servers are enough for a write, and are one of 27 smallest groups. Writes survive the loss
of any three servers. The fourth line is what a write still needs with n1, n2 and e3 down. The last says
that it isn't safe to read from one site, and shows a read that would miss a write.

The two later examples run in the same way, and demo/main.stet is a longer one.

## What's proved, and what's only tested
What each answer means is proved for all rules, groups and layouts. The three sections on the calls each
end with just what's proved of them. It's also proved that no sum of weights overflows. Given enough
time, memory and stack, each search ends, and doesn't panic except in the check for a kind that no domain
has.

The proofs don't say how long a call takes, or that it won't run out of memory or stack. They take your
layout as you wrote it, so they don't catch a mistyped member or kind in a domain. And they rely on what
Stet's standard library claims of its sets and sorts.

A caller's mistakes are checked at run time, and tests try each. A negative weight, count or threshold
panics where it's given. The mistakes that you can make with outages and limits are listed with those
calls.

These things are only tested:
- `members()` lists names in the order in which they first appear.
- A rule is simplified as it's built, which decides whether it still mentions each name that you gave,
  such as those in a seat of weight 0. The proofs cover this only in part.
- Rules and answers print as they're shown here.
- Layouts, allowances, kinds and calls of `spread_at_least` are accepted if they have no mistake in them.
- Repeats and strangers in a domain don't change which of several equally good outages is shown.
- Large rules of the usual shapes are answered quickly. The tests draw weighted sites, head counts, votes
  by stake, stores of shards, sites with a limit, written lists, and rules with a huge part that never
  matters.

The tests also compare the answers with a plain model that tries every group of six people. Its
rules are drawn at random, with weights from 0 to the largest Int, and with limits, duals,
substitutions and fixed members at any level. For outages, it tries every one that a drawn layout of up
to five domains allows.

## Take care
Each of these can make a rule look safer than it is, and none of them panics.
- **A rule that's never met overlaps every rule,** whatever outages are allowed, since it has no group
  to show. A limit that puts the count out of reach gives such a rule. So check `losses_survived()` too
  before you rely on an overlap.
- **A member who is fixed as present can't be lost.** They're no longer part of the rule, so no outage
  hits them, and `overlap` doesn't count them as shared. "The chair, and a majority of a, b and c"
  survives no loss, but with the chair present it survives one. Ask before you fix anyone as present.
- **Fixing or substituting a name that the rule doesn't mention changes nothing.** That includes a
  member who has already been fixed. So `with_absent(["B"])` leaves b up. Check names against
  `members()`.
- **A member who is listed twice in a vote has two seats.** So a and b are enough for
  `at_least(3, members(["a", "b", "b", "c"]))`, though `members()` lists b once. Drop the repeats when
  you join two lists.
- **Limits for two kinds each pick their own members.** `all_of` two rules from `spread_at_least`
  doesn't say that the same `count` members of a group keep both limits.
- **A layout is taken as you wrote it.** Check it with `unplaced`, as the example in
  [Members who fail together](#members-who-fail-together) does.

## Building rules and asking about them
A member is a name, compared exactly. A group is a list of names, in which order, repeats and
strangers make no difference.

| To build a rule | It's met when |
|-|-|
| `member(name)` | That member is in the group. `members(names)` makes a list of these. |
| `all_of(rules)`, `any_of(rules)` | All of the rules are met, or any one is. |
| `majority(rules)`, `at_least(count, rules)` | More than half of them are met, or at least `count`. |
| `weighted_majority(seats)`, `weighted_at_least(needed, seats)` | The same, by weight. A seat is `Seat { weight: 3, rule: member("chair") }`. |
| `spread_at_least(count, names, layout, kind, limit)` | The group has `count` of those members, counting no more than `limit` from any one domain of that kind. |
| `:always_met`, `:never_met` | Always, or never. |

| On a rule | What it returns |
|-|-|
| `accepts(group)` | Whether the group is enough. |
| `members()` | The names that the rule mentions, once each, as they first appear. |
| `substitute(name, rule)` | The rule with another in that member's place. |
| `with_present(names)`, `with_absent(names)` | What the others still have to meet. An absence doesn't shrink a majority. |
| `dual()` | The rule that's met by the groups that can block this one. |
| `minimal_groups()` | Every sufficient group with nobody to spare, once each, shortest first and then sorted. |
| `shortest_group()`, `shortest_blocking_group()` | A group with the fewest members that meets the rule, or blocks it, if there is one. |
| `losses_survived()` | `:up_to(n)` if any n members can be lost and no more, or else `:never_met` or `:unlimited`. |
| `overlap(other)` | `:always`, or `:separate(first, second)` with two sufficient groups that share nobody. `always_overlaps(other)` gives just a Bool. |
| `implies(other)`, `is_equivalent(other)` | Whether every group that meets this rule meets the other, or the two accept the same groups. `==` only compares how they're written. |

Rules, overlaps and the answers below can all be printed, as in `"{reads.overlap(writes)}"`. Names
print just as they are, even with commas in them, so the text is only for people to read.

### What's proved about building a rule
- Each way of building, substituting and fixing gives a rule that's met just as the tables say, and
  `accepts` gives that answer.
- Substituting or fixing names that a rule doesn't mention gives a rule that's `==` to it.
- `members()` has just the names that the rule mentions, once each.
- Adding members never makes a sufficient group insufficient.
- The dual accepts exactly the groups whose loss stops the rule, and taking it twice gives a rule
  that's `==` to the original.

### What's proved about overlap and implication
- Two rules are said to always overlap exactly when any group that meets one shares a member with any
  that meets the other. Otherwise the two groups that are shown are each enough, share nobody and have
  no member to spare. A rule that's never met passes this check, and the one despite outages too.
- A majority, weighted or not, always overlaps itself if each of its seats does.
- `implies` and `is_equivalent` always give the right answer.

### What's proved about groups and losses
- Each of the smallest groups is enough and has no member to spare, and every sufficient group
  contains one. None is listed twice. The shortest come first, and those of one size are sorted.
- Two rules have `==` lists of smallest groups exactly when they accept the same groups.
- A rule that's said to survive n losses survives any n, and some n + 1 stop it.
- `shortest_group()` meets the rule, and `shortest_blocking_group()` blocks it, with the fewest members
  that can.
- Every group that you're given, whether smallest, shortest, blocking or separate, is sorted and has
  no name twice. So its size is its number of members, and you can compare it with `==`.

## Members who fail together
A `Layout` lists domains, such as sites, racks or parties. An `Outage` is some domains and some single
members, and hits those members and everyone in those domains. An `Allowance` says at most how many
domains of each kind an outage has, and how many single members besides.

```stet
import me/quorum { Allowance, Domain, Layout, at_least, members }

fn main() {
  copies = members(["x1", "x2", "y1", "y2", "z1", "z2"])
  writes = at_least(4, copies)
  reads = at_least(3, copies)
  layout = Layout([
    Domain { name: "x", kind: "zone", members: ["x1", "x2"] },
    Domain { name: "y", kind: "zone", members: ["y1", "y2"] },
    Domain { name: "z", kind: "zone", members: ["z1", "z2"] },
  ])

  // A slip in the layout would pass as safe, so first check that it has every copy in a zone.
  unplaced = layout.unplaced(writes.members() + reads.members(), "zone")
  if not unplaced.is_empty() { panic("in no zone: {unplaced.join(" ")}") }

  zone = Allowance([("zone", 1)])
  zone_and_one = Allowance([("zone", 1)], members: 1)
  Console.print("{reads.survival(layout, zone_and_one)}")  // survives
  Console.print("{writes.survival(layout, zone_and_one)}")  // stopped by losing domain x and member y1
  Console.print("{reads.more_members_survived(layout, zone)}")  // can lose 1 more
  Console.print("{writes.more_domains_survived(layout, Allowance(), "zone")}")  // can lose 1 more

  // Does every read still see the last write, if a zone comes back with its data wiped?
  match reads.overlap_despite(writes, layout, zone) {
    :always => Console.print("yes")
    :separate(outage, readers, writers) =>
      Console.print("no: {readers.join(" ")} and {writers.join(" ")} rely on {outage}")
      // no: x1 x2 y1 and x1 x2 y2 z1 rely on domain x
  }
}
```

| On a rule | What it returns |
|-|-|
| `survival(layout, allowance)` | `:survives` if those not hit are enough after every allowed outage. Otherwise `:stopped(outage)`, with an allowed outage that has the fewest domains and single members, counted together. |
| `more_domains_survived(layout, allowance, kind)`, `more_members_survived(layout, allowance)` | `:up_to(n)` if n can be added to that count with the rule still surviving, and no more. Or else `:already_stopped` if the allowance itself can stop it, or `:unlimited` if no number does. |
| `overlap_despite(other, layout, allowance)` | `:always` if, after every allowed outage, any two sufficient groups share a member who wasn't hit. Otherwise `:separate(outage, first, second)`, with an allowed outage that hits all whom the two groups share. Neither group has a member to spare, and the outage needs each of its domains and members. |

An outage has two sorted lists, `domains` and `members`, so a domain may have a member's name. Domains
may be empty, nest or cross, and may list names that a rule doesn't mention, so one layout can serve
all your rules. What an allowance leaves out is zero, and a count may exceed what exists.

A layout is taken as you wrote it, since a member may rightly be in no domain. So if you type a zone's
kind as "Zone", or x1 as "X1", losing a zone doesn't hit x1, and a rule can wrongly seem to survive.
`layout.unplaced(names, kind)` returns those of the names that no domain of that kind lists, sorted,
with none twice. Check it for each kind that you allow or limit.

That check only finds a member who is left in no domain of the kind. It can't catch a member who is in
the wrong domain, one site that's written as two, or a slip in one domain when another of that kind also
lists the member. Nor does it see names that you don't pass, or report a stray name in a domain.

These panic: a negative count, two domains with one name, a kind given twice in an allowance, and
asking about or allowing a kind that no domain has.

A rule that's never met is stopped by the empty outage.

### What's proved about outages
- A rule is said to survive exactly when no allowed outage stops it. Otherwise the outage that's shown
  is allowed and stops it, with the fewest domains and single members that can.
- A rule that's said to survive n more domains or members survives any n more, and some n + 1 more stop
  it. `:already_stopped` and `:unlimited` are given only when they're true.
- Two rules are said to still overlap exactly when, after any allowed outage, their sufficient groups
  always share a member who wasn't hit. Otherwise you're shown two sufficient groups, and an allowed
  outage that hits everyone they share. Neither group has a member to spare, and the outage needs each
  of its domains and members.
- An outage that you're given names only the layout's domains, and both its lists are sorted, with no
  name twice.
- With an allowance of nothing, `more_members_survived` agrees with `losses_survived`, and
  `overlap_despite` says `:always` exactly when `overlap` does.
- `unplaced` returns exactly those of your names that no domain of the kind lists, sorted, with none
  twice.

## No more than so many from one site
`spread_at_least` takes a count, a list of names, a layout, a kind and a limit. Its smallest groups are
those of that count of the listed members that have no more than the limit from any one domain of that
kind. When a server moves, build the rule again from the new layout.

```stet
import me/quorum { Domain, Layout, all_of, member, spread_at_least }

fn main() {
  servers: List<Text> = ["a", "b", "c", "d", "e"]
  layout = Layout([
    Domain { name: "east", kind: "site", members: ["a", "b", "c"] },
    Domain { name: "west", kind: "site", members: ["d"] },
    Domain { name: "north", kind: "site", members: ["e"] },
  ])

  writes = spread_at_least(3, servers, layout, "site", limit: 2)
  Console.print("{writes.accepts(["a", "b", "d"])}")  // true
  Console.print("{writes.accepts(["a", "b", "c"])}")  // false
  Console.print("{writes.accepts(["a", "b", "c", "d"])}")  // true
  Console.print("{writes.minimal_groups().size}")  // 9
  Console.print("{all_of([member("a"), writes]).losses_survived()}")  // up_to(0)
}
```

A group may have more than the limit from one domain, but the extra members don't count. A listed
member who is in no domain of the kind isn't limited. Domains of other kinds, names that you didn't
list and repeats within a domain make no difference. The limit may be 0, or more than any domain has.
If the count can't be reached within the limit, the rule is `:never_met`.

These panic: a negative count or limit, a name that's listed twice, a kind that no domain has, and a
listed member who is in two domains of that kind.

The result is an ordinary rule, made of votes, and just how it prints isn't promised. With a limit of
0, `members()` leaves out those who are in a domain of the kind.

### What's proved about a limit
- The smallest groups of a rule from `spread_at_least` are exactly the groups of `count` listed members
  that have no more than `limit` from any one domain of the kind.
- A group that meets such a rule has at least `count - limit` listed members outside any one domain of
  the kind.

## How large a rule can be
There's no limit on members or on work. `dual` is a single pass over the rule, and so is `accepts`, which
looks through the group for each name. But the searches are exact, and on an awkward rule their time and
memory grow exponentially, so don't run them on rules from someone you don't trust.
[bench/README.md](bench/README.md) has the times behind these sizes.

**Overlap and losses** are quick for a majority of a hundred members or sites, even with uneven weights.
Take care beyond about 30 members in these cases, which aren't the only awkward ones:
- Those with uneven weights also sit in sites or committees, whether in one rule or in two that you
  compare.
- A vote needs exactly half of some large, uneven weights. Its overlap takes a second at 24 members.
- You ask about the losses, outages or overlap of a rule that's written out as a list of overlapping
  groups. The 81 groups of a 9 by 9 grid use up the memory. Where you can, write such a rule by its
  parts, as "any row, and any column".
- Many votes share members, and the question can't be answered by one of them alone. The losses of a
  store that needs every shard are quick, but its shortest group isn't, and nor are the losses of one
  that needs most of its shards.

**Smallest groups** can be very many, and a majority of 21 has 352,716. A written list is practical up to
about ten thousand groups. Groups that are few but long are practical up to about two thousand groups of
two thousand members. Past about four thousand groups, long ones cost far more, and any 148 of 150 take
over 2 GB.

**Outages** are practical for a single vote up to about a thousand members, and for a vote of separate
sites up to about a hundred, or fifty if domains cross the sites. For losses, survival and how many more,
a store that needs every shard is practical with thousands of shards, if each is a single vote or has up
to 16 servers. A question takes longest where the allowance is close to what the rule can bear, and
asking how many more always goes there. Any rule that's awkward above is awkward here too, and so is the
overlap of several votes by uneven weight that share members. Domains that have none of a rule's members
cost little.

**A rule with a limit** is practical up to about fifty members for questions about outages, and a
thousand for losses. Its overlap with a plain count, or with a limit or majorities on the same sites, is
practical up to about three hundred. Beyond that, it's only slow to show two separate groups. Its
smallest groups can be as many as a majority's. It names each member of a domain that's over the limit
`limit` times, so large domains with large limits cost most. Comparing it with a vote by uneven weights
is awkward, and so is comparing two rules whose limits are for kinds that cross, so take care beyond
about 30 members.

## Working on the package
In the package's folder, `stet test` runs the tests and `stet prove` checks the proofs. Start reading at
quorum.stet, which says what each folder of source is for. [NOTES.md](NOTES.md) has the rules that any
change must keep.
