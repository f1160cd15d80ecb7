# Reviews

## 2027-01-09, of ac8e206
I found no wrong answer and no unexpected panic. I found two bugs, where a question takes far too much
time and memory.

What I tried, through an optimized build of a caller:
- 4,000 drawn pairs of rules on up to 8 members, against truth tables of my own. They had limits,
  duals, substitutions, fixed members, weights of 0 and the largest Int, and look-alike names. The
  smallest groups, the counts and the verdicts all agreed, with and without outages.
- README.md's three examples, the mistakes of `spread_at_least`, negative numbers, allowances of the
  largest Int, empty names, and rules nested 5,000 deep.
- The time of about 1,600 questions, mostly within the sizes that README.md calls practical. I changed
  one thing at a time: the sites' sizes, the limit, the order of names, or which rule comes first.

### Bug 1: listing a rule's one smallest group can use up the machine's memory
The rule is "the chair and the treasurer, or the chair and a majority of the shares", and the treasurer
is present.

```stet
holders = weighted_majority(
  List.filled_by(45, at => Seat { weight: (at + 10).pow(4), rule: member("h{at}") })
)
chair = member("chair")
rule = any_of([all_of([chair, member("treasurer")]), all_of([chair, holders])])
Console.print("{rule.with_present(["treasurer"]).minimal_groups()}")
```

- **Right answer:** `[["chair"]]`, at once, since no holder matters any more. README.md warns that
  awkward rules are slow, but this isn't like those that it describes. There's one smallest group, and
  no holder sits in a site or a committee.
- **What it did:** it had no answer after 60 s and 16 GB, when I stopped it. With 40 holders it took
  39 s and 9.6 GB, and with 32 it took 5 s and 1.2 GB.
- With 32 holders of other uneven weights, it passed 10 GB. On that same rule, `is_equivalent(chair)`,
  `shortest_group()` and `losses_survived()` took 10 ms at most. So did `minimal_groups()`, once the
  rule was written as "the chair, and either the treasurer or a majority".

### Bug 2: a rule with a limit can use up the memory at a size that README.md calls practical
There are 200 servers, n0 to n199. The first hundred are in one site, and the rest in another. `writes`
is `spread_at_least(101, servers, layout, "site", 60)`. `reads` is a plain `majority` of the same
servers, listed as n0, n100, n1, n101 and so on. Ask `reads.overlap(writes)`.

- **Right answer:** `:always`, in seconds at most, since any two groups of 101 out of 200 share someone.
  README.md says that a rule with a limit is practical up to "about two hundred for overlap and
  losses". It shows 4 s and 1.3 GB at that size, though it adds that large domains with large limits
  cost most. `writes.overlap(writes)` takes 40 ms.
- **What it did:** it had no answer after 61 s and 16 GB, when I stopped it. With `reads` listed from n0
  to n199, it took 30 s and 7.6 GB. `writes.losses_survived()` took 25 s and 7.8 GB.
- Four sites of 50 with a limit of 30 took 28 to 40 s and 5.7 GB for the overlap, in either order.

### Slow, but not counted as bugs
- `minimal_groups()` of any 999 of 1,000 members, which is 1,000 groups, took 140 s and 13.6 GB. Any 499
  of 500 took 10 s. README.md gives no size for this.
- For any 26 of 50 servers, in two sites of 25 with a limit of 20, `more_members_survived` after one
  rack of two took 13 s. README.md's times for about fifty servers are under a second.

### For the owner to decide
These do what README.md and NOTES.md say, but each could mislead a user without warning.
1. **A slip in a layout passes as safe.** The servers are a, b, c and d, with the sites east (a, b, c)
   and west (d). Mistype c as "C" in east, or give east the kind "Site". Then "any 3, with no more than
   2 from one site" accepts (a, b, c), and "any 2" is said to survive the loss of any site. NOTES.md's
   rule 12, that a mistyped kind never passes as safe, holds only for the kind in the question. Should
   there be a way to insist that every member is in a domain of the kind?
2. **A limit that puts the count out of reach passes both overlap checks.** With those sites, "any 3,
   with no more than 1 from one site" is never met. So it prints "always overlap", and "still overlap"
   even if both sites fail. Moving a server can bring this about. Should it be a third answer?
3. **Two limits joined by `all_of` accept a group in which no `count` members keep both.** Take a to e,
   with the site (a, b, c) and the feed (c, d, e). "Any 3, with no more than 1 from one site" and the
   same for feeds accept (a, b, d, e). Each three of those have two in the site or two on the feed.
   Should one rule be able to have limits for several kinds?

## 2027-01-09, a second review, of 174d896
The code is as it was for the review above, so its two bugs are still open. I found no wrong answer and
no unexpected panic. I found two more bugs of time and memory, in rules with no weights and no limits.

What I tried, through an optimized build of a caller that added the package as README.md says:
- What's shown, and not just the verdicts, for 3,000 drawn pairs of rules on 7 members, with crossing
  domains that have members' names. Each printed rule, read back, accepted the right groups. Each
  printed outage and pair of groups kept NOTES.md's rules 8 and 9, against a model of my own. A second
  run printed the same.
- The time of about 900 questions on other shapes: old and new members voting jointly, a server moving
  between sites, shards, grids, rules written out group by group, three levels of sites, skewed stakes,
  up to four kinds of domain, and 45 servers in a large fleet. All but those below took 8 s or less.

### Bug 3: how many losses a sharded store survives can use up the machine's memory
There are 48 servers and 48 shards. Each shard is on five servers, and needs a majority of them.

```stet
shards = List.filled_by(48, at => majority(
  members([0, 1, 4, 9, 16].map(step => "n{(at + step) % 48}"))
))
store = all_of(shards)
Console.print("{store.losses_survived()}")
```

- **Right answer:** `up_to(2)`, at once. The store stops just when a shard does, and each shard survives
  two losses and not three. Asking all 48 shards takes under 1 ms. README.md warns of awkward rules, but
  those that it describes have uneven weights, limits or crossing domains, and this has none.
- **What it did:** it had no answer after 58 s and 16 GB, when I stopped it. The same happened to
  `store.more_members_survived(Layout(), Allowance())`, `store.survival(Layout(), Allowance(members: 3))`
  and `any_of(shards).shortest_group()`. For questions about outages, README.md calls nested votes
  practical up to about a hundred members.
- `survival` with `members: 2` says "survives" in under 1 ms. With a domain for each server,
  `more_domains_survived` says "can lose 2 more" in 2 ms.
- Shards placed at random are slow too. With 60 shards of three on 75 servers, `losses_survived()` had
  no answer after 12 s and 3.7 GB.

### Bug 4: a rule that's written as a list of 81 groups can use up the memory
The rule is "a row and a column of a 9 by 9 grid", on n0 to n80, row by row. Write it out as `any_of` its
81 groups, row by row. Each group is `all_of` the nine members of a row, and then the other eight of a
column. Ask for `minimal_groups()` or `losses_survived()`.

- **Right answer:** those same 81 groups, and `up_to(8)`, in seconds. Written as "any row, and any
  column", as in bench/main.stet, the rule gives those answers in 2.5 s and 0.8 s. No group in the list
  contains another, so there's nothing to reduce. README.md gives a time only for 7 by 7, but doesn't
  call grids or lists awkward, and TICKET.md says that users write their groups out.
- **What it did:** neither call had an answer after 54 s and 16 GB, when I stopped it. For 8 by 8, they
  took 13 s and 4.9 GB, and 12 s and 3.6 GB.

### Slow, but not counted as bugs
- "Any row, and any column" of a 10 by 10 grid took 11 s to list its groups, and 24 s and 1.5 GB to
  overlap itself despite one member.
- Any 1 of 5,000 members took 31 s to show that it doesn't overlap itself, and any 1 of 1,000 took 0.3 s.
- `minimal_groups()` of any 1 of 10,000, or of all 10,000, passed 4.5 GB in 4 s, when I stopped it.
- For a rule with a limit on 45 servers, in a layout of 450,000, `more_members_survived` after a site had
  no answer at 12 s. In a layout of 45,000 it took under 2 s.

### For the owner to decide
These do what README.md and NOTES.md say, but each could make a rule look safer than it is.

4. **Saying who is up can make a rule survive more.** "The chair, and a majority of a, b and c" is
   stopped by losing the site (chair, a), and survives no loss. After `with_present(["chair"])`, it
   "survives" that site and any one loss, since a fixed member can't be hit. A caller who passes in the
   servers that are up now gets that false comfort. Should the questions refuse such a rule, or should
   the call's name say that they can never fail?
5. **A mistyped name in `with_absent` leaves that member up.** A majority of a, b and c is never met with
   a and b absent. With "a " and "B" absent, it's said to survive one more loss. Should there be a way to
   insist that the rule mentions each name?
6. **A server that's in two joined lists counts twice.** `at_least(3, members(["a", "b"]) +
   members(["b", "c", "d"]))` accepts the two servers (a, b), though `members()` lists b once.
   `spread_at_least` panics at the same slip. Should `at_least` and `majority` panic too, since a
   weight can give a member two votes?
