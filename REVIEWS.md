# Reviews

## 2027-01-09, of ac8e206
I found no wrong answer and no unexpected panic. I found two bugs, where a question takes far too much
time and memory.

What I tried, through an optimized build of a caller:
- 4,000 drawn pairs of rules on up to 8 members, against truth tables of my own. They had limits,
  duals, substitutions, fixed members, weights of 0 and the largest Int, and look-alike names. The
  smallest groups, the counts and the verdicts all agreed, with and without outages.
- README.md's three examples, the mistakes of `spread_at_least`, negative numbers, allowances of the
  largest Int, empty names, and rules nested 5,000 deep.
- The time of about 1,600 questions, mostly within the sizes that README.md calls practical. I changed
  one thing at a time: the sites' sizes, the limit, the order of names, or which rule comes first.

### Bug 1: listing a rule's one smallest group can use up the machine's memory
The rule is "the chair and the treasurer, or the chair and a majority of the shares", and the treasurer
is present.

```stet
holders = weighted_majority(
  List.filled_by(45, at => Seat { weight: (at + 10).pow(4), rule: member("h{at}") })
)
chair = member("chair")
rule = any_of([all_of([chair, member("treasurer")]), all_of([chair, holders])])
Console.print("{rule.with_present(["treasurer"]).minimal_groups()}")
```

- **Right answer:** `[["chair"]]`, at once, since no holder matters any more. README.md warns that
  awkward rules are slow, but this isn't like those that it describes. There's one smallest group, and
  no holder sits in a site or a committee.
- **What it did:** it had no answer after 60 s and 16 GB, when I stopped it. With 40 holders it took
  39 s and 9.6 GB, and with 32 it took 5 s and 1.2 GB.
- With 32 holders of other uneven weights, it passed 10 GB. On that same rule, `is_equivalent(chair)`,
  `shortest_group()` and `losses_survived()` took 10 ms at most. So did `minimal_groups()`, once the
  rule was written as "the chair, and either the treasurer or a majority".

### Bug 2: a rule with a limit can use up the memory at a size that README.md calls practical
There are 200 servers, n0 to n199. The first hundred are in one site, and the rest in another. `writes`
is `spread_at_least(101, servers, layout, "site", 60)`. `reads` is a plain `majority` of the same
servers, listed as n0, n100, n1, n101 and so on. Ask `reads.overlap(writes)`.

- **Right answer:** `:always`, in seconds at most, since any two groups of 101 out of 200 share someone.
  README.md says that a rule with a limit is practical up to "about two hundred for overlap and
  losses". It shows 4 s and 1.3 GB at that size, though it adds that large domains with large limits
  cost most. `writes.overlap(writes)` takes 40 ms.
- **What it did:** it had no answer after 61 s and 16 GB, when I stopped it. With `reads` listed from n0
  to n199, it took 30 s and 7.6 GB. `writes.losses_survived()` took 25 s and 7.8 GB.
- Four sites of 50 with a limit of 30 took 28 to 40 s and 5.7 GB for the overlap, in either order.

### Slow, but not counted as bugs
- `minimal_groups()` of any 999 of 1,000 members, which is 1,000 groups, took 140 s and 13.6 GB. Any 499
  of 500 took 10 s. README.md gives no size for this.
- For any 26 of 50 servers, in two sites of 25 with a limit of 20, `more_members_survived` after one
  rack of two took 13 s. README.md's times for about fifty servers are under a second.

### For the owner to decide
These do what README.md and NOTES.md say, but each could mislead a user without warning.
1. **A slip in a layout passes as safe.** The servers are a, b, c and d, with the sites east (a, b, c)
   and west (d). Mistype c as "C" in east, or give east the kind "Site". Then "any 3, with no more than
   2 from one site" accepts (a, b, c), and "any 2" is said to survive the loss of any site. NOTES.md's
   rule 12, that a mistyped kind never passes as safe, holds only for the kind in the question. Should
   there be a way to insist that every member is in a domain of the kind?
2. **A limit that puts the count out of reach passes both overlap checks.** With those sites, "any 3,
   with no more than 1 from one site" is never met. So it prints "always overlap", and "still overlap"
   even if both sites fail. Moving a server can bring this about. Should it be a third answer?
3. **Two limits joined by `all_of` accept a group in which no `count` members keep both.** Take a to e,
   with the site (a, b, c) and the feed (c, d, e). "Any 3, with no more than 1 from one site" and the
   same for feeds accept (a, b, d, e). Each three of those have two in the site or two on the feed.
   Should one rule be able to have limits for several kinds?
