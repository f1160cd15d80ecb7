# Notes

## Open questions about the spec
None.

## Rules that must always hold
1. A group is enough exactly when the rule, as I wrote it, says so. Nesting, substituting and fixing
   members change it only as I asked.
2. Adding a member never makes a sufficient group insufficient.
3. The dual accepts exactly the groups that can block the rule, and taking it twice gives my rule
   back.
4. Two rules are said to always overlap only when they do. Otherwise I'm shown two sufficient groups
   that share nobody.
5. The smallest groups are the whole rule: each is enough, none has a member to spare, and every
   sufficient group contains one.
6. If I'm told that a rule survives n losses, it survives any n, and some n + 1 stop it.
7. No list that I'm given has a name or a group twice, and each group is sorted, so I can count
   them and compare them with `==`. So are an outage's domains, and its single members.
8. If I'm told that a rule survives an allowance, no allowed outage stops it. Otherwise I'm shown an
   allowed outage that does, with the fewest domains and single members, counted together.
9. If I'm told that two rules still overlap, then after any allowed outage, any two sufficient groups
   share a member who wasn't hit. Otherwise I'm shown an allowed outage and two sufficient groups
   whose shared members it all hit. Neither group has a member to spare, and nor has the outage a
   domain or a member.
10. If I'm told n more, the rule survives any n more, and some n + 1 more stop it.
11. With nothing allowed, the count of single members agrees with `losses_survived`, and the overlap
    verdict with `overlap`.
12. If I ask about, allow or limit a kind that no domain has, I get a panic and never an answer. The
    layout itself is taken as I wrote it, so a mistyped kind or member in a domain can pass as safe.
13. If I ask for a count of some members, with a limit for a kind, the rule's smallest groups are
    exactly the groups of that count of them that have no more than the limit from any one domain of
    that kind.
14. The names that I'm told are in no domain of a kind are exactly those of my names that no domain of
    that kind lists. They're sorted, with no name twice.

## Other rules that a user would notice
- A smallest sufficient group is one with nobody to spare, so they can differ in size.
- A tie isn't a majority.
- There's no limit on members or on work.
- A vote that needs more weight or rules than it has, however many more, isn't an error. It is
  never met.
- A negative weight, count or threshold is the caller's mistake, and panics.
- A seat of weight 0 is allowed. Its members are listed, and never matter.
- A rule is simplified as it's built. A settled seat is dropped, a settled vote becomes `:always_met`
  or `:never_met`, and a vote of one seat becomes that seat's rule. So `members()` may leave out a
  name that was given.
- Where several groups or outages are equally good as an answer, the same question always gets the
  same one, but which one isn't promised.
- Domains may be empty, nest or cross, even within a kind, and a member may be in none. A domain is
  never confused with a member of the same name. Repeated members, and names that a rule doesn't
  mention, make no difference.
- What an allowance leaves out is zero, and a count may exceed what exists.
- These are the caller's mistakes, and panic: a negative count in an allowance, two domains with one
  name (even of different kinds), a kind given twice in an allowance, and asking about or allowing a
  kind that no domain has (even with a count of 0, of a rule that's already settled, or for no names).
- A group that's over a rule's limit for a domain isn't refused for that, by rule 2. Its extra members
  just don't count, so three from one site and one from another meet "any 3, with no more than 2 from
  one site".
- A listed member who is in no domain of the limit's kind isn't limited. Domains of other kinds,
  unlisted names and repeats within a domain play no part. The limit may be 0, or more than any domain
  has. A count that can't be reached within the limit is never met.
- In a rule with a limit, these are the caller's mistakes, and panic, even if the count is 0 or out of
  reach, or the limit couldn't matter: a negative count or limit, a name that's listed twice, a kind
  that no domain has, and a listed member who is in two domains of that kind.
