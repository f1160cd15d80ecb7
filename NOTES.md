# Notes

## Open questions about the spec
None.

## Rules that must always hold
1. A group is enough exactly when the rule, as I wrote it, says so. Nesting, substituting and fixing
   members change it only as I asked.
2. Adding a member never makes a sufficient group insufficient.
3. The dual accepts exactly the groups that can block the rule, and taking it twice gives my rule
   back.
4. If I'm told that two rules overlap, then after any outage that I allowed, any two sufficient groups
   share a member who wasn't hit. Otherwise I'm shown an allowed outage, and two sufficient groups
   whose shared members it all hit. Neither group has a member to spare, and nor has the outage a
   domain or a member. `overlap` gives the same verdict as allowing nothing, and its groups share nobody.
5. The smallest groups are the whole rule: each is enough, none has a member to spare, and every
   sufficient group contains one.
6. If I'm told that a rule survives n losses, or n more than an allowance, it survives any n, and some
   n + 1 stop it. With nothing allowed, the count of single members agrees with `losses_survived`.
7. No list that I'm given has a name or a group twice, so I can count them. Groups, an outage's domains,
   its single members and unplaced names are each sorted, so I can compare them with `==`.
8. If I'm told that a rule survives an allowance, no allowed outage stops it. Otherwise I'm shown an
   allowed outage that does, with the fewest domains and single members, counted together.
9. If I ask about, allow or limit a kind that no domain has, I get a panic and never an answer.
10. If I ask for a count of some members, with a limit for a kind, the rule's smallest groups are
    exactly the groups of that count of them that have no more than the limit from any one domain of
    that kind.
11. The names that I'm told are unplaced are exactly those of my names that no domain of that kind
    lists.

## Other rules that a user would notice
- A vote that needs more weight or rules than it has, however many more, isn't an error. It is
  never met.
- A seat of weight 0 is allowed. Its members are listed, and never matter.
- A rule is simplified as it's built. A settled seat is dropped, a settled vote becomes `:always_met`
  or `:never_met`, and a vote of one seat becomes that seat's rule. So `members()` may leave out a
  name that was given.
- Where several groups or outages are equally good as an answer, the same question always gets the
  same one, but which one isn't promised.
- Domains may nest or cross even within a kind, and a member who is repeated in one makes no
  difference. But two domains can't have one name, even if their kinds differ.
- Each mistake that README.md says panics does so even where it couldn't change the answer. That
  includes a count that's 0 or out of reach, a limit that couldn't matter, a rule that's already
  settled, and an empty list of names.
