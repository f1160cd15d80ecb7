# Notes

## Open questions about the spec
- **What is a "smallest" sufficient group?** We take it to be one with nobody to spare, so they can
  differ in size. "Ann alone, or Bob and Cy" has two. Keeping only the shortest would lose part of
  the rule.
- **Is exactly half a majority?** We say no. A tie isn't enough, so two majorities always overlap.
- **What if a rule lists a member twice?** We count both seats, since that is also what happens when
  one member is substituted for another, as a proxy.
- **How many members is "modest"?** We set no limit. README.md gives the sizes that are practical.
  An awkward rule of about 45 members can take minutes and gigabytes, with no warning. The
  alternative is a limit on work, past which a search fails.
- **Does a rule that's never met "always overlap" another?** We say yes, since there are no two
  groups to show. So a rule that has lost too many members passes an overlap check. The alternative
  is a third answer that says so.

## Rules that must always hold
1. A group is enough exactly when the rule, as I wrote it, says so. Nesting, substituting and fixing
   members change it only as I asked.
2. Adding a member never makes a sufficient group insufficient.
3. The dual accepts exactly the groups that can block the rule, and taking it twice gives my rule
   back.
4. Two rules are said to always overlap only when they do. Otherwise I'm shown two sufficient groups
   that share nobody.
5. The smallest groups are the whole rule: each is enough, none has a member to spare, and every
   sufficient group contains one.
6. If I'm told that a rule survives n losses, it survives any n, and some n + 1 stop it.
7. No list that I'm given has a name or a group twice, and each group is sorted, so I can count
   them and compare them with `==`.

## Other rules that a user would notice
- A vote that needs more weight or rules than it has, however many more, isn't an error. It is
  never met.
- A negative weight, count or threshold is the caller's mistake, and panics.
- A seat of weight 0 is allowed. Its members are listed, and never matter.
- A rule is simplified as it's built. A settled seat is dropped, a settled vote becomes `:always_met`
  or `:never_met`, and a vote of one seat becomes that seat's rule. So `members()` may leave out a
  name that was given.
- Substituting or fixing a name that the rule doesn't mention changes nothing. That includes a member
  who has already been fixed.
- Where several groups are equally good as an answer, the same rules always give the same one, but
  which one isn't promised.
