# Notes

## Open questions about the spec
- **What is a "smallest" sufficient group?** We take it to be one with nobody to spare, so they can
  differ in size. "Ann alone, or Bob and Cy" has two. Keeping only the shortest would lose part of
  the rule.
- **Is exactly half a majority?** We say no. A tie isn't enough, so two majorities always overlap.
- **What if a rule lists a member twice?** We count both seats, since that is also what happens when
  one member is substituted for another, as a proxy.
- **How many members is "modest"?** We set no limit, and aim at a hundred or so.

## Rules that must always hold
1. A group is enough exactly when the rule, as I wrote it, says so. Nesting, substituting and fixing
   members change it only as I asked.
2. Adding a member never makes a sufficient group insufficient.
3. The dual accepts exactly the groups that can block the rule, and taking it twice gives my rule
   back.
4. Two rules are said to always overlap only when they do. Otherwise I'm shown two sufficient groups
   that share nobody.
5. The smallest groups are the whole rule: each is enough, none has a member to spare, and every
   sufficient group contains one.
6. If I'm told that a rule survives n losses, it survives any n, and some n + 1 stop it.
