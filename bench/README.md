# Times
These programs measure the sizes that [README.md](../README.md#how-large-a-rule-can-be) calls practical.
Build one before you time it, since `stet run` doesn't optimize. From the package's top folder:

```sh
stet build bench/main.stet -o tmp/bench
tmp/bench
```

The times below were all taken on one machine, so yours will differ.

## Overlap, losses and smallest groups
These times are from main.stet.

| Rule | Overlap with itself | Losses |
|-|-|-|
| A majority of 101, 11 sites of 11, or 100 members or sites with uneven weights | under 1 ms | under 1 ms |
| Any row and any column of a 7 by 7 grid | under 1 ms | under 1 ms |
| A majority of 36 uneven weights, and also of the same members' 12 sites | under 1 ms | under 1 ms |
| A majority of 33 uneven weights, or else of the same members' 11 sites | under 1 ms | 2 s |
| Exactly half of 24 large, uneven weights | 1 s | under 1 ms |
| That grid's rule, written out as its 49 groups | 0.4 s | 3 s and 0.5 GB |

The last three are awkward, and a few more members multiply their times.

| Rule | Smallest groups | Time to list them |
|-|-|-|
| The chair, or the chair and a majority of 100 uneven weights | 1 | 1 ms |
| A row and a column of a 20 by 20 grid, written out | 400 | 5 ms |
| Any 999 of 1,000 | 1,000 | 0.2 s and 0.1 GB |
| Any 98 of 100 | 4,950 | 2 s and 0.5 GB |
| A list of 5,000 drawn groups, of 10 to 30 members each | 4,999 | 0.2 s |
| A majority of 21 | 352,716 | 2 s and 0.8 GB |

## Outages
These times are from outages.stet. Each vote needs more than two thirds, except within a site of three
or a shard, which needs a majority. One domain of each kind is allowed, and two members.

| Rule and layout | Survival | How many more | Overlap with itself | The same, with 8 members |
|-|-|-|-|-|
| 45 servers in sites and racks, or 100 uneven weights in 25 parties | under 1 ms | 2 ms | under 1 ms | 1 ms |
| 1,000 servers in 10 sites and 100 racks | 20 ms | 1 s | 20 ms | 20 ms |
| All of 1,000 shards of nine, on 200 servers in 50 racks | 20 ms | 40 ms | 1.5 s | 30 ms |
| A vote of 50 sites of 3, with uneven weights | under 1 ms | 1 s | under 1 ms | 0.4 s |
| A vote of 45 uneven weights, and also of the same members' 15 sites | under 1 ms | 1 ms | under 1 ms | 3 ms |
| A vote of 7 sites of 7, with 7 feeds that cross them | 6 ms | 20 ms | 0.2 s | 1 ms |
| The same, with 11 of each | 25 ms | 1.5 s | 60 ms | 45 s and 2 GB |

The last row is awkward.

## Rules with a limit
These times are from spread.stet, for rules that `spread_at_least` builds. Each needs a majority of the
servers. A blank wasn't timed there, and may take minutes and many gigabytes.

| Servers | Limit | Survival | Losses | Overlap with itself or a plain majority | With itself, needing one fewer | Overlap despite one member | How many more members, after a rack |
|-|-|-|-|-|-|-|-|
| 5 sites of 9 | 5 | under 1 ms | under 1 ms | under 1 ms | under 1 ms | 5 ms | 30 ms |
| 3 sites of 15 | 10 | under 1 ms | under 1 ms | under 1 ms | 1 ms | 10 ms | 0.2 s |
| 2 sites of 25 | 20 | 1 ms | under 1 ms | under 1 ms | 2 ms | 0.5 s | 0.7 s |
| 10 sites of 10 | 6 | 1 ms | under 1 ms | under 1 ms | 5 ms | 4 s | 5 s |
| 10 sites of 20 | 12 | 5 ms | 1 ms | under 1 ms | 50 ms | | |
| 2 sites of 100 | 60 | 40 ms | 4 ms | 3 ms | 0.3 s | | |
| 10 sites of 100 | 60 | 0.6 s | 30 ms | 12 ms | | | |

## Other times
These were taken by hand, and the programs here don't repeat them all.
- The losses of a written list took 2 s for 50 drawn groups of 30 members. They had no answer in 8 s for
  100 groups of 40 members, or for a thousand groups of 25.
- Listing the smallest groups of any 1,999 of 2,000 takes 1 s and 0.5 GB.
- A rule with a limit on a thousand servers takes 7 ms to build, and took 30 s to show two separate
  groups.
- For 45 servers, comparing a limit for sites with a limit for three feeds takes up to 5 s. With nine
  feeds it takes far longer.
