// The shortest group for a vote whose seats share no members.
//
// Each seat then costs a fixed number of members, whichever others are met, so choosing seats is a
// knapsack problem. It's solved by the size of the group, so uneven weights take no longer.
part of quorum

// How many members a vote has, and those whom more than one of its seats mention.
type Sharing { member_count: Size, shared: Set<Text> }

fn sharing_in(vote: Vote) -> Sharing {
  claim are_shared(result.shared, vote)

  var seen = Set<Text>(), shared = Set<Text>()
  for at, seat in vote.seats {
    invariant every name: Text {
      seen.has(name) == any i in 0..at { mentions(vote.seats[i].rule, name) }
    }

    names = seat.rule.member_set()
    shared.add_all(names.intersection(seen))
    seen.add_all(names)
  }

  Sharing { member_count: seen.size, shared }
}

// Joins some of `groups`, which has a shortest group for each seat, into one for the whole vote.
fn join_shortest(vote: Vote, groups: [List<Text>]) -> List<Text>? {
  proved require are_disjoint(vote.seats) and groups.size == vote.seats.size
  proved require every at, seat in vote.seats { is_shortest(seat.rule, groups[at]) }
  claim is_shortest(:vote(vote), result)

  // `rows[at][size]` is the most weight that `size` members can bring from the first `at` seats.
  // The last place in a row stands for any larger group too.
  var rows: List<List<i128>> = [[0]]
  for at, seat in vote.seats {
    invariant every row in rows { row.size >= 1 }
    invariant every weight in rows[at] { 0 <= weight <= at * Int.max_value() }
    invariant every i in 0..at {
      is_next_row(rows[i], vote.seats[i], groups[i].size, rows[i + 1])
    }

    invariant is_limit(rows[at], vote.seats[..at])

    row = next_row(rows[at], seat, groups[at].size)
    proof limit_grows(rows[at], vote.seats[..at], seat, groups[at], row)
    rows.push(row)
  }

  fewest = try rows[vote.seats.size].find_where(weight => weight >= vote.needed)
  prove every other: List<Text> {
    if meets(:vote(vote), other) { fewest <= other.size }
  } by {
    prove support(vote.seats, other) <= most(rows[vote.seats.size], other.size)
  }

  // Going back through the seats, take each one that raised the weight.
  var group = List<Text>(), left = fewest
  for at, seat in reverse vote.seats {
    invariant left >= 0 and group.size + left == fewest
    invariant most(rows[at], left) + support(vote.seats[at..], group) >= vote.needed

    if most(rows[at + 1], left) > most(rows[at], left) {
      proof more_is_enough(seat.rule, groups[at], group + groups[at])
      proof more_gives_support(vote.seats[at + 1..], group, group + groups[at])
      group.extend(groups[at])
      left -= groups[at].size
    }
  }

  group
}

// Adds a seat that takes `cost` members to meet.
fn next_row(row: [i128], seat: Seat, cost: Size) -> List<i128> {
  proved require row.size >= 1
    and every weight in row { weight <= i128.max_value() - Int.max_value() }
  claim is_next_row(row, seat, cost, result)

  List.filled_by(row.size + cost, size => if size < cost {
    most(row, size)
  } else {
    max(most(row, size), row[size - cost] + seat.weight)
  })
}

fn most(row: [i128], size: Int) -> i128 {
  proved require row.size >= 1 and size >= 0

  row[min(size, row.size - 1)]
}

spec fn is_next_row(row: [i128], seat: Seat, cost: Int, next: [i128]) -> Bool {
  row.size >= 1 and cost >= 0 and next.size == row.size + cost and every size, weight in next {
    weight
      == if size < cost {
        row[min(size, row.size - 1)]
      } else {
        max(row[min(size, row.size - 1)], row[size - cost] + seat.weight)
      }
  }
}

// Whether no group brings more weight from these seats than the row allows for its size.
spec fn is_limit(row: [i128], seats: [Seat]) -> Bool {
  row.size >= 1 and every group: List<Text> {
    every size in min(group.size, row.size - 1)..row.size { support(seats, group) <= row[size] }
  }
}

// Whether these are some of a vote's members, and are none only if its seats share nobody.
spec fn are_shared(shared: Set<Text>, vote: Vote) -> Bool {
  (every name in shared { mentions(:vote(vote), name) })
    and if shared.is_empty() { are_disjoint(vote.seats) }
}

spec fn are_disjoint(seats: [Seat]) -> Bool {
  every j, seat in seats {
    every i in 0..j {
      every name: Text {
        not (mentions(seats[i].rule, name) and mentions(seat.rule, name))
      }
    }
  }
}

proof fn limit_grows(row: [i128], seats: [Seat], seat: Seat, shortest: List<Text>, next: [i128]) {
  require is_limit(row, seats), is_next_row(row, seat, shortest.size, next)
  require is_shortest(seat.rule, shortest)
  require every earlier in seats {
    every name: Text {
      not (mentions(earlier.rule, name) and mentions(seat.rule, name))
    }
  }

  claim is_limit(next, seats + [seat])

  prove every group: List<Text> {
    every size in min(group.size, next.size - 1)..next.size {
      support(seats + [seat], group) <= next[size]
    }
  } by {
    if meets(seat.rule, group) {
      // The members who meet the new seat are no help to the earlier ones.
      own = group.filter(name => mentions(seat.rule, name))
      rest = group.filter(name => not mentions(seat.rule, name))
      only_members_count(seat.rule, group, own)
      more_gives_support(seats, group, rest)

      // There are at least as many of them as in its shortest group, which limits the rest.
      prove own.size >= shortest.size
      prove support(seats, rest) <= row[size - shortest.size]
    }
  }
}

proof fn more_gives_support(seats: [Seat], group: [Text], other: [Text]) {
  require every seat in seats {
    every name in group {
      if mentions(seat.rule, name) { other.has(name) }
    }
  }

  claim support(seats, group) <= support(seats, other)
}
