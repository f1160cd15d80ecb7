// Times the package on the rules that bench/README.md gives times for.
import quorum { Rule, Seat, all_of, any_of, majority, member, members }
import random
import ./helpers { numbered, time }

fn cluster(count: Size) -> Rule { majority(members(numbered("node", count))) }

fn sites(side: Size) -> Rule {
  majority(List.filled_by(side, site => majority(members(numbered("{site}-", side)))))
}

// A whole row and a whole column of a grid.
fn cross(side: Size) -> Rule {
  rows = List.filled_by(side, row => all_of(members(numbered("{row},", side))))
  columns =
    List.filled_by(side, column => all_of(List.filled_by(side, row => member("{row},{column}"))))
  all_of([any_of(rows), any_of(columns)])
}

// The same rule as `cross`, written out group by group.
fn written_cross(side: Size) -> Rule {
  any_of(cross(side).minimal_groups().map(group => all_of(members(group))))
}

// Groups of 10 to 30 members, drawn from a hundred.
fn drawn_list(count: Size) -> Rule {
  var rng = random.new(1), everyone = members(numbered("node", 100))
  any_of(List.filled_by(count, _ => {
    rng.shuffle(edit everyone)
    all_of(everyone[..rng.between(10, 30)])
  }))
}

fn all_but(spare: Size, count: Size) -> Rule {
  quorum.at_least(count - spare, members(numbered("node", count)))
}

fn stakes(count: Size) -> List<Seat> {
  var rng = random.new(1)
  members(numbered("holder", count)).map(rule => Seat { weight: 1 + rng.below(1 << 40), rule })
}

fn weighted_sites(count: Size) -> Rule {
  seats = stakes(count)
  quorum.weighted_majority(List.filled_by(count, site => Seat {
    weight: seats[site].weight,
    rule: majority(members(numbered("{site}-", 3))),
  }))
}

// A majority of the stakes, and a majority of sites of three that are made up of the same members.
fn by_stake_and_by_site(count: Size) -> List<Rule> {
  seats = stakes(3 * count)
  by_site =
    List.filled_by(count, site => majority(List.filled_by(3, at => seats[3 * site + at].rule)))
  [quorum.weighted_majority(seats), majority(by_site)]
}

fn chair_alone(holders: Size) -> Rule {
  chair = member("chair")
  any_of([chair, all_of([chair, quorum.weighted_majority(stakes(holders))])])
}

// Two separate groups meet this only if the stakes can be split exactly in half.
fn half_of_the_stakes(count: Size) -> Rule {
  seats = stakes(count).map(seat => Seat { ..seat, weight: 2 * seat.weight })
  quorum.weighted_at_least(seats.sum(seat => seat.weight) / 2, seats)
}

fn time_checks(title: Str, rule: Rule) {
  Console.print(title)
  time("overlaps itself", () => "{rule.always_overlaps(rule)}")
  time("losses survived", () => "{rule.losses_survived()}")
}

fn time_groups(title: Str, rule: Rule) {
  Console.print(title)
  time("smallest groups", () => "{rule.minimal_groups().size}")
}

fn main() {
  time_checks("A majority of 101", cluster(101))
  time_checks("11 sites of 11", sites(11))
  time_checks("A majority of 100 uneven stakes", quorum.weighted_majority(stakes(100)))
  time_checks("A majority of 100 sites of 3, with uneven stakes", weighted_sites(100))
  time_checks("A row and a column of a 7 by 7 grid", cross(7))
  time_checks("The same, written out as its 49 groups", written_cross(7))
  time_checks("Half of 24 uneven stakes", half_of_the_stakes(24))
  time_checks(
    "A majority of 36 uneven stakes, and of their 12 sites",
    all_of(by_stake_and_by_site(12)),
  )
  time_checks(
    "A majority of 33 uneven stakes, or of their 11 sites",
    any_of(by_stake_and_by_site(11)),
  )
  time_groups("A majority of 21", cluster(21))
  time_groups("A row and a column of a 20 by 20 grid, written out", written_cross(20))
  time_groups("A list of 5,000 drawn groups", drawn_list(5000))
  time_groups("Any 999 of 1,000", all_but(1, 1000))
  time_groups("Any 98 of 100", all_but(2, 100))
  time_groups("The chair, or the chair and a majority of 100 uneven stakes", chair_alone(100))
}
