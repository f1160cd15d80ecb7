// Checks the rules of a store that's replicated across three sites of three servers.
import quorum { Rule, any_of, majority, members }

fn site(name: Str) -> Rule { majority(members(["{name}1", "{name}2", "{name}3"])) }

fn describe_losses(rule: Rule) -> Text {
  match rule.losses_survived() {
    :never_met => "can never be met"
    :up_to(0) => "can be stopped by one loss"
    :up_to(count) => "survive any {count.with_noun("loss", "losses")}"
    :unlimited => "need nobody"
  }
}

fn check_reads(reads: Rule, writes: Rule) {
  match reads.overlap(writes) {
    :always => Console.print("  Every read sees the last write.")
    :separate(readers, writers) =>
      Console.print("  A read of {readers.join(" ")} can miss a write to {writers.join(" ")}.")
  }
}

fn main() {
  sites = [site("east"), site("west"), site("north")]
  writes = majority(sites)
  groups = writes.minimal_groups()
  Console.print("Writes need {writes}.")
  Console.print("  There are {groups.size} smallest groups, such as {groups[0].join(" ")}.")
  Console.print("  Writes {describe_losses(writes)}.")

  Console.print("If reads need any one site:")
  check_reads(any_of(sites), writes)

  // The dual is the loosest rule that always overlaps the original.
  Console.print("If reads need the dual of writes:")
  check_reads(writes.dual(), writes)

  degraded = writes.with_absent(["north1", "north2", "east3"])
  Console.print("With north1, north2 and east3 down, writes need {degraded}.")
  Console.print("  They {describe_losses(degraded)}.")
}
