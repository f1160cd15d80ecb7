// How many more domains or members a rule can lose.
import quorum { Allowance }
import random
import ./model { Plan, draw_plan }
import ./outage_examples {
  ann_or_both, c_in_east, c_in_west, copies, party_named_ann, three_of_five, zones,
}
import ./outage_model { Setting, draw_setting }

test "a majority of five can lose two more members, and a site only if none has three" {
  expect three_of_five().more_domains_survived(c_in_east(), Allowance(), "site") == :up_to(0)
  expect three_of_five().more_members_survived(c_in_east(), Allowance()) == :up_to(2)
  expect three_of_five().more_domains_survived(c_in_west(), Allowance(), "site") == :up_to(1)
  expect three_of_five().more_members_survived(c_in_west(), Allowance()) == :up_to(2)
}

test "more losses are counted on top of the allowance" {
  expect copies(3).more_members_survived(zones(), Allowance([("zone", 1)])) == :up_to(1)
  expect copies(4).more_members_survived(zones(), Allowance([("zone", 1)])) == :up_to(0)
  expect copies(4).more_members_survived(zones(), Allowance([("zone", 2)])) == :already_stopped
}

test "no number of parties stops a rule that a member of no party can meet" {
  allowance = Allowance([("party", each(0, 5, Int.max_value()))])
  expect ann_or_both().more_domains_survived(party_named_ann(), Allowance(), "party") == :unlimited
  expect ann_or_both().more_domains_survived(party_named_ann(), allowance, "party") == :unlimited
  expect ann_or_both().more_members_survived(party_named_ann(), allowance)
    == :up_to(if allowance.count_for("party") == 0 { 1 } else { 0 })
}

// Adds one more at a time until the model is stopped. No setting has more than six of anything.
fn model_margin(plan: Plan, with_more: fn(Int) -> Setting) -> quorum.Margin {
  for more in 0..=6 {
    if with_more(more).fatal_failures(plan).is_empty() { continue }
    return if more == 0 { :already_stopped } else { :up_to(more - 1) }
  }

  :unlimited
}

test "the number more agrees with adding one at a time and trying every outage" (seed: u64) {
  var rng = random.new(seed)
  plan = draw_plan(edit rng)
  setting = draw_setting(edit rng)
  expect plan.rule().more_members_survived(setting.layout(), setting.allowance())
    == model_margin(plan, more => Setting {
      ..setting,
      singles: setting.singles.saturating_add(more),
    })

  for kind in Set.of(setting.domains.map(domain => domain.kind)) {
    count = setting.counts.sum(((own, count)) => if own == kind { count } else { 0 })
    others = setting.counts.filter(((own, _)) => own != kind)
    expect plan.rule().more_domains_survived(setting.layout(), setting.allowance(), kind)
      == model_margin(plan, more => Setting {
        ..setting,
        counts: others + [(kind, count.saturating_add(more))],
      })
  }
}

test "with nothing allowed, the number more is the number of losses survived" (seed: u64) {
  var rng = random.new(seed)
  rule = draw_plan(edit rng).rule()
  expected: quorum.Margin = match rule.losses_survived() {
    :never_met => :already_stopped
    :up_to(count) => :up_to(count)
    :unlimited => :unlimited
  }

  expect rule.more_members_survived(draw_setting(edit rng).layout(), Allowance()) == expected
}
