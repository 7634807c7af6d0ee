// Lemmas for a day's plan.

part of day_plan

pub proof fn steady_minutes_share_a_winner<Value: Owned>(
  plan: DayPlan,
  rules: [Rule<Value>],
  a: Int,
  b: Int,
) {
  require plan.follows(rules) and plan.is_steady(a, b)
  claim winner_at(rules, a) == winner_at(rules, b)

  prove every index in 0..rules.size { covers(rules, index, a) == covers(rules, index, b) } by {
    // Each rule covers both minutes or neither.
    steady_minutes_share_a_span(plan, rules, index, a, b)
  }
}

pub proof fn steady_minutes_share_a_span<Value: Owned>(
  plan: DayPlan,
  rules: [Rule<Value>],
  index: Int,
  a: Int,
  b: Int,
) {
  require plan.follows(rules) and plan.is_steady(a, b)
  claim covers(rules, index, a) == covers(rules, index, b)
  claim day_started(rules, index, a) == day_started(rules, index, b)

  // A rule's pieces settle both answers for the first minute.
  pieces_tell_the_span(plan, rules, index, a)

  // They do for the second too, which is in the same ones.
  pieces_tell_the_span(plan, rules, index, b)
}

proof fn pieces_tell_the_span<Value: Owned>(
  plan: DayPlan,
  rules: [Rule<Value>],
  index: Int,
  minute: Int,
) {
  spec started_today = holds(plan.pieces, index, plan.day, minute)

  require plan.follows(rules) and plan.has_minute(minute)

  claim covers(rules, index, minute)
    == (started_today or holds(plan.pieces, index, plan.day - 1, minute))
  claim day_started(rules, index, minute) == if started_today { plan.day } else { plan.day - 1 }
}
