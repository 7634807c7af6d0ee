// Lemmas for the calls that walk through a period.

part of hours

proof fn value_is_steady<Value: Owned + Copy + Equal>(
  schedule: Schedule<Value>,
  plan: DayPlan,
  start: Int,
  end: Int,
) {
  require plan.follows(schedule.rules), every minute in start..end { plan.is_steady(start, minute) }
  claim every minute in start..end {
    identical(schedule.value_at(minute), schedule.value_at(start))
  }

  // Minutes that are inside the same pieces have the same winner, and so the same value.
  prove every minute in start..end {
    winner_at(schedule.rules, minute) == winner_at(schedule.rules, start)
  } by {
    // No span starts or ends between the two, so the same rules cover both.
    day_plan.steady_minutes_share_a_winner(plan, schedule.rules, start, minute)
  }
}

proof fn stretch_counts_under_its_value<Value: Owned + Copy + Equal>(
  schedule: Schedule<Value>,
  value: Value,
  since: Int,
  start: Int,
  end: Int,
) {
  require since <= start <= end
  require every minute in start..end { alike(schedule.value_at(minute), schedule.value_at(start)) }
  decreases end - start
  claim schedule.minutes_under(value, since, end)
    == schedule.minutes_under(value, since, start)
      + if alike(schedule.value_at(start), value) { end - start } else { 0 }

  if start < end {
    stretch_counts_under_its_value(schedule, value, since, start, end - 1)
    alike_is_transitive(schedule.value_at(end - 1), schedule.value_at(start), value)
    prove schedule.minutes_under(value, since, end)
      == schedule.minutes_under(value, since, end - 1)
        + if alike(schedule.value_at(end - 1), value) { 1 } else { 0 }
  }
}

proof fn alike_is_transitive<Value: Owned + Equal>(a: Value, b: Value, c: Value) {
  require alike(a, b)
  claim alike(a, c) == alike(b, c)
}

// Counting a stretch either leaves the listed values as they were, or puts a new one last.
proof fn order_is_kept<Value: Owned + Copy + Equal>(
  schedule: Schedule<Value>,
  before: [Total<Value>],
  after: [Total<Value>],
  since: Int,
  start: Int,
  end: Int,
) {
  spec value = schedule.value_at(start)

  require since <= start < end and schedule.is_in_order(before, since, start)
  require every minute in start..end { alike(schedule.value_at(minute), value) }
  require after.size
    == before.size + if any total in before { total.value == value } { 0 } else { 1 }
  require every i, total in after {
    identical(total.value, if i < before.size { before[i].value } else { value })
  }

  claim schedule.is_in_order(after, since, end)

  prove every i in 0..after.size { schedule.occurs(after[i].value, since, end) } by {
    cases i < before.size
  }

  prove any total in after { alike(value, total.value) }
  prove every minute in since..end {
    any total in after { alike(schedule.value_at(minute), total.value) }
  } by {
    cases minute < start
  }

  prove every minute in start..end {
    every i in 0..before.size { schedule.occurs(after[i].value, since, minute) }
  }

  prove after.size == before.size
    or every minute in since..start { schedule.value_at(minute) != value }
}
