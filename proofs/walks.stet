// Lemmas for the calls that walk through a period.

part of hours

proof fn winner_is_steady<Value: Owned + Copy + Equal>(
  schedule: Schedule<Value>,
  plan: DayPlan,
  start: Int,
  end: Int,
) {
  require plan.follows(schedule.rules), every minute in start..end { plan.is_steady(start, minute) }
  claim every minute in start..end {
    winner_at(schedule.rules, minute) == winner_at(schedule.rules, start)
  } by {
    // No span starts or ends between the two, so the same rules cover both.
    day_plan.steady_minutes_share_a_winner(plan, schedule.rules, start, minute)
  }
}

proof fn listing_is_steady<Value: Owned + Copy + Equal>(
  schedule: Schedule<Value>,
  plan: DayPlan,
  day: Int,
  start: Int,
  end: Int,
) {
  require plan.follows(schedule.rules), every minute in start..end { plan.is_steady(start, minute) }
  require end <= last_minute
  claim every minute in start..end {
    schedule.is_in_hours(day, minute) == schedule.is_in_hours(day, start)
  } by {
    // The same rule wins both minutes.
    day_plan.steady_minutes_share_a_winner(plan, schedule.rules, start, minute)
    if winner_at(schedule.rules, start) is some(index) {
      // Its span over each started on the same day.
      day_plan.steady_minutes_share_a_span(plan, schedule.rules, index, start, minute)
    }
  }
}

proof fn stretch_counts_under_its_value<Value: Owned + Copy + Equal>(
  schedule: Schedule<Value>,
  value: Value,
  since: Int,
  start: Int,
  end: Int,
) {
  require since <= start <= end
  require every minute in start..end { alike(schedule.value_at(minute), schedule.value_at(start)) }
  decreases end - start
  claim schedule.minutes_under(value, since, end)
    == schedule.minutes_under(value, since, start)
      + if alike(schedule.value_at(start), value) { end - start } else { 0 }

  if start < end {
    stretch_counts_under_its_value(schedule, value, since, start, end - 1)
  }
}

// Counting a stretch either leaves the listed values as they were, or puts a new one last.
proof fn order_is_kept<Value: Owned + Copy + Equal>(
  schedule: Schedule<Value>,
  before: [Total<Value>],
  after: [Total<Value>],
  since: Int,
  start: Int,
  end: Int,
) {
  spec value = schedule.value_at(start)

  require since <= start < end and schedule.follows_first_appearance(before, since, start)
  require every minute in start..end { alike(schedule.value_at(minute), value) }
  require if after.size == before.size {
    any total in before { alike(total.value, value) }
  } else {
    after.size == before.size + 1 and every total in before { total.value != value }
  }

  require every i, total in after {
    identical(total.value, if i < before.size { before[i].value } else { value })
  }

  claim schedule.follows_first_appearance(after, since, end)

  prove any total in after { alike(value, total.value) }
}
