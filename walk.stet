// The steps that the calls in hours.stet share, as they walk through time from edge to edge.

part of hours

// Returns the first minute after `start` that has another value, or else `limit`.
fn Schedule.stretch_end(self, edit plan: DayPlan, start: MinuteNumber, limit: Int) -> Int {
  proved require start < limit <= last_minute + 1 and plan.follows(@rules)
  claim start < result <= limit and plan.follows(@rules)
  claim every minute in start..result { alike(@value_at(minute), @value_at(start)) }
  claim result == limit or (@value_at(result) != @value_at(start) and @is_handover(result))

  first = @winner_by_plan(edit plan, start)
  value = @value_of(first)
  var edge = plan.next_edge(start)
  proof winner_is_steady(self, plan, start, edge)
  while edge < limit {
    decreases limit - edge

    // Only edges are looked up, and the minutes between them have the value too.
    invariant every minute in start..edge {
      winner_at(@rules, minute) == winner_at(@rules, start) or @value_at(minute) == value
    }

    // While one rule goes on winning there's no change, even if its value is a NaN.
    winner = @winner_by_plan(edit plan, edge)
    if winner != first and @value_of(winner) != value { return edge }
    spec passed = edge
    edge = plan.next_edge(edge)

    // Nothing starts or ends in the minutes that were just skipped.
    proof winner_is_steady(self, plan, passed, edge)
  }

  limit
}

// Returns the position of the rule that wins this minute, if the minute is among this day's hours.
fn Schedule.listed_rule(self, edit plan: DayPlan, day: DayNumber, minute: MinuteNumber) -> Size? {
  proved require plan.follows(@rules) and minute < last_minute
  claim plan.follows(@rules) and plan.has_minute(minute)
  claim result == if @is_in_hours(day, minute) { winner_at(@rules, minute) } else { none }

  index = try @winner_by_plan(edit plan, minute)
  if @rules[index].value == @default { return none }
  if plan.start_day(@rules, index, minute) == day { index } else { none }
}

// Moves the plan to this minute's day if it's for another, so that a walk plans each day once.
fn Schedule.winner_by_plan(self, edit plan: DayPlan, minute: MinuteNumber) -> Size? {
  proved require plan.follows(@rules)
  claim plan.follows(@rules) and plan.has_minute(minute)
  claim result == winner_at(@rules, minute)

  day = day_of(minute)
  if day == plan.day + 1 { plan.advance(@rules, day) }
  if day != plan.day { plan = DayPlan(@rules, day) }
  plan.winner(@rules, minute)
}

fn Schedule.value_of(self, winner: Size?) -> Value {
  proved require if winner is some(index) { index < @rules.size }

  if winner is some(index) { @rules[index].value } else { @default }
}
