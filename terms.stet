// The terms in which the calls of hours.stet state their claims. They're never compiled, and an
// importer's own claims can use them too.

part of hours

// The value that the rules give this minute number. Every call's claims are in terms of this.
pub spec fn Schedule.value_at(self, minute: Int) -> Value {
  if winner_at(@rules, minute) is some(index) { @rules[index].value } else { @default }
}

// The claims' word for "the same value". It's just `==`, unless a value holds a float's NaN, which
// isn't `==` even to itself.
pub spec fn alike<Value: Owned + Equal>(a: Value, b: Value) -> Bool { a == b or identical(a, b) }

// Another rule, or the default, takes over at this minute. No value can change at any other.
pub spec fn Schedule.is_handover(self, minute: Int) -> Bool {
  winner_at(@rules, minute - 1) != winner_at(@rules, minute)
}

// No stretch is empty, and they lead from `start` to `end` with no gap or overlap.
pub spec fn covers_exactly<Value: Owned>(
  stretches: [Stretch<Value>],
  start: Int,
  end: Int,
) -> Bool {
  if stretches.size == 0 { return start == end }
  stretches[0].period.start.number == start
    and stretches[stretches.size - 1].period.end.number == end
    and (every stretch in stretches { stretch.period.start.number < stretch.period.end.number })
    and every i in 1..stretches.size { stretches[i - 1].period.end == stretches[i].period.start }
}

pub spec fn Schedule.agrees_with(self, stretch: Stretch<Value>) -> Bool {
  every minute in stretch.period.start.number..stretch.period.end.number {
    alike(@value_at(minute), stretch.value)
  }
}

// The minute is among this day's hours: its winning span started on that day, and doesn't give the
// default's value. The calendar's last minute is in no period, and so in no day's hours.
pub spec fn Schedule.is_in_hours(self, day: Int, minute: Int) -> Bool {
  minute < last_minute
    and winner_at(@rules, minute) is some(index)
    and @rules[index].value != @default
    and day_started(@rules, index, minute) == day
}

internal spec fn Stretch.has_minute(self, minute: Int) -> Bool {
  @period.start.number <= minute < @period.end.number
}

pub spec fn is_inside<Value: Owned>(entries: [Stretch<Value>], minute: Int) -> Bool {
  any entry in entries { entry.has_minute(minute) }
}

// No entry is empty, and each has ended when any later one starts.
pub spec fn are_chronological<Value: Owned>(entries: [Stretch<Value>]) -> Bool {
  every j, entry in entries {
    entry.period.start.number < entry.period.end.number
      and every i in 0..j { entries[i].period.end.number <= entry.period.start.number }
  }
}

// Two entries only touch where another rule takes over with another value.
pub spec fn Schedule.are_joined(self, entries: [Stretch<Value>]) -> Bool {
  every i in 1..entries.size {
    if entries[i - 1].period.end == entries[i].period.start {
      entries[i - 1].value != entries[i].value and @is_handover(entries[i].period.start.number)
    }
  }
}

pub spec fn Schedule.minutes_under(self, value: Value, start: Int, end: Int) -> Int {
  range_list(start, end).count(minute => alike(@value_at(minute), value))
}

// Each value that occurs from `start` to `end` is listed once, with its count, and no other is. One
// that holds a NaN may be listed for several rules, and then those totals add up to its count.
pub spec fn Schedule.is_tally(self, totals: [Total<Value>], start: Int, end: Int) -> Bool {
  (every total in totals {
    0 < total.minutes
      and (total.value != total.value or total.minutes == @minutes_under(total.value, start, end))
  })
    and (every j in 0..totals.size {
      every i in 0..j { totals[i].value != totals[j].value }
    })
    and every value: Value {
      @minutes_under(value, start, end) == 0 or any total in totals { alike(total.value, value) }
    }
    and every value: Value {
      minutes_listed(totals, value) == @minutes_under(value, start, end)
    }
}

// The totals have the values that occur, and once one has appeared, so has each that's listed
// before it. This lets a NaN's total come later than it should.
pub spec fn Schedule.follows_first_appearance(
  self,
  totals: [Total<Value>],
  start: Int,
  end: Int,
) -> Bool {
  opaque
  (every total in totals { @occurs(total.value, start, end) }) and every minute in start..end {
    (any total in totals { alike(@value_at(minute), total.value) }) and every j in 0..totals.size {
      every i in 0..j {
        @value_at(minute) != totals[j].value or @occurs(totals[i].value, start, minute)
      }
    }
  }
}

pub spec fn Schedule.occurs(self, value: Value, start: Int, end: Int) -> Bool {
  any minute in start..end { alike(@value_at(minute), value) }
}

pub spec fn minutes_listed<Value: Owned + Equal>(totals: [Total<Value>], value: Value) -> Int {
  totals.sum(total => if alike(total.value, value) { total.minutes } else { 0 })
}

// These are the former names of two terms above. Only an importer's claims still use them.
pub spec fn are_in_order<Value: Owned>(entries: [Stretch<Value>]) -> Bool {
  are_chronological(entries)
}

pub spec fn Schedule.is_in_order(self, totals: [Total<Value>], start: Int, end: Int) -> Bool {
  @follows_first_appearance(totals, start, end)
}
