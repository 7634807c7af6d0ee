// The dates that a rule's choices give together.

must only panic explicitly

import time { Date, DayNumber }

import ./days { Days }

// A rule's choices, borrowed from it so that nothing here depends on its type of value.
pub data Holidays { days: read Days, more_days: read List<Days>? }

pub inline fn Holidays.includes(self, date: Date) -> Bool {
  claim result == @has(time.epoch_day(date))

  @days.includes(date) or (@more_days is some(more) and more.any(days => days.includes(date)))
}

pub spec fn Holidays.has(self, day: Int) -> Bool {
  opaque

  claim if result { DayNumber.of(day) is not none }

  date = time.date_of_epoch_day(day)
  DayNumber.of(day) is not none
    and (@days.names(date) or (@more_days is some(more) and any days in more { days.names(date) }))
}
