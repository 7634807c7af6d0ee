// Parts of a schedule, in forms that are easy to generate.
import hours { Observance, Span, Substitutes, Weekday }
import time { Date }

// With few ranks and values, rules often meet.
pub type Few = Int where 0 <= it <= 2

// Hours line up with each other and with midnight, which arbitrary minutes seldom do.
pub data WholeHours { start: time.Hour, extra: time.Hour }

pub fn WholeHours.span(self) -> Span { Span { start: @start * 60, minutes: (@extra + 1) * 60 } }

// The parts of the calendar where a slip is likeliest.
pub type Place = calendar_start | around_1970 | leap_day | calendar_end

// Returns the first of this many days that lie at the place.
pub fn Place.first_date(self, day_count: Int) -> Date {
  (date, days_before) = match self {
    :calendar_start => (Date { year: 0, month: 1, day: 1 }, 0)
    :around_1970 => (Date { year: 1970, month: 1, day: 1 }, day_count / 2)
    :leap_day => (Date { year: 2028, month: 2, day: 29 }, day_count / 2)
    :calendar_end => (Date { year: 9999, month: 12, day: 31 }, day_count - 1)
  }

  date.plus_days(-days_before) else panic("a test's days fit in the calendar")
}

pub type Way = stays | earlier | later

// Any valid weekend, in a form that's easy to generate. `workday` overrides its item of `ways`.
pub data Weekend { ways: [Way; 7], workday: Weekday, observed: Observance }

pub fn Weekend.substitutes(self) -> Substitutes {
  days = Weekday.all.filter(day => day != @workday)
  Substitutes {
    earlier: days.filter(day => @ways[Int(day)] is :earlier),
    later: days.filter(day => @ways[Int(day)] is :later),
    observed: @observed,
  }
}

test "each place has its days around it, or up to the calendar's end" {
  expect Place.all.map(place => "{place.first_date(4)}").join(" ")
    == "0000-01-01 1969-12-30 2028-02-27 9999-12-28"
  expect Place.all.map(place => "{place.first_date(28)}").join(" ")
    == "0000-01-01 1969-12-18 2028-02-15 9999-12-04"
}
