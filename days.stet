// The ways to say which days a rule is for.

must only panic explicitly

import time { Date, DayNumber }

import ./clock_times { InvalidInput, first_day }
import ./easter { Easter }

pub type Weekday = monday | tuesday | wednesday | thursday | friday | saturday | sunday

// Which of a month's Mondays, say, is meant.
pub type Occurrence = Int where 1 <= it <= 5

// A day that comes once a month. A month that has no such day, such as a 31st or a fifth Friday, is
// skipped.
pub type MonthlyDay = day(time.Day) | last_day | nth(Occurrence, Weekday) | last(Weekday)

// A leap year has every month and day that any year does.
const leap_year = 2000

// A day that comes once a year.
pub data MonthDay { month: time.Month, day: time.Day }
  where day <= time.days_in_month(leap_year, month)

// The same days of every year, including both ends. If `last` comes before `first`, it runs over
// the new year.
pub data Season { first: MonthDay, last: MonthDay }

// Particular dates, including both ends.
pub data DateRange { first: Date, last: Date } where first <= last

// A number of days to move a date by, which is negative for an earlier one.
pub type Shift = Int where -366 <= it <= 366

// A date has to match an item of each list that's given. So `Days {}` is every day, and an empty
// list, such as one of holidays that has run out, is no day at all.
pub data Days {
  weekdays: List<Weekday>? = none,
  monthly: List<MonthlyDay>? = none,
  seasons: List<Season>? = none,
  dates: List<DateRange>? = none,
  easter: List<Easter>? = none,
  // Moves each date that the lists pick. It's optional so that JSON leaves it out when it's unused.
  shift: Shift? = none,
}

pub inline fn Days.includes(self, date: Date) -> Bool {
  claim result == @names(date)

  if @has_shift_or_easter() {
    @includes_by_shift_or_easter(date)
  } else {
    @matches_lists_but_easter(date)
  }
}

internal inline fn Days.has_shift_or_easter(self) -> Bool {
  @shift is not none or @easter is not none
}

// This is kept apart so that a choice with neither pays for none of their arithmetic.
internal fn Days.includes_by_shift_or_easter(self, date: Date) -> Bool {
  claim result == @names(date)

  picked = date.plus_days(-(@shift else 0)) else return false
  @matches_lists_but_easter(picked)
    and (if @easter is some(feasts) { feasts.any(feast => feast.includes(picked)) } else { true })
}

// A date's weekday is slow to work out, so a caller that already knows it can pass it.
internal inline fn Days.matches_lists_but_easter(
  self,
  date: Date,
  known_weekday: Weekday? = none,
) -> Bool {
  proved require if known_weekday is some(weekday) { weekday.names(date) }
  claim result == Days { ..self, easter: none }.lists(date)

  (if @dates is some(ranges) { ranges.any(range => range.includes(date)) } else { true })
    and (if @seasons is some(seasons) {
      seasons.any(season => season.includes(date))
    } else {
      true
    })
    and (if @weekdays is some(weekdays) {
      weekdays.any(day => day == (known_weekday else weekday_of(date.day_number())))
    } else {
      true
    })
    and (if @monthly is some(days) { days.any(day => day.includes(date)) } else { true })
}

// So few days can pass the end of only one month.
type ShortDistance = Int where 0 <= it <= 28

// A quick test that the choice gives no day within `distance` days of this date. It only knows of
// one range of dates, since a longer list would take as long to search here as in `includes`.
internal inline fn Days.is_far_from(self, date: Date, distance: ShortDistance) -> Bool {
  claim every other: Date {
    if result and @names(other) {
      (time.epoch_day(other) - time.epoch_day(date)).abs() > distance
    }
  }

  // Those days may also pass the three positions that February lacks.
  margin = distance + 3
  @shift is none
    and @dates is some([range])
    and (date_position(range.last) < date_position(date) - margin
      or date_position(date) + margin < date_position(range.first))
}

// Numbers the days as if every month had 31. That takes no division, and numbers are quicker to
// compare than dates.
inline fn position(month: Int, day: time.Day) -> Int { month * 31 + day }

fn date_position(date: Date) -> Int { position(date.year * 12 + date.month, date.day) }

internal inline fn weekday_of(day: DayNumber) -> Weekday {
  claim result.falls_on(day)

  // The calendar began on a Saturday. Counting from there is quicker, since nothing is negative.
  Weekday.all[(day - first_day + Int(Weekday.saturday)) % 7]
}

fn Weekday.includes(self, date: Date) -> Bool {
  claim result == @names(date)

  self == weekday_of(date.day_number())
}

fn MonthlyDay.includes(self, date: Date) -> Bool {
  claim result == @names(date)

  match self {
    :day(day) => date.day == day
    :last_day => days_left(date) == 0
    :nth(occurrence, weekday) => date.day.ceil_div(7) == occurrence and weekday.includes(date)
    :last(weekday) => days_left(date) < 7 and weekday.includes(date)
  }
}

fn days_left(date: Date) -> Int { time.days_in_month(date.year, date.month) - date.day }

// Reads two days such as 06-01 and 08-31, each with its month first.
pub fn Season.parse(first: Str, last: Str) -> Season fails InvalidInput {
  Season { first: parse_month_day(first), last: parse_month_day(last) }
}

fn Season.includes(self, date: Date) -> Bool {
  claim result == @names(date)

  first = position(@first.month, @first.day)
  last = position(@last.month, @last.day)
  day = position(date.month, date.day)
  if first <= last { first <= day and day <= last } else { first <= day or day <= last }
}

pub fn DateRange.day(date: Date) -> DateRange { DateRange { first: date, last: date } }

// Reads two dates such as 2027-12-24 and 2027-12-26.
pub fn DateRange.parse(first: Str, last: Str) -> DateRange fails InvalidInput {
  claim succeeds
    == (time.parsed_date(first) is some(a) and time.parsed_date(last) is some(b) and a <= b)
  claim if succeeds {
    time.date_text(result.first) == first and time.date_text(result.last) == last
  }

  first_date = parse_date(first)
  last_date = parse_date(last)
  if last_date < first_date {
    fail InvalidInput { given: "{first} to {last}", expected: "a range of dates that runs forward" }
  }

  DateRange { first: first_date, last: last_date }
}

fn DateRange.includes(self, date: Date) -> Bool {
  claim result == @names(date)

  date_position(@first) <= date_position(date) <= date_position(@last)
}

fn parse_date(text: Str) -> Date {
  Date.parse(text) else fail InvalidInput { given: text, expected: "a date such as 2027-12-24" }
}

fn parse_month_day(text: Str) -> MonthDay {
  date = Date.parse("{leap_year}-{text}")
    else fail InvalidInput { given: text, expected: "a month and day such as 08-31" }
  MonthDay { month: date.month, day: date.day }
}

// The spec functions below say which dates each choice names, and are never compiled. They call
// none of the code above and reckon in other ways, so that one slip can't change both.

// The lists pick a date of the calendar, and the shift moves it to this one.
pub spec fn Days.names(self, date: Date) -> Bool {
  any picked: Date {
    @lists(picked) and time.epoch_day(picked) + (@shift else 0) == time.epoch_day(date)
  }
}

pub spec fn Days.lists(self, date: Date) -> Bool {
  if @weekdays is some(weekdays) and not any day in weekdays { day.names(date) } { return false }
  if @monthly is some(days) and not any day in days { day.names(date) } { return false }
  if @seasons is some(seasons) and not any season in seasons { season.names(date) } { return false }
  if @dates is some(ranges) and not any range in ranges { range.names(date) } { return false }
  if @easter is some(feasts) and not any feast in feasts { feast.names(date) } { return false }
  true
}

pub spec fn Weekday.names(self, date: Date) -> Bool { @falls_on(time.epoch_day(date)) }

// Day 0 is January 1, 1970, which was a Thursday.
pub spec fn Weekday.falls_on(self, day: Int) -> Bool {
  day.floor_mod(7) == match self {
    :thursday => 0
    :friday => 1
    :saturday => 2
    :sunday => 3
    :monday => 4
    :tuesday => 5
    :wednesday => 6
  }
}

pub spec fn MonthlyDay.names(self, date: Date) -> Bool {
  match self {
    :day(day) => date.day == day
    :last_day => not stays_in_month(date, 1)
    :nth(occurrence, weekday) => weekday.names(date)
      and stays_in_month(date, -7 * (occurrence - 1))
      and not stays_in_month(date, -7 * occurrence)
    :last(weekday) => weekday.names(date) and not stays_in_month(date, 7)
  }
}

spec fn stays_in_month(date: Date, days_later: Int) -> Bool {
  1 <= date.day + days_later <= time.month_length(date.year, date.month)
}

// Going forward from the season's first day, the date comes no later than its last.
pub spec fn Season.names(self, date: Date) -> Bool {
  @first.steps_to(date.month, date.day) <= @first.steps_to(@last.month, @last.day)
}

// Counts forward around a dial that has 12 months of 31 days, and so has a place for every date.
spec fn MonthDay.steps_to(self, month: Int, day: Int) -> Int {
  ((month - @month) * 31 + day - @day).floor_mod(12 * 31)
}

pub spec fn DateRange.names(self, date: Date) -> Bool {
  time.epoch_day(@first) <= time.epoch_day(date) <= time.epoch_day(@last)
}
