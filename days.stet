// The ways to say which days a rule is for.

must only panic explicitly

import time { Date }

import ./clock_times { InvalidInput }

pub type Weekday = monday | tuesday | wednesday | thursday | friday | saturday | sunday

// Which of a month's Mondays, say, is meant.
pub type Occurrence = Int where 1 <= it <= 5

// A day that comes once a month. A month that has no such day, such as a 31st or a fifth Friday, is
// skipped.
pub type MonthlyDay = day(time.Day) | last_day | nth(Occurrence, Weekday) | last(Weekday)

// A leap year has every month and day that any year does.
const leap_year = 2000

// A day that comes once a year.
pub data MonthDay { month: time.Month, day: time.Day }
  where day <= time.days_in_month(leap_year, month)

// The same days of every year, including both ends. If `last` comes before `first`, it runs over
// the new year.
pub data Season { first: MonthDay, last: MonthDay }

// Particular dates, including both ends.
pub data DateRange { first: Date, last: Date } where first <= last

// A date has to match an item of each list that's given. So `Days {}` is every day, and an empty
// list, such as one of holidays that has run out, is no day at all.
pub data Days {
  weekdays: List<Weekday>? = none,
  monthly: List<MonthlyDay>? = none,
  seasons: List<Season>? = none,
  dates: List<DateRange>? = none,
}

pub fn Days.includes(self, date: Date) -> Bool {
  (if @dates is some(ranges) { ranges.any(range => range.includes(date)) } else { true })
    and (if @seasons is some(seasons) {
      seasons.any(season => season.includes(date))
    } else {
      true
    })
    and (if @weekdays is some(weekdays) { weekdays.any(day => day.includes(date)) } else { true })
    and (if @monthly is some(days) { days.any(day => day.includes(date)) } else { true })
}

fn Weekday.includes(self, date: Date) -> Bool { Int(self) + 1 == date.weekday() }

fn MonthlyDay.includes(self, date: Date) -> Bool {
  days_left = time.days_in_month(date.year, date.month) - date.day
  match self {
    :day(day) => date.day == day
    :last_day => days_left == 0
    :nth(occurrence, weekday) => date.day.ceil_div(7) == occurrence and weekday.includes(date)
    :last(weekday) => days_left < 7 and weekday.includes(date)
  }
}

// Reads two days such as 06-01 and 08-31, each with its month first.
pub fn Season.parse(first: Str, last: Str) -> Season fails InvalidInput {
  Season { first: parse_month_day(first), last: parse_month_day(last) }
}

fn Season.includes(self, date: Date) -> Bool {
  first = (@first.month, @first.day)
  last = (@last.month, @last.day)
  day = (date.month, date.day)
  if first <= last { first <= day and day <= last } else { first <= day or day <= last }
}

pub fn DateRange.day(date: Date) -> DateRange { DateRange { first: date, last: date } }

// Reads two dates such as 2027-12-24 and 2027-12-26.
pub fn DateRange.parse(first: Str, last: Str) -> DateRange fails InvalidInput {
  first_date = parse_date(first)
  last_date = parse_date(last)
  if last_date < first_date {
    fail InvalidInput { given: "{first} to {last}", expected: "a range of dates that runs forward" }
  }

  DateRange { first: first_date, last: last_date }
}

fn DateRange.includes(self, date: Date) -> Bool { @first <= date and date <= @last }

fn parse_date(text: Str) -> Date {
  Date.parse(text) else fail InvalidInput { given: text, expected: "a date such as 2027-12-24" }
}

fn parse_month_day(text: Str) -> MonthDay {
  date = Date.parse("{leap_year}-{text}")
    else fail InvalidInput { given: text, expected: "a month and day such as 08-31" }
  MonthDay { month: date.month, day: date.day }
}
