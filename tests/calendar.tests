// A wall calendar for the slow model. It's made by counting days, and uses none of the package's or
// the standard library's reckoning of weekdays, months or seasons.
import hours { Days, Easter, MonthlyDay, Rule, Season, Weekday }
import time { Date }

// `names` has each way to name this day of its month.
pub data CalendarDay {
  date: Date,
  weekday: Weekday,
  names: List<MonthlyDay>,
  easters: List<Easter>,
}

// January 1 of the year 0 was a Saturday, like that of 2000.
const week: List<Weekday> = [:saturday, :sunday, :monday, :tuesday, :wednesday, :thursday, :friday]

fn month_lengths(year: Int) -> [Int; 12] {
  is_leap = year % 400 == 0 or (year % 4 == 0 and year % 100 != 0)
  [31, if is_leap { 29 } else { 28 }, 31, 30, 31, 30, 31, 31, 30, 31, 30, 31]
}

// Returns Easter's position among the year's days, by the formulas in Meeus's "Astronomical
// Algorithms", whose letters these are.
fn easter_position(easter: Easter, year: time.Year) -> Int {
  march_22 = month_lengths(year)[..2].sum() + 21
  (a, b, c) = (year % 19, year / 100, year % 100)
  match easter {
    :western => {
      h = (19 * a + b - b / 4 - (b - (b + 8) / 25 + 1) / 3 + 15) % 30
      l = (32 + 2 * (b % 4) + 2 * (c / 4) - h - c % 4) % 7
      march_22 + h + l - 7 * ((a + 11 * h + 22 * l) / 451)
    }
    :orthodox => {
      d = (19 * a + 15) % 30
      e = (2 * (year % 4) + 4 * (year % 7) - d + 34) % 7

      // The Julian calendar began two days ahead, and loses one with each leap day that only it
      // has.
      var lag = -2
      for century in 1..=b { lag += 29 - month_lengths(century * 100)[1] }
      march_22 + d + e + lag
    }
  }
}

pub fn days_of_year(year: time.Year) -> List<CalendarDay> {
  // 400 years are a whole number of weeks.
  var passed = 0
  for earlier in 0..year % 400 { passed += month_lengths(earlier).sum() }

  var days = List<CalendarDay>()
  for index, length in month_lengths(year) {
    weekdays = List.filled_by(length, at => week[(passed + at) % 7])
    for at, weekday in weekdays {
      occurrence = weekdays[..=at].count(other => other == weekday)
      var names: List<MonthlyDay> = [:day(at + 1), :nth(occurrence, weekday)]
      if not weekdays[at + 1..].has(weekday) { names.push(:last(weekday)) }
      if at + 1 == length { names.push(:last_day) }
      date = Date { year, month: index + 1, day: at + 1 }
      days.push(CalendarDay { date, weekday, names, easters: [] })
    }

    passed += length
  }

  for easter in Easter.all { days[easter_position(easter, year)].easters.push(easter) }
  days
}

// The days of several years, counted from January 1 of the first. It also has the two years on each
// side, where the calendar does, since a shift or a substitute can come from there.
pub data Calendar { days: List<CalendarDay>, start: Size }

pub fn Calendar.new(first: time.Year, last: time.Year) -> Calendar {
  var days = List<CalendarDay>(), start = 0
  for year in max(first - 2, 0)..=min(last + 2, 9999) {
    if year == first { start = days.size }
    days.append(days_of_year(year))
  }

  Calendar { days, start }
}

// Marks each of `days` that the choice gives.
fn Calendar.marks(self, choice: Days) -> List<Bool> {
  var marks = List.filled(@days.size, false)
  for at, day in @days {
    moved = at + (choice.shift else 0)
    if 0 <= moved < marks.size and day.is_among(choice) { marks[moved] = true }
  }

  marks
}

fn Calendar.holidays(self, rule: Rule<Int>) -> List<Bool> {
  var choices: List<Days> = [rule.days]
  if rule.more_days is some(more) { choices.extend(more) }
  marks = choices.map(choice => @marks(choice))
  List.filled_by(@days.size, at => marks.any(marked => marked[at]))
}

// What a day is to one rule.
pub type Role = other_day | own_day | substitute(holiday: Date)

// Lets every holiday in the calendar choose in turn, and returns the role of each of `days`.
pub fn Calendar.roles(self, rule: Rule<Int>) -> List<Role> {
  holidays = @holidays(rule)
  var roles = holidays.map(is_holiday => if is_holiday { Role.own_day } else { Role.other_day })
  substitutes = rule.substitutes else return roles
  weekend = substitutes.earlier + substitutes.later
  is_weekend = @days.map(day => weekend.has(day.weekday))
  for at, day in @days {
    if not holidays[at] or not is_weekend[at] { continue }
    step = if substitutes.later.has(day.weekday) { 1 } else { -1 }
    var next = at
    while is_weekend.get(next) == true { next += step }
    while is_weekend.get(next) == false and roles[next] is not :other_day { next += step }
    if is_weekend.get(next) != false { continue }
    roles[next] = :substitute(day.date)
    if substitutes.observed is :instead { roles[at] = :other_day }
  }

  roles
}

fn CalendarDay.is_among(self, days: Days) -> Bool {
  hits = [
    days.weekdays.map(weekdays => weekdays.count(weekday => weekday == @weekday)),
    days.monthly.map(names => names.count(name => @names.has(name))),
    days.seasons.map(seasons => seasons.count(season => @is_in(season))),
    days.dates.map(ranges => ranges.count(range => range.first <= @date <= range.last)),
    days.easter.map(easters => easters.count(easter => @easters.has(easter))),
  ]

  not hits.has(0)
}

// A season over the new year is all but the gap between its last day and its first.
fn CalendarDay.is_in(self, season: Season) -> Bool {
  first = season.first.month * 100 + season.first.day
  last = season.last.month * 100 + season.last.day
  today = @date.month * 100 + @date.day
  if last < first { not (last < today < first) } else { first <= today <= last }
}

test "the model's calendar has the days that a printed one does" {
  days = days_of_year(2027)
  expect days.size == 365 and days[5].weekday == :wednesday
  expect days[364].names == [:day(31), :nth(5, :friday), :last(:friday), :last_day]
  expect days_of_year(2000).size == 366 and days_of_year(2100).size == 365
}

test "any choice of days picks what the calendar shows" (days: Days, year: time.Year) {
  calendar = Calendar(year, year)
  marks = calendar.marks(days)
  for at, day in calendar.days {
    if day.date.year == year { expect days.includes(day.date) == marks[at] }
  }
}

test "both Easters are where the calendar has them, in every year" {
  for year in 0..=9999 {
    for easter in Easter.all {
      date = try Date { year, month: 1, day: 1 }.plus_days(easter_position(easter, year))
      days = Days { easter: [easter] }
      expect date.year == year and days.includes(date)
      expect not days.includes(try date.plus_days(-7)) and not days.includes(try date.plus_days(7))
    }
  }
}
