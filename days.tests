import sim
import tasks

// Lists the dates from `first` to `last` that are among these days.
fn matches(days: Days, first: Str, last: Str) -> Text {
  dates = parse_date(first).through(parse_date(last))
  dates.filter(date => days.includes(date)).map(date => "{date}").join(" ")
}

test "no list means every day, and an empty list means none" (date: Date) {
  expect Days {}.includes(date)
  expect not Days { weekdays: [] }.includes(date) and not Days { monthly: [] }.includes(date)
  expect not Days { seasons: [] }.includes(date) and not Days { dates: [] }.includes(date)
  expect not Days { easter: [] }.includes(date)
}

test "weekdays" {
  weekend = Days { weekdays: [:sunday, :saturday] }
  expect matches(weekend, "2027-01-01", "2027-01-09") == "2027-01-02 2027-01-03 2027-01-09"
  expect matches(weekend, "1969-12-26", "1970-01-03") == "1969-12-27 1969-12-28 1970-01-03"
}

test "each weekday's name is its own day of a known week" {
  (weekday, date) = each(
    (Weekday.monday, "2027-01-04"),
    (Weekday.tuesday, "2027-01-05"),
    (Weekday.wednesday, "2027-01-06"),
    (Weekday.thursday, "2027-01-07"),
    (Weekday.friday, "2027-01-08"),
    (Weekday.saturday, "2027-01-09"),
    (Weekday.sunday, "2027-01-10"),
  )

  expect matches(Days { weekdays: [weekday] }, "2027-01-04", "2027-01-10") == date
}

test "every season of a list counts, in any order, and they may overlap" {
  days = Days {
    seasons: [
      Season.parse("08-31", "09-01"),
      Season.parse("12-31", "01-01"),
      Season.parse("09-01", "09-02"),
    ],
  }

  expect matches(days, "2027-01-01", "2027-12-31")
    == "2027-01-01 2027-08-31 2027-09-01 2027-09-02 2027-12-31"
}

test "every monthly day of a list counts, in any order" {
  days = Days { monthly: [:last_day, :nth(2, :tuesday), :day(15), :last(:wednesday)] }
  expect matches(days, "2027-01-01", "2027-01-31") == "2027-01-12 2027-01-15 2027-01-27 2027-01-31"
}

test "the last Friday is the fourth or the fifth" {
  days = Days { monthly: [:last(:friday)] }
  expect matches(days, "2027-01-01", "2027-04-30") == "2027-01-29 2027-02-26 2027-03-26 2027-04-30"
  expect matches(days, "2036-02-01", "2036-02-29") == "2036-02-29"
}

test "a month without the day is skipped" {
  fifth_friday = Days { monthly: [:nth(5, :friday)] }
  expect matches(fifth_friday, "2027-01-01", "2027-04-30") == "2027-01-29 2027-04-30"
  expect matches(Days { monthly: [:day(31)] }, "2027-01-01", "2027-04-30")
    == "2027-01-31 2027-03-31"
  expect matches(Days { monthly: [:last_day] }, "2100-02-01", "2100-03-31")
    == "2100-02-28 2100-03-31"
}

test "no month has a sixth Friday, so one can't be named" {
  expect Occurrence.of(each(0, 6)) is none
}

test "a date has to match every list" {
  thanksgiving = Days { monthly: [:nth(4, :thursday)], seasons: [Season.parse("11-01", "11-30")] }
  expect matches(thanksgiving, "2027-01-01", "2029-12-31") == "2027-11-25 2028-11-23 2029-11-22"

  unlucky = Days {
    weekdays: [:friday],
    monthly: [:day(13)],
    dates: [DateRange.parse("2026-03-01", "2026-12-31")],
  }

  expect matches(unlucky, "2026-01-01", "2027-12-31") == "2026-03-13 2026-11-13"
}

test "a season may run over the new year" {
  days = Days { seasons: [Season.parse("12-31", "01-02")] }
  expect matches(days, "2026-06-01", "2027-06-01") == "2026-12-31 2027-01-01 2027-01-02"
}

test "February 29 is only in leap years, even as a season's end" {
  leap_day = Days { seasons: [Season.parse("02-29", "02-29")] }
  expect matches(leap_day, "2027-01-01", "2029-12-31") == "2028-02-29"

  ending = Days { seasons: [Season.parse("02-28", "02-29")] }
  expect matches(ending, "2027-01-01", "2028-12-31") == "2027-02-28 2028-02-28 2028-02-29"

  starting = Days { seasons: [Season.parse("02-29", "03-01")] }
  expect matches(starting, "2027-01-01", "2028-12-31") == "2027-03-01 2028-02-29 2028-03-01"
}

test "dates include both ends, in any order" {
  days = Days {
    dates: [DateRange.parse("2027-12-31", "2028-01-01"), DateRange.day(parse_date("2027-05-06"))],
  }

  expect matches(days, "2026-01-01", "2029-01-01") == "2027-05-06 2027-12-31 2028-01-01"
}

test "each Easter is one day of its year" {
  (easter, date) = each(
    (Easter.western, "1954-04-18"),
    (Easter.western, "1981-04-19"),
    (Easter.western, "2027-03-28"),
    (Easter.western, "2038-04-25"),
    (Easter.western, "2285-03-22"),
    (Easter.western, "9999-03-28"),
    (Easter.orthodox, "2027-05-02"),
    (Easter.orthodox, "2028-04-16"),
    (Easter.orthodox, "2100-05-02"),
    (Easter.orthodox, "9999-06-27"),
  )

  year = date.first_bytes(4)
  expect matches(Days { easter: [easter] }, "{year}-01-01", "{year}-12-31") == date
}

test "both Easters can be listed, and a date still has to match the other lists" {
  both = Days { easter: [:orthodox, :western] }
  expect matches(both, "2027-01-01", "2028-12-31") == "2027-03-28 2027-05-02 2028-04-16"

  early = Days { ..both, seasons: [Season.parse("03-01", "03-31")] }
  expect matches(early, "2027-01-01", "2028-12-31") == "2027-03-28"
}

test "the lists pick the dates first, and then each one moves" {
  november = Season.parse("11-01", "11-30")
  day_after = Days { monthly: [:nth(4, :thursday)], seasons: [november], shift: 1 }
  expect matches(day_after, "2027-01-01", "2027-12-31") == "2027-11-26"
  expect matches(day_after, "2030-01-01", "2030-12-31") == "2030-11-29"

  fridays = Days { weekdays: [:friday], dates: [DateRange.parse("2027-12-20", "2027-12-31")] }
  expect matches(Days { ..fridays, shift: 1 }, "2027-01-01", "2028-12-31")
    == "2027-12-25 2028-01-01"
}

test "a shift goes up to 366 days either way" {
  (shift, date) = each((366, "2028-07-04"), (-366, "2026-07-03"), (0, "2027-07-04"))
  days = Days { dates: [DateRange.parse("2027-07-04", "2027-07-04")], shift: try Shift.of(shift) }
  expect matches(days, "2026-01-01", "2028-12-31") == date
}

test "a larger shift is refused" {
  sim.allow_panics(1)
  shift = each(367, -367)
  expect Shift.of(shift) is none
  expect tasks.isolated(() => Days { shift }) fails tasks.StopReport { .. }
}

// This doesn't use `matches`. stet also runs a test with its text damaged, and a wrong digit in one
// of these years would have that list millions of dates.
test "no date outside the calendar is picked and shifted into it" {
  first_days = [1, 2, 3].map(day => Date { year: 0, month: 1, day })
  last_days = [29, 30, 31].map(day => Date { year: 9999, month: 12, day })
  expect first_days.filter(date => Days { shift: 2 }.includes(date)) == first_days[2..]
  expect last_days.filter(date => Days { shift: 2 }.includes(date)) == last_days
  expect last_days.filter(date => Days { shift: -2 }.includes(date)) == last_days[..1]
}

test "days that don't exist, and dates that run backward, are refused" {
  expect Season.parse("02-30", "03-01") fails InvalidInput { given: "02-30", .. }
  expect Season.parse("01-01", "31-12") fails InvalidInput { given: "31-12", .. }
  expect DateRange.parse("2027-02-01", "2027-02-29") fails InvalidInput { given: "2027-02-29", .. }
  expect DateRange.parse("2027-02-02", "2027-02-01") fails InvalidInput { .. }
}

test "a backward range or a day that no month has can't be built from its fields either" {
  sim.allow_panics(2)
  (first, last) = (parse_date("2027-02-02"), parse_date("2027-02-01"))
  expect tasks.isolated(() => DateRange { first, last }) fails tasks.StopReport { .. }

  day = each(0, 32)
  expect tasks.isolated(() => MonthlyDay.day(day)) fails tasks.StopReport { .. }
}

test "a season is read with each month before its day" (season: Season) {
  ends = [season.first, season.last].map(end => "{end.month.zero_pad(2)}-{end.day.zero_pad(2)}")
  expect Season.parse(ends[0], ends[1]) == season
}

test "monthly days are those found by listing the month" (month: time.YearMonth) {
  dates = month.first_day().through(month.last_day())
  expect dates.filter(date => MonthlyDay.last_day.includes(date)) == dates.last_items(1)
  for index, weekday in Weekday.all {
    listed = dates.filter(date => date.weekday() == index + 1)
    expect dates.filter(date => MonthlyDay.last(weekday).includes(date)) == listed.last_items(1)
    for occurrence in 1..=5 {
      found = dates.filter(date => MonthlyDay.nth(occurrence, weekday).includes(date))
      expect found == listed[occurrence - 1..].first_items(1)
    }
  }
}

test "a season is what a walk from its first day to its last passes" (season: Season) {
  year = parse_date("2028-01-01").through(parse_date("2028-12-31"))
  var at =
    try year.find_where(date => MonthDay { month: date.month, day: date.day } == season.first)
  var passed: List<Date> = [year[at]]
  while MonthDay { month: year[at].month, day: year[at].day } != season.last {
    at = (at + 1) % year.size
    passed.push(year[at])
  }

  expect year.filter(date => season.includes(date)) == passed.sorted()
}
