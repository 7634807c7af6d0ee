// Rules with several choices of days, such as England's holidays.
import hours { DateRange, Days, Rule, Span }
import time { Date }

import ./answers { days_of, sign, totals }
import ./samples { dated, england, holiday, office, yearly }

test "a rule has the dates of all its choices, each with its own shift" {
  rule = holiday([
    Days { easter: [:western], shift: 1 },
    yearly("01-01"),
    Days { easter: [:western], shift: -2 },
  ])

  expect days_of(rule, "2027-01-01", "2027-12-31") == ["2027-01-01", "2027-03-26", "2027-03-29"]
}

test "a date that two choices give counts once" {
  rule = Rule {
    ..holiday([yearly("01-06"), Days { ..dated("2027-01-05", "2027-01-05"), shift: 1 }]),
    spans: [Span.parse("10:00-12:00")],
    value: "short",
  }

  expect totals(office([rule]), "2027-01-05 00:00", "2027-01-07 00:00")
    == ["closed 2280", "open 480", "short 120"]
}

test "England's holidays in 2027" {
  expect days_of(england(), "2027-01-01", "2027-12-31").map(date => date.trim_prefix("2027-"))
    == ["01-01", "03-26", "03-29", "05-03", "05-31", "08-30", "12-27", "12-28"]
  expect totals(office([england()]), "2027-01-01 00:00", "2028-01-01 00:00")
    == ["closed 404160", "open 121440"]
}

test "England's holidays and their substitutes have no hours" {
  schedule = office([england()])
  for date in ["2027-03-26", "2027-12-27", "2027-12-28"] {
    expect schedule.hours_on(try Date.parse(date)).is_empty()
  }

  expect sign(schedule, "2027-12-29") == ["open 09:00 to 17:00"]

  year = DateRange.parse("2027-01-01", "2027-12-31")
  entries = year.first.through(year.last).flat_map(date => schedule.hours_on(date))
  expect entries.size == 253 and entries.sum(entry => entry.period.minutes()) == 121_440
}
