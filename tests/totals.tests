import hours { Days, LocalMinute, Rule, Schedule, Span, Weekday }

import ./answers { totals }
import ./samples { bar, bar_with, exception }

test "a week's totals add up each value's stretches" {
  expect totals(bar(), "2027-01-04 00:00", "2027-01-11 00:00") == ["closed 9360", "open 720"]
}

test "only the part of a span that's inside the period counts" {
  expect totals(bar(), "2027-01-09 00:00", "2027-01-10 00:00") == ["open 360", "closed 1080"]
}

test "a minute that two rules cover counts once" {
  schedule =
    bar_with([exception("2027-01-08", 1, :overlay, ["19:00-21:00", "20:00-22:00"], "private")])
  expect totals(schedule, "2027-01-08 19:00", "2027-01-09 02:00") == ["private 180", "open 240"]
}

test "an empty period has no totals" {
  expect totals(bar(), "2027-01-08 20:00", "2027-01-08 20:00").is_empty()
}

test "a break after midnight has to be written on the next day" {
  (weekday, expected): (Weekday, List<Text>) =
    each((:saturday, ["off 2400", "on 480"]), (:sunday, ["off 2430", "on 450"]))
  shift = Rule<Text> {
    name: "shift",
    rank: 0,
    days: Days { weekdays: [:saturday] },
    spans: [Span.parse("22:00-06:00")],
    value: "on",
  }

  rest = Rule<Text> {
    name: "break",
    rank: 1,
    days: Days { weekdays: [weekday] },
    spans: [Span.parse("02:00-02:30")],
    value: "off",
  }

  schedule = Schedule<Text> { default: "off", rules: [shift, rest] }
  expect totals(schedule, "2027-01-09 00:00", "2027-01-11 00:00") == expected
}

test "9:00-5:00 is a night of 20 hours" {
  mondays = Rule<Text> {
    name: "Mondays",
    rank: 0,
    days: Days { weekdays: [:monday] },
    spans: [Span.parse("9:00-5:00")],
    value: "open",
  }

  schedule = Schedule<Text> { default: "closed", rules: [mondays] }
  expect "{mondays.spans[0]}" == "09:00-05:00"
  expect schedule.at(LocalMinute.parse("2027-01-04 23:00")).value == "open"
  expect totals(schedule, "2027-01-04 00:00", "2027-01-11 00:00") == ["closed 8880", "open 1200"]
}
