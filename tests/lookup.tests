import hours { Days, Rule, Schedule, Span }

import ./answers { look_up }
import ./samples { bar, bar_with, exception }

test "a span includes its start and not its end" {
  expect look_up(bar(), "2027-01-08 19:59") == "closed, outside any rule"
  expect look_up(bar(), "2027-01-08 20:00") == "open, by weekend"
  expect look_up(bar(), "2027-01-09 01:59") == "open, by weekend"
  expect look_up(bar(), "2027-01-09 02:00") == "closed, outside any rule"
}

test "a span past midnight goes by the day that it started on" {
  expect look_up(bar(), "2027-01-08 01:00") == "closed, outside any rule"
  expect look_up(bar(), "2027-01-10 01:00") == "open, by weekend"
}

test "replacing a day drops its night, and keeps the night before" {
  schedule = bar_with([exception("2027-01-09", 1, :replace, [], "holiday")])
  expect look_up(schedule, "2027-01-09 01:00") == "open, by weekend"
  expect look_up(schedule, "2027-01-09 21:00") == "closed, outside holiday"
  expect look_up(schedule, "2027-01-10 01:00") == "closed, outside any rule"
}

test "a higher rule's own span does cut the night before short" {
  schedule =
    bar_with([exception("2027-01-09", 1, each(:replace, :overlay), ["00:00-24:00"], "shut")])
  expect look_up(schedule, "2027-01-08 23:59") == "open, by weekend"
  expect look_up(schedule, "2027-01-09 00:00") == "shut, by shut"
}

test "a higher rule's night runs into a day that a lower one replaces" {
  schedule = bar_with([
    exception("2027-01-08", 2, :overlay, ["23:00-04:00"], "party"),
    exception("2027-01-09", 1, :replace, ["00:00-24:00"], "shut"),
  ])

  expect look_up(schedule, "2027-01-09 03:59") == "party, by party"
  expect look_up(schedule, "2027-01-09 04:00") == "shut, by shut"
}

test "two days running are each replaced by their own rule, at its own rank" {
  nights = Rule<Text> {
    name: "nights",
    rank: 0,
    days: Days {},
    spans: [Span.parse("20:00-02:00")],
    value: "open",
  }

  repairs = exception("2027-03-01", 2, :replace, [], "repairs")
  party = exception("2027-02-28", 1, :replace, ["22:00-04:00"], "party")
  schedule = Schedule<Text> { default: "closed", rules: [nights, repairs, party] }
  expect look_up(schedule, "2027-03-01 01:00") == "party, by party"
  expect look_up(schedule, "2027-03-01 04:00") == "closed, outside repairs"
  expect look_up(schedule, "2027-03-02 01:00") == "closed, outside any rule"
}

test "an overlay leaves the rest of its day alone" {
  schedule = bar_with([exception("2027-01-08", 1, :overlay, ["19:00-21:00"], "private")])
  expect look_up(schedule, "2027-01-08 20:59") == "private, by private"
  expect look_up(schedule, "2027-01-08 21:00") == "open, by weekend"
}

test "a replacement keeps rules of its own rank and above" {
  schedule = bar_with([
    exception("2027-01-08", 1, :replace, ["10:00-12:00"], "brunch"),
    exception("2027-01-08", 1, :replace, ["15:00-17:00"], "tea"),
    exception("2027-01-08", 2, :overlay, ["18:00-19:00"], "quiz"),
  ])

  expect look_up(schedule, "2027-01-08 11:00") == "brunch, by brunch"
  expect look_up(schedule, "2027-01-08 16:00") == "tea, by tea"
  expect look_up(schedule, "2027-01-08 18:00") == "quiz, by quiz"
  expect look_up(schedule, "2027-01-08 21:00") == "closed, outside tea"
}

test "rank comes first, and then the later rule" {
  schedule = bar_with([
    exception("2027-01-08", Int.max_value(), :overlay, ["22:00-23:00"], "highest"),
    exception("2027-01-08", 0, :overlay, ["21:00-23:00"], "later"),
    exception("2027-01-08", Int.min_value(), :replace, ["19:00-23:00"], "lowest"),
  ])

  expect look_up(schedule, "2027-01-08 19:00") == "lowest, by lowest"
  expect look_up(schedule, "2027-01-08 20:00") == "open, by weekend"
  expect look_up(schedule, "2027-01-08 21:00") == "later, by later"
  expect look_up(schedule, "2027-01-08 22:00") == "highest, by highest"
}

test "the calendar's first day has no night before it" {
  nights = Rule<Text> {
    name: "nights",
    rank: 0,
    days: Days {},
    spans: [Span.parse("22:00-06:00")],
    value: "quiet",
  }

  schedule = Schedule<Text> { default: "loud", rules: [nights] }
  expect look_up(schedule, "0000-01-01 00:00") == "loud, outside any rule"
  expect look_up(schedule, "0000-01-02 00:00") == "quiet, by nights"
  expect look_up(schedule, "9999-12-31 23:59") == "quiet, by nights"
}
