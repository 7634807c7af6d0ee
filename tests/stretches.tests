import hours { Days, Period, Rule, Schedule, Span }

import ./samples { bar, bar_with, exception }

fn divide(schedule: Schedule<Text>, start: Str, end: Str) -> List<Text> {
  schedule.stretches(Period.parse(start, end)).map(stretch => "{stretch.period} {stretch.value}")
}

test "a stretch runs over midnight, and is cut at the period's ends" {
  expect divide(bar(), "2027-01-08 21:00", "2027-01-09 22:30") == [
    "2027-01-08 21:00 to 2027-01-09 02:00 open",
    "2027-01-09 02:00 to 2027-01-09 20:00 closed",
    "2027-01-09 20:00 to 2027-01-09 22:30 open",
  ]
}

test "rules with the same value share a stretch" {
  schedule = bar_with([exception("2027-01-08", 1, :overlay, ["18:00-20:00"], "open")])
  expect divide(schedule, "2027-01-08 18:00", "2027-01-09 02:00")
    == ["2027-01-08 18:00 to 2027-01-09 02:00 open"]
}

test "an empty period has no stretches" {
  expect divide(bar(), "2027-01-08 20:00", "2027-01-08 20:00").is_empty()
}

test "with no rules, a period is one stretch" {
  expect divide(Schedule<Text> { default: "off" }, "1969-01-01 00:00", "1971-01-01 00:00")
    == ["1969-01-01 00:00 to 1971-01-01 00:00 off"]
}

test "a value that isn't equal to itself doesn't stall the walk" {
  heating = Rule<F64> {
    name: "day",
    rank: 0,
    days: Days {},
    spans: [Span.parse("06:00-22:00")],
    value: 20.5,
  }

  schedule = Schedule<F64> { default: 0.0 / 0.0, rules: [heating] }
  stretches = schedule.stretches(Period.parse("2027-01-08 00:00", "2027-01-09 00:00"))
  expect stretches.map(stretch => stretch.period.minutes()) == [360, 960, 120]
}
