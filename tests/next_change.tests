import hours { LocalMinute, Schedule }

import ./samples { bar, bar_with, exception }

fn next(schedule: Schedule<Text>, after: Str, horizon: Duration) -> Text {
  change = schedule.next_change(LocalMinute.parse(after), horizon) else return "no change"
  "{change.at} {change.value}"
}

test "a change at the very minute asked about has already happened" {
  expect next(bar(), "2027-01-08 19:59", 24h) == "2027-01-08 20:00 open"
  expect next(bar(), "2027-01-08 20:00", 24h) == "2027-01-09 02:00 closed"
}

test "the horizon includes its last minute" {
  expect next(bar(), "2027-01-08 18:00", 2h) == "2027-01-08 20:00 open"
  expect next(bar(), "2027-01-08 18:00", 2h - 1s) == "no change"
}

test "a horizon with no minutes in it has no change" {
  expect next(bar(), "2027-01-08 19:59", each(59s, 0s, -1m, -1000h)) == "no change"
}

test "a replaced day is skipped" {
  schedule = bar_with([exception("2027-01-08", 1, :replace, [], "holiday")])
  expect next(schedule, "2027-01-04 12:00", 7 * 24h) == "2027-01-09 20:00 open"
}

test "another rule with the same value isn't a change" {
  schedule = bar_with([exception("2027-01-09", 1, :overlay, ["01:00-03:00"], "open")])
  expect next(schedule, "2027-01-08 21:00", 24h) == "2027-01-09 03:00 closed"
}

test "the search stops where the calendar does" {
  schedule = bar_with([exception("9999-12-31", 1, :overlay, ["23:59-01:00"], "over")])
  forever = Duration.from_seconds(Int.max_value())
  expect next(schedule, "9999-12-31 23:00", forever) == "9999-12-31 23:59 over"
  expect next(schedule, "9999-12-31 23:59", forever) == "no change"
}
