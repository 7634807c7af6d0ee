import hours { Period, Schedule }

import ./samples { bar, bar_with, exception }

fn count(schedule: Schedule<Text>, start: Str, end: Str) -> List<Text> {
  schedule.totals(Period.parse(start, end)).map(total => "{total.value} {total.minutes}")
}

test "a week's totals add up each value's stretches" {
  expect count(bar(), "2027-01-04 00:00", "2027-01-11 00:00") == ["closed 9360", "open 720"]
}

test "only the part of a span that's inside the period counts" {
  expect count(bar(), "2027-01-09 00:00", "2027-01-10 00:00") == ["open 360", "closed 1080"]
}

test "a minute that two rules cover counts once" {
  schedule =
    bar_with([exception("2027-01-08", 1, :overlay, ["19:00-21:00", "20:00-22:00"], "private")])
  expect count(schedule, "2027-01-08 19:00", "2027-01-09 02:00") == ["private 180", "open 240"]
}

test "an empty period has no totals" {
  expect count(bar(), "2027-01-08 20:00", "2027-01-08 20:00").is_empty()
}
