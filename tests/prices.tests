// Large schedules, with a price for each hour from the start of 2027.
import hours { LocalMinute, Period }

import /bench/loads { Shape }

const hours_per_year = 8760

test "a flat rate hides the prices of its year, and no later one" {
  schedule = Shape.flat_rate.schedule(4 * hours_per_year)
  expect schedule.at(LocalMinute.parse("2027-12-31 23:59")).value == 7
  expect schedule.at(LocalMinute.parse("2028-01-01 00:00")).value == 8761

  change = schedule.next_change(LocalMinute.parse("2027-12-31 12:00"), 24h)
  expect change.map(next => "{next.at} {next.value}") == some("2028-01-01 00:00 8761")

  stretches = schedule.stretches(Period.parse("2027-12-31 23:00", "2028-01-01 02:00"))
  expect stretches.map(stretch => (stretch.value, stretch.period.minutes()))
    == [(7, 60), (8761, 60), (8762, 60)]
}

test "prices of one rank that each replace their day don't hide each other" {
  schedule = Shape.replacing.schedule(hours_per_year)
  totals = schedule.totals(Period.parse("2027-01-01 00:00", "2027-01-03 00:00"))
  expect totals.map(total => (total.value, total.minutes))
    == List.filled_by(48, hour => (hour + 1, 60))
}
