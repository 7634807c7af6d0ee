// Values of other types than Int and Text, and the places where a float's `==` is odd.
import hours { Days, LocalMinute, Period, Rule, Schedule, Span }

import ./answers { sign }

data Setting { degrees: F64, runs_fan: Bool }

type Room = free | booked(guests: Int)

// Gives each value to its span on every day.
fn daily<Value: Owned + Copy + Equal>(default: Value, parts: [(Str, Value)]) -> Schedule<Value> {
  var schedule = Schedule<Value> { default }
  for (span, value) in parts {
    schedule.rules.push(Rule {
      name: span,
      rank: 0,
      days: Days {},
      spans: [Span.parse(span)],
      value,
    })
  }

  schedule
}

fn two_days() -> Period { Period.parse("2027-01-08 00:00", "2027-01-10 00:00") }

fn lengths<Value: Owned + Copy + Equal>(schedule: Schedule<Value>) -> List<Int> {
  schedule.stretches(two_days()).map(stretch => stretch.period.minutes())
}

fn counts<Value: Owned + Copy + Equal>(schedule: Schedule<Value>) -> List<Int> {
  schedule.totals(two_days()).map(total => total.minutes)
}

fn nan() -> F64 { 0.0 / 0.0 }

test "a variant's cases differ by what they hold" {
  schedule = daily<Room>(:free, [
    ("09:00-10:00", :booked(2)),
    ("10:00-11:00", :booked(2)),
    ("11:00-12:00", :booked(3)),
  ])
  expect lengths(schedule) == [540, 120, 60, 1260, 120, 60, 720]
  expect counts(schedule) == [2520, 240, 120]
}

test "a record changes when any of its fields does" {
  still = Setting { degrees: 20.5, runs_fan: false }
  airy = Setting { ..still, runs_fan: true }
  schedule = daily(still, [("06:00-12:00", still), ("12:00-14:00", airy)])
  change = try schedule.next_change(two_days().start, 24h)
  expect change.at == LocalMinute.parse("2027-01-08 12:00") and change.value == airy
  expect counts(schedule) == [2640, 240]
}

test "floats are compared exactly, and the two zeros are one value" {
  expect counts(daily(0.3, [("06:00-07:00", 0.1 + 0.2)])) == [2760, 120]

  zeros = daily(0.0, [("06:00-07:00", -0.0)])
  expect lengths(zeros) == [2880] and counts(zeros) == [2880]
  expect zeros.next_change(two_days().start, 48h) is none
}

test "the NaNs of two rules are two values" {
  schedule = daily(nan(), [("06:00-22:00", 20.5), ("02:00-03:00", nan())])
  expect lengths(schedule) == [120, 60, 180, 960, 240, 60, 180, 960, 120]
  expect counts(schedule) == [840, 120, 1920]

  change = try schedule.next_change(LocalMinute.parse("2027-01-08 23:00"), 24h)
  expect change.at == LocalMinute.parse("2027-01-09 02:00") and change.value.is_nan()
}

test "a NaN in one field doesn't hide a change in another" {
  still = Setting { degrees: nan(), runs_fan: false }
  schedule = daily(still, [("12:00-14:00", Setting { ..still, runs_fan: true })])
  change = try schedule.next_change(two_days().start, 24h)
  expect change.at == LocalMinute.parse("2027-01-08 12:00") and change.value.runs_fan
}

test "a NaN doesn't change while one rule, or the default, goes on giving it" {
  schedule = each(
    daily(nan(), []),
    daily(20.5, [("00:00-24:00", nan())]),
    daily(20.5, [("03:00-04:00", 18.0), ("00:00-24:00", nan())]),
  )

  expect schedule.next_change(two_days().start, 48h) is none
  expect lengths(schedule) == [2880] and counts(schedule) == [2880]
}

test "a night whose setting holds a NaN is one stretch, and all such nights have one total" {
  night = Setting { degrees: nan(), runs_fan: true }
  schedule = daily(Setting { degrees: 20.5, runs_fan: false }, [("22:00-06:00", night)])
  change = try schedule.next_change(LocalMinute.parse("2027-01-08 23:00"), 24h)
  expect change.at == LocalMinute.parse("2027-01-09 06:00")
  expect lengths(schedule) == [360, 960, 480, 960, 120] and counts(schedule) == [960, 1920]
}

test "a day's hours have each rule's NaN as one entry, and never the default's" {
  schedule = daily(nan(), [("23:00-01:00", 18.0), ("20:00-22:00", nan()), ("22:00-02:00", nan())])
  expect sign(schedule, "2027-01-08") == ["NaN 20:00 to 22:00", "NaN 22:00 to 2027-01-09 02:00"]
}

test "a day's hours leave out either zero if the default is the other" {
  expect sign(daily(0.0, [("06:00-07:00", -0.0)]), "2027-01-08").is_empty()
}
