// Periods, stretches and a day's hours go into JSON and bytes, and come back unchanged.
import bytes { Bytes }
import hours { LocalMinute, Period, Schedule, Stretch }
import json { Json }
import time { Date }

import ./samples { bar }

// These have no line of their own, like many an importer's value.
type Room = free | booked(guests: List<Text>)
data Setting { room: Room, degrees: Int? }

data Page is Json, Bytes {
  period: Period,
  hours: List<Stretch<Text>>,
  rooms: List<Stretch<Room>>,
  setting: Stretch<Setting>,
  prices: List<Stretch<Int?>>,
}

// JSON can't hold a Duration.
data Timer is Bytes { stretches: List<Stretch<Duration>> }

// A period's fields without its rules, for writing what a Period can't hold.
data Ends is Json, Bytes { start: Text?, end: Text? }

test "a day's hours are written as periods and values" {
  entries = bar().hours_on(Date { year: 2027, month: 1, day: 8 })
  text = `[{"period":{"start":"2027-01-08 20:00","end":"2027-01-09 02:00"},"value":"open"}]`
  expect json.encode(entries) == text
  expect json.decode_strict<List<Stretch<Text>>>(text) == entries
  expect bytes.try_decode<List<Stretch<Text>>>(bytes.encode(entries)) == entries
}

test "a value that's none is left out, and comes back" {
  day = Period.parse("2027-01-08 00:00", "2027-01-09 00:00")
  stretches = Schedule<Int?> { default: none }.stretches(day)
  text = `[{"period":{"start":"2027-01-08 00:00","end":"2027-01-09 00:00"}}]`
  expect json.encode(stretches) == text
  expect json.decode_strict<List<Stretch<Int?>>>(text) == stretches
}

test "the longest period comes back unchanged, and still prints as its two times" {
  period = Period.parse("0000-01-01 00:00", "9999-12-31 23:59")
  expect json.decode_strict<Period>(json.encode(period)) == period
  expect bytes.try_decode<Period>(bytes.encode(period)) == period
  expect "{period}" == "0000-01-01 00:00 to 9999-12-31 23:59"
}

test "any record of periods and stretches comes back unchanged" (page: Page) {
  expect json.decode<Page>(json.encode(page)) == page
  expect json.decode_strict<Page>(json.encode(page)) == page
  expect bytes.try_decode<Page>(bytes.encode(page)) == page
}

test "a stretch needs only the form that it's written in of its value" (timer: Timer) {
  expect bytes.try_decode<Timer>(bytes.encode(timer)) == timer
}

// What each of the three readers makes of these fields.
fn Ends.readings(self) -> List<Period?> {
  text = json.encode(self)
  strictly = some(json.decode_strict<Period>(text)) catch _ { none }
  [json.try_decode<Period>(text), strictly, bytes.try_decode<Period>(bytes.encode(self))]
}

test "an empty period is read" {
  expect json.decode<Period>(`{"start":"2027-01-08 20:00","end":"2027-01-08 20:00"}`).minutes() == 0
}

test "a time may have a T and seconds, which are dropped before the ends are compared" {
  night = json.decode<Period>(`{"start":"2027-01-08T20:00:30","end":"2027-01-09T02:00"}`)
  expect json.encode(night) == `{"start":"2027-01-08 20:00","end":"2027-01-09 02:00"}`

  within_a_minute = Ends { start: "2027-01-08T20:00:59", end: "2027-01-08T20:00:01" }
  empty = Period.parse("2027-01-08 20:00", "2027-01-08 20:00")
  expect within_a_minute.readings().all(period => period == empty)
}

test "a period whose times have a zone is refused" {
  zoned = Ends { start: "2027-01-08T20:00Z", end: "2027-01-09T02:00Z" }
  expect zoned.readings().all(period => period is none)
}

test "a period whose end is earlier, impossible or left out is refused" {
  end: Text? =
    each("2027-01-08 19:59", "2027-02-30 00:00", "2027-01-08 24:00", "10000-01-01 00:00", none)
  expect Ends { start: "2027-01-08 20:00", end }.readings().all(period => period is none)
}

test "a period whose start is impossible or left out is refused" {
  start: Text? = each("2026-02-29 00:00", "", none)
  expect Ends { start, end: "2027-01-08 20:00" }.readings().all(period => period is none)
}

test "two times are read as a period unless they run backward" (
  start: LocalMinute,
  other: LocalMinute,
) {
  end = each(other, start, start.plus_minutes(-1) else other)
  expected: Period? = if start <= end { Period(start, end) } else { none }
  expect Ends { start: "{start}", end: "{end}" }.readings().all(period => period == expected)
}
