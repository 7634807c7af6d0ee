// Times as a wall clock shows them, to the minute. There are no time zones here, so every day has
// the same length.

must only panic explicitly

import bytes { Bytes }
import json { Json }
import time

pub const minutes_per_day = 1440

// The first minute of the year 0 and the last of the year 9999, which are the limits of a Date.
pub const first_minute = -719_528 * minutes_per_day
pub const last_minute = 2_932_897 * minutes_per_day - 1

pub const first_day = first_minute / minutes_per_day

// A count of minutes from 1970-01-01 00:00.
pub type MinuteNumber = Int where first_minute <= it <= last_minute

// What was given, and what it should have been.
pub data InvalidInput { given: Text, expected: Text }

pub InvalidInput is Shown {
  fn text(self) -> Text { "\"{@given}\" isn't {@expected}" }
}

// A local date and time. It prints as 2027-01-08 23:30.
pub data LocalMinute { number: MinuteNumber }

pub LocalMinute is Ordered

pub LocalMinute is Shown, FromText {
  fn text(self) -> Text { "{@date()} {clock_text(@number.floor_mod(minutes_per_day))}" }

  fn read(text: Str) -> LocalMinute? {
    (date, clock) = text.cut(if text.has('T') { 'T' } else { ' ' })
    time_of_day = try time.TimeOfDay.parse(try clock)
    LocalMinute.of(try time.Date.parse(date), time_of_day)
  }
}

// Returns the minute that this time falls in, so seconds are dropped.
pub fn LocalMinute.of(date: time.Date, time_of_day: time.TimeOfDay) -> LocalMinute {
  claim result.number == time.epoch_day(date) * 1440 + time_of_day.ms_since_midnight() / 60_000

  // A lookup goes by the very date that was given.
  claim time.date_of_epoch_day(result.number.floor_div(1440)) == date

  LocalMinute {
    number: date.day_number() * minutes_per_day + time_of_day.hour * 60 + time_of_day.minute,
  }
}

// Reads 2027-01-08 23:30 or 2027-01-08T23:30. Seconds may follow, and are dropped.
pub fn LocalMinute.parse(text: Str) -> LocalMinute fails InvalidInput {
  LocalMinute.read(text)
    else fail InvalidInput { given: text, expected: "a local time such as 2027-01-08 23:30" }
}

pub fn LocalMinute.date(self) -> time.Date {
  claim time.epoch_day(result) == @number.floor_div(1440)

  time.Date.from_day_number(day_of(@number))
}

pub fn LocalMinute.time_of_day(self) -> time.TimeOfDay {
  claim result.hour * 60 + result.minute == @number.floor_mod(1440)
  claim result.second == 0 and result.ms == 0

  time.TimeOfDay.from_ms_since_midnight(@number.floor_mod(minutes_per_day) * 60_000)
}

// Returns none if the result is outside the years 0 to 9999.
pub fn LocalMinute.plus_minutes(self, minutes: Int) -> LocalMinute? {
  claim match result {
    some(moved) => moved.number - @number == minutes
    none => not (first_minute <= @number + minutes <= last_minute)
  }

  LocalMinute { number: try MinuteNumber.of(try minutes.checked_add(@number)) }
}

pub fn day_of(minute: MinuteNumber) -> time.DayNumber { minute.floor_div(minutes_per_day) }

// The minutes from `start` up to `end`, which isn't one of them.
pub data Period { start: LocalMinute, end: LocalMinute } where start.number <= end.number

pub Period is Shown {
  fn text(self) -> Text { "{@start} to {@end}" }
}

// It's written as its two fields, and not as it prints. A reader tests the `where`.
pub Period is Json, Bytes

pub fn Period.new(start: LocalMinute, end: LocalMinute) -> Period fails InvalidInput {
  claim succeeds == (start.number <= end.number)
  claim if succeeds { result.start == start and result.end == end }

  if end.number < start.number {
    fail InvalidInput { given: "{start} to {end}", expected: "a period that runs forward" }
  }

  Period { start, end }
}

pub fn Period.parse(start: Str, end: Str) -> Period fails InvalidInput {
  Period(LocalMinute.parse(start), LocalMinute.parse(end))
}

pub fn Period.minutes(self) -> Int { @end.number - @start.number }

pub type MinuteOfDay = Int where 0 <= it < minutes_per_day
pub type SpanLength = Int where 1 <= it <= minutes_per_day

// Part of a day, which may run past midnight. `start` counts minutes from the day's beginning. It
// prints as 22:00-02:00.
pub data Span { start: MinuteOfDay, minutes: SpanLength }

pub Span is Shown, FromText {
  fn text(self) -> Text {
    end = @start + @minutes
    "{clock_text(@start)}-{clock_text(if end > minutes_per_day { end - minutes_per_day } else { end })}"
  }

  fn read(text: Str) -> Span? {
    (start_text, end_text) = text.cut('-')
    start = try MinuteOfDay.of(try read_clock(start_text.trim()))
    end = try read_clock((try end_text).trim())
    Span { start, minutes: if end > start { end - start } else { end + minutes_per_day - start } }
  }
}

// Reads 09:00-17:30. An end that isn't after the start is on the next day, so 22:00-02:00 lasts
// four hours and 06:00-06:00 lasts 24. Midnight at the end is either 24:00 or 00:00.
pub fn Span.parse(text: Str) -> Span fails InvalidInput {
  Span.read(text) else fail InvalidInput { given: text, expected: "a span such as 09:00-17:30" }
}

pub fn Span.all_day() -> Span { Span { start: 0, minutes: minutes_per_day } }

// Reads a time from 0:00 to 24:00 as a count of minutes.
fn read_clock(text: Str) -> ClockReading? {
  (hour_text, rest) = text.cut(':')
  minute_text = try rest
  if hour_text.size > 2 or minute_text.size != 2 { return none }
  hour = try hour_text.to_u64()
  minute = try minute_text.to_u64()
  if hour > 24 or minute > 59 { return none }
  ClockReading.of(Int(hour) * 60 + Int(minute))
}

type ClockReading = Int where 0 <= it <= minutes_per_day

fn clock_text(minutes: ClockReading) -> Text {
  "{(minutes / 60).zero_pad(2)}:{(minutes % 60).zero_pad(2)}"
}
