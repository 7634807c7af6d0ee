// Says which value applies at any local time under weekly patterns, seasons and dated exceptions,
// and divides any period into stretches with one value each.

pub module

import ./clock_times
import ./days

pub type LocalMinute = clock_times.LocalMinute
pub type MinuteNumber = clock_times.MinuteNumber
pub type Period = clock_times.Period
pub type Span = clock_times.Span
pub type MinuteOfDay = clock_times.MinuteOfDay
pub type SpanLength = clock_times.SpanLength
pub type InvalidInput = clock_times.InvalidInput

pub type Days = days.Days
pub type Weekday = days.Weekday
pub type MonthlyDay = days.MonthlyDay
pub type Occurrence = days.Occurrence
pub type Season = days.Season
pub type MonthDay = days.MonthDay
pub type DateRange = days.DateRange
