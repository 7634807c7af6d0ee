// Says which value applies at any local time under weekly patterns, seasons and dated exceptions,
// and divides any period into stretches with one value each.

pub module

import ./clock_times

pub type SpanLength = clock_times.SpanLength

pub type MinuteOfDay = clock_times.MinuteOfDay

pub type MinuteNumber = clock_times.MinuteNumber

pub type LocalMinute = clock_times.LocalMinute
pub type Period = clock_times.Period
pub type Span = clock_times.Span
pub type InvalidInput = clock_times.InvalidInput
