// Says which value applies at any local time under weekly patterns, seasons and dated exceptions,
// and divides any period into stretches with one value each.

pub module

must only panic explicitly

import ./clock_times { day_of }
import ./days
import ./ranking { DayPlan, replacing_rule }

pub type LocalMinute = clock_times.LocalMinute
pub type MinuteNumber = clock_times.MinuteNumber
pub type Period = clock_times.Period
pub type Span = clock_times.Span
pub type MinuteOfDay = clock_times.MinuteOfDay
pub type SpanLength = clock_times.SpanLength
pub type InvalidInput = clock_times.InvalidInput

pub type Days = days.Days
pub type Weekday = days.Weekday
pub type MonthlyDay = days.MonthlyDay
pub type Occurrence = days.Occurrence
pub type Season = days.Season
pub type MonthDay = days.MonthDay
pub type DateRange = days.DateRange

pub type Rule<Value: Owned> = ranking.Rule<Value>
pub type Effect = ranking.Effect

// `default` is the value of every minute that no rule covers.
pub data Schedule<Value: Owned + Copy + Equal> { default: Value, rules: List<Rule<Value>> = [] }

pub data Lookup<Value: Owned> {
  value: Value,
  // The rule whose span won. If no span covers the minute, it's the highest rule that replaced the
  // day, so that a shop can say which holiday it's closed for. Otherwise it's none.
  rule: read Rule<Value>?,
  // True if no span covers the minute.
  is_default: Bool,
}

// Returns the value at a local time, and the rule that's responsible for it.
pub fn Schedule.at(self, minute: LocalMinute) -> Lookup<Value> {
  day = day_of(minute.number)
  if DayPlan(@rules, day).winner(@rules, minute.number) is some(index) {
    return Lookup { value: @rules[index].value, rule: @rules[index], is_default: false }
  }

  index = replacing_rule(@rules, day)
    else return Lookup { value: @default, rule: none, is_default: true }
  Lookup { value: @default, rule: @rules[index], is_default: true }
}
