// Says which value applies at any local time under weekly patterns, seasons and dated exceptions,
// and divides any period into stretches with one value each.

pub module

part terms, walk, proofs/walks

import bytes { Bytes }
import json { Json }
import time { Date, DayNumber }

import ./clock_times { day_of, last_minute, minutes_per_day }
import ./day_plan { DayPlan }
import ./days
import ./easter
import ./ranking { day_started, is_top_replacer, stands_in, winner_at }
import ./substitutes

pub type LocalMinute = clock_times.LocalMinute
pub type MinuteNumber = clock_times.MinuteNumber
pub type Period = clock_times.Period
pub type Span = clock_times.Span
pub type MinuteOfDay = clock_times.MinuteOfDay
pub type SpanLength = clock_times.SpanLength
pub type InvalidInput = clock_times.InvalidInput

pub type Days = days.Days
pub type Weekday = days.Weekday
pub type MonthlyDay = days.MonthlyDay
pub type Occurrence = days.Occurrence
pub type Season = days.Season
pub type MonthDay = days.MonthDay
pub type DateRange = days.DateRange
pub type Shift = days.Shift
pub type Easter = easter.Easter
pub type Substitutes = substitutes.Substitutes
pub type Observance = substitutes.Observance

pub type Rule<Value: Owned> = ranking.Rule<Value>
pub type Effect = ranking.Effect

// `default` is the value of every minute that no rule covers.
pub data Schedule<Value: Owned + Copy + Equal> { default: Value, rules: List<Rule<Value>> = [] }

pub data Lookup<Value: Owned> {
  value: Value,
  // The rule whose span won. If no span covers the minute, it's the highest rule that replaced the
  // day, so that a shop can say which holiday it's closed for. Otherwise it's none.
  rule: read Rule<Value>?,
  // True if no span covers the minute.
  is_default: Bool,
  // If the rule is there by a substitute, this is the holiday that it makes up.
  stands_in_for: Date? = none,
}

// Returns the value at a local time, and the rule that's responsible for it.
pub fn Schedule.at(self, minute: LocalMinute) -> Lookup<Value> {
  spec winner = winner_at(@rules, minute.number)
  spec today = minute.number.floor_div(1440)

  claim terminates
  claim identical(result.value, @value_at(minute.number))
  claim result.is_default == (winner is none)
  claim if winner is some(index) { result.rule is some(rule) and identical(rule, @rules[index]) }

  // With no winner, it's the highest rule that replaces the day, or none if no rule does.
  claim if winner is none {
    match result.rule {
      some(rule) => any top, listed in @rules {
        identical(listed, rule) and is_top_replacer(@rules, today, top)
      }
      none => is_top_replacer(@rules, today, none)
    }
  }

  // A span goes by the day that it started on, and a replaced day by itself.
  spec ruling_day = if winner is some(index) {
    day_started(@rules, index, minute.number)
  } else {
    today
  }

  claim match result.rule {
    some(rule) => stands_in(rule, ruling_day, result.stands_in_for)
    none => result.stands_in_for is none
  }

  day = day_of(minute.number)
  plan = DayPlan(@rules, day)
  if plan.winner(@rules, minute.number) is some(index) {
    rule = @rules[index]
    stands_in_for = if rule.substitutes is none {
      none
    } else {
      rule.holiday_made_up_on(plan.start_day(@rules, index, minute.number))
    }

    return Lookup { value: rule.value, rule, is_default: false, stands_in_for }
  }

  index = plan.replacing else return Lookup { value: @default, rule: none, is_default: true }
  stands_in_for = @rules[index].holiday_made_up_on(day)
  Lookup { value: @default, rule: @rules[index], is_default: true, stands_in_for }
}

// From the minute `at`, the value is `value`.
pub data Change<Value: Owned> { at: LocalMinute, value: Value }

// Returns the first minute after `after` that has another value, if that's at most `horizon` later.
pub fn Schedule.next_change(self, after: LocalMinute, horizon: Duration) -> Change<Value>? {
  spec start = after.number
  spec reach = min(start + horizon.micros().floor_div(60_000_000), last_minute)

  claim terminates
  claim match result {
    some(change) => start < change.at.number <= reach
      and identical(change.value, @value_at(change.at.number))
      and change.value != @value_at(start)
      and every minute in start..change.at.number { alike(@value_at(minute), @value_at(start)) }
    none => every minute in start..=reach { alike(@value_at(minute), @value_at(start)) }
  }

  claim if result is some(change) { @is_handover(change.at.number) }

  last = min(after.number + horizon / 1m, last_minute)
  if last <= after.number { return none }
  var plan = DayPlan(@rules, day_of(after.number))
  end = @stretch_end(edit plan, after.number, last + 1)
  if end > last { return none }
  Change { at: LocalMinute { number: end }, value: @value_of(@winner_by_plan(edit plan, end)) }
}

// A period with one value throughout.
pub data Stretch<Value: Owned> { period: Period, value: Value }

pub Stretch<Value: Json> is Json
pub Stretch<Value: Bytes<For>> is Bytes

// Divides a period into the fewest stretches that have one value each, in order.
pub fn Schedule.stretches(self, period: Period) -> List<Stretch<Value>> {
  claim terminates
  claim covers_exactly(result, period.start.number, period.end.number)
  claim every stretch in result { @agrees_with(stretch) }
  claim every i in 1..result.size { result[i - 1].value != result[i].value }
  claim every i in 1..result.size { @is_handover(result[i].period.start.number) }

  var stretches = List<Stretch<Value>>()
  var start = period.start.number, plan = DayPlan(@rules, day_of(start))
  while start < period.end.number {
    decreases period.end.number - start
    invariant if stretches.last() is some(last) and start < period.end.number {
      last.value != @value_at(start) and @is_handover(start)
    }

    value = @value_of(@winner_by_plan(edit plan, start))
    end = @stretch_end(edit plan, start, period.end.number)
    stretches.push(Stretch {
      period: Period { start: LocalMinute { number: start }, end: LocalMinute { number: end } },
      value,
    })

    start = end
  }

  stretches
}

// Returns a date's hours in order of time, leaving out those with the default's value. A span that
// runs past midnight is listed under the day that it started on, and not under the next.
pub fn Schedule.hours_on(self, date: Date) -> List<Stretch<Value>> {
  claim terminates
  claim every minute: Int {
    is_inside(result, minute) == @is_in_hours(time.epoch_day(date), minute)
  }

  claim every entry in result { @agrees_with(entry) and entry.value != @default }
  claim are_chronological(result)
  claim @are_joined(result)

  day = date.day_number()

  // The day's spans have all ended by the end of the next.
  limit = min((day + 2) * minutes_per_day, last_minute)
  var entries = List<Stretch<Value>>()
  var start = day * minutes_per_day, plan = DayPlan(@rules, day)

  // The rule that's listed for the minute before `start`.
  var previous: Size? = none
  while start < limit {
    decreases limit - start

    // `stet prove` lists these invariants as not built, because some programs in bench/ and test/
    // never call `hours_on`. That's harmless, since they're proved for each program that does.
    //
    // The entries have just the day's minutes that have been walked.
    invariant day * 1440 <= start <= limit and plan.follows(@rules)
    invariant every minute: Int {
      is_inside(entries, minute) == (minute < start and @is_in_hours(day, minute))
    }

    invariant every entry in entries { entry.period.end.number <= start }
    invariant match previous {
      some(other) => winner_at(@rules, start - 1) == other
        and entries.last() is some(last)
        and last.period.end.number == start
        and alike(@rules[other].value, last.value)
      none => every entry in entries { entry.period.end.number < start }
    }

    listed = @listed_rule(edit plan, day, start)
    end = LocalMinute { number: min(plan.next_edge(start), limit) }

    // Nothing starts or ends before `end`, so those minutes are listed just as `start` is.
    proof winner_is_steady(self, plan, start, end.number)
    proof listing_is_steady(self, plan, day, start, end.number)
    if listed is some(index) {
      value = @rules[index].value

      // While one rule goes on there's no new entry, even if its value is a NaN.
      if previous is some(other) and (other == index or @rules[other].value == value) {
        entries[entries.size - 1].period.end = end
      } else {
        entries.push(Stretch {
          period: Period { start: LocalMinute { number: start }, end },
          value,
        })
      }
    }

    previous = listed
    start = end.number
  }

  entries
}

pub data Total<Value: Owned> { value: Value, minutes: Int }

// Counts a period's minutes under each value that occurs in it, in order of first appearance.
pub fn Schedule.totals(self, period: Period) -> List<Total<Value>> {
  claim terminates
  claim @is_tally(result, period.start.number, period.end.number)
  claim result.sum(total => total.minutes) == period.end.number - period.start.number
  claim @follows_first_appearance(result, period.start.number, period.end.number)
  claim result.size <= @rules.size + 1

  // This doesn't call `stretches`, whose list would grow with the period.
  var totals = List<Total<Value>>()

  // The position of the total that each rule began, and last the default's. `==` couldn't find a
  // NaN's total again.
  var begun = List<Size?>.filled(@rules.size + 1, none)
  var start = period.start.number, plan = DayPlan(@rules, day_of(start))
  while start < period.end.number {
    decreases period.end.number - start

    // The claims hold for the part of the period that's been walked.
    invariant @is_tally(totals, period.start.number, start)
    invariant totals.sum(total => total.minutes) == start - period.start.number

    // A total is added where its value first appears, so they stay in order.
    invariant @follows_first_appearance(totals, period.start.number, start)
    invariant totals.size == begun.count(position => position is not none)
    invariant every source, position in begun {
      if position is some(index) {
        index < totals.size
          and identical(totals[index].value, @rules.get(source)?.value else @default)
      }
    }

    winner = @winner_by_plan(edit plan, start)
    value = @value_of(winner)
    end = @stretch_end(edit plan, start, period.end.number)
    prove every other: Value {
      @minutes_under(other, period.start.number, end)
        == @minutes_under(other, period.start.number, start)
          + if alike(value, other) { end - start } else { 0 }
    } by {
      stretch_counts_under_its_value(self, other, period.start.number, start, end)
    }

    spec before = totals
    source = winner else @rules.size
    match begun[source] else totals.find_where(total => total.value == value) {
      some(index) => totals[index].minutes += end - start
      none => {
        begun[source] = totals.size
        totals.push(Total { value, minutes: end - start })
      }
    }

    proof order_is_kept(self, before, totals, period.start.number, start, end)
    start = end
  }

  totals
}
