// Laws that compare several calls. This file is only here for its proofs, and users can't import
// it.

// This covers all the modules that are imported below. It can't go in hours.stet or day_plan.stet,
// whose guards need claims: an importer's release checks those files without them, and would fail.
must not panic

import time { Date, DayNumber }

import ./clock_times { LocalMinute, Period, last_minute }
import ./hours { Schedule, alike, is_inside }
import ./ranking { Rule, covers, is_for, is_in_force, makes_up, reaches, replaces, winner_at }
import ./substitutes { some_free_day_is_nearest }

// A generic function or law is proved for the types that it's used with, so these use them all.
pub fn use_with_ints(schedule: Schedule<Int>, period: Period) { use_every_call(schedule, period) }

pub fn use_with_texts(schedule: Schedule<Text>, period: Period) { use_every_call(schedule, period) }

pub fn use_with_variants(schedule: Schedule<Service>, period: Period) {
  use_every_call(schedule, period)
}

pub fn use_with_floats(schedule: Schedule<F64>, period: Period) { use_every_call(schedule, period) }

pub fn use_with_records(schedule: Schedule<Setting>, period: Period) {
  use_every_call(schedule, period)
}

pub type Service = closed | open | booked(guests: Int)

pub data Setting { degrees: F64, humidity: F64?, runs_fan: Bool, label: Text }

fn use_every_call<Value: Owned + Copy + Equal>(schedule: Schedule<Value>, period: Period) {
  _ = schedule.at(period.start)
  _ = schedule.next_change(period.start, 24h)
  _ = schedule.stretches(period)
  _ = schedule.totals(period)
  _ = schedule.hours_on(period.start.date())

  // Nothing here needs the laws. Using one has it proved for this type of value.
  proof stretches_agree_with_lookups(schedule, period, period.start)

  // This too has its laws proved for this type, with any arguments.
  proof use_hours_laws(schedule, period.start.date(), period.start)
  for rule in schedule.rules {
    // Pruning would remove either of these steps if it had no comment.
    proof use_substitute_laws(rule)

    // A law is proved for all arguments, so any will do.
    proof use_exception_laws(
      Addition { before: schedule, exception: rule, position: 0, after: schedule },
      period.start,
    )
  }
}

proof fn use_hours_laws<Value: Owned + Copy + Equal>(
  schedule: Schedule<Value>,
  date: Date,
  minute: LocalMinute,
) {
  // A new law needs a line here, or it's only proved for Int.
  hours_agree_with_lookups(schedule, date, minute)
  no_minute_is_listed_twice(schedule, date, date, 0)
  no_minute_is_missing(schedule, minute)
  closed_day_has_no_hours(schedule, date)
}

proof fn use_substitute_laws<Value: Owned>(rule: Rule<Value>) {
  // A new law needs a line here, or it's only proved for Int.
  no_holiday_is_lost(rule, 0)
  no_holiday_is_doubled(rule, (0, 0), (0, 0))
  substitute_is_a_new_day_off(rule, 0, 0)
  no_free_day_is_passed_over(rule, 0, 0)
}

proof fn use_exception_laws<Value: Owned + Copy + Equal>(
  addition: Addition<Value>,
  minute: LocalMinute,
) {
  // A new law needs a line here, or it's only proved for Int.
  other_days_are_untouched(addition, minute)
  overlay_stays_in_its_spans(addition, minute)
  night_before_is_kept(addition, minute)
  closure_hides_everything(addition, minute)
  highest_rule_applies(addition, minute)
}

pub proof fn stretches_agree_with_lookups<Value: Owned + Copy + Equal>(
  schedule: Schedule<Value>,
  period: Period,
  minute: LocalMinute,
) {
  claim every stretch in schedule.stretches(period) {
    if stretch.has_minute(minute.number) { alike(schedule.at(minute).value, stretch.value) }
  }
}

// The next four laws are about the harm that a sign must never do.
pub proof fn hours_agree_with_lookups<Value: Owned + Copy + Equal>(
  schedule: Schedule<Value>,
  date: Date,
  minute: LocalMinute,
) {
  claim every entry in schedule.hours_on(date) {
    if entry.has_minute(minute.number) { alike(schedule.at(minute).value, entry.value) }
  }
}

// Two entries that have one minute are the same entry of the same date.
pub proof fn no_minute_is_listed_twice<Value: Owned + Copy + Equal>(
  schedule: Schedule<Value>,
  a: Date,
  b: Date,
  minute: Int,
) {
  claim every i, first in schedule.hours_on(a) {
    every j, second in schedule.hours_on(b) {
      if first.has_minute(minute) and second.has_minute(minute) { a == b and i == j }
    }
  }
}

// A minute is listed under its own date or the one before, unless it has the default's value.
pub proof fn no_minute_is_missing<Value: Owned + Copy + Equal>(
  schedule: Schedule<Value>,
  minute: LocalMinute,
) {
  claim if minute.number < last_minute and not alike(schedule.at(minute).value, schedule.default) {
    is_inside(schedule.hours_on(minute.date()), minute.number)
      or (minute.date().plus_days(-1) is some(day_before)
        and is_inside(schedule.hours_on(day_before), minute.number))
  }
}

// The end of the night before never makes a closed day look open.
pub proof fn closed_day_has_no_hours<Value: Owned + Copy + Equal>(
  schedule: Schedule<Value>,
  date: Date,
) {
  spec is_closed = every index, rule in schedule.rules {
    rule.spans.is_empty() or not is_in_force(schedule.rules, index, time.epoch_day(date))
  }

  claim if is_closed { schedule.hours_on(date).is_empty() }
}

// The next four laws are about the harm that substitutes must never do.
pub proof fn no_holiday_is_lost<Value: Owned>(rule: Rule<Value>, holiday: Int) {
  claim if is_holiday(rule, holiday) {
    is_for(rule, holiday) or any day: Int { makes_up(rule, holiday, day) and is_for(rule, day) }
  }
}

// Each pair is a holiday and its substitute. No holiday has two, and no two holidays share one.
pub proof fn no_holiday_is_doubled<Value: Owned>(rule: Rule<Value>, a: (Int, Int), b: (Int, Int)) {
  claim if makes_up(rule, a.0, a.1) and makes_up(rule, b.0, b.1) { (a.0 == b.0) == (a.1 == b.1) }
}

// Only a holiday on the weekend is made up, and never on a day that was off already, or a week
// away.
pub proof fn substitute_is_a_new_day_off<Value: Owned>(rule: Rule<Value>, holiday: Int, day: Int) {
  claim if makes_up(rule, holiday, day) {
    is_holiday(rule, holiday)
      and is_weekend(rule, holiday)
      and not is_holiday(rule, day)
      and not is_weekend(rule, day)
      and (day - holiday).abs() < 7
  }
}

// If a holiday's search comes to a day that the rule leaves unused, it has found a nearer one.
pub proof fn no_free_day_is_passed_over<Value: Owned>(
  rule: Rule<Value>,
  holiday: Int,
  unused: DayNumber,
) {
  claim if is_holiday(rule, holiday)
      and rule.substitutes is some(substitutes)
      and substitutes.comes_to(holiday, unused)
      and not is_for(rule, unused) {
    any day in min(holiday, unused) + 1..max(holiday, unused) { makes_up(rule, holiday, day) }
  }

  if is_holiday(rule, holiday) and rule.substitutes is some(substitutes) {
    some_free_day_is_nearest(substitutes, rule.holidays(), holiday, (unused - holiday).abs())
  }
}

spec fn is_holiday<Value: Owned>(rule: Rule<Value>, day: Int) -> Bool { rule.holidays().has(day) }

spec fn is_weekend<Value: Owned>(rule: Rule<Value>, day: Int) -> Bool {
  rule.substitutes is some(substitutes)
    and any weekday in substitutes.earlier + substitutes.later { weekday.falls_on(day) }
}

// The laws below are about the harm that adding one exception must never do, wherever it's listed.
pub data Addition<Value: Owned + Copy + Equal> {
  before: Schedule<Value>,
  exception: Rule<Value>,
  position: Size,
  after: Schedule<Value>,
}

spec fn Addition.is_valid(self) -> Bool {
  identical(@after.default, @before.default)
    and @position < @after.rules.size
    and identical(@after.rules[@position], @exception)
    and identical(@after.rules.without(@position), @before.rules)
}

spec fn Addition.is_highest(self) -> Bool {
  every rule in @before.rules { rule.rank < @exception.rank }
}

// One of the exception's spans has this minute in it, and starts on a day that it's for.
spec fn Addition.has_span_over(self, minute: LocalMinute) -> Bool {
  any day: Int {
    is_for(@exception, day) and reaches(@exception, day, minute.number)
  }
}

spec fn day_of(minute: LocalMinute) -> Int { minute.number.floor_div(1440) }

// An exception changes nothing beyond its own days and the day after each.
pub proof fn other_days_are_untouched<Value: Owned + Copy + Equal>(
  addition: Addition<Value>,
  minute: LocalMinute,
) {
  claim if addition.is_valid()
      and not is_for(addition.exception, day_of(minute))
      and not is_for(addition.exception, day_of(minute) - 1) {
    identical(addition.after.at(minute).value, addition.before.at(minute).value)
  }

  winner_is_kept(addition, minute)
}

// An overlay changes nothing outside its own spans, whatever its rank.
pub proof fn overlay_stays_in_its_spans<Value: Owned + Copy + Equal>(
  addition: Addition<Value>,
  minute: LocalMinute,
) {
  claim if addition.is_valid()
      and addition.exception.effect is :overlay
      and not addition.has_span_over(minute) {
    identical(addition.after.at(minute).value, addition.before.at(minute).value)
  }

  winner_is_kept(addition, minute)
}

// Replacing a day never cuts the night before short, unless the exception has a span there itself.
pub proof fn night_before_is_kept<Value: Owned + Copy + Equal>(
  addition: Addition<Value>,
  minute: LocalMinute,
) {
  spec today = day_of(minute)
  spec rules = addition.before.rules
  spec is_last_night = winner_at(rules, minute.number) is some(index)
    and is_in_force(rules, index, today - 1)
    and reaches(rules[index], today - 1, minute.number)

  claim if addition.is_valid()
      and is_last_night
      and not is_for(addition.exception, today - 1)
      and not reaches(addition.exception, today, minute.number) {
    identical(addition.after.at(minute).value, addition.before.at(minute).value)
  }

  winner_is_kept(addition, minute)
}

// When the highest rule closes two days running, nothing shows through on the second.
pub proof fn closure_hides_everything<Value: Owned + Copy + Equal>(
  addition: Addition<Value>,
  minute: LocalMinute,
) {
  spec exception = addition.exception
  spec closes_both_days = exception.effect is :replace
    and exception.spans.is_empty()
    and is_for(exception, day_of(minute))
    and is_for(exception, day_of(minute) - 1)

  claim if addition.is_valid() and addition.is_highest() and closes_both_days {
    identical(addition.after.at(minute).value, addition.after.default)
  }
}

// Nothing keeps the highest rule from a span that starts on a day that it names.
pub proof fn highest_rule_applies<Value: Owned + Copy + Equal>(
  addition: Addition<Value>,
  minute: LocalMinute,
) {
  claim if addition.is_valid() and addition.is_highest() and addition.has_span_over(minute) {
    identical(addition.after.at(minute).value, addition.exception.value)
  }
}

// Where a rule is listed once the exception has been added.
spec fn Addition.moved(self, index: Int) -> Int {
  if index < @position { index } else { index + 1 }
}

// The value stays if the exception doesn't cover the minute and the old winner still does.
proof fn winner_is_kept<Value: Owned + Copy + Equal>(
  addition: Addition<Value>,
  minute: LocalMinute,
) {
  spec before = addition.before.rules
  spec after = addition.after.rules
  spec now = minute.number
  spec is_undisturbed = addition.is_valid()
    and not covers(after, addition.position, now)
    and if winner_at(before, now) is some(index) {
      covers(after, addition.moved(index), now)
    } else {
      true
    }

  claim if is_undisturbed {
    identical(addition.after.value_at(now), addition.before.value_at(now))
  }

  // An exception never brings a hidden rule back, so the new winner covered the minute before too.
  if is_undisturbed and winner_at(after, now) is some(index) {
    origin = if index < addition.position { index } else { index - 1 }
    prove addition.moved(origin) == index and covers(before, origin, now)
  }
}
