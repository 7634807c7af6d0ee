// Laws that compare several calls. This file is only here for its proofs, and users can't import
// it.
import ./clock_times { LocalMinute, Period }
import ./hours { Schedule }
import ./ranking { Rule, is_for, is_in_force, reaches, winner_at, covers }

pub proof fn stretches_agree_with_lookups(
  schedule: Schedule<Int>,
  period: Period,
  minute: LocalMinute,
) {
  claim every stretch in schedule.stretches(period) {
    if stretch.period.start.number <= minute.number < stretch.period.end.number {
      schedule.at(minute).value == stretch.value
    }
  }
}

// A generic function is proved for the types that it's called with, so these call all four.
pub fn use_with_ints(schedule: Schedule<Int>, period: Period) { use_every_call(schedule, period) }

pub fn use_with_texts(schedule: Schedule<Text>, period: Period) { use_every_call(schedule, period) }

pub fn use_with_variants(schedule: Schedule<Service>, period: Period) {
  use_every_call(schedule, period)
}

pub fn use_with_floats(schedule: Schedule<F64>, period: Period) { use_every_call(schedule, period) }

pub fn use_with_records(schedule: Schedule<Setting>, period: Period) {
  use_every_call(schedule, period)
}

pub type Service = closed | open | booked(guests: Int)

pub data Setting { degrees: F64, humidity: F64?, runs_fan: Bool, label: Text }

fn use_every_call<Value: Owned + Copy + Equal>(schedule: Schedule<Value>, period: Period) {
  _ = schedule.at(period.start)
  _ = schedule.next_change(period.start, 24h)
  _ = schedule.stretches(period)
  _ = schedule.totals(period)
}

// The laws below are about the harm that adding one exception must never do.
spec fn adds(before: Schedule<Int>, exception: Rule<Int>, after: Schedule<Int>) -> Bool {
  after.default == before.default and after.rules == before.rules + [exception]
}

spec fn day_of(minute: LocalMinute) -> Int { minute.number.floor_div(1440) }

// An exception changes nothing beyond its own days and the day after each.
pub proof fn other_days_are_untouched(
  before: Schedule<Int>,
  exception: Rule<Int>,
  after: Schedule<Int>,
  minute: LocalMinute,
) {
  require adds(before, exception, after)
  require not is_for(exception, day_of(minute)) and not is_for(exception, day_of(minute) - 1)
  claim after.at(minute).value == before.at(minute).value
}

// An overlay changes nothing outside its own spans, whatever its rank.
pub proof fn overlay_stays_in_its_spans(
  before: Schedule<Int>,
  exception: Rule<Int>,
  after: Schedule<Int>,
  minute: LocalMinute,
) {
  require adds(before, exception, after) and exception.effect is :overlay
  require every day: Int {
    not (is_for(exception, day) and reaches(exception, day, minute.number))
  }

  claim after.at(minute).value == before.at(minute).value
}

// Replacing a day never cuts the night before short, unless the exception has a span there itself.
pub proof fn night_before_is_kept(
  before: Schedule<Int>,
  exception: Rule<Int>,
  after: Schedule<Int>,
  minute: LocalMinute,
) {
  spec today = day_of(minute)

  require adds(before, exception, after)
  require not is_for(exception, today - 1) and not reaches(exception, today, minute.number)
  require winner_at(before.rules, minute.number) is some(index)
    and is_in_force(before.rules, index, today - 1)
    and reaches(before.rules[index], today - 1, minute.number)

  claim after.at(minute).value == before.at(minute).value
}

// When the highest rule closes two days running, nothing shows through on the second.
pub proof fn closure_hides_everything(
  before: Schedule<Int>,
  exception: Rule<Int>,
  after: Schedule<Int>,
  minute: LocalMinute,
) {
  require adds(before, exception, after)
    and every rule in before.rules { rule.rank < exception.rank }
  require exception.effect is :replace and exception.spans.is_empty()
  require is_for(exception, day_of(minute)) and is_for(exception, day_of(minute) - 1)
  claim after.at(minute).value == after.default
}
