// Gives the answers of start_day.stet for a day and the day before at once. This second shape adds
// no rule, and is only here for speed. A large schedule doesn't fit in the cache, and reading it is
// most of a lookup's time, so each pass over the rules serves both days and reads as little as it
// can. slow/speed.sh shows whether a change here costs anything.

import time { DayNumber }

import ./ranking { Rule, is_in_force }
import ./start_day { Cutoff, StartDay }

// How many rules ahead a pass asks for the one that it will read.
const prefetch_distance = 16

// This many rules stay in the cache, so asking for them only takes time.
const max_cached_rules = 1024

inline fn fetch_ahead<Value: Owned>(rules: [Rule<Value>], index: Size) {
  if rules.size > max_cached_rules { rules.prefetch(index + prefetch_distance) }
}

pub type TwoDays {
  pub readonly yesterday: StartDay,
  pub readonly today: StartDay,
  // This admits every rule that either day's cutoff does.
  loose: Cutoff,
  // This admits only those that both do.
  strict: Cutoff,
}
  claim @yesterday.number == @today.number - 1
  claim @loose == @yesterday.cutoff.loosened_by(@today.cutoff)
  claim @strict == @yesterday.cutoff.tightened_by(@today.cutoff)

pub spec fn TwoDays.have_noted<Value: Owned>(self, rules: [Rule<Value>]) -> Bool {
  @yesterday.has_noted(rules, rules.size) and @today.has_noted(rules, rules.size)
}

// Makes the first pass for both days. Returns none on the calendar's first day.
internal inline fn TwoDays.ending_on<Value: Owned>(
  rules: [Rule<Value>],
  day: DayNumber,
) -> TwoDays? {
  claim match result {
    some(days) => days.today.number == day and days.have_noted(rules)
    none => DayNumber.of(day - 1) is none
  }

  var today = StartDay(day), yesterday = try today.previous()
  for index, rule in rules {
    // A rule that's passed over replaces neither day.
    invariant yesterday.has_noted(rules, index) and today.has_noted(rules, index)

    if rule.effect is not :replace or rule.is_far_from(today.date) { continue }
    fetch_ahead(rules, index)
    yesterday.note_replacer(rules, index)
    today.note_replacer(rules, index)
  }

  loose = yesterday.cutoff.loosened_by(today.cutoff)
  strict = yesterday.cutoff.tightened_by(today.cutoff)
  TwoDays { yesterday, today, loose, strict }
}

// Gives `has_in_force` for yesterday and for today. All before its last line is a shortcut.
internal inline fn TwoDays.have_in_force<Value: Owned>(
  self,
  rules: [Rule<Value>],
  index: Size,
) -> (Bool, Bool) {
  proved require index < rules.size and @have_noted(rules)
  claim result
    == (is_in_force(rules, index, @yesterday.number), is_in_force(rules, index, @today.number))

  rule = rules[index]
  if not @loose.admits(rule, index) or rule.is_far_from(@today.date) { return (false, false) }
  fetch_ahead(rules, index)

  // Most rules are plain and have to be asked about both days. This only finds that out once.
  if rule.is_plain() and @strict.admits(rule, index) {
    return (
      rule.days.matches_lists_but_easter(@yesterday.date, @yesterday.weekday),
      rule.days.matches_lists_but_easter(@today.date, @today.weekday),
    )
  }

  (@yesterday.has_in_force(rules, index), @today.has_in_force(rules, index))
}
