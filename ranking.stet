// Rules, and which of them decides a minute.

must only panic explicitly

import time { Date, DayNumber }

import ./clock_times { Span }
import ./days { Days, Weekday }
import ./holidays { Holidays }
import ./substitutes { Substitutes, max_distance }

// What a rule does to rules of a lower rank on its days. One that overlays them wins only during
// its own spans. One that replaces them drops every span that they'd start on that day.
pub type Effect = overlay | replace

// Gives `value` to the spans that start on each of its days. Where spans overlap, the higher rank
// wins, and then the rule that's later in the list.
pub data Rule<Value: Owned> {
  name: Text,
  // There's no default, since an exception that was left at the usual rank would replace nothing.
  rank: Int,
  effect: Effect = :overlay,
  days: Days,
  // Further choices. The rule is for each date that `days` or any of these gives.
  more_days: List<Days>? = none,
  // How those dates are made up when they fall on a weekend.
  substitutes: Substitutes? = none,
  spans: List<Span>,
  value: Value,
}

internal fn Rule.holidays(self) -> Holidays { Holidays { days: @days, more_days: @more_days } }

// A plain rule has no Easter, shift, further choice or substitute, so its lists alone give its
// days.
internal inline fn Rule.is_plain(self) -> Bool {
  @more_days is none and not @days.has_shift_or_easter() and @substitutes is none
}

// A walk asks this of every rule on every day, so a plain rule mustn't pay for further calls.
internal inline fn Rule.applies_on(self, date: Date, weekday: Weekday) -> Bool {
  proved require weekday.names(date)
  claim result == is_for(self, time.epoch_day(date))

  if @substitutes is some(substitutes) { return substitutes.includes(@holidays(), date) }
  if @more_days is not none { return @holidays().includes(date) }
  if @is_plain() { return @days.matches_lists_but_easter(date, weekday) }
  @days.includes_by_shift_or_easter(date)
}

// A quick test that the rule is for neither this date nor the one before. It allows for a
// substitute at `max_distance` from either, since reading `substitutes` would be a further cache
// miss.
internal inline fn Rule.is_far_from(self, date: Date) -> Bool {
  spec day = time.epoch_day(date)

  claim if result { not is_for(self, day - 1) and not is_for(self, day) }

  @more_days is none and @days.is_far_from(date, max_distance + 1)
}

// Returns the holiday that this day is the rule's substitute for, if any.
internal fn Rule.holiday_made_up_on(self, day: DayNumber) -> Date? {
  claim stands_in(self, day, result)

  substitutes = try @substitutes
  Date.from_day_number(try substitutes.holiday_for(@holidays(), day))
}

// The spec functions below say what a list of rules means, and are never compiled. They name a rule
// by its position, a day by its DayNumber and a minute by its MinuteNumber.

pub spec fn is_for<Value: Owned>(rule: Rule<Value>, day: Int) -> Bool {
  substitutes = rule.substitutes else return rule.holidays().has(day)
  substitutes.observes(rule.holidays(), day)
}

// `day` is the rule's substitute for this holiday.
pub spec fn makes_up<Value: Owned>(rule: Rule<Value>, holiday: Int, day: Int) -> Bool {
  rule.substitutes is some(substitutes) and substitutes.makes_up(rule.holidays(), holiday, day)
}

// `date` is the holiday that this day is the substitute for, or none if there isn't one.
pub spec fn stands_in<Value: Owned>(rule: Rule<Value>, day: Int, date: Date?) -> Bool {
  match date {
    some(holiday) => makes_up(rule, time.epoch_day(holiday), day)
    none => every holiday: Int { not makes_up(rule, holiday, day) }
  }
}

pub spec fn replaces<Value: Owned>(rule: Rule<Value>, day: Int) -> Bool {
  rule.effect is :replace and is_for(rule, day)
}

// `top` is the highest of the rules that replace this day, or none if none does.
pub spec fn is_top_replacer<Value: Owned>(rules: [Rule<Value>], day: Int, top: Size?) -> Bool {
  if top is some(best) and not (best < rules.size and replaces(rules[best], day)) { return false }
  every index, rule in rules {
    if replaces(rule, day) {
      top is some(best) and (best == index or outranks(rules, best, index))
    }
  }
}

// The rule is for this day, and no rule of a higher rank replaces the day.
pub spec fn is_in_force<Value: Owned>(rules: [Rule<Value>], index: Int, day: Int) -> Bool {
  0 <= index < rules.size
    and is_for(rules[index], day)
    and every other in rules { other.rank <= rules[index].rank or not replaces(other, day) }
}

// One of the rule's spans has this minute in it, if it starts on that day.
pub spec fn reaches<Value: Owned>(rule: Rule<Value>, day: Int, minute: Int) -> Bool {
  any span in rule.spans {
    span.start <= minute - day * 1440 < span.start + span.minutes
  }
}

// A span counts if its rule is in force on the day that it starts, which is this day or the last.
pub spec fn covers<Value: Owned>(rules: [Rule<Value>], index: Int, minute: Int) -> Bool {
  day = minute.floor_div(1440)
  (is_in_force(rules, index, day) and reaches(rules[index], day, minute))
    or (is_in_force(rules, index, day - 1) and reaches(rules[index], day - 1, minute))
}

// The later of the days on which a rule that covers this minute started a span that does so.
pub spec fn day_started<Value: Owned>(rules: [Rule<Value>], index: Int, minute: Int) -> Int {
  day = minute.floor_div(1440)
  if is_in_force(rules, index, day) and reaches(rules[index], day, minute) { day } else { day - 1 }
}

pub spec fn outranks<Value: Owned>(rules: [Rule<Value>], a: Int, b: Int) -> Bool {
  0 <= a < rules.size
    and 0 <= b < rules.size
    and (rules[a].rank > rules[b].rank or (rules[a].rank == rules[b].rank and a > b))
}

// The highest of the rules that cover this minute, among the first `count`.
pub spec fn winner_among<Value: Owned>(rules: [Rule<Value>], count: Int, minute: Int) -> Int? {
  claim if result is some(best) { 0 <= best < count and covers(rules, best, minute) }
  claim every index in 0..count {
    if covers(rules, index, minute) {
      result is some(best) and (best == index or outranks(rules, best, index))
    }
  }

  if count <= 0 { return none }
  best = winner_among(rules, count - 1, minute)
  if not covers(rules, count - 1, minute) { return best }
  if best is some(other) and outranks(rules, other, count - 1) { best } else { count - 1 }
}

pub spec fn winner_at<Value: Owned>(rules: [Rule<Value>], minute: Int) -> Int? {
  winner_among(rules, rules.size, minute)
}
