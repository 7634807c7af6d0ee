// Finds which rules are in force on a day. A first pass over the rules notes the highest one that
// replaces the day, and then `has_in_force` can answer for each.

import time { Date, DayNumber }

import ./days { Weekday, weekday_of }
import ./ranking { Rule, is_in_force, outranks, replaces }

// What the rule that replaces a day says about the others, before they're asked about their days.
pub data Cutoff {
  // That rule's rank.
  lowest_rank: Int = Int.min_value(),
  // How many rules there are up to and including it.
  replacers_end: Size = 0,
}

// Even reading the rank can be a cache miss, so that's only done if it could hide the rule.
inline fn Cutoff.hides<Value: Owned>(self, rule: Rule<Value>) -> Bool {
  @lowest_rank > Int.min_value() and rule.rank < @lowest_rank
}

// If a later replacing rule were in force, it would be the one that replaces the day.
inline fn Cutoff.rules_out<Value: Owned>(self, rule: Rule<Value>, index: Size) -> Bool {
  index >= @replacers_end and rule.effect is :replace
}

// The rank is tested first, so that nothing else of a hidden rule is read.
internal inline fn Cutoff.admits<Value: Owned>(self, rule: Rule<Value>, index: Size) -> Bool {
  not @hides(rule) and not @rules_out(rule, index)
}

internal inline fn Cutoff.loosened_by(self, other: Cutoff) -> Cutoff {
  Cutoff {
    lowest_rank: min(@lowest_rank, other.lowest_rank),
    replacers_end: max(@replacers_end, other.replacers_end),
  }
}

internal inline fn Cutoff.tightened_by(self, other: Cutoff) -> Cutoff {
  Cutoff {
    lowest_rank: max(@lowest_rank, other.lowest_rank),
    replacers_end: min(@replacers_end, other.replacers_end),
  }
}

// A day on which spans may start.
pub type StartDay {
  pub readonly number: DayNumber,
  pub readonly date: Date,
  pub readonly weekday: Weekday,
  pub readonly cutoff: Cutoff = Cutoff {},
}
  claim time.epoch_day(@date) == @number and @weekday.falls_on(@number)

internal inline fn StartDay.new(number: DayNumber) -> StartDay {
  StartDay { number, date: Date.from_day_number(number), weekday: weekday_of(number) }
}

// Returns the day before, with no rules noted, or none at the calendar's start.
internal inline fn StartDay.previous(self) -> StartDay? {
  number = try DayNumber.of(@number - 1)
  if @date.day == 1 { return StartDay(number) }

  // Finding a date from its number is much of a small schedule's lookup.
  date = Date { ..@date, day: @date.day - 1 }
  StartDay { number, date, weekday: weekday_of(number) }
}

// The position of the highest rule that replaces the day, among those that have been noted.
internal inline fn StartDay.replacing(self) -> Size? { Size.of(@cutoff.replacers_end - 1) }

// The day knows which of the first `count` rules replaces it.
pub spec fn StartDay.has_noted<Value: Owned>(self, rules: [Rule<Value>], count: Int) -> Bool {
  (match @replacing() {
    some(top) => top < count
      and top < rules.size
      and replaces(rules[top], @number)
      and @cutoff.lowest_rank == rules[top].rank
    none => @cutoff.lowest_rank == Int.min_value()
  })
    and every index, rule in rules {
      if index < count and replaces(rule, @number) {
        @replacing() is some(top) and (top == index or outranks(rules, top, index))
      }
    }
}

internal inline fn StartDay.note_replacer<Value: Owned>(
  edit self,
  rules: [Rule<Value>],
  index: Size,
) {
  proved require index < rules.size and rules[index].effect is :replace and @has_noted(rules, index)
  claim @has_noted(rules, index + 1)

  rule = rules[index]
  if not @cutoff.hides(rule) and rule.applies_on(@date, @weekday) {
    @cutoff = Cutoff { lowest_rank: rule.rank, replacers_end: index + 1 }
  }
}

// Says whether the rule is for this day, and no higher one replaces the day.
internal inline fn StartDay.has_in_force<Value: Owned>(
  self,
  rules: [Rule<Value>],
  index: Size,
) -> Bool {
  proved require index < rules.size and @has_noted(rules, rules.size)
  claim result == is_in_force(rules, index, @number)

  rule = rules[index]
  @cutoff.admits(rule, index) and rule.applies_on(@date, @weekday)
}
