// Finds which rules are in force on one day, a rule at a time, so that two days can share a pass
// over the rules.

import time { Date, DayNumber }

import ./days { Weekday, weekday_of }
import ./ranking { Rule, is_in_force, outranks, replaces }

// A day on which spans may start.
pub type StartDay {
  pub readonly number: DayNumber,
  pub readonly date: Date,
  weekday: Weekday,
  // The position of the highest rule that replaces the day, among those that have been noted.
  pub readonly replacing: Size? = none,
  // That rule's rank. Any rule below it is hidden.
  pub readonly lowest_rank: Int = Int.min_value(),
}
  claim time.epoch_day(@date) == @number and @weekday.falls_on(@number)

internal inline fn StartDay.new(number: DayNumber) -> StartDay {
  StartDay { number, date: Date.from_day_number(number), weekday: weekday_of(number) }
}

// Returns the day before, with no rules noted, or none at the calendar's start.
internal inline fn StartDay.previous(self) -> StartDay? {
  number = try DayNumber.of(@number - 1)
  if @date.day == 1 { return StartDay(number) }

  // Finding a date from its number is much of a small schedule's lookup.
  date = Date { ..@date, day: @date.day - 1 }
  weekday: Weekday = if @weekday is :monday { :sunday } else { Weekday.all[Int(@weekday) - 1] }
  StartDay { number, date, weekday }
}

// The day knows which of the first `count` rules replaces it.
pub spec fn StartDay.has_noted<Value: Owned>(self, rules: [Rule<Value>], count: Int) -> Bool {
  (match @replacing {
    some(top) => top < count
      and top < rules.size
      and replaces(rules[top], @number)
      and @lowest_rank == rules[top].rank
    none => @lowest_rank == Int.min_value()
  })
    and every index, rule in rules {
      if index < count and replaces(rule, @number) {
        @replacing is some(top) and (top == index or outranks(rules, top, index))
      }
    }
}

internal inline fn StartDay.note_replacer<Value: Owned>(
  edit self,
  rules: [Rule<Value>],
  index: Size,
) {
  proved require index < rules.size and rules[index].effect is :replace and @has_noted(rules, index)
  claim @has_noted(rules, index + 1)

  rule = rules[index]
  if rule.rank >= @lowest_rank and rule.applies_on(@date, @weekday) {
    @replacing = index
    @lowest_rank = rule.rank
  }
}

// A replacing rule after the one that was found, or when none was, isn't in force on the day.
inline fn StartDay.rules_out<Value: Owned>(self, rule: Rule<Value>, index: Size) -> Bool {
  rule.effect is :replace and index > (@replacing else -1)
}

// Says whether the rule is for this day, and no higher one replaces the day.
internal inline fn StartDay.has_in_force<Value: Owned>(
  self,
  rules: [Rule<Value>],
  index: Size,
) -> Bool {
  proved require index < rules.size and @has_noted(rules, rules.size)
  claim result == is_in_force(rules, index, @number)

  rule = rules[index]
  not @rules_out(rule, index) and rule.rank >= @lowest_rank and rule.applies_on(@date, @weekday)
}

// Gives `has_in_force` for two days at once.
internal inline fn in_force_on_each<Value: Owned>(
  a: StartDay,
  b: StartDay,
  rules: [Rule<Value>],
  index: Size,
) -> (Bool, Bool) {
  proved require index < rules.size
    and a.has_noted(rules, rules.size)
    and b.has_noted(rules, rules.size)
  claim result == (is_in_force(rules, index, a.number), is_in_force(rules, index, b.number))

  // Most rules are plain and have to be asked about both days. This only finds that out once.
  rule = rules[index]
  if rule.is_plain()
      and not (a.rules_out(rule, index) or b.rules_out(rule, index))
      and rule.rank >= max(a.lowest_rank, b.lowest_rank) {
    return (
      rule.days.matches_lists_but_easter(a.date, a.weekday),
      rule.days.matches_lists_but_easter(b.date, b.weekday),
    )
  }

  (a.has_in_force(rules, index), b.has_in_force(rules, index))
}
