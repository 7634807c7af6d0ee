// Makes a call, and prints its answer as text that's easy to write in a test.
import hours { DateRange, LocalMinute, Period, Rule, Schedule }
import time { Date }

import ./samples { office }

// The value is "by" the rule whose span won, and the default is "outside" any that's named.
pub fn look_up(schedule: Schedule<Text>, minute: Str) -> Text {
  found = schedule.at(LocalMinute.parse(minute))
  relation = if found.is_default { "outside" } else { "by" }
  reason = if found.stands_in_for is some(date) { " for {date}" } else { "" }
  "{found.value}, {relation} {found.rule?.name else "any rule"}{reason}"
}

pub fn totals(schedule: Schedule<Text>, start: Str, end: Str) -> List<Text> {
  schedule.totals(Period.parse(start, end)).map(total => "{total.value} {total.minutes}")
}

// Prints a date's hours. A time has its date only if that's another.
pub fn sign<Value: Owned + Copy + Equal + Shown>(
  schedule: Schedule<Value>,
  date: Str,
) -> List<Text> {
  entries = schedule.hours_on(Date.parse(date) else panic("a test names a real date"))
  entries.map(entry => "{entry.value} {entry.period}".replace("{date} ", ""))
}

// Lists the dates from `first` to `last` on which this rule closes the office at 10:00.
pub fn days_of(rule: Rule<Text>, first: Str, last: Str) -> List<Text> {
  schedule = office([rule])
  range = DateRange.parse(first, last)
  var listed = List<Text>()
  for date in range.first.through(range.last) {
    found = schedule.at(LocalMinute.parse("{date} 10:00"))
    if found.value == "closed" and found.rule?.name == some(rule.name) { listed.push("{date}") }
  }

  listed
}
