// Makes a call, and prints its answer as text that's easy to write in a test.
import hours { LocalMinute, Period, Schedule }
import time { Date }

// The value is "by" the rule whose span won, and the default is "outside" any that's named.
pub fn look_up(schedule: Schedule<Text>, minute: Str) -> Text {
  found = schedule.at(LocalMinute.parse(minute))
  relation = if found.is_default { "outside" } else { "by" }
  reason = if found.stands_in_for is some(date) { " for {date}" } else { "" }
  "{found.value}, {relation} {found.rule?.name else "any rule"}{reason}"
}

pub fn totals(schedule: Schedule<Text>, start: Str, end: Str) -> List<Text> {
  schedule.totals(Period.parse(start, end)).map(total => "{total.value} {total.minutes}")
}

// Prints a date's hours. A time has its date only if that's another.
pub fn sign<Value: Owned + Copy + Equal + Shown>(
  schedule: Schedule<Value>,
  date: Str,
) -> List<Text> {
  entries = schedule.hours_on(Date.parse(date) else panic("a test names a real date"))
  entries.map(entry => "{entry.value} {entry.period}".replace("{date} ", ""))
}
