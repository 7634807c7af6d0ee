// Tests the wording of README.md's sign, whose program is main.stet.

// A date's hours are over by the last minute of the next.
type Offset = Int where 0 <= it < 2 * 1440

const weekdays: List<Text> = ["Mon", "Tue", "Wed", "Thu", "Fri", "Sat", "Sun"]

// The minutes from the date's start that a customer takes this to mean.
fn understood(date: Date, text: Str) -> Int? {
  next_day = "{weekdays[date.weekday() % 7]} "
  (hour, minute) = text.trim_prefix(next_day).cut(':')
  minutes = (try hour.to_int()) * 60 + (try (try minute).to_int())
  if text.starts_with(next_day) { 1440 + minutes } else { minutes }
}

test "a customer reads any entry as the times that it has" (date: Date, a: Offset, b: Offset) {
  other = each(b, 0, 1440)
  (start, end) = (min(a, other), max(a, other))
  midnight = LocalMinute.parse("{date} 00:00")

  // No entry is empty, or runs past the calendar's end.
  if start == end { return }
  last = midnight.plus_minutes(end) else return
  text = entry_text(date, Period(try midnight.plus_minutes(start), last))
  (start_text, end_text) = text.cut('-')
  expect understood(date, start_text) == start and understood(date, try end_text) == end
  expect text.contains("24:00") == (end == 1440)
}
