#!/bin/sh
# Adds the package to a new project, as README.md says to, and releases programs that import it. The
# tests and the demo can't stand in for this, since a package is checked differently from outside.
set -eu

package=$PWD
folder=$(mktemp -d)
trap 'rm -rf "$folder"' EXIT
stet new "$folder/app" tool empty
cd "$folder/app"
stet add "$package" scope/hours

# Prints the README's example with this number.
example() {
  awk -v wanted="$1" '/^```$/ { inside = 0 } inside; /^```stet$/ { inside = ++seen == wanted }' \
    "$package/README.md"
}

# Releases an example, and compares what it prints with standard input.
check_example() {
  cat > expected
  example "$1" > src/main.stet
  stet release
  out/main > printed
  diff expected printed
}

check_example 1 <<'END'
open, by weekend
closed from 2027-12-25 02:00
2027-12-25 00:00 to 2027-12-25 02:00: open
2027-12-25 02:00 to 2027-12-25 12:00: closed
2027-12-25 12:00 to 2027-12-25 15:00: lunch
2027-12-25 15:00 to 2027-12-26 00:00: closed
open: 120 minutes
closed: 1140 minutes
lunch: 180 minutes
END

check_example 2 <<'END'
closed, in place of 2027-12-26
closed: 404160 minutes
open: 121440 minutes
END

check_example 3 <<'END'
Monday 09:00-17:00
Tuesday 09:00-17:00
Wednesday 09:00-12:00, 13:00-17:00
Thursday 09:00-17:00
Friday 09:00-Sat 01:00
Saturday closed
Sunday closed
END

# Runs the sign with another late night and any further rule. Only Friday's line may change.
check_sign() {
  example 3 | sed -e "s/17:00-01:00/$1/" -e "s/^    rules: \[$/&${3:-}/" > src/main.stet
  stet run > printed
  sed "s/^Friday.*/$2/" expected | diff - printed
}

check_sign 17:00-10:00 'Friday 09:00-Sat 10:00'
check_sign 17:00-24:00 'Friday 09:00-24:00'
check_sign 00:00-24:00 'Friday 00:00-24:00'
check_sign 17:00-06:00 'Friday 09:00-Sat 02:00, Sat 02:30-Sat 06:00' '\
      Rule {\
        name: "break",\
        rank: 1,\
        days: Days { weekdays: [:saturday] },\
        spans: [Span.parse("02:00-02:30")],\
        value: "closed",\
      },'

example 3 > src/main.stet
cat > src/main.tests <<'END'
// A date's hours are over by the last minute of the next.
type Offset = Int where 0 <= it < 2 * 1440

const weekdays: List<Text> = ["Mon", "Tue", "Wed", "Thu", "Fri", "Sat", "Sun"]

// The minutes from the date's start that a customer takes this to mean.
fn understood(date: Date, text: Str) -> Int? {
  next_day = "{weekdays[date.weekday() % 7]} "
  (hour, minute) = text.trim_prefix(next_day).cut(':')
  minutes = (try hour.to_int()) * 60 + (try (try minute).to_int())
  if text.starts_with(next_day) { 1440 + minutes } else { minutes }
}

test "a customer reads any entry as the times that it has" (date: Date, a: Offset, b: Offset) {
  other = each(b, 0, 1440)
  (start, end) = (min(a, other), max(a, other))
  midnight = LocalMinute.parse("{date} 00:00")

  // No entry is empty, or runs past the calendar's end.
  if start == end { return }
  last = midnight.plus_minutes(end) else return
  text = entry_text(date, Period(try midnight.plus_minutes(start), last))
  (start_text, end_text) = text.cut('-')
  expect understood(date, start_text) == start and understood(date, try end_text) == end
  expect text.contains("24:00") == (end == 1440)
}
END

stet test
rm src/main.tests

check_example 4 <<'END'
[{"period":{"start":"2027-01-08 20:00","end":"2027-01-09 02:00"},"value":"open"}]
END

check_example 5 <<'END'
closed: 400800 minutes
open: 124800 minutes
refused: "schedule.rules[1].days": line 1: date isn't allowed here. Did you mean dates?
END

# Generic code is checked again for each type that an importer gives it, so this makes every call
# with types that the package's own proofs never see.
cat > src/main.stet <<'END'
import scope/hours { Days, Period, Rule, Schedule, Span }

type Price = Decimal(2)
type Room = free | booked(guests: List<Text>)
type Label { text: Text }

Label is Equal {
  fn equals(self, other: Label) -> Bool { @text.equals_no_case_ascii(other.text) }
}

fn use_every_call<Value: Owned + Copy + Equal>(night: Value, day: Value) {
  spans: List<Span> = [Span.parse("09:00-17:00")]
  rule = Rule<Value> { name: "day", rank: 0, days: Days {}, spans, value: day }
  schedule = Schedule<Value> { default: night, rules: [rule] }
  period = Period.parse("2027-01-08 00:00", "2027-01-09 00:00")
  is_right = schedule.at(period.start).value == night
    and schedule.next_change(period.start, 24h)?.value == some(day)
    and schedule.stretches(period).map(stretch => stretch.period.minutes()) == [540, 480, 420]
    and schedule.totals(period).map(total => total.minutes) == [960, 480]
    and schedule.hours_on(period.start.date()).map(entry => entry.period.minutes()) == [480]
  if not is_right { panic("a call gave a wrong answer") }
}

fn main() {
  use_every_call<Bool>(false, true)
  use_every_call<F64?>(none, 20.5)
  use_every_call<Price>(0.10, 0.25)
  use_every_call<Duration>(1h, 5m)
  use_every_call<Room>(:free, :booked(["Ann"]))
  use_every_call<Set<Int>>(Set(), Set.of([1, 2]))
  use_every_call<Map<Text, F64>>(Map(), Map.of_pairs([("hall", 18.0)]))
  use_every_call<Label>(Label { text: "closed" }, Label { text: "open" })
}
END

stet release > report
out/main

# A proof that's left to the importer can take a minute, or fail for a type that wasn't tried here.
if grep '^Proved' report; then
  echo "The importer had to prove some of the package's claims." >&2
  exit 1
fi
