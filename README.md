# hours

Says which value applies at any local time under weekly patterns, seasons and dated exceptions, and
divides any period into stretches with one value each. It suits opening hours, thermostat programs
and quiet periods. A value is of any type that can be copied and compared.

Add it to a project with `stet add DIR scope/hours`, where DIR is this folder.

```stet
import scope/hours { DateRange, Days, LocalMinute, Period, Rule, Schedule, Span }

fn main() {
  bar = Schedule<Text> {
    default: "closed",
    rules: [
      Rule {
        name: "weekend",
        rank: 0,
        days: Days { weekdays: [:friday, :saturday] },
        spans: [Span.parse("20:00-02:00")],
        value: "open",
      },
      Rule {
        name: "Christmas",
        rank: 1,
        effect: :replace,
        days: Days { dates: [DateRange.parse("2027-12-25", "2027-12-25")] },
        spans: [Span.parse("12:00-15:00")],
        value: "lunch",
      },
    ],
  }

  // Friday's night runs on, although Saturday is replaced.
  now = LocalMinute.parse("2027-12-25 01:00")
  found = bar.at(now)
  Console.print("{found.value}, by {found.rule?.name else "no rule"}")  // open, by weekend

  if bar.next_change(now, 24h) is some(change) {
    Console.print("{change.value} from {change.at}")  // closed from 2027-12-25 02:00
  }

  day = Period.parse("2027-12-25 00:00", "2027-12-26 00:00")
  for stretch in bar.stretches(day) { Console.print("{stretch.period}: {stretch.value}") }
  for total in bar.totals(day) { Console.print("{total.value}: {total.minutes} minutes") }
}
```

demo/main.stet is a longer example, with a season and a last Friday.

| Call | What it returns |
|-|-|
| `at(minute)` | The value, its rule, and whether it's the default. Where no span covers the minute, the rule is the one that replaced the day, if any did. |
| `next_change(after, horizon)` | The first later minute with another value, and that value. It's none if there isn't one up to and including the horizon. |
| `stretches(period)` | The fewest stretches with one value each, in order. |
| `totals(period)` | The minutes under each value that occurs, in order of first appearance. |

Spans and periods include their start and not their end. The `parse` functions fail with an
`InvalidInput` that says what was expected. A call's time grows with the number of rules and the
days that it walks through.

Times are on the wall clock, with no zone, so every day has 1,440 minutes. To ask about the present,
convert it first: `wall = my_zone.to_local(Clock.now())`, then `LocalMinute.of(wall.date, wall.time)`.

## Which rule wins
- Where spans overlap, the higher `rank` wins, and then the rule that's later in the list. A minute
  that no span covers has the schedule's `default`.
- A rule with `effect: :overlay`, which is the usual one, matters only during its own spans.
- A rule with `effect: :replace` also drops the spans that rules of a **lower** rank would start on
  its days. To give such a day several values, use several rules of one rank. With `spans: []` it
  just clears the day, and its own value isn't used.
- A span that runs past midnight belongs to the day it started on. Replacing Friday drops Friday's
  20:00-02:00 whole, and replacing Saturday leaves it whole. To end it at midnight, give Saturday's
  rule a span that covers those hours, such as `Span.all_day()`.

## Choosing days
A date has to match an item of each list that's given. An empty list matches no day.

| Days | Write |
|-|-|
| Every day | `Days {}` |
| Weekends | `Days { weekdays: [:saturday, :sunday] }` |
| Every winter, with both ends | `Days { seasons: [Season.parse("11-01", "02-29")] }` |
| Some dates, with both ends | `Days { dates: [DateRange.parse("2027-12-24", "2027-12-26")] }` |
| The last Friday of a month | `Days { monthly: [:last(:friday)] }` |
| The 15th and the last day | `Days { monthly: [:day(15), :last_day] }` |
| The fourth Thursday of November | `Days { monthly: [:nth(4, :thursday)], seasons: [Season.parse("11-01", "11-30")] }` |

## What's proved
For any rules, each of the four calls comes to an end, and when it returns:
- A lookup gives the value and the rule that "Which rule wins" describes.
- A period's stretches cover it exactly, each agrees with a lookup at every minute inside it, and
  neighbors have different values.
- The next change is the first minute with another value, and none within the horizon is missed.
- Each value that occurs in a period has one total, which is its count of minutes. The totals add up
  to the period's length.
- Adding an exception to the end of the list changes nothing beyond its own days and the day after
  each, and adding an overlay changes nothing outside its own spans (proved.stet).

The proofs are checked for values that are Ints and, apart from the last, Texts. They take as given
which dates a `Days` includes, and count time in minute numbers.

## What's only tested
- Which dates a `Days` includes, against known dates and against listing each month and season.
- Reading and printing times, spans and dates, and converting them to and from minute numbers.
- The order of the totals, and which of two replacing rules of one rank a lookup names.

All four calls are also compared with a slow model on generated schedules, and a script walks the
whole calendar, from the year 0 to 9999.
