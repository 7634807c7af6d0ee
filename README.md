# hours

Says which value applies at any local time under weekly patterns, seasons and dated exceptions, and
divides any period into stretches with one value each. It suits opening hours, thermostat programs
and quiet periods. A value is of any type that can be copied and compared.

Add it to a project with `stet add DIR scope/hours`, where DIR is this folder.

```stet
import scope/hours { DateRange, Days, LocalMinute, Period, Rule, Schedule, Span }

fn main() {
  bar = Schedule<Text> {
    default: "closed",
    rules: [
      Rule {
        name: "weekend",
        rank: 0,
        days: Days { weekdays: [:friday, :saturday] },
        spans: [Span.parse("20:00-02:00")],
        value: "open",
      },
      Rule {
        name: "Christmas",
        rank: 1,
        effect: :replace,
        days: Days { dates: [DateRange.parse("2027-12-25", "2027-12-25")] },
        spans: [Span.parse("12:00-15:00")],
        value: "lunch",
      },
    ],
  }

  // Friday's night runs on, although Saturday is replaced.
  now = LocalMinute.parse("2027-12-25 01:00")
  found = bar.at(now)
  Console.print("{found.value}, by {found.rule?.name else "no rule"}")

  if bar.next_change(now, 24h) is some(change) {
    Console.print("{change.value} from {change.at}")
  }

  day = Period.parse("2027-12-25 00:00", "2027-12-26 00:00")
  for stretch in bar.stretches(day) { Console.print("{stretch.period}: {stretch.value}") }
  for total in bar.totals(day) { Console.print("{total.value}: {total.minutes} minutes") }
}
```
```text
open, by weekend
closed from 2027-12-25 02:00
2027-12-25 00:00 to 2027-12-25 02:00: open
2027-12-25 02:00 to 2027-12-25 12:00: closed
2027-12-25 12:00 to 2027-12-25 15:00: lunch
2027-12-25 15:00 to 2027-12-26 00:00: closed
open: 120 minutes
closed: 1140 minutes
lunch: 180 minutes
```

demo/main.stet is a longer example, with a season, a last Friday and a sign.

| Call | What it returns |
|-|-|
| `at(minute)` | The value, its rule, whether it's the default, and any date that it stands in for. Where no span covers the minute, the rule is the one that replaced the day, if any did. |
| `next_change(after, horizon)` | The first later minute with another value, and that value. It's none if there isn't one up to and including the horizon. |
| `stretches(period)` | The fewest stretches with one value each, in order. |
| `totals(period)` | The minutes under each value that occurs, in order of first appearance. |
| `hours_on(date)` | That day's hours, as stretches in order of time, without the default's. |

Spans and periods include their start and not their end. The `parse` functions fail with an
`InvalidInput` that says what was expected.

For each day that it walks through, a call looks at every rule and every range of dates, and its
time grows with the square of that day's spans. `totals` also compares a value with those it has
found so far. `hours_on` walks two days. Walking a year takes about 10 ms with 96 spans a day, and
2 s with 1,440. A lookup in a year of hourly prices, which is 8,760 rules, takes about 0.08 ms.

Times are on the wall clock, with no zone, so every day has 1,440 minutes. To ask about the present,
convert it first: `wall = my_zone.to_local(Clock.now())`, then `LocalMinute.of(wall.date, wall.time)`.

## Which rule wins
- Where spans overlap, the higher `rank` wins, and then the rule that's later in the list. A minute
  that no span covers has the schedule's `default`.
- A rule with `effect: :overlay`, which is the usual one, matters only during its own spans.
- A rule with `effect: :replace` also drops the spans that rules of a **lower** rank would start on
  its days. To give such a day several values, use several rules of one rank. With `spans: []` it
  just clears the day, and its own value isn't used.
- A span that runs past midnight belongs to the day it started on. Replacing Friday drops Friday's
  20:00-02:00 whole, and replacing Saturday leaves it whole. To end it at midnight, give Saturday's
  rule a span that covers those hours, such as `Span.all_day()`.

Watch out for two mistakes, since neither is refused:
- **"9:00-5:00" is a 20-hour night,** which ends at 05:00 the next day. Write "09:00-17:00".
- **A replacing rule hides nothing of its own rank.** A holiday at the rank of your weekly hours
  leaves them open, so give it a higher one.

## Choosing days
A date has to match an item of each list that's given. A list that's left out, or null in JSON,
limits nothing. Only an empty list matches no day.

| Days | Write |
|-|-|
| Every day | `Days {}` |
| No day | `Days { dates: [] }` |
| Weekends | `Days { weekdays: [:saturday, :sunday] }` |
| Every winter, with both ends | `Days { seasons: [Season.parse("11-01", "02-29")] }` |
| Some dates, with both ends | `Days { dates: [DateRange.parse("2027-12-24", "2027-12-26")] }` |
| The last Friday of a month | `Days { monthly: [:last(:friday)] }` |
| The 15th and the last day | `Days { monthly: [:day(15), :last_day] }` |
| The fourth Thursday of November | `Days { monthly: [:nth(4, :thursday)], seasons: [Season.parse("11-01", "11-30")] }` |
| Easter Sunday, by both reckonings | `Days { easter: [:western, :orthodox] }` |
| Good Friday | `Days { easter: [:western], shift: -2 }` |

Western Easter is by the Gregorian reckoning, and Orthodox Easter by the Julian one, given as an
ordinary Gregorian date. Both work in every year.

A `shift` moves each date that the lists pick, by up to 366 days either way. So the fourth Thursday
of November with `shift: 1` is the day after Thanksgiving, which isn't always the fourth Friday. For
a number from outside, use `Shift.of(n)`, which is none if it's too large. No date outside the years
0000 to 9999 is picked or kept.

A rule can list further choices in `more_days`, each with its own shift. It's then for each date that
`days` or any of those gives, and a date that's given twice counts once.

**A blank choice is every day, even beside further choices.** So a holiday with `days: Days {}` and
its dates in `more_days` closes you all year. Put one of the holidays in `days`, or give it an empty
list: `days: Days { dates: [] }`, which in JSON is `"days":{"dates":[]}`.

## Substitutes
A rule's `substitutes` name the weekdays on which a holiday is made up `earlier`, and those on which
it's made up `later`. Together these are the rule's weekend. A weekday that's named both ways is
refused, and so is a weekend of seven days.
- A holiday on the weekend gets the nearest free day in its direction. A day is free if it isn't on
  the weekend, one of the rule's holidays, or already its substitute for another. Earlier holidays
  choose first.
- The search passes the run of weekend days that the holiday is in, and gives up at the next weekend
  day or at either end of the calendar. The holiday then has no substitute, and stays.
- With `observed: :instead`, a holiday that has a substitute is left to the other rules. With
  `:as_well`, the rule has both days. A substitute is the rule's day in every way.
- Other rules play no part, so two rules may take the same Monday. Keep a country's holidays in one.

When the rule that a lookup names is there by a substitute, `stands_in_for` is the holiday's date,
after any shift. Otherwise it's none. A span goes by the day it started on, and if the rule's spans
from two days both cover the minute, the later day counts.

### England's holidays
```stet
import scope/hours { Days, LocalMinute, Period, Rule, Schedule, Season, Span, Substitutes }

fn main() {
  may = Season.parse("05-01", "05-31")
  august = Season.parse("08-01", "08-31")
  office = Schedule<Text> {
    default: "closed",
    rules: [
      Rule {
        name: "weekdays",
        rank: 0,
        days: Days { weekdays: [:monday, :tuesday, :wednesday, :thursday, :friday] },
        spans: [Span.parse("09:00-17:00")],
        value: "open",
      },
      Rule {
        name: "bank holiday",
        rank: 1,
        effect: :replace,
        days: Days { seasons: [Season.parse("01-01", "01-01")] },
        more_days: [
          Days { easter: [:western], shift: -2 },  // Good Friday
          Days { easter: [:western], shift: 1 },  // Easter Monday
          Days { monthly: [:nth(1, :monday), :last(:monday)], seasons: [may] },
          Days { monthly: [:last(:monday)], seasons: [august] },
          Days { seasons: [Season.parse("12-25", "12-26")] },
        ],
        substitutes: Substitutes { later: [:saturday, :sunday], observed: :instead },
        spans: [],
        value: "closed",
      },
    ],
  }

  found = office.at(LocalMinute.parse("2027-12-28 10:00"))
  if found.stands_in_for is some(holiday) {
    Console.print("{found.value}, in place of {holiday}")
  }

  year = Period.parse("2027-01-01 00:00", "2028-01-01 00:00")
  for total in office.totals(year) { Console.print("{total.value}: {total.minutes} minutes") }
}
```
```text
closed, in place of 2027-12-26
closed: 404160 minutes
open: 121440 minutes
```

In 2027 the rule's days are 01-01, 03-26, 03-29, 05-03, 05-31, 08-30, 12-27 and 12-28, and the office
is open for 121,440 minutes. A century's totals take about 30 ms.

## A day's hours
`hours_on` takes any `time.Date`, and returns entries that are each a `Stretch`, and never empty.
- Time with the default's value is left out, even where a rule gives it. A closed day has no entries.
- A day's hours that touch and have one value are one entry, even if they come from different rules.
- A night is listed under the day that it started on. Friday's 20:00-02:00 is one entry of Friday's,
  which ends on Saturday, and Saturday doesn't list it again. So an entry can last over 24 hours.
- Where two days' spans overlap, a minute goes to the day of the one that wins, or to the later day
  if both are one rule's. If Saturday interrupts Friday's night, what's left is still Friday's.
- Hours stop at 9999-12-31 23:59, as a period does.

### A week's sign
```stet
import scope/hours { DateRange, Days, LocalMinute, Period, Rule, Schedule, Span }
import time { Date }
import zone

// A time on the next date has that weekday before it.
fn clock(date: Date, minute: LocalMinute) -> Text {
  moment = minute.date().at(minute.time_of_day())
  if minute.date() == date { zone.format("%H:%M", moment) } else { zone.format("%a %H:%M", moment) }
}

fn entry_text(date: Date, period: Period) -> Text {
  ends_with_date = period.end.date() != date and period.end.time_of_day().ms_since_midnight() == 0
  end = if ends_with_date { "24:00" } else { clock(date, period.end) }
  "{clock(date, period.start)}-{end}"
}

fn main() {
  shop = Schedule<Text> {
    default: "closed",
    rules: [
      Rule {
        name: "weekdays",
        rank: 0,
        days: Days { weekdays: [:monday, :tuesday, :wednesday, :thursday, :friday] },
        spans: [Span.parse("09:00-17:00")],
        value: "open",
      },
      Rule {
        name: "lunch",
        rank: 1,
        days: Days { weekdays: [:wednesday] },
        spans: [Span.parse("12:00-13:00")],
        value: "closed",
      },
      Rule {
        name: "late night",
        rank: 0,
        days: Days { weekdays: [:friday] },
        spans: [Span.parse("17:00-01:00")],
        value: "open",
      },
    ],
  }

  week = DateRange.parse("2027-01-04", "2027-01-10")
  for date in week.first.through(week.last) {
    entries = shop.hours_on(date)
    times = entries.map(entry => entry_text(date, entry.period))
    weekday = zone.format("%A", date.start_of_day())
    Console.print("{weekday} {if times.is_empty() { "closed" } else { times.join(", ") }}")
  }
}
```
```text
Monday 09:00-17:00
Tuesday 09:00-17:00
Wednesday 09:00-12:00, 13:00-17:00
Thursday 09:00-17:00
Friday 09:00-Sat 01:00
Saturday closed
Sunday closed
```

## JSON and bytes
A record of yours that `is Json` or `is Bytes` can hold a period. It can also hold a schedule, totals,
a change, stretches or a day's hours, whenever their value can be written in that form.

### Publishing hours
In JSON, a period has a "start" and an "end", each a local time as text, and a stretch has a "period"
and a "value". A value that's none is left out. Periods and stretches can also be written with no
record around them. Reading refuses a period that runs backward, lacks an end or has an impossible
time. An empty period is allowed.

```stet
import json
import scope/hours { Days, Rule, Schedule, Span }
import time { Date }

fn main() {
  night = Rule<Text> {
    name: "Friday night",
    rank: 0,
    days: Days { weekdays: [:friday] },
    spans: [Span.parse("20:00-02:00")],
    value: "open",
  }

  bar = Schedule<Text> { default: "closed", rules: [night] }
  Console.print(json.encode(bar.hours_on(Date { year: 2027, month: 1, day: 8 })))
}
```
```text
[{"period":{"start":"2027-01-08 20:00","end":"2027-01-09 02:00"},"value":"open"}]
```

### Reading a schedule
In a choice of days, **a list that's null is a list left out, which limits nothing. Only an empty list
matches no day.** So two slips can put a holiday on every day, and close you all year with no warning:
- **A misspelt name,** such as "date" for "dates". `json.decode` and `json.try_decode` skip a name that
  they don't know, which leaves the list out. Read with `json.decode_strict`, which refuses it.
- **`"dates":null` for "no dates".** Even `json.decode_strict` accepts that, so write `"dates":[]`.
  Some programs write an empty list as null, as Go does with a nil slice.

```stet
import json { Json }
import scope/hours { Period, Schedule }

data Office is Json { schedule: Schedule<Text> }

const saved = `{"schedule":{"default":"closed","rules":[`
  + `{"name":"weekdays","rank":0,"spans":["09:00-17:00"],"value":"open",`
  + `"days":{"weekdays":["monday","tuesday","wednesday","thursday","friday"]}},`
  + `{"name":"holiday","rank":1,"effect":"replace","spans":[],"value":"closed",`
  + `"days":{"dates":[{"first":"2027-12-24","last":"2027-12-24"}]}}]}}`

fn main() {
  year = Period.parse("2027-01-01 00:00", "2028-01-01 00:00")
  for text in [saved, saved.replace("dates", "date")] {
    office = json.decode_strict<Office>(text) catch e {
      Console.print("refused: {e}")
      continue
    }

    for total in office.schedule.totals(year) {
      Console.print("{total.value}: {total.minutes} minutes")
    }
  }
}
```
```text
closed: 400800 minutes
open: 124800 minutes
refused: "schedule.rules[1].days": line 1: date isn't allowed here. Did you mean dates?
```

## Floats
Values are compared with `==`, so 0.0 and -0.0 are one value. A NaN isn't equal even to itself, so it,
or a record that holds one, counts as a value that only its own rule has, and likewise for the
default. The NaNs of two rules get a total each, and it's a change when one takes over from the
other. A day's hours list a rule's NaN even if the default is one too. For "off" or "no value", use
an optional or a variant.

## What's proved
For any rules, each of the five calls ends without a panic, and these hold:
- A choice of days gives just the dates that "Choosing days" describes, with its Easters and its
  shift. A rule applies on those dates, changed only as "Substitutes" describes.
- No holiday is lost: its rule applies on the holiday itself or on its substitute. A holiday on the
  weekend gets one substitute, on the nearest free day, if its search comes to one. No two holidays
  of one rule share a substitute.
- A lookup gives the value and the rule that "Which rule wins" describes. Where no span covers the
  minute, it names the highest rule that replaced the day, and the later one in a tie. Its
  `stands_in_for` is the right holiday if that rule is there by a substitute, and none otherwise.
- A period's stretches cover it exactly, each agrees with a lookup at every minute inside it, and
  neighbors have different values.
- The next change is the first minute with another value, and none within the horizon is missed.
- Each value that occurs in a period has one total, which is its count of minutes. The totals are in
  order of first appearance, and add up to the period's length.
- A change or a new stretch only comes where another rule, or the default, takes over. There's at
  most one more total than there are rules.
- `hours_on` lists just the minutes that "A day's hours" describes, in order. No entry is empty or
  has the default's value, each agrees with a lookup at every minute inside it, and two of one day
  that touch have different values.
- Over all dates, no minute is listed twice. None before 9999-12-31 23:59 is missing, unless it has
  the default's value. A day on which no span starts has no hours, whatever the night before does.

Wherever in the list you add an exception (proved.stet):
- It changes values only on its own days and the day after each. An overlay changes them only during
  its own spans.
- It doesn't cut short a night that began on a day that it isn't for, except during its own spans.
- If its rank is above all others, it applies throughout its spans. If it also replaces two days
  running and has no spans, the second has only the default.

A date and a time convert to the right `LocalMinute` and back, and `plus_minutes` moves one by just
that many minutes. These three keep what they're given, and refuse nothing else:
- `Period.new` refuses a period that runs backward.
- `DateRange.parse` refuses a range that runs backward, or text that isn't a real date.
- `Substitutes.new` refuses a weekday that's named both ways, or a weekend of seven days.

### Where the proofs stop
- They're checked for five types of value: Int, Text, F64, a variant with a payload, and a record of
  floats, a Bool and a Text. The five calls are also checked for the demo's variant. Your own type
  runs the same code, but isn't proved here, and one with its own `equals` may behave otherwise.
- In your program, the five calls keep some run-time checks of indexes and sums, so code under
  `must not panic` can't call them. Write `claim never panics` on your function instead.
- Each choice of days is proved, but that a rule uses its `days` and all of its `more_days` is only
  tested.
- The proofs can't tell one rule's NaN from another's, or from the default's. They still show that
  stretches and entries agree with lookups, and that the NaNs' totals add up to their minutes. That
  two such NaNs are kept apart, with a change between them and their own stretches, entries and
  totals, is only tested. So is that a rule's NaN has just one total, in the right order.
- The lengths of months and the numbering of days are those of Stet's `time`, whose claims are assumed.
- Easter is proved equal to a second formula, by epacts. That those are the churches' dates is only
  tested, against ten known dates, and against a third formula in every year.

## What's checked at run time
If you build a `Span`, `Period`, `DateRange`, `MonthDay`, `MonthlyDay` or `LocalMinute` from its
fields, one that's out of range or runs backward panics there, unless the compiler has refused it.
So does a `Days` with too large a shift, or a `Substitutes` with an impossible weekend. The `parse`
functions, `Period.new` and `Substitutes.new` fail with an `InvalidInput` instead, and `Shift.of`
returns none. A period that's read from JSON or bytes is checked every time, and refused if it runs
backward.

## What's only tested
- Reading times, periods, spans and seasons from text, all printing, and what a refusal says.
- `Period.minutes`, `Span.all_day` and `DateRange.day`.
- That a program which imports the package can be released. A script tries the five examples above,
  and eight other types of value. It also tries the sign's wording on generated entries.
- That a schedule can be saved as JSON or bytes, and one from before moving holidays still opens.
- That periods and stretches come back unchanged from JSON and from bytes, and what null and misspelt
  lists mean.
- How long a call takes. Three scripts walk the whole calendar, from the year 0 to 9999, one of them
  with a NaN every day and one with England's holidays, whose century has to take under a second.
  That one also asks for every date's hours. They'd only notice a very large slowdown. So run
  slow/speed.sh by hand after a change, which times plain schedules of up to 35,040 rules against the
  package from before moving holidays.

All five calls are also compared with a slow model on generated schedules of Ints. Some last four
days, and are compared at every minute. Others last 14 months, with a weekly pattern, a season and a
monthly day under exceptions that may move, and are compared at every hour. So are four weeks that are
crowded with holidays, under any weekend. The model counts out its own calendar. The four-day ones
are also walked with NaNs among their values.
