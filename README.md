# hours

This package says which value applies at any local time, under a weekly pattern with seasons and
dated exceptions on top. It suits opening hours, thermostat programs and quiet periods. It can also
find the next change, divide a period into stretches, total the minutes under each value and list a
day's hours for a sign.

## Getting started
Add the package to a project with `stet add DIR scope/hours`, where DIR is this folder.

You describe your hours as a `Schedule`, which has a default value and a list of rules. Each rule
gives its value to some spans of time on the days that it chooses. A value can be of any type that can
be copied and compared. This bar opens on Friday and Saturday nights, but on Christmas Day it only
serves lunch. The program's output follows it.

```stet
import scope/hours { DateRange, Days, LocalMinute, Period, Rule, Schedule, Span }

fn main() {
  bar = Schedule<Text> {
    default: "closed",
    rules: [
      Rule {
        name: "weekend",
        rank: 0,
        days: Days { weekdays: [:friday, :saturday] },
        spans: [Span.parse("20:00-02:00")],
        value: "open",
      },
      Rule {
        name: "Christmas",
        rank: 1,
        effect: :replace,
        days: Days { dates: [DateRange.parse("2027-12-25", "2027-12-25")] },
        spans: [Span.parse("12:00-15:00")],
        value: "lunch",
      },
    ],
  }

  // Friday's night runs on, although Saturday is replaced.
  now = LocalMinute.parse("2027-12-25 01:00")
  found = bar.at(now)
  Console.print("{found.value}, by {found.rule?.name else "no rule"}")

  if bar.next_change(now, 24h) is some(change) {
    Console.print("{change.value} from {change.at}")
  }

  day = Period.parse("2027-12-25 00:00", "2027-12-26 00:00")
  for stretch in bar.stretches(day) { Console.print("{stretch.period}: {stretch.value}") }
  for total in bar.totals(day) { Console.print("{total.value}: {total.minutes} minutes") }
}
```
```text
open, by weekend
closed from 2027-12-25 02:00
2027-12-25 00:00 to 2027-12-25 02:00: open
2027-12-25 02:00 to 2027-12-25 12:00: closed
2027-12-25 12:00 to 2027-12-25 15:00: lunch
2027-12-25 15:00 to 2027-12-26 00:00: closed
open: 120 minutes
closed: 1140 minutes
lunch: 180 minutes
```

demo/main.stet is a longer example, with a season, a last Friday and a sign.

A schedule has five calls.

| Call | What it returns |
|-|-|
| `at(minute)` | The value, its rule, whether it's the default, and any date that it stands in for. Where no span covers the minute, the rule is the one that replaced the day, if any did. |
| `next_change(after, horizon)` | The first later minute with another value, and that value. It's none if there isn't one up to and including the horizon. |
| `stretches(period)` | The fewest stretches with one value each, in order. |
| `totals(period)` | The minutes under each value that occurs, in order of first appearance. |
| `hours_on(date)` | That day's hours, as stretches in order of time, without the default's. |

Changes and stretches go by the value alone, so it's no change when another rule takes over with the
same value.

## Times and spans
Spans and periods include their start and not their end. A span lasts from one minute to 24 hours. An
end that isn't after its start is on the next day, so 06:00-06:00 is 24 hours. Something longer, such
as a whole weekend, takes a span on each day.

Times are on the wall clock, with no zone. To ask about the present, convert it first with
`wall = my_zone.to_local(Clock.now())`, and then `LocalMinute.of(wall.date, wall.time)`.

**Totals are minutes on the clock,** so every day has 1,440. If you pay or bill by them, they're an
hour out when the clocks change.

Read outside input with the `parse` functions, `Period.new` and `Substitutes.new`, which fail with an
`InvalidInput` that says what was expected. If you build a value from its fields instead, one that's
out of range or runs backward panics there, unless the compiler has refused it. That goes for a `Span`,
`Period`, `DateRange`, `MonthDay`, `MonthlyDay` or `LocalMinute`, for a `Days` with too large a shift,
and for a `Substitutes` with an impossible weekend.

## Which rule wins
- Where spans overlap, the higher `rank` wins, and then the rule that's later in the list. A minute
  that no span covers has the schedule's `default`.
- A rule with `effect: :overlay`, which is the usual one, matters only during its own spans.
- A rule with `effect: :replace` also drops the spans that rules of a **lower** rank would start on
  its days. To give such a day several values, use several rules of one rank. With `spans: []` it
  just clears the day, and its own value isn't used.
- A span that runs past midnight belongs to the day it started on. Replacing Friday drops Friday's
  20:00-02:00 whole, and replacing Saturday leaves it whole. To end it at midnight, give Saturday's
  rule a span that covers those hours, such as `Span.all_day()`.

Watch out for three mistakes, since none is refused:
- **"9:00-5:00" is a 20-hour night,** which ends at 05:00 the next day. Write "09:00-17:00".
- **A replacing rule hides nothing of its own rank.** A holiday at the rank of your weekly hours
  leaves them open, so give it a higher one.
- **A break after midnight is written on the next day.** In a shift on Saturdays 22:00-06:00, a break
  at 02:00-02:30 goes on Sundays. On Saturdays it would come before the shift starts, and the shift
  would still total 480 minutes and not 450.

## Choosing days
A date has to match an item of each list that's given. A list that's left out, or null in JSON,
limits nothing. Only an empty list matches no day.

| Days | Write |
|-|-|
| Every day | `Days {}` |
| No day | `Days { dates: [] }` |
| Weekends | `Days { weekdays: [:saturday, :sunday] }` |
| Every winter, with both ends | `Days { seasons: [Season.parse("11-01", "02-29")] }` |
| Some dates, with both ends | `Days { dates: [DateRange.parse("2027-12-24", "2027-12-26")] }` |
| The last Friday of a month | `Days { monthly: [:last(:friday)] }` |
| The 15th and the last day | `Days { monthly: [:day(15), :last_day] }` |
| The fourth Thursday of November | `Days { monthly: [:nth(4, :thursday)], seasons: [Season.parse("11-01", "11-30")] }` |
| Easter Sunday, by both reckonings | `Days { easter: [:western, :orthodox] }` |
| Good Friday | `Days { easter: [:western], shift: -2 }` |

Western Easter is by the Gregorian reckoning, and Orthodox Easter by the Julian one, given as an
ordinary Gregorian date. Both work in every year.

A `shift` moves each date that the lists pick, by up to 366 days either way. So the fourth Thursday
of November with `shift: 1` is the day after Thanksgiving, which isn't always the fourth Friday. For
a number from outside, use `Shift.of(n)`, which is none if it's too large. No date outside the years
0000 to 9999 is picked or kept.

A rule can list further choices in `more_days`, each with its own shift. It's then for each date that
`days` or any of those gives, and a date that's given twice counts once.

**A blank choice is every day, even beside further choices.** So a holiday with `days: Days {}` and
its dates in `more_days` closes you all year. Put one of the holidays in `days`, or give it an empty
list: `days: Days { dates: [] }`, which in JSON is `"days":{"dates":[]}`.

## Substitutes
A rule's `substitutes` name the weekdays on which a holiday is made up `earlier`, and those on which
it's made up `later`. Together these are the rule's weekend. A weekday that's named both ways is
refused, and so is a weekend of seven days.
- A holiday on the weekend gets the nearest free day in its direction. A day is free if it isn't on
  the weekend, one of the rule's holidays, or already its substitute for another. Earlier holidays
  choose first.
- The search passes the run of weekend days that the holiday is in, and gives up at the next weekend
  day or at either end of the calendar. The holiday then has no substitute, and stays.
- With `observed: :instead`, a holiday that has a substitute is left to the other rules. With
  `:as_well`, the rule has both days. A substitute is the rule's day in every way.
- Other rules play no part, so two rules may take the same Monday. Keep a country's holidays in one.

When the rule that a lookup names is there by a substitute, `stands_in_for` is the holiday's date,
after any shift. Otherwise it's none. A span goes by the day it started on, and if the rule's spans
from two days both cover the minute, the later day counts.

### England's holidays
This office is closed on England's bank holidays, and makes up those that fall on a weekend.

```stet
import scope/hours { Days, LocalMinute, Period, Rule, Schedule, Season, Span, Substitutes }

fn main() {
  may = Season.parse("05-01", "05-31")
  august = Season.parse("08-01", "08-31")
  office = Schedule<Text> {
    default: "closed",
    rules: [
      Rule {
        name: "weekdays",
        rank: 0,
        days: Days { weekdays: [:monday, :tuesday, :wednesday, :thursday, :friday] },
        spans: [Span.parse("09:00-17:00")],
        value: "open",
      },
      Rule {
        name: "bank holiday",
        rank: 1,
        effect: :replace,
        days: Days { seasons: [Season.parse("01-01", "01-01")] },
        more_days: [
          Days { easter: [:western], shift: -2 },  // Good Friday
          Days { easter: [:western], shift: 1 },  // Easter Monday
          Days { monthly: [:nth(1, :monday), :last(:monday)], seasons: [may] },
          Days { monthly: [:last(:monday)], seasons: [august] },
          Days { seasons: [Season.parse("12-25", "12-26")] },
        ],
        substitutes: Substitutes { later: [:saturday, :sunday], observed: :instead },
        spans: [],
        value: "closed",
      },
    ],
  }

  found = office.at(LocalMinute.parse("2027-12-28 10:00"))
  if found.stands_in_for is some(holiday) {
    Console.print("{found.value}, in place of {holiday}")
  }

  year = Period.parse("2027-01-01 00:00", "2028-01-01 00:00")
  for total in office.totals(year) { Console.print("{total.value}: {total.minutes} minutes") }
}
```
```text
closed, in place of 2027-12-26
closed: 404160 minutes
open: 121440 minutes
```

In 2027 the rule's days are 01-01, 03-26, 03-29, 05-03, 05-31, 08-30, 12-27 and 12-28, and the office
is open for 121,440 minutes.

## A day's hours
`hours_on` takes any `time.Date`, and returns entries that are each a `Stretch`, and never empty.
- Time with the default's value is left out, even where a rule gives it. A closed day has no entries.
- A day's hours that touch and have one value are one entry, even if they come from different rules.
- A night is listed under the day that it started on. Friday's 20:00-02:00 is one entry of Friday's,
  which ends on Saturday, and Saturday doesn't list it again. So an entry can last over 24 hours.
- Where two days' spans overlap, a minute goes to the day of the one that wins, or to the later day
  if both are one rule's. If Saturday interrupts Friday's night, what's left is still Friday's.
- Hours stop at 9999-12-31 23:59, as a period does.

**Where a night overlaps the next day's hours at one rank, the order of the rules decides which day
lists the overlap.** Say that you're open on Fridays 20:00-02:00 and all day on Saturdays, both at rank
0. With the rules in that order, Friday's hours end at midnight, where Saturday's start. In the other
order, Friday's end and Saturday's start at 02:00. No minute's value changes, but your sign does.

### A week's sign
This program prints a shop's hours for a week, and names the next day where a night runs into it.

```stet
import scope/hours { DateRange, Days, LocalMinute, Period, Rule, Schedule, Span }
import time { Date }
import zone

// A time on the next date has that weekday before it.
fn clock(date: Date, minute: LocalMinute) -> Text {
  moment = minute.date().at(minute.time_of_day())
  if minute.date() == date { zone.format("%H:%M", moment) } else { zone.format("%a %H:%M", moment) }
}

fn entry_text(date: Date, period: Period) -> Text {
  ends_with_date = period.end.date() != date and period.end.time_of_day().ms_since_midnight() == 0
  end = if ends_with_date { "24:00" } else { clock(date, period.end) }
  "{clock(date, period.start)}-{end}"
}

fn main() {
  shop = Schedule<Text> {
    default: "closed",
    rules: [
      Rule {
        name: "weekdays",
        rank: 0,
        days: Days { weekdays: [:monday, :tuesday, :wednesday, :thursday, :friday] },
        spans: [Span.parse("09:00-17:00")],
        value: "open",
      },
      Rule {
        name: "lunch",
        rank: 1,
        days: Days { weekdays: [:wednesday] },
        spans: [Span.parse("12:00-13:00")],
        value: "closed",
      },
      Rule {
        name: "late night",
        rank: 0,
        days: Days { weekdays: [:friday] },
        spans: [Span.parse("17:00-01:00")],
        value: "open",
      },
    ],
  }

  week = DateRange.parse("2027-01-04", "2027-01-10")
  for date in week.first.through(week.last) {
    entries = shop.hours_on(date)
    times = entries.map(entry => entry_text(date, entry.period))
    weekday = zone.format("%A", date.start_of_day())
    Console.print("{weekday} {if times.is_empty() { "closed" } else { times.join(", ") }}")
  }
}
```
```text
Monday 09:00-17:00
Tuesday 09:00-17:00
Wednesday 09:00-12:00, 13:00-17:00
Thursday 09:00-17:00
Friday 09:00-Sat 01:00
Saturday closed
Sunday closed
```

## JSON and bytes
A record of yours that `is Json` or `is Bytes` can hold a period. It can also hold a schedule, totals,
a change, stretches or a day's hours, whenever their value can be written in that form.

**Upgrade every reader before you save anything with this version.** A schedule that was saved before
there were moving holidays still opens, but the package from that time can refuse or misread what's
saved now. It refuses today's bytes even if the rules use nothing new. With `json.decode`, it takes
Good Friday for every day, and closes you all year.

### Publishing hours
In JSON, a period has a "start" and an "end", each a local time as text, and a stretch has a "period"
and a "value". A value that's none is left out. Periods and stretches can also be written with no
record around them. Reading refuses a period that runs backward, lacks an end or has an impossible
time. An empty period is allowed.

```stet
import json
import scope/hours { Days, Rule, Schedule, Span }
import time { Date }

fn main() {
  night = Rule<Text> {
    name: "Friday night",
    rank: 0,
    days: Days { weekdays: [:friday] },
    spans: [Span.parse("20:00-02:00")],
    value: "open",
  }

  bar = Schedule<Text> { default: "closed", rules: [night] }
  Console.print(json.encode(bar.hours_on(Date { year: 2027, month: 1, day: 8 })))
}
```
```text
[{"period":{"start":"2027-01-08 20:00","end":"2027-01-09 02:00"},"value":"open"}]
```

### Reading a schedule
In a choice of days, **a list that's null is a list left out, which limits nothing. Only an empty list
matches no day.** So two slips can put a holiday on every day, and close you all year with no warning:
- **A misspelt name,** such as "date" for "dates". `json.decode` and `json.try_decode` skip a name that
  they don't know, which leaves the list out. Read with `json.decode_strict`, which refuses it.
- **`"dates":null` for "no dates".** Even `json.decode_strict` accepts that, so write `"dates":[]`.
  Some programs write an empty list as null, as Go does with a nil slice.

```stet
import json { Json }
import scope/hours { Period, Schedule }

data Office is Json { schedule: Schedule<Text> }

const saved = `{"schedule":{"default":"closed","rules":[`
  + `{"name":"weekdays","rank":0,"spans":["09:00-17:00"],"value":"open",`
  + `"days":{"weekdays":["monday","tuesday","wednesday","thursday","friday"]}},`
  + `{"name":"holiday","rank":1,"effect":"replace","spans":[],"value":"closed",`
  + `"days":{"dates":[{"first":"2027-12-24","last":"2027-12-24"}]}}]}}`

fn main() {
  year = Period.parse("2027-01-01 00:00", "2028-01-01 00:00")
  for text in [saved, saved.replace("dates", "date")] {
    office = json.decode_strict<Office>(text) catch e {
      Console.print("refused: {e}")
      continue
    }

    for total in office.schedule.totals(year) {
      Console.print("{total.value}: {total.minutes} minutes")
    }
  }
}
```
```text
closed: 400800 minutes
open: 124800 minutes
refused: "schedule.rules[1].days": line 1: date isn't allowed here. Did you mean dates?
```

## Floats
Values are compared with `==`, so 0.0 and -0.0 are one value. A NaN isn't equal even to itself, so it,
or a record that holds one, counts as a value that only its own rule has, and likewise for the
default. The NaNs of two rules get a total each, and it's a change when one takes over from the
other. A day's hours list a rule's NaN even if the default is one too. For "off" or "no value", use
an optional or a variant.

## Speed
For each day that it walks through, a call looks at every rule and every range of dates, and its time
grows with the square of that day's spans. `totals` also compares a value with those it has found so
far, and `hours_on` walks two days.

A lookup in a year of hourly prices, which is 8,760 rules, takes about 0.08 ms. Walking a year takes
about 10 ms with 96 spans a day, and 2 s with 1,440. A century's totals under England's holidays take
about 30 ms.

**A search for a change that finds none walks its whole horizon.** That can take about a minute if the
horizon reaches the year 9999, so give `next_change` one that's no longer than you need.

## What's proved
For any rules, each of the five calls ends without a panic, and the compiler has proved what follows.

**A rule applies on the right days.** A choice gives just the dates that "Choosing days" describes, and
they change only as "Substitutes" describes. No holiday is lost, since its rule applies on the holiday
or on its substitute. A holiday on the weekend gets one substitute, on the nearest free day, if its
search comes to one. No two holidays of one rule share a substitute.

**A lookup is right.** It gives the value and the rule that "Which rule wins" describes, and the holiday
that it stands in for, if any. Where no span covers the minute, it names the highest rule that replaced
the day, and the later one in a tie.

**The other calls agree with lookups at every minute.**
- The next change is the first minute with another value, and none within the horizon is missed.
- A period's stretches cover it exactly, and neighbors have different values. A change or a new stretch
  only comes where another rule, or the default, takes over.
- Each value that occurs in a period has one total, which is its count of minutes. The totals are in
  order of first appearance and add up to the period's length. There's at most one more than there are
  rules.
- A day's hours are just those that "A day's hours" describes, in order. Over all dates, no minute is
  listed twice, and none before 9999-12-31 23:59 is missing unless it has the default's value. A day
  on which no span starts has no hours.

**An exception stays within its days,** wherever in the list you add it. It changes values only on those
days and the day after each, and an overlay only during its own spans. Outside those spans, it doesn't
cut short a night that began on a day that it isn't for. If its rank is above all others, it applies
throughout its spans. If it also replaces two days running and has no spans, the second has only the
default.

**Times and ranges keep what you give them.** A date and a time convert to the right `LocalMinute` and
back, and `plus_minutes` moves one by just that many minutes. `Period.new`, `DateRange.parse` and
`Substitutes.new` refuse only what runs backward, a date that isn't real or an impossible weekend, and
always refuse those.

### Where the proofs stop
- They cover values that are an Int, a Text, an F64, one variant with a payload, or one record of
  floats, a Bool and a Text. Your own type runs the same code but isn't proved here, and one with its
  own `equals` may behave otherwise.
- They assume the claims of Stet's `time`, for the lengths of months and the numbering of days.
- In your program, the five calls keep some run-time checks of indexes and sums, so code under
  `must not panic` can't call them. Write `claim never panics` on your function instead.

## What's only tested
- **Further choices.** Each choice of days is proved, but that a rule uses its `days` and all of its
  `more_days` is only tested.
- **The dates of Easter.** They're proved equal to a second formula. That they're the churches' dates is
  tested against ten known ones, and against a third formula in every year.
- **NaNs.** The proofs can't tell one rule's NaN from another's, or from the default's. So it's only
  tested that they're kept apart, and that each has just one total, in the right order.
- **Text and small helpers.** Tests cover reading times, periods, spans and seasons, all printing and
  what a refusal says, as well as `Period.minutes`, `Span.all_day` and `DateRange.day`.
- **JSON and bytes.** Tests show that schedules, periods and stretches come back unchanged, that an old
  schedule still opens, and what null and misspelt lists mean. A period is checked each time it's read.
- **Importing.** Scripts release each example on this page and compare its output with what's shown.
  They also try the sign on generated entries, and the calls with eight other types of value.
- **Speed.** Scripts walk the whole calendar, but would only notice a very large slowdown. Another,
  which needs Valgrind, checks how often each call misses a simulated cache in a large schedule.
  slow/speed.sh times many loads against earlier versions, and has to be run by hand.

As a second check, all five calls are compared with a slow model that counts out its own calendar. Its
schedules are generated, and range from four crowded days to 14 months with moving holidays.
