// Walks the longest period that there is, and checks answers that can be worked out by hand.
import hours { Days, Period, Rule, Schedule, Season, Span }

fn main() -> u8 {
  calendar = Period.parse("0000-01-01 00:00", "9999-12-31 23:59")
  schedule = Schedule<Text> {
    default: "nothing",
    rules: [
      Rule {
        name: "last Friday",
        rank: 0,
        days: Days { monthly: [:last(:friday)] },
        spans: [Span.parse("20:00-23:00")],
        value: "concert",
      },
      Rule {
        name: "leap night",
        rank: 0,
        days: Days { seasons: [Season.parse("02-29", "02-29")] },
        spans: [Span.parse("23:30-00:30")],
        value: "fireworks",
      },
    ],
  }

  concerts = 10_000 * 12
  leap_years = 10_000 / 400 * 97
  expected: List<(Text, Int)> = [
    ("nothing", calendar.minutes() - concerts * 180 - leap_years * 60),
    ("concert", concerts * 180),
    ("fireworks", leap_years * 60),
  ]

  totals = schedule.totals(calendar).map(total => (total.value, total.minutes))
  stretch_count = schedule.stretches(calendar).size
  change =
    Schedule<Text> { default: "nothing" }.next_change(calendar.start, calendar.minutes() * 1m)
  if totals == expected and stretch_count == 2 * (concerts + leap_years) + 1 and change is none {
    return 0
  }

  Log.line("got {totals}, {stretch_count} stretches, and a change: {change is not none}")
  1
}
