// Walks a century and the whole calendar under England's holidays, which close an office on eight
// weekdays of every year.
import hours { Days, Period, Rule, Schedule, Season, Span, Substitutes }

fn office() -> Schedule<Text> {
  weekdays = Rule<Text> {
    name: "weekdays",
    rank: 0,
    days: Days { weekdays: [:monday, :tuesday, :wednesday, :thursday, :friday] },
    spans: [Span.parse("09:00-17:00")],
    value: "open",
  }

  holidays = Rule<Text> {
    name: "bank holiday",
    rank: 1,
    effect: :replace,
    days: Days { seasons: [Season.parse("01-01", "01-01"), Season.parse("12-25", "12-26")] },
    more_days: [
      Days { easter: [:western], shift: -2 },
      Days { easter: [:western], shift: 1 },
      Days {
        monthly: [:nth(1, :monday), :last(:monday)],
        seasons: [Season.parse("05-01", "05-31")],
      },
      Days { monthly: [:last(:monday)], seasons: [Season.parse("08-01", "08-31")] },
    ],
    substitutes: Substitutes { later: [:saturday, :sunday], observed: :instead },
    spans: [],
    value: "closed",
  }

  Schedule { default: "closed", rules: [weekdays, holidays] }
}

fn open_minutes(period: Period) -> Int {
  office().totals(period).filter(total => total.value == "open").sum(total => total.minutes)
}

// Counts the entries and their minutes, over the hours of every date that the period touches.
fn listed(period: Period) -> (Int, Int) {
  schedule = office()
  var entries = 0, minutes = 0
  for date in period.start.date().through(period.end.date()) {
    for entry in schedule.hours_on(date) {
      entries += 1
      minutes += entry.period.minutes()
    }
  }

  (entries, minutes)
}

fn main() -> u8 {
  started = Clock.monotonic()
  in_century = open_minutes(Period.parse("2000-01-01 00:00", "2100-01-01 00:00"))
  elapsed = Clock.monotonic() - started

  calendar = Period.parse("0000-01-01 00:00", "9999-12-31 23:59")
  found = (in_century, open_minutes(calendar), office().stretches(calendar).size, listed(calendar))
  never_open = Schedule { ..office(), rules: [office().rules[1]] }
  change = never_open.next_change(calendar.start, calendar.minutes() * 1m)

  // The century is 5,217 weeks and then Saturday to Thursday. The calendar is 521,775 weeks.
  open_days = 521_775 * 5 - 10_000 * 8
  expected = (
    (5_217 * 5 + 4 - 100 * 8) * 480,
    open_days * 480,
    2 * open_days + 1,
    (open_days, open_days * 480),
  )
  Log.line("got {found} and a change: {change is not none}, and the century took {elapsed}")
  if found == expected and change is none and elapsed < 1s { 0 } else { 1 }
}
