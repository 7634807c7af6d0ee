// Walks a century and the whole calendar under England's holidays, which close an office on eight
// weekdays of every year.
import hours { Days, Period, Rule, Schedule, Season, Span, Substitutes }

fn office() -> Schedule<Text> {
  weekdays = Rule<Text> {
    name: "weekdays",
    rank: 0,
    days: Days { weekdays: [:monday, :tuesday, :wednesday, :thursday, :friday] },
    spans: [Span.parse("09:00-17:00")],
    value: "open",
  }

  holidays = Rule<Text> {
    name: "bank holiday",
    rank: 1,
    effect: :replace,
    days: Days { seasons: [Season.parse("01-01", "01-01"), Season.parse("12-25", "12-26")] },
    more_days: [
      Days { easter: [:western], shift: -2 },
      Days { easter: [:western], shift: 1 },
      Days {
        monthly: [:nth(1, :monday), :last(:monday)],
        seasons: [Season.parse("05-01", "05-31")],
      },
      Days { monthly: [:last(:monday)], seasons: [Season.parse("08-01", "08-31")] },
    ],
    substitutes: Substitutes { later: [:saturday, :sunday], observed: :instead },
    spans: [],
    value: "closed",
  }

  Schedule { default: "closed", rules: [weekdays, holidays] }
}

fn open_minutes(start: Str, end: Str) -> Int {
  totals = office().totals(Period.parse(start, end))
  totals.filter(total => total.value == "open").sum(total => total.minutes)
}

fn main() -> u8 {
  started = Clock.monotonic()
  century = open_minutes("2000-01-01 00:00", "2100-01-01 00:00")
  elapsed = Clock.monotonic() - started
  calendar = open_minutes("0000-01-01 00:00", "9999-12-31 23:59")

  // The century is 5,217 weeks and then Saturday to Thursday. The calendar is 521,775 weeks.
  is_right =
    century == (5_217 * 5 + 4 - 100 * 8) * 480 and calendar == (521_775 * 5 - 10_000 * 8) * 480
  Log.line("open for {century} minutes of a century, found in {elapsed}, and {calendar} in all")
  if is_right and elapsed < 1s { 0 } else { 1 }
}
