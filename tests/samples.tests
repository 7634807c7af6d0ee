// Schedules that several test files use. January 8, 2027 is a Friday.
import hours { DateRange, Days, Effect, Rule, Schedule, Season, Span }

// A bar that opens on Friday and Saturday nights.
pub fn bar() -> Schedule<Text> {
  weekend = Rule<Text> {
    name: "weekend",
    rank: 0,
    days: Days { weekdays: [:friday, :saturday] },
    spans: [Span.parse("20:00-02:00")],
    value: "open",
  }

  Schedule { default: "closed", rules: [weekend] }
}

// A rule for one date, which is named after its value.
pub fn exception(date: Str, rank: Int, effect: Effect, spans: [Str], value: Str) -> Rule<Text> {
  Rule {
    name: value,
    rank,
    effect,
    days: Days { dates: [DateRange.parse(date, date)] },
    spans: spans.map(span => Span.parse(span)),
    value,
  }
}

pub fn bar_with(exceptions: [Rule<Text>]) -> Schedule<Text> {
  var schedule = bar()
  schedule.rules.extend(exceptions)
  schedule
}

// Open from Monday to Friday, apart from these rules.
pub fn office(others: [Rule<Text>]) -> Schedule<Text> {
  week = Rule<Text> {
    name: "week",
    rank: 0,
    days: Days { weekdays: [:monday, :tuesday, :wednesday, :thursday, :friday] },
    spans: [Span.parse("09:00-17:00")],
    value: "open",
  }

  var schedule = Schedule<Text> { default: "closed", rules: [week] }
  schedule.rules.extend(others)
  schedule
}

pub fn yearly(day: Str) -> Days { Days { seasons: [Season.parse(day, day)] } }
