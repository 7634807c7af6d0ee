// Schedules and rules that several test files use. January 8, 2027 is a Friday.
import hours { DateRange, Days, Effect, Rule, Schedule, Season, Span, Substitutes, Weekday }

// A bar that opens on Friday and Saturday nights.
pub fn bar() -> Schedule<Text> {
  weekend = Rule<Text> {
    name: "weekend",
    rank: 0,
    days: Days { weekdays: [:friday, :saturday] },
    spans: [Span.parse("20:00-02:00")],
    value: "open",
  }

  Schedule { default: "closed", rules: [weekend] }
}

// A rule for one date, which is named after its value.
pub fn exception(date: Str, rank: Int, effect: Effect, spans: [Str], value: Str) -> Rule<Text> {
  Rule {
    name: value,
    rank,
    effect,
    days: Days { dates: [DateRange.parse(date, date)] },
    spans: spans.map(span => Span.parse(span)),
    value,
  }
}

pub fn bar_with(exceptions: [Rule<Text>]) -> Schedule<Text> {
  var schedule = bar()
  schedule.rules.extend(exceptions)
  schedule
}

// Open from Monday to Friday, apart from these rules.
pub fn office(others: [Rule<Text>]) -> Schedule<Text> {
  week = Rule<Text> {
    name: "week",
    rank: 0,
    days: Days { weekdays: [:monday, :tuesday, :wednesday, :thursday, :friday] },
    spans: [Span.parse("09:00-17:00")],
    value: "open",
  }

  var schedule = Schedule<Text> { default: "closed", rules: [week] }
  schedule.rules.extend(others)
  schedule
}

pub fn yearly(day: Str) -> Days { Days { seasons: [Season.parse(day, day)] } }

pub fn holiday(choices: [Days]) -> Rule<Text> {
  Rule {
    name: "holiday",
    rank: 1,
    effect: :replace,
    days: choices[0],
    more_days: copy choices[1..],
    spans: [],
    value: "closed",
  }
}

pub fn made_up(choices: [Days], earlier: [Weekday], later: [Weekday]) -> Rule<Text> {
  Rule { ..holiday(choices), substitutes: Substitutes(earlier, later, :instead) }
}

pub fn dated(first: Str, last: Str) -> Days { Days { dates: [DateRange.parse(first, last)] } }

pub fn england() -> Rule<Text> {
  choices = [
    yearly("01-01"),
    Days { easter: [:western], shift: -2 },
    Days { easter: [:western], shift: 1 },
    Days { monthly: [:nth(1, :monday), :last(:monday)], seasons: [Season.parse("05-01", "05-31")] },
    Days { monthly: [:last(:monday)], seasons: [Season.parse("08-01", "08-31")] },
    yearly("12-25"),
    yearly("12-26"),
  ]

  made_up(choices, [], [:saturday, :sunday])
}
