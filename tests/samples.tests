// Schedules that several test files use. January 8, 2027 is a Friday.
import hours { DateRange, Days, Effect, Observance, Rule, Schedule, Span, Substitutes, Weekday }
import time { Date }

// A bar that opens on Friday and Saturday nights.
pub fn bar() -> Schedule<Text> {
  weekend = Rule<Text> {
    name: "weekend",
    rank: 0,
    days: Days { weekdays: [:friday, :saturday] },
    spans: [Span.parse("20:00-02:00")],
    value: "open",
  }

  Schedule { default: "closed", rules: [weekend] }
}

// A rule for one date, which is named after its value.
pub fn exception(date: Str, rank: Int, effect: Effect, spans: [Str], value: Str) -> Rule<Text> {
  Rule {
    name: value,
    rank,
    effect,
    days: Days { dates: [DateRange.parse(date, date)] },
    spans: spans.map(span => Span.parse(span)),
    value,
  }
}

pub fn bar_with(exceptions: [Rule<Text>]) -> Schedule<Text> {
  var schedule = bar()
  schedule.rules.extend(exceptions)
  schedule
}

// Prints a date's hours. A time has its date only if that's another.
pub fn sign<Value: Owned + Copy + Equal + Shown>(
  schedule: Schedule<Value>,
  date: Str,
) -> List<Text> {
  entries = schedule.hours_on(Date.parse(date) else panic("a test names a real date"))
  entries.map(entry => "{entry.value} {entry.period}".replace("{date} ", ""))
}

pub type Way = stays | earlier | later

// Any valid weekend, in a form that's easy to generate. `workday` overrides its item of `ways`.
pub data Weekend { ways: [Way; 7], workday: Weekday, observed: Observance }

pub fn Weekend.substitutes(self) -> Substitutes {
  days = Weekday.all.filter(day => day != @workday)
  Substitutes {
    earlier: days.filter(day => @ways[Int(day)] is :earlier),
    later: days.filter(day => @ways[Int(day)] is :later),
    observed: @observed,
  }
}
