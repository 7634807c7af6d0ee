// Compares the package with the slow model over a few weeks that are so full of holidays that they
// compete for the free days.
import hours { DateRange, Days, Effect, LocalMinute, Rule, Schedule, Span }
import time

import ./calendar { Calendar, CalendarDay }
import ./painter { paint }
import ./samples { Weekend }

const day_count = 28
const hour_count = day_count * 24

type HourOffset = Int where 0 <= it < hour_count
type Few = Int where 0 <= it <= 2

// `skipped` counts the days from January 1 to the first of the weeks.
table Place      | year: time.Year | skipped: Size {
  calendar_start | 0               | 0
  around_1970    | 1969            | 351
  leap_day       | 2028            | 45
  calendar_end   | 9999            | 337
}

data Hours { start: time.Hour, extra: time.Hour }

data RuleSketch {
  rank: Few,
  effect: Effect,
  holidays: [Bool; day_count],
  weekend: Weekend,
  spans: [Hours; 2],
  value: Few,
}

fn RuleSketch.rule(self, name: Str, days: [CalendarDay]) -> Rule<Int> {
  var dates = List<DateRange>()
  for at, is_holiday in @holidays {
    if is_holiday { dates.push(DateRange.day(days[at].date)) }
  }

  Rule {
    name,
    rank: @rank,
    effect: @effect,
    days: Days { dates },
    substitutes: @weekend.substitutes(),
    spans: @spans.map(span => Span { start: span.start * 60, minutes: (span.extra + 1) * 60 }),
    value: @value,
  }
}

test "all five calls follow holidays that compete for substitutes" (
  place: Place,
  sketches: [RuleSketch; 2],
  a: HourOffset,
  b: HourOffset,
) {
  calendar = Calendar(place.year, place.year)
  first_holiday = calendar.start + place.skipped

  // The first rule is also tried alone, so that nothing hides its days.
  rules = List.filled_by(each(1, 2), index => {
    sketches[index].rule("{index}", calendar.days[first_holiday..])
  })

  // A substitute may be outside the weeks, so one more is painted on each side.
  first = max(first_holiday - 7, 0)
  painted = min(first_holiday + day_count + 7, calendar.days.size) - first
  roles = rules.map(rule => calendar.roles(rule))
  midnight = LocalMinute.parse("{calendar.days[first].date} 00:00")
  painting = paint(
    Schedule { default: 0, rules },
    midnight,
    painted,
    60,
    (rule, day) => roles[rule][first + day],
  )

  painting.compare_lookups(0, painted * 24)
  painting.compare_hours(0)
  for (start, end) in [(min(a, b), max(a, b)), (0, painted * 24 - 1)] {
    painting.compare_stretches(start, end)
    painting.compare_next_change(start, end)
    painting.compare_totals(start, end)
  }
}
