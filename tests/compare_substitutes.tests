// Compares the package with the slow model over a few weeks that are so full of holidays that they
// compete for the free days.
import hours { DateRange, Days, Effect, LocalMinute, Rule, Schedule }

import ./calendar { Calendar, CalendarDay }
import ./model { paint }
import ./sketches { Few, Place, Weekend, WholeHours }

const day_count = 28
const hour_count = day_count * 24

type HourOffset = Int where 0 <= it < hour_count

data RuleSketch {
  rank: Few,
  effect: Effect,
  holidays: [Bool; day_count],
  weekend: Weekend,
  spans: [WholeHours; 2],
  value: Few,
}

fn RuleSketch.rule(self, name: Str, days: [CalendarDay]) -> Rule<Int> {
  var dates = List<DateRange>()
  for at, is_holiday in @holidays {
    if is_holiday { dates.push(DateRange.day(days[at].date)) }
  }

  Rule {
    name,
    rank: @rank,
    effect: @effect,
    days: Days { dates },
    substitutes: @weekend.substitutes(),
    spans: @spans.map(whole => whole.span()),
    value: @value,
  }
}

test "all five calls follow holidays that compete for substitutes" (
  place: Place,
  sketches: [RuleSketch; 2],
  a: HourOffset,
  b: HourOffset,
) {
  first_date = place.first_date(day_count)
  calendar = Calendar(first_date.year, first_date.year)
  first_holiday = try calendar.days.find_where(day => day.date == first_date)

  // The first rule is also tried alone, so that nothing hides its days.
  rules = List.filled_by(each(1, 2), index => {
    sketches[index].rule("{index}", calendar.days[first_holiday..])
  })

  // A substitute may be outside the weeks, so one more is painted on each side.
  first = max(first_holiday - 7, 0)
  painted = min(first_holiday + day_count + 7, calendar.days.size) - first
  roles = rules.map(rule => calendar.roles(rule))
  midnight = LocalMinute.parse("{calendar.days[first].date} 00:00")
  painting = paint(
    Schedule { default: 0, rules },
    midnight,
    painted,
    60,
    (rule, day) => roles[rule][first + day],
  )

  painting.compare_lookups(0, painted * 24)
  painting.compare_hours(0)
  for (start, end) in [(min(a, b), max(a, b)), (0, painted * 24 - 1)] {
    painting.compare_stretches(start, end)
    painting.compare_next_change(start, end)
    painting.compare_totals(start, end)
  }
}
