// Compares the package with the slow model over a year and two months, in which weekly patterns,
// seasons and monthly days lie under exceptions.
import hours {
  DateRange, Days, Easter, Effect, LocalMinute, MonthlyDay, Rule, Schedule, Season, Shift, Weekday,
}

import ./calendar { Calendar, CalendarDay }
import ./model { Painting, paint }
import ./sketches { Few, Weekend, WholeHours }

// Spans are in whole hours here, to keep the model small. compare_minutes.tests tries single
// minutes.
const day_count = 425
const hour_count = day_count * 24

// The model doesn't paint the night before its first day, so that day isn't compared.
const first_hour = 24

type HourOffset = Int where first_hour <= it < hour_count
type DayOffset = Int where 0 <= it < day_count
type FirstYear = Int where 0 <= it <= 9998

// An empty list would mostly make a rule do nothing, so each has from one to three items.
type AtMostTwo<Item> = List<Item> where it.size <= 2

data Several<Item> { first: Item, others: AtMostTwo<Item> }

fn Several.list<Item: Owned + Copy>(self) -> List<Item> { [@first] + @others }

type Choice =
  | weekly(Several<Weekday>)
  | seasonal(Several<Season>)
  | monthly(Several<MonthlyDay>)
  | dated(Several<(DayOffset, DayOffset)>)
  | easter(Several<Easter>)
  | shifted(Shift)

data Setting { rank: Few, effect: Effect, spans: Several<WholeHours>, value: Few }

data Exception {
  days: Choice,
  narrowed_by: Choice?,
  more_days: AtMostTwo<(Choice, Shift)>?,
  weekend: Weekend?,
  setting: Setting,
  has_spans: Bool,
}

// Every world has a pattern of each kind, and at least one exception.
data World {
  year: FirstYear,
  default: Few,
  weekly: (Several<Weekday>, Setting),
  seasonal: (Several<Season>, Setting),
  monthly: (Several<MonthlyDay>, Setting),
  exceptions: Several<Exception>,
  lists_exceptions_first: Bool,
}

fn Choice.narrow(self, days: Days, dates: [CalendarDay]) -> Days {
  match self {
    :weekly(weekdays) => Days { ..days, weekdays: weekdays.list() }
    :seasonal(seasons) => Days { ..days, seasons: seasons.list() }
    :monthly(monthly) => Days { ..days, monthly: monthly.list() }
    :easter(easters) => Days { ..days, easter: easters.list() }
    :shifted(shift) => Days { ..days, shift }
    :dated(ranges) => Days {
      ..days,
      dates: ranges.list()
        .map(((a, b)) => DateRange { first: dates[min(a, b)].date, last: dates[max(a, b)].date }),
    }
  }
}

fn Setting.rule(self, name: Str, days: Days) -> Rule<Int> {
  spans = @spans.list().map(whole => whole.span())
  Rule { name, rank: @rank, effect: @effect, days, spans, value: @value }
}

fn World.schedule(self, dates: [CalendarDay]) -> Schedule<Int> {
  var rules: List<Rule<Int>> = [
    @weekly.1.rule("weekly", Days { weekdays: @weekly.0.list() }),
    @seasonal.1.rule("seasonal", Days { seasons: @seasonal.0.list() }),
    @monthly.1.rule("monthly", Days { monthly: @monthly.0.list() }),
  ]

  for index, exception in @exceptions.list() {
    var days = exception.days.narrow(Days {}, dates)
    if exception.narrowed_by is some(choice) { days = choice.narrow(days, dates) }
    var rule = exception.setting.rule("exception {index}", days)
    rule.substitutes = exception.weekend.map(weekend => weekend.substitutes())
    rule.more_days = exception.more_days.map(
      choices => choices.map(((choice, shift)) => choice.narrow(Days { shift }, dates))
    )

    // It usually outranks a pattern, but may tie with one or lose to it.
    rule.rank += 1
    if not exception.has_spans { rule.spans.clear() }
    rules.push(rule)
  }

  if @lists_exceptions_first { rules.reverse() }
  Schedule { default: @default, rules }
}

fn World.painting(self) -> Painting {
  calendar = Calendar(@year, @year + 1)
  dates = calendar.days[calendar.start..]
  schedule = @schedule(dates)
  roles = schedule.rules.map(rule => calendar.roles(rule))
  first = LocalMinute.parse("{dates[0].date} 00:00")
  paint(schedule, first, day_count, 60, (rule, day) => roles[rule][calendar.start + day])
}

test "lookups follow patterns under exceptions at every hour" (world: World) {
  world.painting().compare_lookups(first_hour, hour_count)
}

test "walks follow patterns under exceptions" (world: World, a: HourOffset, b: HourOffset) {
  painting = world.painting()
  for (start, end) in [(min(a, b), max(a, b)), (first_hour, hour_count - 1)] {
    painting.compare_stretches(start, end)
    painting.compare_next_change(start, end)
    painting.compare_totals(start, end)
  }
}

test "each day's hours follow patterns under exceptions" (world: World) {
  world.painting().compare_hours(first_hour / 24)
}
