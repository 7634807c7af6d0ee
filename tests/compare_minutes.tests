// Compares the package with the slow model at every minute of a few crowded days.
import hours { DateRange, Days, Effect, LocalMinute, Period, Rule, Schedule, Span }

import ./model { Painting, paint }
import ./sketches { Few, Place, WholeHours }

// Everything happens in a few days, with few ranks and values, so that rules often meet.
const day_count = 4
const minute_count = day_count * 1440

type Offset = Int where 0 <= it < minute_count

type SpanSketch = whole_hours(WholeHours) | any_minutes(Span)
type SpanSketches = List<SpanSketch> where it.size <= 3

data RuleSketch {
  rank: Few,
  effect: Effect,
  days: [Bool; day_count],
  spans: SpanSketches,
  value: Few,
}

type RuleSketches = List<RuleSketch> where it.size <= 6

data World { place: Place, default: Few, rules: RuleSketches }

fn World.minute(self, offset: Int) -> LocalMinute {
  first = LocalMinute.parse("{@place.first_date(day_count)} 00:00")
  first.plus_minutes(offset) else panic("a world's minutes are in the calendar")
}

fn SpanSketch.span(self) -> Span {
  match self {
    :whole_hours(whole) => whole.span()
    :any_minutes(span) => span
  }
}

// Each rule is named after its position.
fn World.schedule(self) -> Schedule<Int> {
  var schedule = Schedule<Int> { default: @default }
  for index, sketch in @rules {
    var dates = List<DateRange>()
    for day, is_chosen in sketch.days {
      if is_chosen { dates.push(DateRange.day(@minute(day * 1440).date())) }
    }

    schedule.rules.push(Rule {
      name: "{index}",
      rank: sketch.rank,
      effect: sketch.effect,
      days: Days { dates },
      spans: sketch.spans.map(span => span.span()),
      value: sketch.value,
    })
  }

  schedule
}

fn World.painting(self) -> Painting {
  paint(@schedule(), @minute(0), day_count, 1, (rule, day) => {
    if @rules[rule].days[day] { :own_day } else { :other_day }
  })
}

test "a lookup agrees with the model at every minute" (world: World) {
  world.painting().compare_lookups(0, minute_count)
}

test "stretches are the model's runs of equal values" (world: World, a: Offset, b: Offset) {
  (start, end) = each((min(a, b), max(a, b)), (0, minute_count - 1))
  world.painting().compare_stretches(start, end)
}

test "the next change is the model's first other value" (world: World, a: Offset, b: Offset) {
  (after, last) = each((min(a, b), max(a, b)), (a, minute_count - 1))
  world.painting().compare_next_change(after, last)
}

test "totals are the model's counts" (world: World, a: Offset, b: Offset) {
  (start, end) = each((min(a, b), max(a, b)), (0, minute_count - 1))
  world.painting().compare_totals(start, end)
}

test "a day's hours are the model's runs of what began on it" (world: World) {
  world.painting().compare_hours(0)
}

// This doesn't use the model, or ask which day a minute belongs to.
test "all the days' hours list each minute once, unless a lookup gives the default" (world: World) {
  schedule = world.schedule()
  var listed = List.filled(minute_count + 1440, List<Int>())
  for day in 0..day_count {
    for entry in schedule.hours_on(world.minute(day * 1440).date()) {
      start = entry.period.start.number - world.minute(0).number
      for edit values in listed[start..start + entry.period.minutes()] { values.push(entry.value) }
    }
  }

  for offset, values in listed {
    // Hours stop before the calendar's last minute, which is the one with none after it.
    if world.minute(0).plus_minutes(offset + 1) is none {
      expect values.is_empty()
    } else {
      found = schedule.at(world.minute(offset)).value
      expect values == [found].filter(value => value != schedule.default)
    }
  }
}

// Keeps a schedule's rules, and makes each new value from a rule's position and its old value. The
// default's position is -1.
fn with_values<Value: Owned + Copy + Equal>(
  schedule: Schedule<Int>,
  value_of: fn(Int, Int) -> Value,
) -> Schedule<Value> {
  var result = Schedule<Value> { default: value_of(-1, schedule.default) }
  for index, rule in schedule.rules {
    result.rules.push(Rule {
      name: rule.name,
      rank: rule.rank,
      effect: rule.effect,
      days: rule.days,
      spans: rule.spans,
      value: value_of(index, rule.value),
    })
  }

  result
}

// The tests above compare Ints with the model, so here they stand in for it.
test "a NaN acts like a value that only its own rule has" (world: World, a: Offset, b: Offset) {
  floats =
    with_values(world.schedule(), (_, value) => if value == 0 { 0.0 / 0.0 } else { F64(value) })
  ints =
    with_values(world.schedule(), (index, value) => if value == 0 { -2 - index } else { value })
  (start, end) = each((min(a, b), max(a, b)), (0, minute_count - 1))
  period = Period(world.minute(start), world.minute(end))

  expect floats.stretches(period).map(stretch => (stretch.period, stretch.value.to_int() else 0))
    == ints.stretches(period).map(stretch => (stretch.period, max(stretch.value, 0)))
  expect floats.totals(period).map(total => (total.minutes, total.value.to_int() else 0))
    == ints.totals(period).map(total => (total.minutes, max(total.value, 0)))
  expect floats.next_change(period.start, period.minutes() * 1m)?.at
    == ints.next_change(period.start, period.minutes() * 1m)?.at

  date = period.start.date()
  expect floats.hours_on(date).map(entry => (entry.period, entry.value.to_int() else 0))
    == ints.hours_on(date).map(entry => (entry.period, max(entry.value, 0)))
}
