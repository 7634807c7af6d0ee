// Compares the package with a slow model, which paints each rule onto a row of minutes.
import hours { DateRange, Days, Effect, LocalMinute, Period, Rule, Schedule, Span }
import time { Date }

// Everything happens in a few days, with few ranks and values, so that rules often meet.
const day_count = 4
const minute_count = day_count * 1440

type Few = Int where 0 <= it <= 2
type Offset = Int where 0 <= it < minute_count

// Hours line up with each other and with midnight, which arbitrary minutes seldom do.
type SpanSketch = whole_hours(start: time.Hour, extra: time.Hour) | any_minutes(Span)
type SpanSketches = List<SpanSketch> where it.size <= 3

data RuleSketch {
  rank: Few,
  effect: Effect,
  days: [Bool; day_count],
  spans: SpanSketches,
  value: Few,
}

type RuleSketches = List<RuleSketch> where it.size <= 6
type Place = calendar_start | around_1970 | leap_day | calendar_end

data World { place: Place, default: Few, rules: RuleSketches }

fn World.minute(self, offset: Int) -> LocalMinute {
  first = LocalMinute.parse(match @place {
    :calendar_start => "0000-01-01 00:00"
    :around_1970 => "1969-12-30 00:00"
    :leap_day => "2028-02-27 00:00"
    :calendar_end => "9999-12-28 00:00"
  })

  first.plus_minutes(offset) else panic("a world's minutes are in the calendar")
}

fn SpanSketch.span(self) -> Span {
  match self {
    :whole_hours(start, extra) => Span { start: start * 60, minutes: (extra + 1) * 60 }
    :any_minutes(span) => span
  }
}

// Each rule is named after its position.
fn World.schedule(self) -> Schedule<Int> {
  var schedule = Schedule<Int> { default: @default }
  for index, sketch in @rules {
    var dates = List<DateRange>()
    for day, is_chosen in sketch.days {
      if is_chosen { dates.push(DateRange.day(@minute(day * 1440).date())) }
    }

    schedule.rules.push(Rule {
      name: "{index}",
      rank: sketch.rank,
      effect: sketch.effect,
      days: Days { dates },
      spans: sketch.spans.map(span => span.span()),
      value: sketch.value,
    })
  }

  schedule
}

data Cell { value: Int, rule: Size?, is_default: Bool }

// Paints from the lowest rule up. A rule that replaces a day first wipes what lower ranks began on
// it.
fn World.paint(self) -> List<Cell> {
  order = List.filled_by(@rules.size, index => index).sorted_by(index => @rules[index].rank)
  var cells = List.filled(minute_count, Cell { value: @default, rule: none, is_default: true })
  var strokes = List<(Int, Int)>()
  for index in order {
    rule = @rules[index]
    for day, is_chosen in rule.days {
      if not is_chosen { continue }
      if rule.effect is :replace {
        strokes.retain(((other, began)) => began != day or @rules[other].rank == rule.rank)
        for edit cell in cells[day * 1440..(day + 1) * 1440] { cell.rule = index }
      }

      strokes.push((index, day))
    }
  }

  for (index, day) in strokes {
    for span in @rules[index].spans.map(sketch => sketch.span()) {
      start = day * 1440 + span.start
      for edit cell in cells[start..min(start + span.minutes, minute_count)] {
        cell = Cell { value: @rules[index].value, rule: index, is_default: false }
      }
    }
  }

  cells
}

test "a lookup agrees with the model at every minute" (world: World) {
  schedule = world.schedule()
  first = world.minute(0)
  for offset, cell in world.paint() {
    found = schedule.at(try first.plus_minutes(offset))
    expect found.value == cell.value and found.is_default == cell.is_default
    expect found.rule?.name == cell.rule.map(index => "{index}")
  }
}

test "stretches are the model's runs of equal values" (world: World, a: Offset, b: Offset) {
  (start, end) = each((min(a, b), max(a, b)), (0, minute_count - 1))
  var expected = List<(Period, Int)>(), offset = start
  for run in world.paint()[start..end].chunks_by(cell => cell.value) {
    expected.push((Period(world.minute(offset), world.minute(offset + run.size)), run[0].value))
    offset += run.size
  }

  stretches = world.schedule().stretches(Period(world.minute(start), world.minute(end)))
  expect stretches.map(stretch => (stretch.period, stretch.value)) == expected
}

test "the next change is the model's first other value" (world: World, a: Offset, b: Offset) {
  (after, last) = each((min(a, b), max(a, b)), (a, minute_count - 1))
  cells = world.paint()[after..=last]
  expected = cells
    .find_where(cell => cell.value != cells[0].value)
    .map(wait => (world.minute(after + wait), cells[wait].value))
  found = world.schedule().next_change(world.minute(after), (last - after) * 1m)
  expect found.map(change => (change.at, change.value)) == expected
}

test "totals are the model's counts" (world: World, a: Offset, b: Offset) {
  (start, end) = each((min(a, b), max(a, b)), (0, minute_count - 1))
  var counts = Map<Int, Int>()
  for cell in world.paint()[start..end] { counts.increment(cell.value) }
  totals = world.schedule().totals(Period(world.minute(start), world.minute(end)))
  expect totals.map(total => (total.value, total.minutes))
    == counts.map((value, minutes) => (value, minutes))
}
