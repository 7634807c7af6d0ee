// A slow model, which paints each rule onto a row of cells, and the ways to compare the package
// with it. It's told which days a rule is for, and never looks at the rule's `Days`.
import hours { LocalMinute, Period, Schedule }
import time { Date }

import ./calendar { Role }

// `began` is the day on which the span that shows in the cell started.
data Cell { value: Int, rule: Size?, is_default: Bool, stands_in_for: Date?, began: Int? = none }

// `first` is a midnight. Every span has to start and end at the edge of a cell.
pub type Painting {
  schedule: Schedule<Int>,
  first: LocalMinute,
  cell_minutes: Int,
  cells: List<Cell>,
}

// Paints from the lowest rule up. A rule that replaces a day first wipes what lower ranks began on
// it. `role_of` takes a rule's position and a day's, and the rules need different names.
pub fn paint(
  take schedule: Schedule<Int>,
  first: LocalMinute,
  day_count: Int,
  cell_minutes: Int,
  role_of: fn(Int, Int) -> Role,
) -> Painting {
  rules = schedule.rules
  per_day = 1440 / cell_minutes
  order = List.filled_by(rules.size, index => index).sorted_by(index => rules[index].rank)
  blank = Cell { value: schedule.default, rule: none, is_default: true, stands_in_for: none }
  var cells = List.filled(day_count * per_day, blank)
  var strokes = List<(Int, Int, Date?)>()
  for index in order {
    rule = rules[index]
    for day in 0..day_count {
      stands_in_for: Date? = match role_of(index, day) {
        :other_day => continue
        :own_day => none
        :substitute(holiday) => holiday
      }

      if rule.effect is :replace {
        strokes.retain(((other, began, _)) => began != day or rules[other].rank == rule.rank)
        for edit cell in cells[day * per_day..(day + 1) * per_day] {
          cell = Cell { ..blank, rule: index, stands_in_for }
        }
      }

      strokes.push((index, day, stands_in_for))
    }
  }

  for (index, day, stands_in_for) in strokes {
    for span in rules[index].spans {
      start = day * per_day + span.start / cell_minutes
      for edit cell in cells[start..min(start + span.minutes / cell_minutes, cells.size)] {
        cell = Cell {
          value: rules[index].value,
          rule: index,
          is_default: false,
          stands_in_for,
          began: day,
        }
      }
    }
  }

  Painting { schedule, first, cell_minutes, cells }
}

fn Painting.start_of(self, cell: Int) -> LocalMinute {
  LocalMinute { number: @first.number + cell * @cell_minutes }
}

pub fn Painting.compare_lookups(self, start: Int, end: Int) {
  for offset in start..end {
    cell = @cells[offset]
    found = @schedule.at(@start_of(offset))
    expect found.value == cell.value and found.is_default == cell.is_default
    expect found.stands_in_for == cell.stands_in_for
    expect found.rule?.name == cell.rule.map(index => @schedule.rules[index].name)
  }
}

pub fn Painting.compare_stretches(self, start: Int, end: Int) {
  var expected = List<(Period, Int)>(), offset = start
  for run in @cells[start..end].chunks_by(cell => cell.value) {
    expected.push((Period(@start_of(offset), @start_of(offset + run.size)), run[0].value))
    offset += run.size
  }

  stretches = @schedule.stretches(Period(@start_of(start), @start_of(end)))
  expect stretches.map(stretch => (stretch.period, stretch.value)) == expected
}

pub fn Painting.compare_next_change(self, after: Int, last: Int) {
  cells = @cells[after..=last]
  expected = cells
    .find_where(cell => cell.value != cells[0].value)
    .map(wait => (@start_of(after + wait), cells[wait].value))
  found = @schedule.next_change(@start_of(after), (last - after) * @cell_minutes * 1m)
  expect found.map(change => (change.at, change.value)) == expected
}

pub fn Painting.compare_totals(self, start: Int, end: Int) {
  var counts = Map<Int, Int>()
  for cell in @cells[start..end] { counts.increment(cell.value) }
  totals = @schedule.totals(Period(@start_of(start), @start_of(end)))
  expect totals.map(total => (total.value, total.minutes))
    == counts.map((value, cells) => (value, cells * @cell_minutes))
}

// Compares each day's hours from this one on. The last day painted is left out, since its night
// isn't, unless the calendar ends there.
pub fn Painting.compare_hours(self, first_day: Int) {
  per_day = 1440 / @cell_minutes
  day_count = @cells.size / per_day
  last = LocalMinute.parse("9999-12-31 23:59")
  for day in first_day..day_count {
    date = @start_of(day * per_day).date()
    if day == day_count - 1 and date != last.date() { return }

    var expected = List<(Period, Int)>(), offset = day * per_day
    shown = @cells[offset..min(offset + 2 * per_day, @cells.size)].map(cell => {
      if cell.began == day and cell.value != @schedule.default { some(cell.value) } else { none }
    })

    for run in shown.chunks_by(value => value) {
      start = @start_of(offset)
      end = start.plus_minutes(run.size * @cell_minutes) else last
      if run[0] is some(value) and start != end { expected.push((Period(start, end), value)) }
      offset += run.size
    }

    expect @schedule.hours_on(date).map(entry => (entry.period, entry.value)) == expected
  }
}
