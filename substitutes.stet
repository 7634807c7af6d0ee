// Makes up the holidays that fall on a weekend.

import time { Date, DayNumber }

import ./clock_times { InvalidInput }
import ./days { Weekday }
import ./holidays { Holidays }

// Whether a substitute comes as well as its holiday, or instead of it.
pub type Observance = as_well | instead

// The weekdays on which a holiday is made up earlier, and those on which it's made up later.
// Together they're the rule's weekend.
pub data Substitutes {
  earlier: List<Weekday> = [],
  later: List<Weekday> = [],
  observed: Observance,
} where is_one_way(earlier, later) and has_workday(earlier, later)

pub fn Substitutes.new(earlier: [Weekday], later: [Weekday], observed: Observance) -> Substitutes
    fails InvalidInput {
  if not is_one_way(earlier, later) or not has_workday(earlier, later) {
    fail InvalidInput {
      given: "{earlier} earlier and {later} later",
      expected: "a weekend of at most six days, each made up just one way",
    }
  }

  Substitutes { earlier, later, observed }
}

fn is_one_way(earlier: [Weekday], later: [Weekday]) -> Bool {
  Weekday.all.all(day => not (earlier.has(day) and later.has(day)))
}

fn has_workday(earlier: [Weekday], later: [Weekday]) -> Bool {
  Weekday.all.any(day => not earlier.has(day) and not later.has(day))
}

// A search can't go further, since the seventh day is the holiday's own weekday again.
const max_distance = 6

// Says whether this is one of the rule's days, once its holidays have been made up.
internal fn Substitutes.includes(self, holidays: Holidays, date: Date) -> Bool {
  day = date.day_number()
  if not holidays.includes(date) { return @holiday_for(holidays, day) is not none }
  if @observed is :as_well { return true }
  for number in day - max_distance..day + max_distance + 1 {
    other = DayNumber.of(number) else continue
    if @can_reach(day, other) and @holiday_for(holidays, other) == some(day) { return false }
  }

  true
}

// Returns the holiday that this day is the substitute for, if any.
//
// The holidays that can reach this day are the only ones that can reach its run of workdays. So
// letting just those choose gives the same answer as starting from the calendar's first day.
internal fn Substitutes.holiday_for(self, holidays: Holidays, day: DayNumber) -> DayNumber? {
  var taken = List<Int>()
  for number in day - max_distance..day + max_distance + 1 {
    holiday = DayNumber.of(number) else continue
    if not @can_reach(holiday, day) or not holidays.includes(Date.from_day_number(holiday)) {
      continue
    }

    substitute = @nearest_free_day(holidays, holiday, taken) else continue
    if substitute == day { return holiday }
    taken.push(substitute)
  }

  none
}

fn Substitutes.nearest_free_day(
  self,
  holidays: Holidays,
  holiday: DayNumber,
  taken: [Int],
) -> DayNumber? {
  step = @direction(holiday)
  for distance in 1..max_distance + 1 {
    day = try DayNumber.of(holiday + step * distance)
    if not @can_reach(holiday, day) or taken.has(day) { continue }
    if not holidays.includes(Date.from_day_number(day)) { return day }
  }

  none
}

// Says whether a search from `holiday` would come to `day` as a workday, before it gives up.
fn Substitutes.can_reach(self, holiday: DayNumber, day: DayNumber) -> Bool {
  step = @direction(holiday)
  if step != (day - holiday).sign() or @is_weekend(day) or step == 0 { return false }

  // The way there may leave the weekend only once.
  var has_crossed = false
  for passed in min(holiday, day)..max(holiday, day) {
    if @is_weekend(passed) == @is_weekend(passed + 1) { continue }
    if has_crossed { return false }
    has_crossed = true
  }

  true
}

fn Substitutes.is_weekend(self, day: DayNumber) -> Bool { @direction(day) != 0 }

// Returns -1 if a holiday on this day is made up earlier, 1 if later, and 0 on a workday.
fn Substitutes.direction(self, day: DayNumber) -> Int {
  // Day -3 is December 29, 1969, which was a Monday.
  weekday = Weekday.all[(day + 3).floor_mod(7)]
  if @earlier.has(weekday) { -1 } else if @later.has(weekday) { 1 } else { 0 }
}
