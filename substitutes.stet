// Makes up the holidays that fall on a weekend.

part proofs/searches

import time { Date, DayNumber }

import ./clock_times { InvalidInput, first_day }
import ./days { Weekday, weekday_of }
import ./holidays { Holidays }

// Whether a substitute comes as well as its holiday, or instead of it.
pub type Observance = as_well | instead

// The weekdays on which a holiday is made up earlier, and those on which it's made up later.
// Together they're the rule's weekend.
pub data Substitutes {
  earlier: List<Weekday> = [],
  later: List<Weekday> = [],
  observed: Observance,
} where is_one_way(earlier, later) and has_workday(earlier, later)

pub fn Substitutes.new(earlier: [Weekday], later: [Weekday], observed: Observance) -> Substitutes
    fails InvalidInput {
  claim fails
    == ((any day in earlier { later.has(day) })
      or every day in Weekday.all { (earlier + later).has(day) })
  claim if succeeds {
    result.earlier == earlier and result.later == later and result.observed == observed
  }

  if not is_one_way(earlier, later) or not has_workday(earlier, later) {
    fail InvalidInput {
      given: "{earlier} earlier and {later} later",
      expected: "a weekend of at most six days, each made up just one way",
    }
  }

  Substitutes { earlier, later, observed }
}

fn is_one_way(earlier: [Weekday], later: [Weekday]) -> Bool {
  Weekday.all.all(day => not (earlier.has(day) and later.has(day)))
}

fn has_workday(earlier: [Weekday], later: [Weekday]) -> Bool {
  Weekday.all.any(day => not earlier.has(day) and not later.has(day))
}

// A search can't go further, since the seventh day is the holiday's own weekday again.
internal const max_distance = 6

// Says whether this is one of the rule's days, once its holidays have been made up.
internal fn Substitutes.includes(self, holidays: Holidays, date: Date) -> Bool {
  claim result == @observes(holidays, time.epoch_day(date))

  day = date.day_number()
  if not holidays.includes(date) { return @holiday_for(holidays, day) is not none }
  if @observed is :as_well { return true }
  for number in day - max_distance..day + max_distance + 1 {
    other = DayNumber.of(number) else continue
    if @can_reach(day, other) and @holiday_for(holidays, other) == some(day) { return false }
  }

  true
}

// Returns the holiday that this day is the substitute for, if any.
//
// The holidays that can reach this day are the only ones that can reach its run of workdays. So
// letting just those choose gives the same answer as starting from the calendar's first day.
internal fn Substitutes.holiday_for(self, holidays: Holidays, day: DayNumber) -> DayNumber? {
  claim if result is some(holiday) { @makes_up(holidays, holiday, day) }
  claim every other: Int {
    if @makes_up(holidays, other, day) { result is some(holiday) and holiday == other }
  }

  var taken = List<Int>()
  for number in day - max_distance..day + max_distance + 1 {
    // None of the holidays that have chosen so far took this day.
    invariant every earlier: Int { earlier >= number or not @makes_up(holidays, earlier, day) }

    // They took the days in `taken`.
    invariant @were_taken(holidays, day, number, taken)

    holiday = DayNumber.of(number) else continue
    if not @can_reach(holiday, day) or not holidays.includes(Date.from_day_number(holiday)) {
      continue
    }

    proof only_rivals_matter(self, holidays, day, holiday, taken)
    substitute = @nearest_free_day(holidays, holiday, taken) else continue
    if substitute == day { return holiday }
    taken.push(substitute)
  }

  none
}

fn Substitutes.nearest_free_day(
  self,
  holidays: Holidays,
  holiday: DayNumber,
  taken: [Int],
) -> DayNumber? {
  proved require holidays.has(holiday) and @knows_free_days(holidays, holiday, taken)
  claim if result is some(day) { @makes_up(holidays, holiday, day) }
  claim every other: Int {
    if @makes_up(holidays, holiday, other) { result is some(day) and day == other }
  }

  step = @direction(holiday)
  for distance in 1..max_distance + 1 {
    invariant every other: Int {
      (other - holiday).abs() >= distance or not @is_free(holidays, holiday, other)
    }

    day = try DayNumber.of(holiday + step * distance)
    if not @can_reach(holiday, day) or taken.has(day) { continue }
    if not holidays.includes(Date.from_day_number(day)) { return day }
  }

  none
}

// Says whether a search from `holiday` would come to `day` as a workday, before it gives up.
fn Substitutes.can_reach(self, holiday: DayNumber, day: DayNumber) -> Bool {
  claim result == @comes_to(holiday, day)

  step = @direction(holiday)
  if step != (day - holiday).sign() or @is_weekend(day) or step == 0 { return false }

  // The way there may leave the weekend only once.
  var has_crossed = false
  for passed in min(holiday, day)..max(holiday, day) {
    spec first = min(holiday, day)

    invariant has_crossed == ((@way(passed) == 0) != (@way(first) == 0))
    invariant every a in first..passed + 1 {
      every b in a..passed + 1 {
        (@way(a) == 0) == (@way(first) == 0) or (@way(b) == 0) == (@way(a) == 0)
      }
    }

    if @is_weekend(passed) == @is_weekend(passed + 1) { continue }
    if has_crossed { return false }
    has_crossed = true
  }

  true
}

fn Substitutes.is_weekend(self, day: DayNumber) -> Bool { @direction(day) != 0 }

// Returns -1 if a holiday on this day is made up earlier, 1 if later, and 0 on a workday.
fn Substitutes.direction(self, day: DayNumber) -> Int {
  claim result == @way(day)

  weekday = weekday_of(day)
  if @earlier.has(weekday) { -1 } else if @later.has(weekday) { 1 } else { 0 }
}

// The spec functions below say what substitutes mean, and are never compiled. They let every
// holiday since the calendar's first day choose, and put no limit on how far a search goes.

// The day is a substitute, or a holiday that stays.
internal spec fn Substitutes.observes(self, holidays: Holidays, day: Int) -> Bool {
  opaque
  has_moved = @observed is :instead and any other: Int { @makes_up(holidays, day, other) }
  (holidays.has(day) and not has_moved) or any holiday: Int { @makes_up(holidays, holiday, day) }
}

// `day` is this holiday's substitute, which is the nearest day that's free for it.
internal spec fn Substitutes.makes_up(self, holidays: Holidays, holiday: Int, day: Int) -> Bool {
  opaque

  decreases (max(holiday - first_day, 0), 1)

  holidays.has(holiday) and @is_free(holidays, holiday, day) and every other: Int {
    (other - holiday).abs() >= (day - holiday).abs() or not @is_free(holidays, holiday, other)
  }
}

// The holiday could have this day, and no earlier one has taken it.
internal spec fn Substitutes.is_free(self, holidays: Holidays, holiday: Int, day: Int) -> Bool {
  decreases (max(holiday - first_day, 0), 0)

  @is_candidate(holidays, holiday, day)
    and every earlier in first_day..holiday { not @makes_up(holidays, earlier, day) }
}

internal spec fn Substitutes.is_candidate(
  self,
  holidays: Holidays,
  holiday: Int,
  day: Int,
) -> Bool {
  @comes_to(holiday, day) and DayNumber.of(day) is not none and not holidays.has(day)
}

// `day` is a workday in the holiday's direction, and on the way no weekend day follows a workday.
internal spec fn Substitutes.comes_to(self, holiday: Int, day: Int) -> Bool {
  opaque
  if @way(day) != 0 { return false }
  if holiday < day {
    @way(holiday) == 1 and every a in holiday..day {
      every b in a..day { @way(a) != 0 or @way(b) == 0 }
    }
  } else {
    @way(holiday) == -1 and every a in day..holiday {
      every b in day..a { @way(a) != 0 or @way(b) == 0 }
    }
  }
}

internal spec fn Substitutes.way(self, day: Int) -> Int {
  opaque

  claim -1 <= result <= 1

  if any weekday in @later { weekday.falls_on(day) } { return 1 }
  if any weekday in @earlier { weekday.falls_on(day) } { -1 } else { 0 }
}
