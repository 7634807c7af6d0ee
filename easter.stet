// Easter is the first Sunday after a full moon, which each church takes from its own table.

must only panic explicitly

import time { Date }

// Western Easter is by the Gregorian reckoning. Orthodox Easter is by the Julian one, and is given
// as an ordinary Gregorian date.
pub type Easter = western | orthodox

pub fn Easter.includes(self, date: Date) -> Bool {
  claim result == @names(date)

  date.weekday() == 7 and 1 <= date.day_number() - @full_moon(date.year) <= 7
}

// Returns the day number of the full moon that Easter follows, by Gauss's formulas.
fn Easter.full_moon(self, year: time.Year) -> Int {
  claim result == @tabled_full_moon(year)

  march_21 = Date { year, month: 3, day: 21 }.day_number()
  cycle_year = year % 19
  century = year / 100

  // How many days the Julian calendar is behind, from this year's March on.
  lag = century - century / 4 - 2
  match self {
    :orthodox => march_21 + lag + (19 * cycle_year + 15) % 30
    :western => {
      wait = (19 * cycle_year + 17 + lag - (8 * century + 13) / 25) % 30
      march_21 + if wait == 29 or (wait == 28 and cycle_year > 10) { wait - 1 } else { wait }
    }
  }
}

// The spec functions below are never compiled. They go by epacts, as the churches' tables do, so
// that one slip can't change both them and the code above.

pub spec fn Easter.names(self, date: Date) -> Bool {
  moon = @tabled_full_moon(date.year)

  // Day 3 is January 4, 1970, which was a Sunday.
  time.epoch_day(date) == moon + 7 - (moon - 3).floor_mod(7)
}

// An epact is the moon's age as a year begins.
spec fn Easter.tabled_full_moon(self, year: time.Year) -> Int {
  opaque
  golden_number = year % 19 + 1
  match self {
    :western => {
      century = year / 100 + 1
      dropped_leap_days = 3 * century / 4 - 12
      moon_drift = (8 * century + 5) / 25 - 5
      epact = (11 * golden_number + 20 + moon_drift - dropped_leap_days).floor_mod(30)
      is_moved = epact == 24 or (epact == 25 and golden_number > 11)
      time.epoch_day(Date { year, month: 3, day: 1 })
        + days_from_march_1(if is_moved { epact + 1 } else { epact })
    }
    :orthodox => {
      // In the year 0, the Julian March 1 was day -719,470.
      -719_470 + 365 * year + year / 4 + days_from_march_1((11 * golden_number - 3).floor_mod(30))
    }
  }
}

// The moon is full on day 44 - epact of March, and one before March 21 is too early.
spec fn days_from_march_1(epact: Int) -> Int {
  if 44 - epact < 21 { 73 - epact } else { 43 - epact }
}
