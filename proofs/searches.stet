// Lemmas for the search for a substitute.

part of substitutes

proof fn weeks_repeat(substitutes: Substitutes, a: Int, b: Int) {
  claim if (a - b).floor_mod(7) == 0 { substitutes.way(a) == substitutes.way(b) }
}

proof fn search_is_short(substitutes: Substitutes, holiday: Int, day: Int) {
  about substitutes.comes_to(holiday, day)
  claim if substitutes.comes_to(holiday, day) {
    substitutes.way(day) == 0
      and if holiday < day {
        substitutes.way(holiday) == 1 and day <= holiday + max_distance
      } else {
        substitutes.way(holiday) == -1 and holiday - max_distance <= day
      }
  }

  // A longer search would pass a workday, and then the holiday's own weekday again.
  if holiday < day {
    weeks_repeat(substitutes, day, holiday + (day - holiday).floor_mod(7))
    weeks_repeat(substitutes, holiday, holiday + 7)
  } else {
    weeks_repeat(substitutes, day, holiday - (holiday - day).floor_mod(7))
    weeks_repeat(substitutes, holiday, holiday - 7)
  }
}

proof fn substitute_is_a_candidate(
  substitutes: Substitutes,
  holidays: Holidays,
  holiday: Int,
  day: Int,
) {
  about substitutes.makes_up(holidays, holiday, day)
  claim if substitutes.makes_up(holidays, holiday, day) {
    holidays.has(holiday) and substitutes.is_candidate(holidays, holiday, day)
  }
}

// `taken` has the substitutes of the holidays before `end` that come to `day`.
spec fn Substitutes.were_taken(self, holidays: Holidays, day: Int, end: Int, taken: [Int]) -> Bool {
  (every other in taken {
    any earlier in first_day..end {
      @comes_to(earlier, day) and @makes_up(holidays, earlier, other)
    }
  })
    and every earlier in first_day..end {
      every other: Int {
        if @comes_to(earlier, day) and @makes_up(holidays, earlier, other) { taken.has(other) }
      }
    }
}

spec fn Substitutes.knows_free_days(self, holidays: Holidays, holiday: Int, taken: [Int]) -> Bool {
  every day: Int {
    @is_free(holidays, holiday, day)
      == (@is_candidate(holidays, holiday, day) and not taken.has(day))
  }
}

// Holidays that come to one workday come to all the same ones. So only those that come to `day` can
// have taken a day that this holiday wants.
proof fn only_rivals_matter(
  substitutes: Substitutes,
  holidays: Holidays,
  day: Int,
  holiday: Int,
  taken: [Int],
) {
  require substitutes.comes_to(holiday, day), substitutes.were_taken(holidays, day, holiday, taken)
  claim substitutes.knows_free_days(holidays, holiday, taken)
}

// If any day within this distance is free, one of them is the nearest.
pub proof fn some_free_day_is_nearest(
  substitutes: Substitutes,
  holidays: Holidays,
  holiday: Int,
  distance: Int,
) {
  require holidays.has(holiday)
  decreases max(distance, 0)
  claim (every day: Int {
    (day - holiday).abs() > distance or not substitutes.is_free(holidays, holiday, day)
  }) or any day: Int { substitutes.makes_up(holidays, holiday, day) }

  if distance > 0 {
    some_free_day_is_nearest(substitutes, holidays, holiday, distance - 1)
  }
}
