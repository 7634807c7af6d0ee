// Makes one call many times, and prints the sum of its answers and the microseconds that it took.
// slow/speed.sh also builds this against the package from before moving holidays, so what that
// lacks is in newer_loads.stet.
import hours { DateRange, Days, LocalMinute, Period, Rule, Schedule, Season, Span, Weekday }

pub type Call = at | next_change | stretches | totals

// Hourly prices, and the other ways in which a plain schedule's rules can be written.
pub type Shape =
  | prices
  | two_dates
  | seasons
  | monthly
  | nights
  | every_day
  | hidden
  | flat_rate
  | flat_rate_first
  | replacing
  | replacing_two_dates
  | replacing_seasons

pub fn into_2027(minutes: Int) -> LocalMinute { LocalMinute { number: 20_819 * 1440 + minutes } }

pub fn one_day(days_into_2027: Int) -> DateRange {
  DateRange.day(into_2027(days_into_2027 * 1440).date())
}

fn hourly_price(index: Size) -> Rule<Int> {
  Rule {
    name: "price {index}",
    rank: 0,
    days: Days { dates: [one_day(index / 24)] },
    spans: [Span { start: index % 24 * 60, minutes: 60 }],
    value: index + 1,
  }
}

fn flat_rate_for_2027() -> Rule<Int> {
  Rule {
    name: "flat rate",
    rank: 1,
    effect: :replace,
    days: Days { dates: [DateRange.parse("2027-01-01", "2027-12-31")] },
    spans: [Span.all_day()],
    value: 7,
  }
}

fn Shape.rule(self, index: Size) -> Rule<Int> {
  var rule = hourly_price(index)
  day = index / 24
  match self {
    :prices | :hidden | :flat_rate | :flat_rate_first | :replacing => {}
    :two_dates | :replacing_two_dates => rule.days = Days {
      dates: [one_day(day), one_day(day + 365)],
    }
    :seasons | :replacing_seasons => {
      month_and_day = "{one_day(day % 365).first}".replace("2027-", "")
      rule.days = Days { seasons: [Season.parse(month_and_day, month_and_day)] }
    }
    :monthly => rule.days = Days { monthly: [:day(day % 31 + 1)] }
    :nights => {
      rule.days = Days { weekdays: [Weekday.all[index % 7]] }
      rule.spans = [Span.parse("20:00-02:00")]
    }
    :every_day => rule.days = Days {}
  }

  if self is :replacing | :replacing_two_dates | :replacing_seasons { rule.effect = :replace }
  rule
}

pub fn Shape.schedule(self, size: Size) -> Schedule<Int> {
  var rules = List<Rule<Int>>()
  if self is :flat_rate_first { rules.push(flat_rate_for_2027()) }
  for index in 0..size { rules.push(@rule(index)) }
  if self is :hidden {
    rules.push(Rule { ..hourly_price(size), rank: 1, effect: :replace, days: Days {} })
  }

  if self is :flat_rate { rules.push(flat_rate_for_2027()) }
  Schedule { default: 0, rules }
}

pub fn Call.answer(self, schedule: Schedule<Int>, minutes: Int) -> Int {
  now = into_2027(minutes)
  match self {
    :at => schedule.at(now).value
    :next_change => schedule.next_change(now, 24h)?.value else 0
    :stretches => schedule.stretches(Period(now, into_2027(minutes + 60))).size
    :totals => schedule.totals(Period(now, into_2027(minutes + 2 * 1440))).size
  }
}

// `answer` is given minutes that are scattered over the year.
pub fn time_calls<Failure>(times: Int, answer: fn(Int) -> Int fails Failure) {
  started = Clock.monotonic()
  var sum = 0
  for n in 0..times { sum += answer(n * 7919 % 525_600) }
  Console.print("{sum} {(Clock.monotonic() - started).micros()}")
}

type Usage {}

Usage is Shown {
  fn text(self) -> Text { "usage: loads SHAPE RULES CALL TIMES" }
}

fn main() {
  [shape_name, size_text, call_name, times_text] = Env.args() else fail Usage {}
  shape = Shape.from_name("{shape_name}") else fail Usage {}
  size = Size.of(size_text.to_int() else fail Usage {}) else fail Usage {}
  call = Call.from_name("{call_name}") else fail Usage {}
  times = times_text.to_int() else fail Usage {}
  schedule = shape.schedule(size)
  time_calls(times, minutes => call.answer(schedule, minutes))
}
