// Makes one call many times, and prints the sum of its answers and the microseconds that it took.
// slow/speed.sh also builds this against the package from before moving holidays.
import hours { DateRange, Days, LocalMinute, Period, Rule, Schedule, Span }

type Call = at | next_change | stretches

fn into_2027(minutes: Int) -> LocalMinute { LocalMinute { number: 20_819 * 1440 + minutes } }

fn one_day(days_into_2027: Int) -> DateRange {
  DateRange.day(into_2027(days_into_2027 * 1440).date())
}

fn hourly_price(index: Size) -> Rule<Int> {
  Rule {
    name: "price {index}",
    rank: 0,
    days: Days { dates: [one_day(index / 24)] },
    spans: [Span { start: index % 24 * 60, minutes: 60 }],
    value: index + 1,
  }
}

fn Call.answer(self, schedule: Schedule<Int>, minutes: Int) -> Int {
  now = into_2027(minutes)
  match self {
    :at => schedule.at(now).value
    :next_change => schedule.next_change(now, 24h)?.value else 0
    :stretches => schedule.stretches(Period(now, into_2027(minutes + 60))).size
  }
}

type Usage {}

Usage is Shown {
  fn text(self) -> Text { "usage: loads RULES CALL TIMES" }
}

fn main() {
  [size_text, call_name, times_text] = Env.args() else fail Usage {}
  size = Size.of(size_text.to_int() else fail Usage {}) else fail Usage {}
  call = Call.from_name("{call_name}") else fail Usage {}
  times = times_text.to_int() else fail Usage {}
  schedule = Schedule<Int> { default: 0, rules: List.filled_by(size, index => hourly_price(index)) }

  started = Clock.monotonic()
  var sum = 0
  for n in 0..times { sum += call.answer(schedule, n * 7919 % 525_600) }
  Console.print("{sum} {(Clock.monotonic() - started).micros()}")
}
