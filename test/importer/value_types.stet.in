// Makes every call with types of value that the package's own proofs never see.
import scope/hours { Days, Period, Rule, Schedule, Span }

type Price = Decimal(2)
type Room = free | booked(guests: List<Text>)
type Label { text: Text }

Label is Equal {
  fn equals(self, other: Label) -> Bool { @text.equals_no_case_ascii(other.text) }
}

fn use_every_call<Value: Owned + Copy + Equal>(night: Value, day: Value) {
  spans: List<Span> = [Span.parse("09:00-17:00")]
  rule = Rule<Value> { name: "day", rank: 0, days: Days {}, spans, value: day }
  schedule = Schedule<Value> { default: night, rules: [rule] }
  period = Period.parse("2027-01-08 00:00", "2027-01-09 00:00")
  is_right = schedule.at(period.start).value == night
    and schedule.next_change(period.start, 24h)?.value == some(day)
    and schedule.stretches(period).map(stretch => stretch.period.minutes()) == [540, 480, 420]
    and schedule.totals(period).map(total => total.minutes) == [960, 480]
    and schedule.hours_on(period.start.date()).map(entry => entry.period.minutes()) == [480]
  if not is_right { panic("a call gave a wrong answer") }
}

fn main() {
  use_every_call<Bool>(false, true)
  use_every_call<F64?>(none, 20.5)
  use_every_call<Price>(0.10, 0.25)
  use_every_call<Duration>(1h, 5m)
  use_every_call<Room>(:free, :booked(["Ann"]))
  use_every_call<Set<Int>>(Set(), Set.of([1, 2]))
  use_every_call<Map<Text, F64>>(Map(), Map.of_pairs([("hall", 18.0)]))
  use_every_call<Label>(Label { text: "closed" }, Label { text: "open" })
}
