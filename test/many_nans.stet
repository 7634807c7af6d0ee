// Walks the whole calendar with a NaN on every day, which has to keep one total throughout.
import hours { DateRange, Days, Period, Rule, Schedule, Span }

fn main() -> u8 {
  calendar = Period.parse("0000-01-01 00:00", "9999-12-31 23:59")

  evenings = Rule<F64> {
    name: "evenings",
    rank: 0,
    days: Days { dates: [DateRange.parse("4000-01-01", "9599-12-31")] },
    spans: [Span.parse("23:00-24:00")],
    value: 20.5,
  }

  schedule = Schedule<F64> { default: 0.0 / 0.0, rules: [evenings] }
  totals = schedule.totals(calendar).map(total => (total.value.to_fixed(1), total.minutes))
  stretch_count = schedule.stretches(calendar).size

  days_in_400_years = 146_097
  evening_count = 14 * days_in_400_years
  expected: List<(Text, Int)> = [
    ("NaN", calendar.minutes() - evening_count * 60),
    ("20.5", evening_count * 60),
  ]
  if totals == expected and stretch_count == 2 * evening_count + 1 { return 0 }
  Log.line(
    "got {totals.size} totals, beginning {totals.first_items(2)}, and {stretch_count} stretches"
  )
  1
}
