// A NaN gets a new total every day. If `totals` searched through those, this would take hours and
// not seconds, and the script would run out of time.
import hours { DateRange, Days, Period, Rule, Schedule, Span }

fn main() -> u8 {
  calendar = Period.parse("0000-01-01 00:00", "9999-12-31 23:59")

  // The only number comes late, so that its total is behind a great many NaNs.
  evenings = Rule<F64> {
    name: "evenings",
    rank: 0,
    days: Days { dates: [DateRange.parse("4000-01-01", "9599-12-31")] },
    spans: [Span.parse("23:00-24:00")],
    value: 20.5,
  }

  totals = Schedule<F64> { default: 0.0 / 0.0, rules: [evenings] }.totals(calendar)
  nan_count = totals.count(total => total.value.is_nan())
  heated = totals.filter(total => total.value == 20.5).map(total => total.minutes)

  days_in_400_years = 146_097
  if nan_count == 25 * days_in_400_years and heated == [14 * days_in_400_years * 60] { return 0 }
  Log.line("got {nan_count} totals of NaN, and {heated} minutes of heating")
  1
}
