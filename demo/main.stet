// A café's hours over Christmas 2027.
import hours { DateRange, Days, LocalMinute, Period, Rule, Schedule, Season, Span }

type Service = closed | cafe | bar | concert

fn opening_hours() -> Schedule<Service> {
  Schedule {
    default: :closed,
    rules: [
      Rule {
        name: "daytime",
        rank: 0,
        days: Days { weekdays: [:tuesday, :wednesday, :thursday, :friday, :saturday, :sunday] },
        spans: [Span.parse("08:00-18:00")],
        value: :cafe,
      },
      Rule {
        name: "late nights",
        rank: 0,
        days: Days { weekdays: [:thursday, :friday, :saturday] },
        spans: [Span.parse("18:00-02:00")],
        value: :bar,
      },
      Rule {
        name: "winter Sundays",
        rank: 1,
        effect: :replace,
        days: Days { weekdays: [:sunday], seasons: [Season.parse("11-01", "02-29")] },
        spans: [Span.parse("10:00-15:00")],
        value: :cafe,
      },
      Rule {
        name: "live music",
        rank: 1,
        effect: :overlay,
        days: Days { monthly: [:last(:friday)] },
        spans: [Span.parse("20:00-23:00")],
        value: :concert,
      },
      // Thursday's late night still runs into the 24th, since it belongs to the 23rd.
      Rule {
        name: "Christmas",
        rank: 2,
        effect: :replace,
        days: Days { dates: [DateRange.parse("2027-12-24", "2027-12-25")] },
        spans: [],
        value: :closed,
      },
    ],
  }
}

fn print_status(schedule: Schedule<Service>, now: LocalMinute) {
  found = schedule.at(now)
  outlook = match schedule.next_change(now, 7 * 24h) {
    some(change) => "{change.value} from {change.at}"
    none => "no change for a week"
  }

  Console.print("{now}  {found.value} ({found.rule?.name else "no rule"}), then {outlook}")
}

fn main() {
  schedule = opening_hours()
  for now in ["2027-12-24 01:00", "2027-12-24 12:00", "2027-12-27 12:00", "2027-12-31 21:00"] {
    print_status(schedule, LocalMinute.parse(now))
  }

  Console.print("\nNew Year's Eve:")
  for stretch in schedule.stretches(Period.parse("2027-12-31 06:00", "2028-01-01 06:00")) {
    Console.print("{stretch.period}  {stretch.value}")
  }

  Console.print("\nThe sign for Christmas:")
  christmas = DateRange.parse("2027-12-23", "2027-12-26")
  for date in christmas.first.through(christmas.last) {
    for entry in schedule.hours_on(date) { Console.print("{entry.period}  {entry.value}") }
  }

  Console.print("\nDecember:")
  for total in schedule.totals(Period.parse("2027-12-01 00:00", "2028-01-01 00:00")) {
    Console.print("{total.value}: {total.minutes} minutes")
  }
}
