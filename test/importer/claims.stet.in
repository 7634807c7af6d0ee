// An importer's own claims, which use two of the package's terms by their former names.
import scope/hours { Period, Schedule, Stretch, Total, are_in_order }
import time { Date }

fn sign(schedule: Schedule<Int>, date: Date) -> List<Stretch<Int>> {
  claim are_in_order(result)

  schedule.hours_on(date)
}

fn bill(schedule: Schedule<Int>, period: Period) -> List<Total<Int>> {
  claim schedule.is_in_order(result, period.start.number, period.end.number)

  schedule.totals(period)
}

fn main() {
  schedule = Schedule<Int> { default: 0 }
  day = Period.parse("2027-01-08 00:00", "2027-01-09 00:00")
  Console.print("{sign(schedule, day.start.date()).size} {bill(schedule, day).size}")
}
