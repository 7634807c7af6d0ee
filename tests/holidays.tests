// Rules with several choices of days.
import hours { DateRange, Days, LocalMinute, Period, Rule, Schedule, Season, Span }

// Open from Monday to Friday, apart from these rules.
fn office(holidays: [Rule<Text>]) -> Schedule<Text> {
  week = Rule<Text> {
    name: "week",
    rank: 0,
    days: Days { weekdays: [:monday, :tuesday, :wednesday, :thursday, :friday] },
    spans: [Span.parse("09:00-17:00")],
    value: "open",
  }

  var schedule = Schedule<Text> { default: "closed", rules: [week] }
  schedule.rules.extend(holidays)
  schedule
}

fn holiday(choices: [Days]) -> Rule<Text> {
  Rule {
    name: "holiday",
    rank: 1,
    effect: :replace,
    days: choices[0],
    more_days: copy choices[1..],
    spans: [],
    value: "closed",
  }
}

fn yearly(day: Str) -> Days { Days { seasons: [Season.parse(day, day)] } }

fn dated(first: Str, last: Str) -> Days { Days { dates: [DateRange.parse(first, last)] } }

// Lists the dates from `first` to `last` on which a lookup at 10:00 gives "closed" by this rule.
fn days_of(rule: Rule<Text>, first: Str, last: Str) -> List<Text> {
  schedule = office([rule])
  range = DateRange.parse(first, last)
  var listed = List<Text>()
  for date in range.first.through(range.last) {
    found = schedule.at(LocalMinute.parse("{date} 10:00"))
    if found.value == "closed" and found.rule?.name == some(rule.name) { listed.push("{date}") }
  }

  listed
}

fn totals(schedule: Schedule<Text>, start: Str, end: Str) -> List<Text> {
  schedule.totals(Period.parse(start, end)).map(total => "{total.value} {total.minutes}")
}

test "a rule has the dates of all its choices, each with its own shift" {
  rule = holiday([
    Days { easter: [:western], shift: 1 },
    yearly("01-01"),
    Days { easter: [:western], shift: -2 },
  ])

  expect days_of(rule, "2027-01-01", "2027-12-31") == ["2027-01-01", "2027-03-26", "2027-03-29"]
}

test "a date that two choices give counts once" {
  rule = Rule {
    ..holiday([yearly("01-06"), Days { ..dated("2027-01-05", "2027-01-05"), shift: 1 }]),
    spans: [Span.parse("10:00-12:00")],
    value: "short",
  }

  expect totals(office([rule]), "2027-01-05 00:00", "2027-01-07 00:00")
    == ["closed 2280", "open 480", "short 120"]
}
