// Rules with several choices of days, and with substitutes.
import hours {
  DateRange, Days, InvalidInput, LocalMinute, Observance, Period, Rule, Schedule, Season, Span,
  Substitutes, Weekday,
}
import sim
import tasks
import time { Date }

import ./answers { look_up, sign, totals }
import ./samples { office, yearly }

fn holiday(choices: [Days]) -> Rule<Text> {
  Rule {
    name: "holiday",
    rank: 1,
    effect: :replace,
    days: choices[0],
    more_days: copy choices[1..],
    spans: [],
    value: "closed",
  }
}

fn made_up(choices: [Days], earlier: [Weekday], later: [Weekday]) -> Rule<Text> {
  Rule { ..holiday(choices), substitutes: Substitutes(earlier, later, :instead) }
}

fn dated(first: Str, last: Str) -> Days { Days { dates: [DateRange.parse(first, last)] } }

fn england() -> Rule<Text> {
  choices = [
    yearly("01-01"),
    Days { easter: [:western], shift: -2 },
    Days { easter: [:western], shift: 1 },
    Days { monthly: [:nth(1, :monday), :last(:monday)], seasons: [Season.parse("05-01", "05-31")] },
    Days { monthly: [:last(:monday)], seasons: [Season.parse("08-01", "08-31")] },
    yearly("12-25"),
    yearly("12-26"),
  ]

  made_up(choices, [], [:saturday, :sunday])
}

fn federal() -> Rule<Text> {
  made_up(["01-01", "07-04", "12-24", "12-25"].map(day => yearly(day)), [:saturday], [:sunday])
}

// Open every night, with a party for July 4.
fn club(observed: Observance) -> Schedule<Text> {
  nights = Rule<Text> {
    name: "nights",
    rank: 0,
    days: Days {},
    spans: [Span.parse("20:00-02:00")],
    value: "open",
  }

  party = Rule {
    ..holiday([yearly("07-04")]),
    substitutes: Substitutes { later: [:sunday], observed },
    spans: [Span.parse("22:00-04:00")],
    value: "party",
  }

  Schedule { default: "closed", rules: [nights, party] }
}

// Lists the dates from `first` to `last` on which a lookup at 10:00 gives "closed" by this rule.
fn days_of(rule: Rule<Text>, first: Str, last: Str) -> List<Text> {
  schedule = office([rule])
  range = DateRange.parse(first, last)
  var listed = List<Text>()
  for date in range.first.through(range.last) {
    found = schedule.at(LocalMinute.parse("{date} 10:00"))
    if found.value == "closed" and found.rule?.name == some(rule.name) { listed.push("{date}") }
  }

  listed
}

test "a rule has the dates of all its choices, each with its own shift" {
  rule = holiday([
    Days { easter: [:western], shift: 1 },
    yearly("01-01"),
    Days { easter: [:western], shift: -2 },
  ])

  expect days_of(rule, "2027-01-01", "2027-12-31") == ["2027-01-01", "2027-03-26", "2027-03-29"]
}

test "a date that two choices give counts once" {
  rule = Rule {
    ..holiday([yearly("01-06"), Days { ..dated("2027-01-05", "2027-01-05"), shift: 1 }]),
    spans: [Span.parse("10:00-12:00")],
    value: "short",
  }

  expect totals(office([rule]), "2027-01-05 00:00", "2027-01-07 00:00")
    == ["closed 2280", "open 480", "short 120"]
}

test "England's holidays in 2027" {
  expect days_of(england(), "2027-01-01", "2027-12-31").map(date => date.trim_prefix("2027-"))
    == ["01-01", "03-26", "03-29", "05-03", "05-31", "08-30", "12-27", "12-28"]
  expect totals(office([england()]), "2027-01-01 00:00", "2028-01-01 00:00")
    == ["closed 404160", "open 121440"]
}

test "England's holidays and their substitutes have no hours" {
  schedule = office([england()])
  for date in ["2027-03-26", "2027-12-27", "2027-12-28"] {
    expect schedule.hours_on(try Date.parse(date)).is_empty()
  }

  expect sign(schedule, "2027-12-29") == ["open 09:00 to 17:00"]

  year = DateRange.parse("2027-01-01", "2027-12-31")
  entries = year.first.through(year.last).flat_map(date => schedule.hours_on(date))
  expect entries.size == 253 and entries.sum(entry => entry.period.minutes()) == 121_440
}

test "a substitute's night is in its hours, and not in its holiday's" {
  expect sign(club(:instead), "2027-07-04") == ["open 20:00 to 2027-07-05 02:00"]
  expect sign(club(:instead), "2027-07-05") == ["party 22:00 to 2027-07-06 04:00"]
}

test "a substitute passes another holiday, and may be in another year" {
  expect days_of(federal(), "2027-07-01", "2028-01-31")
    == ["2027-07-05", "2027-12-23", "2027-12-24", "2027-12-31"]

  change = try office([federal()]).next_change(LocalMinute.parse("2027-12-30 17:00"), 7 * 24h)
  expect "{change.at} {change.value}" == "2028-01-03 09:00 open"
}

test "neither a substitute nor its holiday is beyond the calendar's ends" {
  expect days_of(federal(), "0000-01-01", "0000-01-07") == ["0000-01-01"]
  expect days_of(federal(), "9999-12-27", "9999-12-31").is_empty()
  expect days_of(made_up([yearly("12-31")], [], [:friday]), "9999-12-25", "9999-12-31")
    == ["9999-12-31"]
}

test "a holiday that finds no free day before the next weekend stays" {
  rule = made_up([dated("2027-12-25", "2027-12-30")], [], [:saturday, :sunday])
  expect days_of(rule, "2027-12-20", "2028-01-10")
    == ["2027-12-26", "2027-12-27", "2027-12-28", "2027-12-29", "2027-12-30", "2027-12-31"]
  expect office([rule]).at(LocalMinute.parse("2028-01-03 10:00")).value == "open"
}

test "of two weekends that want the one free day between them, the earlier gets it" {
  choices = [dated("2027-01-10", "2027-01-12"), dated("2027-01-14", "2027-01-16")]
  expect days_of(made_up(choices, [:saturday], [:sunday]), "2027-01-01", "2027-01-31")
    == ["2027-01-11", "2027-01-12", "2027-01-13", "2027-01-14", "2027-01-15", "2027-01-16"]
}

test "a weekend can have six days, or be in two parts" {
  six: List<Weekday> = [:tuesday, :wednesday, :thursday, :friday, :saturday, :sunday]
  tuesday = dated("2027-01-12", "2027-01-12")
  sunday = dated("2027-01-10", "2027-01-10")
  expect days_of(made_up([tuesday], [], six), "2027-01-01", "2027-01-31") == ["2027-01-18"]
  expect days_of(made_up([sunday], six, []), "2027-01-01", "2027-01-31") == ["2027-01-04"]

  blocked = made_up([dated("2027-01-10", "2027-01-11")], [], [:sunday, :tuesday])
  expect days_of(blocked, "2027-01-01", "2027-01-31") == ["2027-01-10", "2027-01-11"]
}

test "a substitute's spans start on it, and its holiday is left to the other rules" {
  (observed, first_night): (Observance, List<Text>) = each(
    (:instead, ["07-04 20:00 closed", "07-05 02:00 open"]),
    (:as_well, ["07-04 22:00 closed", "07-05 04:00 party"]),
  )

  stretches = club(observed).stretches(Period.parse("2027-07-04 12:00", "2027-07-06 12:00"))
  ends = stretches.map(stretch => "{stretch.period.end} {stretch.value}".replace("2027-", ""))
  expect ends[..2] == first_night
  expect ends[2..] == ["07-05 22:00 closed", "07-06 04:00 party", "07-06 12:00 closed"]
}

test "two rules choose their substitutes without regard to each other" {
  rules = ["12-25", "12-26"].map(day => made_up([yearly(day)], [], [:saturday, :sunday]))
  for rule in rules {
    expect days_of(rule, "2027-12-01", "2027-12-31") == ["2027-12-27"]
  }

  expect office(rules).at(LocalMinute.parse("2027-12-27 10:00")).value == "closed"
  expect office(rules).at(LocalMinute.parse("2027-12-28 10:00")).value == "open"
}

test "a weekday that's made up both ways is refused, and so is a weekend of seven days" {
  sim.allow_panics(1)
  (earlier, later): (List<Weekday>, List<Weekday>) = each(
    ([:saturday], [:saturday]),
    ([], copy Weekday.all[..]),
    (copy Weekday.all[..3], copy Weekday.all[3..]),
  )

  expect Substitutes(earlier, later, :instead) fails InvalidInput { .. }
  expect tasks.isolated(() => Substitutes {
    earlier,
    later,
    observed: :instead,
  }) fails tasks.StopReport { .. }
}

test "a weekday that's listed seven times is still one day" {
  rule = made_up([yearly("07-04")], [], List.filled(7, Weekday.sunday))
  expect days_of(rule, "2027-07-01", "2027-07-31") == ["2027-07-05"]
}

test "a lookup gives the holiday that a substitute stands in for" {
  english = office([england()])
  expect look_up(english, "2027-12-27 10:00") == "closed, outside holiday for 2027-12-25"
  expect look_up(english, "2027-12-28 10:00") == "closed, outside holiday for 2027-12-26"
  expect look_up(english, "2022-12-26 10:00") == "closed, outside holiday"
  expect look_up(english, "2022-12-27 10:00") == "closed, outside holiday for 2022-12-25"
  expect look_up(english, "2027-12-25 10:00") == "closed, outside any rule"

  american = office([federal()])
  expect look_up(american, "2027-07-05 10:00") == "closed, outside holiday for 2027-07-04"
  expect look_up(american, "2027-12-23 10:00") == "closed, outside holiday for 2027-12-25"
  expect look_up(american, "2027-12-24 10:00") == "closed, outside holiday"
  expect look_up(american, "2027-12-31 10:00") == "closed, outside holiday for 2028-01-01"
  expect look_up(american, "0000-01-01 10:00") == "closed, outside holiday"

  crowded = office([made_up([dated("2027-12-25", "2027-12-30")], [], [:saturday, :sunday])])
  expect look_up(crowded, "2027-12-31 10:00") == "closed, outside holiday for 2027-12-25"
  expect look_up(crowded, "2027-12-26 10:00") == "closed, outside holiday"
}

test "a substitute six days earlier is its rule's day, and the holiday no longer is" {
  six: List<Weekday> = [:tuesday, :wednesday, :thursday, :friday, :saturday, :sunday]
  schedule = office([made_up([dated("2027-01-03", "2027-01-03")], six, [])])
  expect look_up(schedule, "2026-12-28 10:00") == "closed, outside holiday for 2027-01-03"
  expect sign(schedule, "2026-12-28").is_empty()
  expect look_up(schedule, "2027-01-03 10:00") == "closed, outside any rule"
}

test "a shifted holiday is made up from the date that it was moved to" {
  rule = made_up([Days { ..yearly("07-01"), shift: 3 }], [], [:sunday])
  expect look_up(office([rule]), "2027-07-05 10:00") == "closed, outside holiday for 2027-07-04"
}

test "a span stands in for what the day that it started on does" {
  expect look_up(club(each(Observance.all)), "2027-07-06 03:00")
    == "party, by holiday for 2027-07-04"
  expect look_up(club(:as_well), "2027-07-05 03:00") == "party, by holiday"
  expect look_up(club(:as_well), "2027-07-05 04:00") == "closed, outside holiday for 2027-07-04"
  expect look_up(club(:instead), "2027-07-05 01:00") == "open, by nights"
}

test "if spans from two days cover a minute, the later day counts unless it was replaced" {
  var schedule = club(:as_well)
  schedule.rules[1].spans.insert(each(0, 1), Span.parse("03:00-05:00"))
  expect look_up(schedule, "2027-07-05 02:59") == "party, by holiday"
  expect look_up(schedule, "2027-07-05 03:00") == "party, by holiday for 2027-07-04"

  schedule.rules.push(Rule { ..holiday([yearly("07-05")]), name: "repairs", rank: 2 })
  expect look_up(schedule, "2027-07-05 03:00") == "party, by holiday"
}
