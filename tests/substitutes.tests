// Holidays that are made up on another day. compare_substitutes.tests has generated ones.
import hours {
  Days, InvalidInput, LocalMinute, Observance, Period, Rule, Schedule, Span, Substitutes, Weekday,
}
import sim
import tasks

import ./answers { days_of, look_up, sign }
import ./samples { dated, england, holiday, made_up, office, yearly }

fn federal() -> Rule<Text> {
  made_up(["01-01", "07-04", "12-24", "12-25"].map(day => yearly(day)), [:saturday], [:sunday])
}

// Open every night, with a party for July 4.
fn club(observed: Observance) -> Schedule<Text> {
  nights = Rule<Text> {
    name: "nights",
    rank: 0,
    days: Days {},
    spans: [Span.parse("20:00-02:00")],
    value: "open",
  }

  party = Rule {
    ..holiday([yearly("07-04")]),
    substitutes: Substitutes { later: [:sunday], observed },
    spans: [Span.parse("22:00-04:00")],
    value: "party",
  }

  Schedule { default: "closed", rules: [nights, party] }
}

test "a substitute's night is in its hours, and not in its holiday's" {
  expect sign(club(:instead), "2027-07-04") == ["open 20:00 to 2027-07-05 02:00"]
  expect sign(club(:instead), "2027-07-05") == ["party 22:00 to 2027-07-06 04:00"]
}

test "a substitute passes another holiday, and may be in another year" {
  expect days_of(federal(), "2027-07-01", "2028-01-31")
    == ["2027-07-05", "2027-12-23", "2027-12-24", "2027-12-31"]

  change = try office([federal()]).next_change(LocalMinute.parse("2027-12-30 17:00"), 7 * 24h)
  expect "{change.at} {change.value}" == "2028-01-03 09:00 open"
}

test "neither a substitute nor its holiday is beyond the calendar's ends" {
  expect days_of(federal(), "0000-01-01", "0000-01-07") == ["0000-01-01"]
  expect days_of(federal(), "9999-12-27", "9999-12-31").is_empty()
  expect days_of(made_up([yearly("12-31")], [], [:friday]), "9999-12-25", "9999-12-31")
    == ["9999-12-31"]
}

test "a holiday that finds no free day before the next weekend stays" {
  rule = made_up([dated("2027-12-25", "2027-12-30")], [], [:saturday, :sunday])
  expect days_of(rule, "2027-12-20", "2028-01-10")
    == ["2027-12-26", "2027-12-27", "2027-12-28", "2027-12-29", "2027-12-30", "2027-12-31"]
  expect office([rule]).at(LocalMinute.parse("2028-01-03 10:00")).value == "open"
}

test "of two weekends that want the one free day between them, the earlier gets it" {
  choices = [dated("2027-01-10", "2027-01-12"), dated("2027-01-14", "2027-01-16")]
  expect days_of(made_up(choices, [:saturday], [:sunday]), "2027-01-01", "2027-01-31")
    == ["2027-01-11", "2027-01-12", "2027-01-13", "2027-01-14", "2027-01-15", "2027-01-16"]
}

test "a weekend can have six days, or be in two parts" {
  six: List<Weekday> = [:tuesday, :wednesday, :thursday, :friday, :saturday, :sunday]
  tuesday = dated("2027-01-12", "2027-01-12")
  sunday = dated("2027-01-10", "2027-01-10")
  expect days_of(made_up([tuesday], [], six), "2027-01-01", "2027-01-31") == ["2027-01-18"]
  expect days_of(made_up([sunday], six, []), "2027-01-01", "2027-01-31") == ["2027-01-04"]

  blocked = made_up([dated("2027-01-10", "2027-01-11")], [], [:sunday, :tuesday])
  expect days_of(blocked, "2027-01-01", "2027-01-31") == ["2027-01-10", "2027-01-11"]
}

test "a substitute's spans start on it, and its holiday is left to the other rules" {
  (observed, first_night): (Observance, List<Text>) = each(
    (:instead, ["07-04 20:00 closed", "07-05 02:00 open"]),
    (:as_well, ["07-04 22:00 closed", "07-05 04:00 party"]),
  )

  stretches = club(observed).stretches(Period.parse("2027-07-04 12:00", "2027-07-06 12:00"))
  ends = stretches.map(stretch => "{stretch.period.end} {stretch.value}".replace("2027-", ""))
  expect ends[..2] == first_night
  expect ends[2..] == ["07-05 22:00 closed", "07-06 04:00 party", "07-06 12:00 closed"]
}

test "two rules choose their substitutes without regard to each other" {
  rules = ["12-25", "12-26"].map(day => made_up([yearly(day)], [], [:saturday, :sunday]))
  for rule in rules {
    expect days_of(rule, "2027-12-01", "2027-12-31") == ["2027-12-27"]
  }

  expect office(rules).at(LocalMinute.parse("2027-12-27 10:00")).value == "closed"
  expect office(rules).at(LocalMinute.parse("2027-12-28 10:00")).value == "open"
}

test "a weekday that's made up both ways is refused, and so is a weekend of seven days" {
  sim.allow_panics(1)
  (earlier, later): (List<Weekday>, List<Weekday>) = each(
    ([:saturday], [:saturday]),
    ([], copy Weekday.all[..]),
    (copy Weekday.all[..3], copy Weekday.all[3..]),
  )

  expect Substitutes(earlier, later, :instead) fails InvalidInput { .. }
  expect tasks.isolated(() => Substitutes {
    earlier,
    later,
    observed: :instead,
  }) fails tasks.StopReport { .. }
}

test "a weekday that's listed seven times is still one day" {
  rule = made_up([yearly("07-04")], [], List.filled(7, Weekday.sunday))
  expect days_of(rule, "2027-07-01", "2027-07-31") == ["2027-07-05"]
}

test "a lookup gives the holiday that a substitute stands in for" {
  english = office([england()])
  expect look_up(english, "2027-12-27 10:00") == "closed, outside holiday for 2027-12-25"
  expect look_up(english, "2027-12-28 10:00") == "closed, outside holiday for 2027-12-26"
  expect look_up(english, "2022-12-26 10:00") == "closed, outside holiday"
  expect look_up(english, "2022-12-27 10:00") == "closed, outside holiday for 2022-12-25"
  expect look_up(english, "2027-12-25 10:00") == "closed, outside any rule"

  american = office([federal()])
  expect look_up(american, "2027-07-05 10:00") == "closed, outside holiday for 2027-07-04"
  expect look_up(american, "2027-12-23 10:00") == "closed, outside holiday for 2027-12-25"
  expect look_up(american, "2027-12-24 10:00") == "closed, outside holiday"
  expect look_up(american, "2027-12-31 10:00") == "closed, outside holiday for 2028-01-01"
  expect look_up(american, "0000-01-01 10:00") == "closed, outside holiday"

  crowded = office([made_up([dated("2027-12-25", "2027-12-30")], [], [:saturday, :sunday])])
  expect look_up(crowded, "2027-12-31 10:00") == "closed, outside holiday for 2027-12-25"
  expect look_up(crowded, "2027-12-26 10:00") == "closed, outside holiday"
}

test "a substitute six days earlier is its rule's day, and the holiday no longer is" {
  six: List<Weekday> = [:tuesday, :wednesday, :thursday, :friday, :saturday, :sunday]
  schedule = office([made_up([dated("2027-01-03", "2027-01-03")], six, [])])
  expect look_up(schedule, "2026-12-28 10:00") == "closed, outside holiday for 2027-01-03"
  expect sign(schedule, "2026-12-28").is_empty()
  expect look_up(schedule, "2027-01-03 10:00") == "closed, outside any rule"
}

test "a shifted holiday is made up from the date that it was moved to" {
  rule = made_up([Days { ..yearly("07-01"), shift: 3 }], [], [:sunday])
  expect look_up(office([rule]), "2027-07-05 10:00") == "closed, outside holiday for 2027-07-04"
}

test "a span stands in for what the day that it started on does" {
  expect look_up(club(each(Observance.all)), "2027-07-06 03:00")
    == "party, by holiday for 2027-07-04"
  expect look_up(club(:as_well), "2027-07-05 03:00") == "party, by holiday"
  expect look_up(club(:as_well), "2027-07-05 04:00") == "closed, outside holiday for 2027-07-04"
  expect look_up(club(:instead), "2027-07-05 01:00") == "open, by nights"
}

test "if spans from two days cover a minute, the later day counts unless it was replaced" {
  var schedule = club(:as_well)
  schedule.rules[1].spans.insert(each(0, 1), Span.parse("03:00-05:00"))
  expect look_up(schedule, "2027-07-05 02:59") == "party, by holiday"
  expect look_up(schedule, "2027-07-05 03:00") == "party, by holiday for 2027-07-04"

  schedule.rules.push(Rule { ..holiday([yearly("07-05")]), name: "repairs", rank: 2 })
  expect look_up(schedule, "2027-07-05 03:00") == "party, by holiday"
}
