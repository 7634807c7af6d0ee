// A day's hours. January 6, 2027 is a Wednesday. holidays.tests has those under England's holidays.
import hours { Days, Rule, Schedule, Span }

import ./answers { sign }
import ./samples { bar, bar_with, exception, office, yearly }

fn overlay<Value: Owned + Copy>(rank: Int, days: Days, spans: [Str], value: Value) -> Rule<Value> {
  Rule { name: "overlay", rank, days, spans: spans.map(span => Span.parse(span)), value }
}

fn only(rule: Rule<Text>) -> Schedule<Text> { Schedule { default: "closed", rules: [rule] } }

test "a weekday has its hours, and a closed day has none" {
  expect sign(office([]), "2027-01-06") == ["open 09:00 to 17:00"]
  expect sign(office([]), "2027-01-09").is_empty()
}

test "a lunch break splits the day, and is listed unless it has the default's value" {
  closed = overlay<Text>(1, Days { weekdays: [:wednesday] }, ["12:00-13:00"], "closed")
  expect sign(office([closed]), "2027-01-06") == ["open 09:00 to 12:00", "open 13:00 to 17:00"]
  expect sign(office([Rule { ..closed, value: "lunch" }]), "2027-01-06")
    == ["open 09:00 to 12:00", "lunch 12:00 to 13:00", "open 13:00 to 17:00"]
}

test "two rules' hours are one entry if they touch, and two if they're a minute apart" {
  late = overlay<Text>(0, Days { weekdays: [:thursday] }, ["17:00-20:00"], "open")
  expect sign(office([late]), "2027-01-07") == ["open 09:00 to 20:00"]
  expect sign(office([Rule { ..late, spans: [Span.parse("17:01-20:00")] }]), "2027-01-07")
    == ["open 09:00 to 17:00", "open 17:01 to 20:00"]
}

test "a short day has to replace the usual one, and not overlay it" {
  eve = overlay<Text>(1, yearly("12-24"), ["10:00-13:00"], "open")
  expect sign(office([Rule { ..eve, effect: :replace }]), "2027-12-24") == ["open 10:00 to 13:00"]
  expect sign(office([eve]), "2027-12-24") == ["open 09:00 to 17:00"]
}

test "entries are in order of time, whatever the order of the spans" {
  thermostat = Schedule<Int> {
    default: 16,
    rules: [
      overlay(0, Days {}, ["17:00-22:00", "06:30-08:30"], 20),
      overlay(1, Days {}, ["18:00-19:00"], 22),
    ],
  }

  expect sign(thermostat, "2027-01-06")
    == ["20 06:30 to 08:30", "20 17:00 to 18:00", "22 18:00 to 19:00", "20 19:00 to 22:00"]
}

test "a whole day ends at the next midnight, or at the calendar's last minute" {
  hall = only(overlay<Text>(0, yearly("12-31"), ["00:00-24:00"], "open"))
  expect sign(hall, "2027-12-31") == ["open 00:00 to 2028-01-01 00:00"]
  expect sign(hall, "2028-01-01").is_empty()
  expect sign(hall, "9999-12-31") == ["open 00:00 to 23:59"]
}

test "no hours come from before the calendar, or start at its last minute" {
  nights = only(overlay<Text>(0, Days {}, ["23:59-23:59"], "open"))
  expect sign(nights, "0000-01-01") == ["open 23:59 to 0000-01-02 23:59"]
  expect sign(nights, "9999-12-30") == ["open 23:59 to 9999-12-31 23:59"]
  expect sign(nights, "9999-12-31").is_empty()
}

test "a night is listed whole under the day that it started on" {
  expect sign(bar(), "2027-01-08") == ["open 20:00 to 2027-01-09 02:00"]
  expect sign(bar(), "2027-01-09") == ["open 20:00 to 2027-01-10 02:00"]
  expect sign(bar(), "2027-01-10").is_empty()
}

test "a replaced day loses its own night, and leaves the one before whole" {
  schedule = bar_with([exception("2027-01-09", 1, :replace, [], "closed")])
  expect sign(schedule, "2027-01-08") == ["open 20:00 to 2027-01-09 02:00"]
  expect sign(schedule, "2027-01-09").is_empty() and sign(schedule, "2027-01-10").is_empty()
}

test "the rest of a night that the next day interrupts stays with its own day" {
  schedule = bar_with([exception("2027-01-09", 1, :overlay, ["00:30-01:00"], "drill")])
  expect sign(schedule, "2027-01-08")
    == ["open 20:00 to 2027-01-09 00:30", "open 2027-01-09 01:00 to 2027-01-09 02:00"]
  expect sign(schedule, "2027-01-09") == ["drill 00:30 to 01:00", "open 20:00 to 2027-01-10 02:00"]
}

test "where a night overlaps the next day's hours, the winning span has the minutes" {
  (rank, handover) = each((1, "01:00"), (-1, "02:00"))
  schedule = bar_with([exception("2027-01-09", rank, :overlay, ["01:00-05:00"], "open")])
  expect sign(schedule, "2027-01-08") == ["open 20:00 to 2027-01-09 {handover}"]
  expect sign(schedule, "2027-01-09")
    == ["open {handover} to 05:00", "open 20:00 to 2027-01-10 02:00"]
}

test "at one rank, the order of the rules decides which day lists an overlap" {
  night = overlay<Text>(0, Days { weekdays: [:friday] }, ["20:00-02:00"], "open")
  saturday = overlay<Text>(0, Days { weekdays: [:saturday] }, ["00:00-24:00"], "open")
  (rules, handover): (List<Rule<Text>>, Str) =
    each(([night, saturday], "00:00"), ([saturday, night], "02:00"))
  schedule = Schedule<Text> { default: "closed", rules }
  expect sign(schedule, "2027-01-08") == ["open 20:00 to 2027-01-09 {handover}"]
  expect sign(schedule, "2027-01-09") == ["open {handover} to 2027-01-10 00:00"]
}

test "where one rule's spans from two days overlap, the later day has the minutes" {
  schedule = only(overlay<Text>(0, Days {}, ["20:00-02:00", "01:00-05:00"], "open"))
  expect sign(schedule, "2027-01-08") == ["open 01:00 to 05:00", "open 20:00 to 2027-01-09 01:00"]
}

test "a place that never closes has one entry on each day" {
  (span, clock) = each(("00:00-24:00", "00:00"), ("06:00-06:00", "06:00"))
  expect sign(only(overlay<Text>(0, Days {}, [span], "open")), "2027-01-06")
    == ["open {clock} to 2027-01-07 {clock}"]
}
