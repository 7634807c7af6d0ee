// A lookup passes over a rule whose one range of dates is far away, and a walk that goes on to the
// next day doesn't. They have to agree.
import hours { DateRange, Days, LocalMinute, Period, Rule, Schedule, Span, Substitutes, Weekday }
import time

import ./samples { exception }
import ./sketches { Weekend }

test "a night that's made up six days later, over February's end, is found a week on" {
  // February 22, 2027 is a Monday.
  var rule = exception("2027-02-22", 0, each(:overlay, :replace), ["20:00-02:00"], "open")
  rule.substitutes = Substitutes([], Weekday.all.filter(day => day is not :sunday), :instead)
  schedule = Schedule<Text> { default: "closed", rules: [rule] }
  expect schedule.at(LocalMinute.parse("2027-03-01 01:00")).value == "open"
}

type Offset = Int where 0 <= it < 40

data Sketch {
  year: time.Year,
  first: Offset,
  last: Offset,
  shift: Offset?,
  further: Offset?,
  weekend: Weekend?,
}

test "lookups agree with a walk all around one range of dates" (sketch: Sketch) {
  start = LocalMinute.parse("{min(sketch.year, 9998).zero_pad(4)}-{each("02", "12")}-01 00:00")
  dates = start.date().through(try start.date().plus_days(100))
  first = dates[10 + min(sketch.first, sketch.last)]
  last = dates[10 + max(sketch.first, sketch.last)]
  rule = Rule<Bool> {
    name: "dated",
    rank: 0,
    effect: each(:overlay, :replace),
    days: Days { dates: [DateRange { first, last }], shift: sketch.shift },
    more_days: if sketch.further is some(at) {
      [Days { dates: [DateRange.day(dates[at])] }]
    } else {
      none
    },
    substitutes: sketch.weekend.map(weekend => weekend.substitutes()),
    spans: [Span.parse("12:00-12:00")],
    value: true,
  }

  schedule = Schedule<Bool> { default: false, rules: [rule] }
  for stretch in schedule.stretches(Period(start, try start.plus_minutes(100 * 1440))) {
    for number in stretch.period.start.number..stretch.period.end.number by 720 {
      expect schedule.at(LocalMinute { number }).value == stretch.value
    }
  }
}
