test "a local minute reads back from its text and from its parts" (minute: LocalMinute) {
  expect LocalMinute.parse("{minute}") == minute
  expect LocalMinute.of(minute.date(), minute.time_of_day()) == minute
}

test "a local minute may have a T and seconds" {
  expect "{LocalMinute.parse("2027-01-08T23:30:59")}" == "2027-01-08 23:30"
  expect LocalMinute.parse("1969-12-31 23:59").number == -1
}

test "what isn't a local time is refused" {
  text = each("", "2027-01-08", "2027-02-29 10:00", "2027-01-08 24:00", "2027-01-08T10:00Z")
  expect LocalMinute.parse(text) fails InvalidInput { .. }
}

test "local minutes end where the calendar does" {
  first = LocalMinute.parse("0000-01-01 00:00")
  last = LocalMinute.parse("9999-12-31 23:59")
  expect first.number == first_minute and last.number == last_minute and first < last
  expect first.plus_minutes(last_minute - first_minute) == last
  expect first.plus_minutes(-1) is none and last.plus_minutes(1) is none
  expect last.plus_minutes(Int.max_value()) is none
}

test "a period is as long as the step from its start to its end" (a: LocalMinute, b: LocalMinute) {
  period = Period(min(a, b), max(a, b))
  expect period.start.plus_minutes(period.minutes()) == period.end
  expect period.end.plus_minutes(-period.minutes()) == period.start
}

test "a period may be empty, but can't run backward" {
  expect Period.parse("2027-01-08 09:00", "2027-01-09 10:00").minutes() == 25 * 60
  expect Period.parse("2027-01-08 09:00", "2027-01-08 09:00").minutes() == 0
  expect Period.parse("2027-01-08 09:00", "2027-01-08 08:59") fails InvalidInput {
    given: "2027-01-08 09:00 to 2027-01-08 08:59",
    ..,
  }
}

test Span.parse {
  "09:00-17:30"  => Span { start: 540, minutes: 510 }
  "9:00 - 17:30" => Span { start: 540, minutes: 510 }
  "22:00-02:00"  => Span { start: 1320, minutes: 240 }
  "22:00-24:00"  => Span { start: 1320, minutes: 120 }
  "22:00-00:00"  => Span { start: 1320, minutes: 120 }
  "06:00-06:00"  => Span { start: 360, minutes: 1440 }
  "00:00-24:00"  => Span.all_day()
}

test "a span lasts until the clock next shows its end" (start: MinuteOfDay, other: MinuteOfDay) {
  end = each(other, start, (start + 1) % 1440, (start + 1439) % 1440)
  var minutes = 1
  while (start + minutes) % 1440 != end { minutes += 1 }
  text = [start, end].map(at => "{at / 60}:{(at % 60).zero_pad(2)}").join("-")
  expect Span.parse(text) == Span { start, minutes }
}

test "a span prints as it's usually written" {
  text = each("09:00-17:30", "22:00-02:00", "22:00-24:00", "06:00-06:00", "00:00-24:00")
  expect "{Span.parse(text)}" == text
}

test "what isn't a span is refused" {
  text =
    each("", "09:00", "9-17", "09:0-17:00", "09:60-17:00", "24:00-02:00", "09:00-24:01", ":00-1:00")
  expect Span.parse(text) fails InvalidInput { .. }
}

test "a stray digit in a span is refused" {
  expect Span.parse(each("009:00-17:00", "09:030-17:00")) fails InvalidInput { .. }
}

test "a span reads back from its text" (span: Span) { expect Span.parse("{span}") == span }

test "a refusal says what was expected" {
  message = "{Span.parse("9-5")}" catch e { "{e}" }
  expect message == `"9-5" isn't a span such as 09:00-17:30`
}

test "a refused period says which end was wrong" {
  expect Period.parse("2027-01-08 09:00", "noon") fails InvalidInput { given: "noon", .. }
}
