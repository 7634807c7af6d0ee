// Saving and reading a schedule. One from before moving holidays still has to open, and those can
// be saved too. The last tests pin what a list means in JSON if it's null, empty or misspelt.
import bytes { Bytes }
import codec
import hours { DateRange, Days, Period, Rule, Schedule, Season, Substitutes }
import json { Json }

import ./samples { bar_with }

data Saved is Json, Bytes { schedule: Schedule<Text> }

fn old_schedule() -> Saved {
  days = Days {
    monthly: [:last(:friday)],
    seasons: [Season.parse("11-01", "02-29")],
    dates: [DateRange.parse("2027-01-01", "2027-12-31")],
  }

  Saved {
    schedule: bar_with([
      Rule { name: "x", rank: 1, effect: :replace, days, spans: [], value: "closed" },
    ]),
  }
}

const old_json = `{"schedule":{"default":"closed","rules":[{"name":"weekend","rank":0,`
  + `"effect":"overlay","days":{"weekdays":["friday","saturday"]},"spans":["20:00-02:00"],`
  + `"value":"open"},{"name":"x","rank":1,"effect":"replace","days":{"monthly":[{"last":"friday"}],`
  + `"seasons":[{"first":{"month":11,"day":1},"last":{"month":2,"day":29}}],`
  + `"dates":[{"first":"2027-01-01","last":"2027-12-31"}]},"spans":[],"value":"closed"}]}}`

const old_bytes = "81ea65822f27e5c8a2061b24df30bc32568194913ae384ac04ce0c5a2bba5ae0e0e062c0850dc00a"
  + "ea477765656b656e6400614b32303a30302d30323a3030446f70656ec066f584ac04ce0c5a2bba5aa102c090f8bb82"
  + "b2c57fd0010b82b2c57fd0181d02a102c090f8bb19535119bf5261c1f8bbc0850de04178016046636c6f736564c0fb"
  + "2546636c6f736564"

test "old JSON is read as it was saved, and written back the same" {
  expect json.decode_strict<Saved>(old_json) == old_schedule()
  expect json.encode(old_schedule()) == old_json
}

test "old bytes are read as they were saved" {
  expect bytes.try_decode<Saved>(try codec.from_hex(old_bytes)) == old_schedule()
}

fn moving_schedule() -> Saved {
  var saved = old_schedule()
  edit rule = saved.schedule.rules[1]
  rule.more_days = [Days { easter: [:orthodox], shift: -366 }]
  rule.substitutes = Substitutes { earlier: [:saturday], later: [:sunday], observed: :instead }
  saved
}

test "moving holidays are read as they were saved" {
  expect json.decode_strict<Saved>(json.encode(moving_schedule())) == moving_schedule()
  expect bytes.try_decode<Saved>(bytes.encode(moving_schedule())) == moving_schedule()
}

test "JSON with too large a shift or an impossible weekend is refused" {
  (good, bad) = each(
    ("-366", "-367"),
    ("-366", "367"),
    (`["sunday"]`, `["saturday"]`),
    (`["sunday"]`, `["sunday","monday","tuesday","wednesday","thursday","friday"]`),
  )

  expect json.try_decode<Saved>(json.encode(moving_schedule()).replace(good, bad)) is none
}

// An office whose holiday has these fields.
fn office_json(holiday_fields: Str) -> Text {
  `{"schedule":{"default":"closed","rules":[`
    + `{"name":"weekdays","rank":0,"spans":["09:00-17:00"],"value":"open",`
    + `"days":{"weekdays":["monday","tuesday","wednesday","thursday","friday"]}},`
    + `{"name":"holiday","rank":1,"effect":"replace","spans":[],"value":"closed",`
    + holiday_fields
    + `}]}}`
}

fn Saved.open_minutes_in_2027(self) -> Int {
  totals = @schedule.totals(Period.parse("2027-01-01 00:00", "2028-01-01 00:00"))
  totals.filter(total => total.value == "open").sum(total => total.minutes)
}

// Reads that office strictly.
fn open_minutes(holiday_fields: Str) -> Int {
  json.decode_strict<Saved>(office_json(holiday_fields)).open_minutes_in_2027()
}

const christmas_eve = `{"dates":[{"first":"2027-12-24","last":"2027-12-24"}]}`

test "a strict reader refuses a misspelt list" {
  expect open_minutes(`"days":` + christmas_eve) == 124_800
  expect open_minutes(`"days":` + christmas_eve.replace("dates", "date")) fails json.Error { .. }
}

test "a lenient reader skips a misspelt list, which puts the holiday on every day" {
  text = office_json(`"days":` + christmas_eve.replace("dates", "date"))
  expect json.decode<Saved>(text).open_minutes_in_2027() == 0
}

test "a null list limits nothing, and an empty one matches no day" {
  name = each("dates", "weekdays", "monthly", "seasons", "easter")
  expect open_minutes(`"days":{"dates":null}`.replace("dates", name)) == 0
  expect open_minutes(`"days":{"dates":[]}`.replace("dates", name)) == 125_280
}

test "a blank first choice is every day, even beside further choices" {
  further = `"more_days":[` + christmas_eve + `]`
  expect open_minutes(`"days":{"dates":[]},` + further) == 124_800
  expect open_minutes(`"days":{},` + further) == 0
}

test "null or no further choices add no day, and a blank one adds every day" {
  first = `"days":` + christmas_eve
  expect open_minutes(first + `,"more_days":null,"substitutes":null`) == 124_800
  expect open_minutes(first + `,"more_days":[]`) == 124_800
  expect open_minutes(first + `,"more_days":[{}]`) == 0
}
