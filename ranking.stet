// Rules, and which of them decides a minute.

must only panic explicitly

import time { Date, DayNumber }

import ./clock_times { Span, minutes_per_day }
import ./days { Days }

// What a rule does to rules of a lower rank on its days. One that overlays them wins only during
// its own spans. One that replaces them drops every span that they'd start on that day.
pub type Effect = overlay | replace

// Gives `value` to the spans that start on each of its days. Where spans overlap, the higher rank
// wins, and then the rule that's later in the list.
pub data Rule<Value: Owned> {
  name: Text,
  rank: Int = 0,
  effect: Effect = :overlay,
  days: Days,
  spans: List<Span>,
  value: Value,
}

// One span of one rule on one day. Its ends are minute numbers.
type Piece { rule: Size, start: Int, end: Int }

// The spans that can reach one day, which are its own and those of the day before.
pub type DayPlan { pub readonly day: DayNumber, pieces: List<Piece> }

pub fn DayPlan.new<Value: Owned>(rules: [Rule<Value>], day: DayNumber) -> DayPlan {
  var pieces = List<Piece>()
  if DayNumber.of(day - 1) is some(day_before) { add_pieces(edit pieces, rules, day_before) }
  add_pieces(edit pieces, rules, day)
  DayPlan { day, pieces }
}

// Adds the spans that start on this day, apart from those that are replaced.
fn add_pieces<Value: Owned>(edit pieces: List<Piece>, rules: [Rule<Value>], day: DayNumber) {
  date = Date.from_day_number(day)
  replacing = replacing_rule(rules, day)
  for index, rule in rules {
    if replacing is some(other) and rule.rank < rules[other].rank { continue }
    if not rule.days.includes(date) { continue }
    for span in rule.spans {
      start = day * minutes_per_day + span.start
      pieces.push(Piece { rule: index, start, end: start + span.minutes })
    }
  }
}

// Returns the position of the highest of the rules that replace this day.
pub fn replacing_rule<Value: Owned>(rules: [Rule<Value>], day: DayNumber) -> Size? {
  date = Date.from_day_number(day)
  var best: Size? = none
  for index, rule in rules {
    if rule.effect is not :replace or not rule.days.includes(date) { continue }
    if best is some(other) and rule.rank < rules[other].rank { continue }
    best = index
  }

  best
}

// Returns the position of the rule that wins this minute of the plan's day, if any covers it.
pub fn DayPlan.winner<Value: Owned>(self, rules: [Rule<Value>], minute: Int) -> Size? {
  var best: Size? = none
  for piece in @pieces {
    if minute < piece.start or piece.end <= minute { continue }
    if best is some(other) and (rules[piece.rule].rank, piece.rule) < (rules[other].rank, other) {
      continue
    }

    best = piece.rule
  }

  best
}

// Returns the first minute after this one at which a span starts or ends, or else the day's end.
// The winner can't change before then.
pub fn DayPlan.next_edge(self, minute: Int) -> Int {
  var edge = (@day + 1) * minutes_per_day
  for piece in @pieces {
    if minute < piece.start { edge = min(edge, piece.start) }
    if minute < piece.end { edge = min(edge, piece.end) }
  }

  edge
}
