// Rules, and which of them decides a minute.

must only panic explicitly

import time { Date, DayNumber }

import ./clock_times { Span, minutes_per_day }
import ./days { Days }

// What a rule does to rules of a lower rank on its days. One that overlays them wins only during
// its own spans. One that replaces them drops every span that they'd start on that day.
pub type Effect = overlay | replace

// Gives `value` to the spans that start on each of its days. Where spans overlap, the higher rank
// wins, and then the rule that's later in the list.
pub data Rule<Value: Owned> {
  name: Text,
  rank: Int = 0,
  effect: Effect = :overlay,
  days: Days,
  spans: List<Span>,
  value: Value,
}

// The spec functions below say what a list of rules means, and are never compiled. They name a rule
// by its position, a day by its DayNumber and a minute by its MinuteNumber.

pub spec fn is_for<Value: Owned>(rule: Rule<Value>, day: Int) -> Bool {
  DayNumber.of(day) is some(number) and rule.days.includes(Date.from_day_number(number))
}

pub spec fn replaces<Value: Owned>(rule: Rule<Value>, day: Int) -> Bool {
  rule.effect is :replace and is_for(rule, day)
}

// The rule is for this day, and no rule of a higher rank replaces the day.
pub spec fn is_in_force<Value: Owned>(rules: [Rule<Value>], index: Int, day: Int) -> Bool {
  0 <= index < rules.size
    and is_for(rules[index], day)
    and every other in rules { other.rank <= rules[index].rank or not replaces(other, day) }
}

// One of the rule's spans has this minute in it, if it starts on that day.
pub spec fn reaches<Value: Owned>(rule: Rule<Value>, day: Int, minute: Int) -> Bool {
  any span in rule.spans {
    span.start <= minute - day * 1440 < span.start + span.minutes
  }
}

// A span counts if its rule is in force on the day that it starts, which is this day or the last.
pub spec fn covers<Value: Owned>(rules: [Rule<Value>], index: Int, minute: Int) -> Bool {
  day = minute.floor_div(1440)
  (is_in_force(rules, index, day) and reaches(rules[index], day, minute))
    or (is_in_force(rules, index, day - 1) and reaches(rules[index], day - 1, minute))
}

pub spec fn outranks<Value: Owned>(rules: [Rule<Value>], a: Int, b: Int) -> Bool {
  0 <= a < rules.size
    and 0 <= b < rules.size
    and (rules[a].rank > rules[b].rank or (rules[a].rank == rules[b].rank and a > b))
}

// The highest of the rules that cover this minute, among the first `count`.
pub spec fn winner_among<Value: Owned>(rules: [Rule<Value>], count: Int, minute: Int) -> Int? {
  claim if result is some(best) { 0 <= best < count and covers(rules, best, minute) }
  claim every index in 0..count {
    if covers(rules, index, minute) {
      result is some(best) and (best == index or outranks(rules, best, index))
    }
  }

  if count <= 0 { return none }
  best = winner_among(rules, count - 1, minute)
  if not covers(rules, count - 1, minute) { return best }
  if best is some(other) and outranks(rules, other, count - 1) { best } else { count - 1 }
}

pub spec fn winner_at<Value: Owned>(rules: [Rule<Value>], minute: Int) -> Int? {
  winner_among(rules, rules.size, minute)
}

// One span of one rule on one day. Its ends are minute numbers.
type Piece { rule: Size, start: Int, end: Int }

// The spans that can reach one day, which are its own and those of the day before.
pub type DayPlan { pub readonly day: DayNumber, pieces: List<Piece> }

spec fn holds(pieces: [Piece], index: Int, minute: Int) -> Bool {
  any piece in pieces { piece.rule == index and piece.start <= minute < piece.end }
}

pub spec fn DayPlan.has_minute(self, minute: Int) -> Bool { minute.floor_div(1440) == @day }

// The plan's pieces cover just what the rules do, at each minute of its day.
pub spec fn DayPlan.follows<Value: Owned>(self, rules: [Rule<Value>]) -> Bool {
  (every piece in @pieces { piece.rule < rules.size })
    and every minute in @day * 1440..(@day + 1) * 1440 {
      every index in 0..rules.size {
        holds(@pieces, index, minute) == covers(rules, index, minute)
      }
    }
}

pub fn DayPlan.new<Value: Owned>(rules: [Rule<Value>], day: DayNumber) -> DayPlan {
  claim result.day == day and result.follows(rules)

  var pieces = List<Piece>()
  if DayNumber.of(day - 1) is some(day_before) { add_pieces(edit pieces, rules, day_before) }
  add_pieces(edit pieces, rules, day)
  DayPlan { day, pieces }
}

// Adds the spans that start on this day, apart from those that are replaced.
fn add_pieces<Value: Owned>(edit pieces: List<Piece>, rules: [Rule<Value>], day: DayNumber) {
  proved require every piece in pieces { piece.rule < rules.size }
  claim every piece in pieces { piece.rule < rules.size }
  claim every other: Int {
    every minute: Int {
      holds(pieces, other, minute)
        == (holds(old pieces, other, minute)
          or (is_in_force(rules, other, day) and reaches(rules[other], day, minute)))
    }
  }

  date = Date.from_day_number(day)
  replacing = replacing_rule(rules, day)
  for index, rule in rules {
    invariant every other: Int {
      every minute: Int {
        holds(pieces, other, minute)
          == (holds(old pieces, other, minute)
            or (other < index
              and is_in_force(rules, other, day)
              and reaches(rules[other], day, minute)))
      }
    }

    if replacing is some(top) and rule.rank < rules[top].rank { continue }
    if not rule.days.includes(date) { continue }
    spec before = pieces
    for done, span in rule.spans {
      invariant every piece in pieces { piece.rule < rules.size }
      invariant every other: Int {
        every minute: Int {
          holds(pieces, other, minute)
            == (holds(before, other, minute)
              or (other == index and any earlier in rule.spans[..done] {
                earlier.start <= minute - day * 1440 < earlier.start + earlier.minutes
              }))
        }
      }

      start = day * minutes_per_day + span.start
      pieces.push(Piece { rule: index, start, end: start + span.minutes })
    }
  }
}

// Returns the position of the highest of the rules that replace this day.
pub fn replacing_rule<Value: Owned>(rules: [Rule<Value>], day: DayNumber) -> Size? {
  claim if result is some(best) { best < rules.size and replaces(rules[best], day) }
  claim every index, rule in rules {
    if replaces(rule, day) {
      result is some(best) and (best == index or outranks(rules, best, index))
    }
  }

  date = Date.from_day_number(day)
  var best: Size? = none
  for index, rule in rules {
    if rule.effect is not :replace or not rule.days.includes(date) { continue }
    if best is some(other) and rule.rank < rules[other].rank { continue }
    best = index
  }

  best
}

// Returns the position of the rule that wins this minute of the plan's day, if any covers it.
pub fn DayPlan.winner<Value: Owned>(self, rules: [Rule<Value>], minute: Int) -> Size? {
  proved require @follows(rules) and @has_minute(minute)
  claim result == winner_at(rules, minute)

  var best: Size? = none
  for done, piece in @pieces {
    invariant if best is some(top) { top < rules.size and holds(@pieces, top, minute) }
    invariant every seen in @pieces[..done] {
      if seen.start <= minute < seen.end {
        best is some(top) and (top == seen.rule or outranks(rules, top, seen.rule))
      }
    }

    if minute < piece.start or piece.end <= minute { continue }
    if best is some(other) and (rules[piece.rule].rank, piece.rule) < (rules[other].rank, other) {
      continue
    }

    best = piece.rule
  }

  best
}

// Returns the first minute after this one at which a span starts or ends, or else the day's end.
// The winner can't change before then.
pub fn DayPlan.next_edge(self, minute: Int) -> Int {
  proved require @has_minute(minute)
  claim minute < result <= (@day + 1) * 1440
  claim every later in minute..result { @is_steady(minute, later) }

  var edge = (@day + 1) * minutes_per_day
  for piece in @pieces {
    if minute < piece.start { edge = min(edge, piece.start) }
    if minute < piece.end { edge = min(edge, piece.end) }
  }

  edge
}

// Two minutes of the plan's day are inside the same pieces.
pub spec fn DayPlan.is_steady(self, a: Int, b: Int) -> Bool {
  @has_minute(a) and @has_minute(b) and every piece in @pieces {
    (piece.start <= a < piece.end) == (piece.start <= b < piece.end)
  }
}

pub proof fn steady_minutes_share_a_winner<Value: Owned>(
  plan: DayPlan,
  rules: [Rule<Value>],
  a: Int,
  b: Int,
) {
  require plan.follows(rules) and plan.is_steady(a, b)
  claim winner_at(rules, a) == winner_at(rules, b)
}
