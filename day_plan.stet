// Lays out one day's spans, so that a walk through time can jump from one edge to the next.
//
// A function with a `proved require` isn't `pub`, or each importer would have to prove it again.

part proofs/plans

import time { DayNumber }

import ./clock_times { minutes_per_day }
import ./ranking {
  Rule, covers, day_started, is_in_force, is_top_replacer, outranks, reaches, winner_at,
}
import ./start_day { StartDay }
import ./two_days { TwoDays }

// One span of one rule on one day. Its ends are minute numbers.
type Piece { rule: Size, start: Int, end: Int }

// The spans that can reach one day, which are its own and those of the day before.
pub type DayPlan {
  pub readonly day: DayNumber,
  // The position of the highest rule that replaces the day.
  pub readonly replacing: Size?,
  pieces: List<Piece>,
}

// One of the rule's pieces starts on this day, and has this minute in it.
spec fn holds(pieces: [Piece], index: Int, day: Int, minute: Int) -> Bool {
  any piece in pieces {
    piece.rule == index and piece.start.floor_div(1440) == day and piece.start <= minute < piece.end
  }
}

// `after` holds what `before` does, and the spans of each rule on each day that `starts` picks.
spec fn gained_spans<Value: Owned>(
  before: [Piece],
  after: [Piece],
  rules: [Rule<Value>],
  starts: pure fn(Int, Int) -> Bool,
) -> Bool {
  every index: Int {
    every day: Int {
      every minute: Int {
        holds(after, index, day, minute)
          == (holds(before, index, day, minute)
            or (0 <= index < rules.size
              and starts(index, day)
              and reaches(rules[index], day, minute)))
      }
    }
  }
}

pub spec fn DayPlan.has_minute(self, minute: Int) -> Bool { minute.floor_div(1440) == @day }

// From the start of the plan's day, its pieces cover just what the spans of that day and the day
// before do, each under the day that it started on.
pub spec fn DayPlan.follows<Value: Owned>(self, rules: [Rule<Value>]) -> Bool {
  (every piece in @pieces { piece.rule < rules.size }) and every index: Int {
    every day: Int {
      every minute: Int {
        minute < @day * 1440
          or holds(@pieces, index, day, minute)
            == (day <= @day
              and is_in_force(rules, index, day)
              and reaches(rules[index], day, minute))
      }
    }
  }
}

// This does `add_pieces` for the day and the one before at once, and two_days.stet says why.
pub fn DayPlan.new<Value: Owned>(rules: [Rule<Value>], day: DayNumber) -> DayPlan {
  claim result.day == day and result.follows(rules)
  claim is_top_replacer(rules, day, result.replacing)

  var pieces = List<Piece>()
  days = TwoDays.ending_on(rules, day) else {
    replacing = add_pieces(edit pieces, rules, day)
    return DayPlan { day, replacing, pieces }
  }

  for index in 0..rules.size {
    invariant gained_spans([], pieces, rules, (other, began) => {
      other < index and day - 1 <= began <= day and is_in_force(rules, other, began)
    })

    (starts_yesterday, starts_today) = days.have_in_force(rules, index)
    if starts_yesterday { add_spans(edit pieces, rules, index, days.yesterday.number) }
    if starts_today { add_spans(edit pieces, rules, index, day) }
  }

  DayPlan { day, replacing: days.today.replacing(), pieces }
}

// Makes this the next day's plan, without laying out the present day's spans again.
internal fn DayPlan.advance<Value: Owned>(edit self, rules: [Rule<Value>], next_day: DayNumber) {
  proved require @follows(rules) and next_day == @day + 1
  claim @day == next_day and @follows(rules)

  @pieces.retain(piece => piece.end > next_day * minutes_per_day)
  @replacing = add_pieces(edit @pieces, rules, next_day)
  @day = next_day
}

// Adds the spans of the rules that are in force on this day. Returns the position of the rule that
// replaces it.
fn add_pieces<Value: Owned>(
  edit pieces: List<Piece>,
  rules: [Rule<Value>],
  day: DayNumber,
) -> Size? {
  proved require every piece in pieces { piece.rule < rules.size }
  claim is_top_replacer(rules, day, result)
  claim every piece in pieces { piece.rule < rules.size }
  claim gained_spans(
    old pieces,
    pieces,
    rules,
    (other, began) => began == day and is_in_force(rules, other, day),
  )

  var today = StartDay(day)
  for index, rule in rules {
    if rule.effect is :replace { today.note_replacer(rules, index) }
  }

  for index in 0..rules.size {
    invariant gained_spans(old pieces, pieces, rules, (other, began) => {
      other < index and began == day and is_in_force(rules, other, day)
    })

    if today.has_in_force(rules, index) { add_spans(edit pieces, rules, index, day) }
  }

  today.replacing()
}

// Adds the spans that one rule starts on this day.
inline fn add_spans<Value: Owned>(
  edit pieces: List<Piece>,
  rules: [Rule<Value>],
  index: Size,
  day: DayNumber,
) {
  proved require index < rules.size
  proved require every piece in pieces { piece.rule < rules.size }
  claim every piece in pieces { piece.rule < rules.size }
  claim gained_spans(old pieces, pieces, rules, (other, began) => other == index and began == day)

  for span in rules[index].spans {
    start = day * minutes_per_day + span.start
    pieces.push(Piece { rule: index, start, end: start + span.minutes })
  }
}

// Returns the position of the rule that wins this minute of the plan's day, if any covers it.
internal fn DayPlan.winner<Value: Owned>(self, rules: [Rule<Value>], minute: Int) -> Size? {
  proved require @follows(rules) and @has_minute(minute)
  claim result == winner_at(rules, minute)

  var best: Size? = none
  for done, piece in @pieces {
    invariant if best is some(top) { top < rules.size and covers(rules, top, minute) }
    invariant every seen in @pieces[..done] {
      if seen.start <= minute < seen.end {
        best is some(top) and (top == seen.rule or outranks(rules, top, seen.rule))
      }
    }

    if minute < piece.start or piece.end <= minute { continue }
    if best is some(other) and (rules[piece.rule].rank, piece.rule) < (rules[other].rank, other) {
      continue
    }

    // The piece is a span of a rule that's in force on the day that it starts.
    prove holds(@pieces, piece.rule, piece.start.floor_div(1440), minute)
    best = piece.rule
  }

  best
}

// Returns the day on which a rule's span over this minute started, or the later if there are two.
internal fn DayPlan.start_day<Value: Owned>(
  self,
  rules: [Rule<Value>],
  index: Size,
  minute: Int,
) -> DayNumber {
  proved require @follows(rules) and @has_minute(minute) and covers(rules, index, minute)
  claim result == day_started(rules, index, minute)

  // The span that started today, if there is one, is among the pieces.
  proof pieces_tell_the_span(self, rules, index, minute)
  midnight = @day * minutes_per_day
  started_today =
    @pieces.any(piece => piece.rule == index and midnight <= piece.start <= minute < piece.end)
  if started_today { @day } else { @day - 1 }
}

// Returns the first minute after this one at which a span starts or ends, or else the day's end.
// The winner can't change before then.
internal fn DayPlan.next_edge(self, minute: Int) -> Int {
  proved require @has_minute(minute)
  claim minute < result <= (@day + 1) * 1440
  claim every later in minute..result { @is_steady(minute, later) }

  var edge = (@day + 1) * minutes_per_day
  for piece in @pieces {
    if minute < piece.start { edge = min(edge, piece.start) }
    if minute < piece.end { edge = min(edge, piece.end) }
  }

  edge
}

// Two minutes of the plan's day are inside the same pieces.
pub spec fn DayPlan.is_steady(self, a: Int, b: Int) -> Bool {
  @has_minute(a) and @has_minute(b) and every piece in @pieces {
    (piece.start <= a < piece.end) == (piece.start <= b < piece.end)
  }
}
