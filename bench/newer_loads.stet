// Like loads.stet, but its rules can be moving holidays, and its call can be `hours_on`.
import hours { Days, Rule, Substitutes }

import ./loads { Call, Shape, into_2027, one_day, time_calls }

// What's added to each of a shape's rules.
type Extra = nothing | shift | easter | more_days | substitutes | everything

fn Extra.add_to(self, edit rule: Rule<Int>, index: Size) {
  if self is :shift | :everything { rule.days.shift = 1 }
  if self is :easter { rule.days.easter = [:western] }
  if self is :more_days | :everything {
    rule.more_days = [Days { dates: [one_day(index / 24 + 100)] }]
  }

  if self is :substitutes | :everything {
    rule.substitutes = Substitutes([:saturday], [:sunday], :instead)
  }
}

type Usage {}

Usage is Shown {
  fn text(self) -> Text { "usage: newer_loads EXTRA SHAPE RULES CALL TIMES" }
}

fn main() {
  [extra_name, shape_name, size_text, call_name, times_text] = Env.args() else fail Usage {}
  extra = Extra.from_name("{extra_name}") else fail Usage {}
  shape = Shape.from_name("{shape_name}") else fail Usage {}
  size = Size.of(size_text.to_int() else fail Usage {}) else fail Usage {}
  times = times_text.to_int() else fail Usage {}
  var schedule = shape.schedule(size)
  for index, edit rule in schedule.rules { extra.add_to(edit rule, index) }

  if "{call_name}" == "hours_on" {
    time_calls(times, minutes => schedule.hours_on(into_2027(minutes).date()).size)
  } else {
    call = Call.from_name("{call_name}") else fail Usage {}
    time_calls(times, minutes => call.answer(schedule, minutes))
  }
}
