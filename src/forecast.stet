// How a plan would go if every step took its standard.
import ../share/steps { Seconds, Step, is_in_order }
import ./timeline { Timeline, is_longest, is_schedule }

// The target or a deadline would be missed by these many seconds, which are 0 if it would be met or
// there's none. `past_deadlines` has an entry for each step.
pub data Forecast { total: Int, past_target: Int, past_deadlines: List<Int> }

// This is none if a step lacks a standard, or there are no steps.
pub fn at_standards(steps: [Step], target: Int?) -> Forecast? {
  require is_in_order(steps)
  claim is_forecast(steps, target, result)

  if steps.is_empty() or steps.any(step => step.standard is none) { return none }

  seconds: List<Seconds> = steps.map(step => Seconds(step.standard else never))
  expected = timeline.assemble(steps, seconds)
  Forecast {
    total: expected.total,
    past_target: timeline.excess(expected.total, target),
    past_deadlines: List.filled_by(steps.size, place => {
      timeline.excess(expected.ends[place], steps[place].deadline)
    }),
  }
}

pub spec fn is_forecast(steps: [Step], target: Int?, forecast: Forecast?) -> Bool {
  is_possible = not steps.is_empty() and every step in steps { step.standard is not none }
  Forecast { total, past_target, past_deadlines } = forecast else return not is_possible
  seconds = steps.map(step => Seconds(step.standard else 0))
  is_possible
    and is_longest(steps, seconds, total)
    and past_target == max(0, total - (target else total))
    and past_deadlines.size == steps.size
    and any timeline: Timeline {
      is_schedule(steps, seconds, timeline.starts, timeline.ends)
        and every place, end in timeline.ends {
          past_deadlines[place] == max(0, end - (steps[place].deadline else end))
        }
    }
}
