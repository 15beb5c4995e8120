// Where a finished drill lost its seconds, against the standards that it began with.
import ../share/steps { Seconds, Step, is_in_order }
import ./timeline { Timeline, excess, is_longest, is_timeline }

// How far a step exceeded its standard, which may be 0, and what that cost the drill.
pub data Overrun { over: Int, cost: Int }

// `overruns` has an entry for each step, which is none if that has no standard.
pub data Losses { total_at_standard: Int, lost: Int, overruns: List<Overrun?> }

// This is none if no step has a standard.
pub fn losses_of(steps: [Step], seconds: [Seconds], actual: Timeline) -> Losses? {
  proved require is_in_order(steps) and is_timeline(steps, seconds, actual)
  claim are_losses(steps, seconds, actual.total, actual.slacks, result)
  claim if result is some(found) { is_fair(found) }

  if steps.all(step => step.standard is none) { return none }

  overs = List.filled_by(steps.size, place => excess(seconds[place], steps[place].standard))
  trimmed = List.filled_by(steps.size, place => Seconds(seconds[place] - overs[place]))
  total_at_standard = timeline.assemble(steps, trimmed).total
  lost = actual.total - total_at_standard
  overruns = List.filled_by(steps.size, place => steps[place].standard.map(_ => Overrun {
    over: overs[place],
    cost: (lost - actual.slacks[place]).clamp(0, overs[place]),
  }))

  Losses { total_at_standard, lost, overruns }
}

// ## What the figures mean

pub spec fn are_losses(
  steps: [Step],
  seconds: [Seconds],
  total: Int,
  slacks: [Int],
  losses: Losses?,
) -> Bool {
  has_standard = any step in steps { step.standard is not none }
  Losses { total_at_standard, lost, overruns } = losses else return not has_standard
  has_standard
    and is_longest(steps, at_standard(steps, seconds), total_at_standard)
    and lost == total - total_at_standard
    and overruns.size == steps.size
    and every place, step in steps {
      is_overrun(step, seconds[place], slacks[place], lost, overruns[place])
    }
}

// Each step that was over takes its standard, and the others what they really took.
spec fn at_standard(steps: [Step], seconds: [Seconds]) -> [Seconds] {
  range_list(0, steps.size).map(place => {
    if steps[place].standard is some(standard) and standard < seconds[place] {
      Seconds(standard)
    } else {
      seconds[place]
    }
  })
}

spec fn is_overrun(step: Step, took: Int, slack: Int, lost: Int, overrun: Overrun?) -> Bool {
  Overrun { over, cost } = overrun else return step.standard is none
  step.standard is some(standard)
    and over == max(0, took - standard)
    and cost == max(0, min(lost - slack, over))
}

// Seconds that were lost are always put down to some step, and no step is blamed for more than it
// was over, or than the drill lost.
pub spec fn is_fair(losses: Losses) -> Bool {
  losses.lost >= 0
    and (losses.lost == 0 or any overrun in losses.overruns { (overrun?.cost else 0) > 0 })
    and every overrun in losses.overruns {
      if overrun is some(it) { 0 <= it.cost <= it.over and it.cost <= losses.lost }
    }
}
