// Where a finished drill lost its seconds, against the standards that it began with.
import ../share/steps { Seconds, Step, is_in_order }
import ./timeline {
  Timeline, excess, fits_after, fits_before, is_longest, is_timeline, length, total_is_longest,
}

// How far a step exceeded its standard, which may be 0, and what that cost the drill.
pub data Overrun { over: Int, cost: Int }

// `overruns` has an entry for each step, which is none if that has no standard.
pub data Losses { total_at_standard: Int, lost: Int, overruns: List<Overrun?> }

// This is none if no step has a standard.
pub fn losses_of(steps: [Step], seconds: [Seconds], actual: Timeline) -> Losses? {
  proved require is_in_order(steps) and is_timeline(steps, seconds, actual)
  claim are_losses(steps, seconds, actual.total, actual.slacks, result)
  claim if result is some(found) { is_fair(found) }

  if steps.all(step => step.standard is none) { return none }

  overs = List.filled_by(steps.size, place => excess(seconds[place], steps[place].standard))
  trimmed = List.filled_by(steps.size, place => Seconds(seconds[place] - overs[place]))
  prove trimmed == at_standard(steps, seconds)
  ideal = timeline.assemble(steps, trimmed)
  lost = actual.total - ideal.total
  overruns = List.filled_by(steps.size, place => steps[place].standard.map(_ => Overrun {
    over: overs[place],
    cost: (lost - actual.slacks[place]).clamp(0, overs[place]),
  }))

  proof loss_has_a_cause(steps, seconds, actual, trimmed, ideal)

  Losses { total_at_standard: ideal.total, lost, overruns }
}

// ## What the figures mean

pub spec fn are_losses(
  steps: [Step],
  seconds: [Seconds],
  total: Int,
  slacks: [Int],
  losses: Losses?,
) -> Bool {
  opaque

  claim if result and losses is some(found) { found.overruns.size == steps.size }

  if seconds.size != steps.size or slacks.size != steps.size { return false }
  has_standard = any step in steps { step.standard is not none }
  Losses { total_at_standard, lost, overruns } = losses else return not has_standard
  has_standard
    and is_longest(steps, at_standard(steps, seconds), total_at_standard)
    and lost == total - total_at_standard
    and overruns.size == steps.size
    and every place, step in steps {
      is_overrun(step, seconds[place], slacks[place], lost, overruns[place])
    }
}

// Each step that was over takes its standard, and the others what they really took.
spec fn at_standard(steps: [Step], seconds: [Seconds]) -> [Seconds] {
  require seconds.size == steps.size
  claim result.size == steps.size

  range_list(0, steps.size).map(place => {
    if steps[place].standard is some(standard) and standard < seconds[place] {
      Seconds(standard)
    } else {
      seconds[place]
    }
  })
}

spec fn is_overrun(step: Step, took: Int, slack: Int, lost: Int, overrun: Overrun?) -> Bool {
  Overrun { over, cost } = overrun else return step.standard is none
  step.standard is some(standard)
    and over == max(0, took - standard)
    and cost == max(0, min(lost - slack, over))
}

// Seconds that were lost are always put down to some step, and no step is blamed for more than it
// was over, or than the drill lost.
pub spec fn is_fair(losses: Losses) -> Bool {
  losses.lost >= 0
    and (losses.lost == 0 or any overrun in losses.overruns { (overrun?.cost else 0) > 0 })
    and every overrun in losses.overruns {
      if overrun is some(it) { 0 <= it.cost <= it.over and it.cost <= losses.lost }
    }
}

// Trimming some steps never adds to the total, and only takes from it if one of them had no slack.
proof fn loss_has_a_cause(
  steps: [Step],
  seconds: [Seconds],
  actual: Timeline,
  trimmed: [Seconds],
  ideal: Timeline,
) {
  require is_in_order(steps)
    and is_timeline(steps, seconds, actual)
    and is_timeline(steps, trimmed, ideal)
  require every place in 0..steps.size { trimmed[place] <= seconds[place] }
  claim ideal.total <= actual.total
  claim ideal.total == actual.total or any place in 0..steps.size {
    trimmed[place] < seconds[place] and actual.slacks[place] == 0
  }

  total_is_longest(steps, seconds, actual)
  total_is_longest(steps, trimmed, ideal)
  sum_le(ideal.chain, place => trimmed[place], place => seconds[place])
  if actual.chain.find_where(place => trimmed[place] < seconds[place]) is some(k) {
    fits_before(steps, seconds, actual, actual.chain, k)
    fits_after(steps, seconds, actual, actual.chain, k)
  } else {
    // Nothing on the longest chain was trimmed, so it's still as long.
    prove length(trimmed, actual.chain) == length(seconds, actual.chain)
  }
}
