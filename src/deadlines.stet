// Whether a finished drill met the deadlines that it began with, and which steps decided a miss.
import ../share/steps { Seconds, Step, is_in_order }
import ./timeline { Timeline, excess, is_chain, is_timeline, length }

// `decided_by` has the places of the steps that decided a miss, and is empty if it was met.
pub data Verdict { deadline: Int, is_met: Bool, decided_by: List<Int> }

// This is none if the step has no deadline.
pub fn is_met(step: Step, end: Int) -> Bool? {
  step.deadline.map(deadline => excess(end, deadline) == 0)
}

pub fn count_missed(steps: [Step], ends: [Int]) -> Int {
  proved require ends.size == steps.size
  claim result == misses(steps, ends)

  var missed = 0
  for place, step in steps {
    if is_met(step, ends[place]) == false { missed += 1 }
  }

  missed
}

pub fn verdict_on(steps: [Step], seconds: [Seconds], actual: Timeline, place: Int) -> Verdict? {
  proved require is_in_order(steps) and is_timeline(steps, seconds, actual)
  proved require 0 <= place < steps.size
  claim is_verdict(steps, seconds, place, actual.ends[place], result)

  deadline = try steps[place].deadline
  if is_met(steps[place], actual.ends[place]) == true {
    return Verdict { deadline, is_met: true, decided_by: [] }
  }

  is_decider = deciders(steps, actual, place)
  decided_by = List.filled_by(place + 1, it => it).filter(it => is_decider[it])
  Verdict { deadline, is_met: false, decided_by }
}

// Goes back from `last` by every prerequisite that ended last, and gives an entry for each step.
fn deciders(steps: [Step], actual: Timeline, last: Int) -> List<Bool> {
  var found = List.filled(steps.size, false)
  found[last] = true
  for i in reverse 0..last { found[i] = holds_up_any(steps, actual, found, i) }

  found
}

// Whether one of the later steps that are `marked` started the moment that it had this one.
fn holds_up_any(steps: [Step], actual: Timeline, marked: [Bool], i: Int) -> Bool {
  for k in i + 1..steps.size {
    if marked[k] and actual.starts[k] == actual.ends[i] and steps[k].waits_for(steps[i]) {
      return true
    }
  }

  false
}

// ## What the figures mean

pub spec fn misses(steps: [Step], ends: [Int]) -> Int {
  range_list(0, steps.size).count(place => steps[place].deadline is some(due) and ends[place] > due)
}

// Ending exactly on a deadline meets it.
pub spec fn is_verdict(
  steps: [Step],
  seconds: [Seconds],
  place: Int,
  end: Int,
  verdict: Verdict?,
) -> Bool {
  given = verdict else return steps[place].deadline is none
  steps[place].deadline == given.deadline
    and given.is_met == (end <= given.deadline)
    and every other: Int {
      given.decided_by.has(other)
        == (not given.is_met and decides(steps, seconds, other, place, end))
    }
}

// Whether a step is on a chain that ends with `last` and takes `end` seconds. If that's when `last`
// ended, no chain that ends with it is longer.
spec fn decides(steps: [Step], seconds: [Seconds], place: Int, last: Int, end: Int) -> Bool {
  any chain: List<Int> {
    is_chain(steps, chain)
      and chain.last() == last
      and length(seconds, chain) == end
      and chain.has(place)
  }
}
