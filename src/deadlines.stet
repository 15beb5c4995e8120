// Whether a finished drill met the deadlines that it began with, and which steps decided a miss.
import ../share/steps { Seconds, Step, is_in_order }
import ./timeline { Timeline, excess, fits_before, is_chain, is_timeline, length }

// `decided_by` has the places of the steps that decided a miss, and is empty if it was met.
pub data Verdict { deadline: Int, is_met: Bool, decided_by: List<Int> }

// This is none if the step has no deadline.
pub fn is_met(step: Step, end: Int) -> Bool? {
  step.deadline.map(deadline => excess(end, deadline) == 0)
}

pub fn count_missed(steps: [Step], ends: [Int]) -> Int {
  proved require ends.size == steps.size
  claim result == misses(steps, ends)

  var missed = 0
  for place, step in steps {
    if is_met(step, ends[place]) == false { missed += 1 }
  }

  missed
}

pub fn verdict_on(steps: [Step], seconds: [Seconds], actual: Timeline, place: Int) -> Verdict? {
  proved require is_in_order(steps) and is_timeline(steps, seconds, actual)
  proved require 0 <= place < steps.size
  claim is_verdict(steps, seconds, place, actual.ends[place], result)

  deadline = try steps[place].deadline
  if is_met(steps[place], actual.ends[place]) == true {
    return Verdict { deadline, is_met: true, decided_by: [] }
  }

  is_decider = deciders(steps, actual, place)
  proof marks_the_deciders(steps, seconds, actual, place, is_decider)
  decided_by = List.filled_by(place + 1, it => it).filter(it => is_decider[it])
  prove every other: Int {
    decided_by.has(other) == (0 <= other <= place and is_decider[other])
  }

  Verdict { deadline, is_met: false, decided_by }
}

// Goes back from `last` by every prerequisite that ended last, and gives an entry for each step.
fn deciders(steps: [Step], actual: Timeline, last: Int) -> List<Bool> {
  proved require 0 <= last < steps.size
    and actual.starts.size == steps.size
    and actual.ends.size == steps.size
  claim is_traced(steps, actual, last, result, 0)

  var found = List.filled(steps.size, false)
  found[last] = true
  for i in reverse 0..last {
    // Only later steps wait for this one, and their entries are already right.
    invariant is_traced(steps, actual, last, found, i + 1)

    found[i] = holds_up_any(steps, actual, found, i)
  }

  found
}

// Whether a later step that's `marked` waited for this one, and started as it ended.
fn holds_up_any(steps: [Step], actual: Timeline, marked: [Bool], i: Int) -> Bool {
  proved require 0 <= i < steps.size and marked.size == steps.size
  proved require actual.starts.size == steps.size and actual.ends.size == steps.size
  claim result == any k in i + 1..steps.size { marked[k] and follows(steps, actual, k, i) }

  for k in i + 1..steps.size {
    if marked[k] and actual.starts[k] == actual.ends[i] and steps[k].waits_for(steps[i]) {
      return true
    }
  }

  false
}

// ## What the figures mean

pub spec fn misses(steps: [Step], ends: [Int]) -> Int {
  range_list(0, steps.size).count(place => steps[place].deadline is some(due) and ends[place] > due)
}

// Ending exactly on a deadline meets it.
pub spec fn is_verdict(
  steps: [Step],
  seconds: [Seconds],
  place: Int,
  end: Int,
  verdict: Verdict?,
) -> Bool {
  opaque

  if seconds.size != steps.size or not 0 <= place < steps.size { return false }
  given = verdict else return steps[place].deadline is none
  steps[place].deadline == given.deadline
    and given.is_met == (end <= given.deadline)
    and every other: Int {
      given.decided_by.has(other)
        == (not given.is_met and decides(steps, seconds, other, place, end))
    }
}

// Whether a step is on a chain that ends with `last` and takes `end` seconds. If that's when `last`
// ended, no chain that ends with it is longer.
spec fn decides(steps: [Step], seconds: [Seconds], place: Int, last: Int, end: Int) -> Bool {
  any chain: List<Int> {
    is_chain_to(steps, seconds, chain, last, end) and chain.has(place)
  }
}

spec fn is_chain_to(steps: [Step], seconds: [Seconds], chain: [Int], last: Int, end: Int) -> Bool {
  is_chain(steps, chain) and chain.last() == last and length(seconds, chain) == end
}

// ## Lemmas

spec fn follows(steps: [Step], actual: Timeline, k: Int, i: Int) -> Bool {
  actual.starts[k] == actual.ends[i] and steps[k].waits_for(steps[i])
}

// `last` is marked and no later step is. Each from `first` on is marked if a marked one follows it.
spec fn is_traced(steps: [Step], actual: Timeline, last: Int, marked: [Bool], first: Int) -> Bool {
  marked.size == steps.size
    and (every k in last..steps.size { marked[k] == (k == last) })
    and every i in first..last {
      marked[i] == any k in i + 1..steps.size { marked[k] and follows(steps, actual, k, i) }
    }
}

proof fn marks_the_deciders(
  steps: [Step],
  seconds: [Seconds],
  actual: Timeline,
  last: Int,
  marked: [Bool],
) {
  require is_in_order(steps) and is_timeline(steps, seconds, actual)
  require 0 <= last < steps.size and is_traced(steps, actual, last, marked, 0)
  claim every i: Int {
    decides(steps, seconds, i, last, actual.ends[last]) == (0 <= i <= last and marked[i])
  }

  prove every i in 0..last + 1 {
    if marked[i] { decides(steps, seconds, i, last, actual.ends[last]) }
  } by {
    if marked[i] {
      decides_itself(steps, seconds, actual, i)
      leads_to_last(steps, seconds, actual, last, marked, i, i)
    }
  }

  prove every chain: List<Int> {
    if is_chain_to(steps, seconds, chain, last, actual.ends[last]) {
      every k in 0..chain.size { marked[chain[k]] }
    }
  } by {
    if is_chain_to(steps, seconds, chain, last, actual.ends[last]) {
      is_all_marked(steps, seconds, actual, last, marked, chain, chain.size - 1)
    }
  }
}

// What decides a step decides any that follows it.
proof fn carries_on(
  steps: [Step],
  seconds: [Seconds],
  actual: Timeline,
  place: Int,
  i: Int,
  k: Int,
) {
  require is_in_order(steps) and is_timeline(steps, seconds, actual) and 0 <= i < k < steps.size
  require follows(steps, actual, k, i) and decides(steps, seconds, place, i, actual.ends[i])
  claim decides(steps, seconds, place, k, actual.ends[k])
    and decides(steps, seconds, k, k, actual.ends[k])

  prove every chain: List<Int> {
    if is_chain_to(steps, seconds, chain, i, actual.ends[i]) and chain.has(place) {
      decides(steps, seconds, place, k, actual.ends[k])
        and decides(steps, seconds, k, k, actual.ends[k])
    }
  } by {
    if is_chain_to(steps, seconds, chain, i, actual.ends[i]) and chain.has(place) {
      only_goes_forward(steps, chain, chain.size - 1)
      prove is_chain_to(steps, seconds, chain + [k], k, actual.ends[k])
    }
  }
}

// So a chain is never too long for a list to hold one more step.
proof fn only_goes_forward(steps: [Step], chain: [Int], k: Int) {
  require is_in_order(steps) and is_chain(steps, chain) and 0 <= k < chain.size
  claim k <= chain[k]
  decreases k

  if k > 0 { only_goes_forward(steps, chain, k - 1) }
}

proof fn decides_itself(steps: [Step], seconds: [Seconds], actual: Timeline, k: Int) {
  require is_in_order(steps) and is_timeline(steps, seconds, actual) and 0 <= k < steps.size
  claim decides(steps, seconds, k, k, actual.ends[k])
  decreases k

  if actual.starts[k] == 0 {
    prove is_chain_to(steps, seconds, [k], k, actual.ends[k])
  } else {
    prove every i in 0..k {
      if follows(steps, actual, k, i) { decides(steps, seconds, k, k, actual.ends[k]) }
    } by {
      if follows(steps, actual, k, i) {
        decides_itself(steps, seconds, actual, i)
        carries_on(steps, seconds, actual, i, i, k)
      }
    }
  }
}

// What decides a marked step decides `last`.
proof fn leads_to_last(
  steps: [Step],
  seconds: [Seconds],
  actual: Timeline,
  last: Int,
  marked: [Bool],
  place: Int,
  i: Int,
) {
  require is_in_order(steps) and is_timeline(steps, seconds, actual)
  require 0 <= i <= last < steps.size and is_traced(steps, actual, last, marked, 0)
  require marked[i] and decides(steps, seconds, place, i, actual.ends[i])
  claim decides(steps, seconds, place, last, actual.ends[last])
  decreases last - i

  prove every k in i + 1..last + 1 {
    if marked[k] and follows(steps, actual, k, i) {
      decides(steps, seconds, place, last, actual.ends[last])
    }
  } by {
    if marked[k] and follows(steps, actual, k, i) {
      carries_on(steps, seconds, actual, place, i, k)
      leads_to_last(steps, seconds, actual, last, marked, place, k)
    }
  }
}

// If a chain is a longest one as far as a marked step, then all of it up to there is marked.
proof fn is_all_marked(
  steps: [Step],
  seconds: [Seconds],
  actual: Timeline,
  last: Int,
  marked: [Bool],
  chain: [Int],
  k: Int,
) {
  require is_in_order(steps) and is_timeline(steps, seconds, actual)
  require 0 <= last < steps.size and is_traced(steps, actual, last, marked, 0)
  require is_chain(steps, chain) and 0 <= k < chain.size
  require marked[chain[k]] and length(seconds, chain[..k + 1]) == actual.ends[chain[k]]
  claim every j in 0..k + 1 { marked[chain[j]] }
  decreases k

  if k > 0 {
    fits_before(steps, seconds, actual, chain, k - 1)
    is_all_marked(steps, seconds, actual, last, marked, chain, k - 1)
  }
}
