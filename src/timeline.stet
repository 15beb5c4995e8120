// Assembles a drill's timeline from the seconds that each step took. A step is known by its place
// in the drill's list, and `seconds` has a time for each place.
import ../share/steps { Seconds, Step, is_in_order }

// Each list but `chain` has an entry for each step. Times are in seconds since the alarm.
pub data Timeline {
  starts: List<Int>,
  ends: List<Int>,
  slacks: List<Int>,  // how much longer each step could have taken without changing the total
  total: Int,
  chain: List<Int>,  // the places of a longest chain, from first to last
}

pub fn assemble(steps: [Step], seconds: [Seconds]) -> Timeline {
  require is_in_order(steps) and seconds.size == steps.size and not steps.is_empty()
  claim is_timeline(steps, seconds, result)
  claim is_longest(steps, seconds, result.total)

  (starts, ends) = schedule(steps, seconds)
  total = ends.max() else never
  last = ends.find_last_where(end => end == total) else never
  slacks = slacks_of(steps, starts, ends, total)
  chain = chain_ending_at(steps, seconds, starts, ends, last)
  assembled = Timeline { starts, ends, slacks, total, chain }
  proof total_is_longest(steps, seconds, assembled)
  assembled
}

// ## What the figures mean

pub spec fn is_timeline(steps: [Step], seconds: [Seconds], timeline: Timeline) -> Bool {
  is_schedule(steps, seconds, timeline.starts, timeline.ends)
    and is_last_end(timeline.ends, timeline.total)
    and are_slacks(steps, timeline.starts, timeline.ends, timeline.total, timeline.slacks)
    and is_chain(steps, timeline.chain)
    and length(seconds, timeline.chain) == timeline.total
}

// Some chain takes this long, and none takes longer.
pub spec fn is_longest(steps: [Step], seconds: [Seconds], total: Int) -> Bool {
  (any chain: List<Int> { is_chain(steps, chain) and length(seconds, chain) == total })
    and every chain: List<Int> {
      if is_chain(steps, chain) { length(seconds, chain) <= total }
    }
}

// A step starts when its last prerequisite ends, or at the alarm if it has none.
pub spec fn is_schedule(steps: [Step], seconds: [Seconds], starts: [Int], ends: [Int]) -> Bool {
  seconds.size == steps.size
    and starts.size == steps.size
    and ends.size == steps.size
    and (every i in 0..steps.size { starts[i] >= 0 and ends[i] == starts[i] + seconds[i] })
    and (every i in 0..steps.size { starts_on_cue(steps, ends, i, starts[i]) })
}

spec fn starts_on_cue(steps: [Step], ends: [Int], i: Int, start: Int) -> Bool {
  (every j in 0..ends.size {
    if steps[i].waits_for(steps[j]) { ends[j] <= start }
  }) and (start == 0 or any j in 0..ends.size { steps[i].waits_for(steps[j]) and ends[j] == start })
}

pub spec fn is_last_end(ends: [Int], total: Int) -> Bool {
  ends.has(total) and every end in ends { end <= total }
}

// A step may run late until it reaches the total, or uses up the slack of one that waits for it.
pub spec fn are_slacks(
  steps: [Step],
  starts: [Int],
  ends: [Int],
  total: Int,
  slacks: [Int],
) -> Bool {
  slacks.size == steps.size and every i in 0..steps.size {
    slacks[i] >= 0 and is_latest_end(steps, starts, slacks, total, i, ends[i] + slacks[i])
  }
}

spec fn is_latest_end(
  steps: [Step],
  starts: [Int],
  slacks: [Int],
  total: Int,
  i: Int,
  latest: Int,
) -> Bool {
  latest <= total
    and (every k in i + 1..steps.size {
      if steps[k].waits_for(steps[i]) { latest <= starts[k] + slacks[k] }
    })
    and (latest == total or any k in i + 1..steps.size {
      steps[k].waits_for(steps[i]) and latest == starts[k] + slacks[k]
    })
}

// The total would have been less by `gain` if the step at `place` had taken no time.
pub spec fn is_gain(steps: [Step], seconds: [Seconds], total: Int, place: Int, gain: Int) -> Bool {
  0 <= place < seconds.size
    and is_longest(steps, seconds[..place] + [0] + seconds[place + 1..], total - gain)
}

// Each step of a chain waits for the one before it.
pub spec fn is_chain(steps: [Step], chain: [Int]) -> Bool {
  (every k in 0..chain.size { 0 <= chain[k] < steps.size })
    and every k in 1..chain.size { steps[chain[k]].waits_for(steps[chain[k - 1]]) }
}

pub spec fn length(seconds: [Seconds], chain: [Int]) -> Int { chain.sum(place => seconds[place]) }

// The total is never understated, and a step that decided it is never let off. No chain is longer
// than the total, and a step's slack is no more than any chain through it falls short by.
pub proof fn no_chain_is_overlooked(steps: [Step], seconds: [Seconds], chain: [Int], k: Int) {
  require is_in_order(steps) and seconds.size == steps.size
  require is_chain(steps, chain) and 0 <= k < chain.size

  spec timeline = assemble(steps, seconds)
  claim 0 <= timeline.slacks[chain[k]] <= timeline.total - length(seconds, chain)

  fits_before(steps, seconds, timeline, chain, k)
  fits_after(steps, seconds, timeline, chain, k)
}

pub proof fn total_is_longest(steps: [Step], seconds: [Seconds], timeline: Timeline) {
  require is_timeline(steps, seconds, timeline)
  claim is_longest(steps, seconds, timeline.total)

  prove every chain: List<Int> {
    if is_chain(steps, chain) and not chain.is_empty() { length(seconds, chain) <= timeline.total }
  } by {
    fits_before(steps, seconds, timeline, chain, chain.size - 1)
  }
}

pub proof fn fits_before(
  steps: [Step],
  seconds: [Seconds],
  timeline: Timeline,
  chain: [Int],
  k: Int,
) {
  require is_schedule(steps, seconds, timeline.starts, timeline.ends)
  require is_chain(steps, chain) and 0 <= k < chain.size
  claim length(seconds, chain[..k + 1]) <= timeline.ends[chain[k]]
  decreases k

  if k > 0 { fits_before(steps, seconds, timeline, chain, k - 1) }
}

pub proof fn fits_after(
  steps: [Step],
  seconds: [Seconds],
  timeline: Timeline,
  chain: [Int],
  k: Int,
) {
  require is_in_order(steps) and is_schedule(steps, seconds, timeline.starts, timeline.ends)
  require are_slacks(steps, timeline.starts, timeline.ends, timeline.total, timeline.slacks)
  require is_chain(steps, chain) and 0 <= k < chain.size

  spec rest = length(seconds, chain) - length(seconds, chain[..k + 1])
  claim timeline.ends[chain[k]] + timeline.slacks[chain[k]] + rest <= timeline.total

  decreases chain.size - k

  if k + 1 < chain.size { fits_after(steps, seconds, timeline, chain, k + 1) }
}

// ## Working them out

// Returns when each step started, and when each ended.
fn schedule(steps: [Step], seconds: [Seconds]) -> (List<Int>, List<Int>) {
  proved require is_in_order(steps) and seconds.size == steps.size
  claim is_schedule(steps, seconds, result.0, result.1)

  var starts = List<Int>(), ends = List<Int>()
  for i in 0..steps.size {
    invariant starts.size == i and ends.size == i

    // The steps so far stay on schedule, since none of them waits for a later one.
    invariant every k in 0..i {
      starts[k] >= 0
        and ends[k] == starts[k] + seconds[k]
        and starts_on_cue(steps, ends, k, starts[k])
    }

    start = start_of(steps, ends, i)
    starts.push(start)
    ends.push(start + seconds[i])
  }

  (starts, ends)
}

fn start_of(steps: [Step], ends: [Int], i: Int) -> Int {
  proved require ends.size == i and i < steps.size
  claim result >= 0 and starts_on_cue(steps, ends, i, result)

  var start = 0
  for j, end in ends {
    if steps[i].waits_for(steps[j]) { start = max(start, end) }
  }

  start
}

fn slacks_of(steps: [Step], starts: [Int], ends: [Int], total: Int) -> List<Int> {
  proved require starts.size == steps.size and ends.size == steps.size
  proved require every i in 0..steps.size {
    ends[i] <= total and starts_on_cue(steps, ends, i, starts[i])
  }

  claim are_slacks(steps, starts, ends, total, result)

  var slacks = List.filled(steps.size, 0)
  for i in reverse 0..steps.size {
    // Only later steps wait for this one, and their slacks are already right.
    invariant every k in i + 1..steps.size {
      slacks[k] >= 0 and is_latest_end(steps, starts, slacks, total, k, ends[k] + slacks[k])
    }

    slacks[i] = latest_end_of(steps, starts, slacks, total, i) - ends[i]
  }

  slacks
}

// The latest that a step could have ended. `slacks` only has to be right for the steps after it.
fn latest_end_of(steps: [Step], starts: [Int], slacks: [Int], total: Int, i: Int) -> Int {
  proved require 0 <= i < steps.size and starts.size == steps.size and slacks.size == steps.size
  claim is_latest_end(steps, starts, slacks, total, i, result)

  var latest = total
  for k in i + 1..steps.size {
    if steps[k].waits_for(steps[i]) { latest = min(latest, starts[k] + slacks[k]) }
  }

  latest
}

// Goes back from `last` to the alarm, each time by a prerequisite that ended last.
fn chain_ending_at(
  steps: [Step],
  seconds: [Seconds],
  starts: [Int],
  ends: [Int],
  last: Int,
) -> List<Int> {
  proved require is_in_order(steps)
    and is_schedule(steps, seconds, starts, ends)
    and 0 <= last < steps.size
  claim is_chain(steps, result) and result.last() == last and length(seconds, result) == ends[last]
  decreases last

  for j in 0..last {
    if steps[last].waits_for(steps[j]) and ends[j] == starts[last] {
      // allow(deep-input): It goes no deeper than a drill has steps.
      return chain_ending_at(steps, seconds, starts, ends, j) + [last]
    }
  }

  [last]
}

// How much sooner the drill would have ended if this step had taken no time. That's less than the
// step took if another chain would then be the longest.
pub fn possible_gain(steps: [Step], seconds: [Seconds], total: Int, place: Int) -> Int {
  claim is_gain(steps, seconds, total, place, result)

  var faster: List<Seconds> = seconds
  faster[place] = 0
  total - assemble(steps, faster).total
}

// How far a time is past a limit, such as a standard or a deadline. It's 0 if there's no limit.
pub fn excess(seconds: Int, limit: Int?) -> Int {
  if limit is some(allowed) and seconds > allowed { seconds - allowed } else { 0 }
}
