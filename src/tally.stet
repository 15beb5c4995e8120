// Sums up how one step went over several drills.
import ./losses { Overrun }

// How a step went in one drill. With no slack, it held everyone up. The last two are none if that
// drill gave it no standard, or no deadline.
pub data Sample { seconds: Int, slack: Int, overrun: Overrun? = none, met_deadline: Bool? = none }

// The figures for slack cover only the drills in which the step had some. `with_standard` and
// `with_deadline` count the drills that gave it one, and `cost` is the sum of its costs.
pub data Tally {
  drills: Int,
  held_up: Int,
  mean_seconds: Int,
  mean_slack: Int?,
  least_slack: Int?,
  with_standard: Int = 0,
  times_over: Int = 0,
  cost: Int = 0,
  with_deadline: Int = 0,
  deadlines_met: Int = 0,
}

pub fn tally(samples: [Sample]) -> Tally {
  require not samples.is_empty()
  claim is_tally(samples, result)

  slacks = samples.filter(sample => sample.slack != 0).map(sample => sample.slack)
  Tally {
    drills: samples.size,
    held_up: samples.size - slacks.size,
    mean_seconds: mean(samples.map(sample => sample.seconds)) else never,
    mean_slack: mean(slacks),
    least_slack: slacks.min(),
    with_standard: samples.count(sample => sample.overrun is not none),
    times_over: samples.count(sample => sample.overrun is some(it) and it.over > 0),
    cost: samples.sum(sample => sample.overrun?.cost else 0),
    with_deadline: samples.count(sample => sample.met_deadline is not none),
    deadlines_met: samples.count(sample => sample.met_deadline == true),
  }
}

// The nearest whole number to the mean. A half goes up.
pub fn mean(numbers: [Int]) -> Int? {
  claim is_mean(numbers, result)

  if numbers.is_empty() { return none }
  (2 * numbers.sum() + numbers.size).floor_div(2 * numbers.size)
}

pub spec fn is_tally(samples: [Sample], figures: Tally) -> Bool {
  spare = samples.map(sample => sample.slack).filter(slack => slack != 0)
  figures.drills == samples.size
    and figures.held_up == samples.count(sample => sample.slack == 0)
    and is_mean(samples.map(sample => sample.seconds), figures.mean_seconds)
    and is_mean(spare, figures.mean_slack)
    and is_least(spare, figures.least_slack)
    and figures.with_standard == samples.count(sample => sample.overrun is not none)
    and figures.times_over == samples.count(sample => (sample.overrun?.over else 0) > 0)
    and figures.cost == samples.sum(sample => sample.overrun?.cost else 0)
    and figures.with_deadline == samples.count(sample => sample.met_deadline is not none)
    and figures.deadlines_met == samples.count(sample => sample.met_deadline == true)
}

pub spec fn is_mean(numbers: [Int], figure: Int?) -> Bool {
  rounded = figure else return numbers.is_empty()
  -numbers.size < 2 * (rounded * numbers.size - numbers.sum()) <= numbers.size
}

spec fn is_least(numbers: [Int], figure: Int?) -> Bool {
  least = figure else return numbers.is_empty()
  numbers.has(least) and every number in numbers { least <= number }
}

expect mean([1, 2]) == 2 and mean([1, 1, 2]) == 1

test "drills in which a step held everyone up don't water down its slack" {
  samples = [(30, 0), (10, 4), (11, 9)].map(((seconds, slack)) => Sample { seconds, slack })
  expect tally(samples)
    == Tally { drills: 3, held_up: 1, mean_seconds: 17, mean_slack: 7, least_slack: 4 }
}
