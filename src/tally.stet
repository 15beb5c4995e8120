// Sums up how one step went over several drills.

// How a step went in one drill. With no slack, it held everyone up.
pub data Sample { seconds: Int, slack: Int }

// The figures for slack cover only the drills in which the step had some.
pub data Tally { drills: Int, held_up: Int, mean_seconds: Int, mean_slack: Int?, least_slack: Int? }

pub fn tally(samples: [Sample]) -> Tally {
  require not samples.is_empty()
  claim result.drills == samples.size
  claim result.held_up == samples.count(sample => sample.slack == 0)

  slacks = samples.filter(sample => sample.slack != 0).map(sample => sample.slack)
  Tally {
    drills: samples.size,
    held_up: samples.size - slacks.size,
    mean_seconds: mean(samples.map(sample => sample.seconds)) else never,
    mean_slack: mean(slacks),
    least_slack: slacks.min(),
  }
}

// The nearest whole number to the mean. A half goes up.
pub fn mean(numbers: [Int]) -> Int? {
  claim (result is none) == numbers.is_empty()
  claim if result is some(rounded) {
    -numbers.size < 2 * (rounded * numbers.size - numbers.sum()) <= numbers.size
  }

  if numbers.is_empty() { return none }
  (2 * numbers.sum() + numbers.size).floor_div(2 * numbers.size)
}

expect mean([1, 2]) == 2 and mean([1, 1, 2]) == 1

test "drills in which a step held everyone up don't water down its slack" {
  samples = [(30, 0), (10, 4), (11, 9)].map(((seconds, slack)) => Sample { seconds, slack })
  expect tally(samples)
    == Tally { drills: 3, held_up: 1, mean_seconds: 17, mean_slack: 7, least_slack: 4 }
}
