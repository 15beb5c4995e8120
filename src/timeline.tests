import ./ordering { steps_from }

const diamond: [Str] = ["a", "b a", "c a", "d a", "e bcd"]

test "a step starts when its last prerequisite ends" {
  expect assemble(steps_from(diamond), [5, 30, 12, 20, 50]) == Timeline {
    starts: [0, 5, 5, 5, 35],
    ends: [5, 35, 17, 25, 85],
    slacks: [0, 0, 18, 10, 0],
    total: 85,
    chain: [0, 1, 4],
  }
}

test "the longest chain needn't have the longest step, or end with the last one" {
  timeline = assemble(steps_from(["a", "b a", "c b", "d"]), [10, 10, 10, 25])
  expect timeline.total == 30 and timeline.chain == [0, 1, 2] and timeline.slacks == [0, 0, 0, 5]
}

test "steps in a row share their slack" {
  expect assemble(steps_from(["a", "b a", "c", "d bc"]), [3, 4, 20, 1]).slacks == [13, 13, 0, 0]
}

test "when chains tie, neither has slack, and speeding up just one gains nothing" {
  steps = steps_from(diamond)
  seconds: List<Seconds> = [5, 30, 12, 30, 50]
  expect assemble(steps, seconds).slacks == [0, 0, 18, 0, 0]
  expect possible_gain(steps, seconds, 85, 1) == 0
}

test "a gain stops where the next chain takes over" {
  gains = [0, 1, 2].map(place => possible_gain(steps_from(diamond), [5, 30, 12, 20, 50], 85, place))
  expect gains == [5, 10, 0]
}

test "steps that took no time stay on the chain" {
  timeline = assemble(steps_from(["a", "b a", "c b"]), [0, each(0, 7), 0])
  expect timeline.chain == [0, 1, 2]
}

// Small times make ties and zeros common.
pub data Drawn { links: u8, seconds: Int } where 0 <= seconds <= 4

// The bits of `links` say which of the eight steps before it a step waits for.
pub fn drill_from(drawn: [Drawn]) -> (List<Step>, List<Seconds>) {
  steps = List.filled_by(drawn.size, id => Step {
    id,
    name: "Step",
    position: "Crew",
    after: List.filled_by(id, it => it).filter(it => (drawn[id].links >> (id - it - 1)) & 1 == 1),
  })

  (steps, drawn.map(step => step.seconds))
}

// A slow model, which lists every chain that there is.
pub fn all_chains(steps: [Step]) -> List<List<Int>> {
  var chains = List<List<Int>>()
  for step in steps {
    longer =
      chains.filter(chain => step.after.has(chain[chain.size - 1])).map(chain => chain + [step.id])
    chains.append(longer)
    chains.push([step.id])
  }

  chains
}

test "the figures match those from listing every chain" (drawn: [Drawn; 7]) {
  (steps, seconds) = drill_from(drawn)
  (timeline, chains) = (assemble(steps, seconds), all_chains(steps))
  expect timeline.total == chains.map(chain => chain.sum(it => seconds[it])).max()
  expect chains.has(timeline.chain) and timeline.chain.sum(it => seconds[it]) == timeline.total
  for place in 0..steps.size {
    through = chains.filter(chain => chain.has(place)).map(chain => chain.sum(it => seconds[it]))
    expect timeline.total - timeline.slacks[place] == through.max()
  }
}

test "a step can run late by its slack, and not a second more" (drawn: [Drawn; 7]) {
  (steps, seconds) = drill_from(drawn)
  timeline = assemble(steps, seconds)
  for place, slack in timeline.slacks {
    var slower = copy seconds
    slower[place] += slack
    expect assemble(steps, slower).total == timeline.total
    slower[place] += 1
    expect assemble(steps, slower).total == timeline.total + 1
  }
}
