// The steps of a drill, and what makes a list of them a sound order. The server and the page both
// use these, so anyone can read this file.

pub const max_steps = 60

pub type StepName = Text
  where not it.is_blank() and it.char_count() <= 60, "Name the step, in up to 60 characters."

// A seat on the crew, such as Driver. Each drill puts a person in it.
pub type Position = Text
  where not it.is_blank() and it.char_count() <= 30, "Name a position, in up to 30 characters."

pub type Seconds = Int where 0 <= it <= 3_600, "Enter whole seconds, from 0 to 3,600."

// How long a step should take.
pub type Standard = Int where 1 <= it <= 3_600, "Enter a standard from 1 to 3,600 whole seconds."

// How long after the alarm a step should have ended.
pub type Deadline = Int where 1 <= it <= 7_200, "Enter a deadline from 1 to 7,200 whole seconds."

// `after` has the ids of the steps that have to finish before this one begins.
pub data Step {
  key id: Int,
  name: StepName,
  position: Position,
  after: List<Int>,
  standard: Standard? = none,
  deadline: Deadline? = none,
}

pub fn Step.waits_for(self, other: Step) -> Bool {
  // The code and most claims share this, so only this claim would notice a mistake in it.
  claim result == any id in @after { id == other.id }

  @after.has(other.id)
}

// Whether each step comes later in the list than all that it waits for. Steps that wait for each
// other in a circle can't be listed that way, so a list that passes has no circle.
pub fn is_in_order(steps: [Step]) -> Bool {
  claim result == every i in 0..steps.size {
    every j in i..steps.size { not steps[i].waits_for(steps[j]) }
  }

  for i, step in steps {
    for j in i..steps.size {
      if step.waits_for(steps[j]) { return false }
    }
  }

  true
}

// Whether each id is just one step's, and each prerequisite is one of these steps.
pub fn has_sound_ids(steps: [Step]) -> Bool {
  ids = Set.of(steps.map(step => step.id))
  ids.size == steps.size and steps.all(step => step.after.all(id => ids.has(id)))
}

// Plans and drills save their steps as this type, so neither can hold a circle.
pub type Steps = List<Step> where it.size <= max_steps and is_in_order(it) and has_sound_ids(it)

// Each position that has a step, in the order that they first act.
pub fn positions(steps: [Step]) -> List<Text> {
  var found = List<Text>()
  for step in steps {
    if not found.has(step.position) { found.push(step.position) }
  }

  found
}

// The places of a drill's steps, in the timeline's order. Those that started together keep theirs.
pub fn in_order_of_start(starts: [Int]) -> List<Int> {
  claim is_permutation(result, range_list(0, starts.size))
  claim every i in 1..result.size { starts[result[i - 1]] <= starts[result[i]] }

  List.filled_by(starts.size, place => place).sorted_by(place => starts[place])
}

expect in_order_of_start([0, 5, 42, 5, 48]) == [0, 1, 3, 2, 4]
