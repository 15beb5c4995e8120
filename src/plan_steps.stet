// Adding, editing and removing a plan's steps. None of this touches a drill that has begun.
import calls { Edit, Seen }
import unicode
import server/backend { Staff }
import ../share/steps { Position, Step, StepName, max_steps }
import ./ordering { Circle }
import ./plans { saved_plan }
import ./state { Plan, State }

pub data StepDetails { name: StepName, position: Position, after: List<Int> = [] }

fn StepDetails.new(step: Step) -> StepDetails {
  StepDetails { name: step.name, position: step.position, after: step.after }
}

// Returns the new step's id.
export mutation add(_: Staff, edit db: State, plan_id: Text, details: StepDetails) -> Int {
  var plan = saved_plan(db, plan_id)
  if plan.steps.size >= max_steps {
    fail calls.invalid("A plan can have up to {max_steps} steps.")
  }

  plan.last_step_id += 1
  step = checked_step(plan, plan.last_step_id, details)
  plan.steps = arranged(plan.steps + [step])
  db.plans.put(plan_id, plan)
  step.id
}

export mutation update(
  _: Staff,
  edit db: State,
  plan_id: Text,
  step_id: Int,
  change: Edit<StepDetails>,
) -> StepDetails {
  var plan = saved_plan(db, plan_id)
  saved = plan.steps.first_where(step => step.id == step_id)
    else fail calls.not_found("That step has been removed.")
  edited = checked_step(plan, step_id, change.over(StepDetails(saved)))
  plan.steps = arranged(replacing(plan.steps, edited))
  db.plans.put(plan_id, plan)
  StepDetails(edited)
}

export mutation remove(_: Staff, edit db: State, plan_id: Text, seen: Seen<Step>) {
  var plan = saved_plan(db, plan_id)
  saved = plan.steps.first_where(step => step.id == seen.value.id) else return
  seen.check_unchanged(saved)
  plan.steps = ordering.without(plan.steps, saved)
  db.plans.put(plan_id, plan)
}

// Makes the step that `details` describes, if it fits in with the plan's others.
fn checked_step(plan: Plan, id: Int, details: StepDetails) -> Step {
  others = plan.steps.filter(step => step.id != id)
  if others.any(other => is_same_name(other.name, details.name)) {
    fail calls.invalid("Another step already has that name.", field: "name")
  }

  var after = List<Int>()
  for needed in details.after {
    if not plan.steps.any(step => step.id == needed) {
      fail calls.invalid("A step that this one waits for has been removed. Take it off the list.")
    }

    if not after.has(needed) { after.push(needed) }
  }

  // "driver" is the same seat as "Driver", so it gets the spelling that's already in use.
  position = others.first_where(other => is_same_name(other.position, details.position))?.position
  Step { id, name: details.name, position: position else details.position, after }
}

fn is_same_name(a: Str, b: Str) -> Bool { unicode.name_key(a) == unicode.name_key(b) }

fn replacing(steps: [Step], edited: Step) -> List<Step> {
  claim result.size == steps.size and every i, step in steps {
    result[i] == if step.id == edited.id { edited } else { step }
  }

  steps.map(step => if step.id == edited.id { copy edited } else { copy step })
}

fn arranged(steps: [Step]) -> List<Step> {
  claim if succeeds {
    every step in result { steps.has(step) }
  }

  ordering.in_order(steps) catch circle { fail calls.invalid(describe(circle)) }
}

fn describe(circle: Circle) -> Text {
  names = circle.names.map(name => "“{name}”")
  if names.size == 1 { return "A step can't wait for itself." }

  rest = (names[1..] + names[..1]).join(", which waits for ")
  "That would go in a circle: {names[0]} waits for {rest}."
}
