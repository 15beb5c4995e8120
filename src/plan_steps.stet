// Adding, editing and removing a plan's steps. None of this touches a drill that has begun.
import calls { Edit, Seen }
import server/backend { Staff }
import ../share/direction { quoted }
import ../share/steps { Deadline, Position, Standard, Step, StepName, is_in_order, max_steps }
import ./names { is_respelling, is_same_name, may_be_given }
import ./ordering { Circle, can_be_ordered, is_without }
import ./plans { saved_plan }
import ./state { Plan, State }

pub data StepDetails {
  name: StepName,
  position: Position,
  after: List<Int> = [],
  standard: Standard? = none,
  deadline: Deadline? = none,
}

fn StepDetails.new(step: Step) -> StepDetails {
  // `update` and its claims share this, so only this claim would notice a mistake in it.
  claim is_as_chosen(step, result)

  Step { name, position, after, standard, deadline, .. } = step
  StepDetails { name, position, after, standard, deadline }
}

// Returns the new step's id.
export mutation add(_: Staff, edit db: State, plan_id: Text, details: StepDetails) -> Int {
  spec before = steps_in(old db, plan_id)
  claim if (old db).counts_its_ids() {
    succeeds
      == ((old db).plans.row(plan_id) is not none
        and before.size < max_steps
        and fits_in(before, none, details))
  }

  claim if succeeds {
    any step in steps_in(db, plan_id) {
      step.id == result
        and is_as_chosen(step, details)
        and is_permutation(steps_in(db, plan_id), before + [step])
    }
  }

  claim identical(db, State { ..old db, plans: db.plans })

  var plan = saved_plan(db, plan_id)
  if plan.steps.size >= max_steps {
    fail calls.invalid("A plan can have up to {max_steps} steps.")
  }

  plan.last_step_id += 1
  step = checked_step(plan, plan.last_step_id, details)

  // Nothing waits for a new step, so it can't make a circle.
  prove if (old db).counts_its_ids() { can_be_ordered(plan.steps + [step]) } by {
    prove every other in plan.steps { not other.waits_for(step) }
    prove not step.waits_for(step)
    prove is_in_order(plan.steps + [step])
  }

  plan.steps = arranged(plan.steps + [step])
  db.plans.put(plan_id, plan)
  step.id
}

export mutation update(
  _: Staff,
  edit db: State,
  plan_id: Text,
  step_id: Int,
  change: Edit<StepDetails>,
) -> StepDetails {
  spec before = steps_in(old db, plan_id)
  claim succeeds
    == ((old db).plans.row(plan_id) is some(was)
      and before.first_where(step => step.id == step_id) is some(shown)
      and change.over(StepDetails(shown)) returns details
      and checked_step(was, step_id, details) returns step
      and can_be_ordered(replacing(before, step)))
  claim if succeeds {
    before.first_where(step => step.id == step_id) is some(shown)
      and any step in steps_in(db, plan_id) {
        step.id == step_id
          and is_as_chosen(step, change.over(StepDetails(shown)))
          and result == StepDetails(step)
          and is_permutation(steps_in(db, plan_id), replacing(before, step))
      }
  }

  claim identical(db, State { ..old db, plans: db.plans })

  var plan = saved_plan(db, plan_id)
  saved = plan.steps.first_where(step => step.id == step_id)
    else fail calls.not_found("That step has been removed.")
  edited = checked_step(plan, step_id, change.over(StepDetails(saved)))
  plan.steps = arranged(replacing(plan.steps, edited))
  db.plans.put(plan_id, plan)

  // It's the step that the claim above asks for.
  prove steps_in(db, plan_id).has(edited)
  StepDetails(edited)
}

export mutation remove(_: Staff, edit db: State, plan_id: Text, seen: Seen<Step>) {
  spec before = steps_in(old db, plan_id)
  claim if succeeds and before.any(step => step.id == seen.value.id) {
    is_without(before, seen.value, steps_in(db, plan_id))
  }

  claim identical(db, State { ..old db, plans: db.plans })

  var plan = saved_plan(db, plan_id)
  saved = plan.steps.first_where(step => step.id == seen.value.id) else return
  seen.check_unchanged(saved)
  plan.steps = ordering.without(plan.steps, saved)
  db.plans.put(plan_id, plan)
}

// Makes the step that `details` describes, if it fits in with the plan's others.
fn checked_step(plan: Plan, id: Int, details: StepDetails) -> Step {
  claim succeeds == fits_in(plan.steps, id, details)
  claim if succeeds { result.id == id and is_as_chosen(result, details) }

  check_names(plan.steps, id, details)
  Step {
    id,
    name: details.name,
    position: spelling_of(plan.steps, id, details.position),
    after: prerequisites(plan.steps, details.after),
    standard: details.standard,
    deadline: details.deadline,
  }
}

fn check_names(steps: [Step], id: Int, details: StepDetails) {
  own: read Step? = steps.first_where(step => step.id == id)
  others = steps.filter(step => step.id != id)
  names.check(:step, details.name, own?.name, others.map(step => Text(step.name)))
  names.check(:position, details.position, own?.position, others.map(step => Text(step.position)))
}

// "driver" is the same seat as "Driver", so it gets the spelling that another step already has.
fn spelling_of(steps: [Step], id: Int, position: Position) -> Position {
  if steps.any(step => step.position == position) { return position }
  steps.first_where(step => step.id != id and is_same_name(step.position, position))?.position
    else position
}

// Gives each of the chosen ids once, if they're all still among the steps.
fn prerequisites(steps: [Step], chosen: [Int]) -> List<Int> {
  var after = List<Int>()
  for needed in chosen {
    if not steps.any(step => step.id == needed) {
      fail calls.invalid("A step that this one waits for has been removed. Take it off the list.")
    }

    if not after.has(needed) { after.push(needed) }
  }

  after
}

fn replacing(steps: [Step], edited: Step) -> List<Step> {
  claim result.size == steps.size and every i, step in steps {
    result[i] == if step.id == edited.id { edited } else { step }
  }

  steps.map(step => if step.id == edited.id { copy edited } else { copy step })
}

fn arranged(steps: [Step]) -> List<Step> {
  claim succeeds == can_be_ordered(steps)
  claim if succeeds { is_permutation(result, steps) }
  claim if succeeds {
    every step in result { steps.has(step) }
  }

  ordering.in_order(steps) catch circle { fail calls.invalid(describe(circle)) }
}

fn describe(circle: Circle) -> Text {
  listed = circle.names.map(name => quoted(name))
  if listed.size == 1 { return "A step can't wait for itself." }

  rest = (listed[1..] + listed[..1]).join(", which waits for ")
  "That would go in a circle: {listed[0]} waits for {rest}."
}

// ## For claims

spec fn steps_in(db: State, plan_id: Str) -> [Step] { db.plans.row(plan_id)?.steps else [] }

// Its name and position may be given or are already there, its name is its own or no other step's,
// and all that it waits for are among `steps`. A new step has no `own_id`.
spec fn fits_in(steps: [Step], own_id: Int?, details: StepDetails) -> Bool {
  (may_be_given(details.name) or steps.any(step => step.name == details.name))
    and (may_be_given(details.position) or steps.any(step => step.position == details.position))
    and (steps.any(step => step.id == own_id and is_respelling(step.name, details.name))
      or every step in steps {
        step.id == own_id or not is_same_name(step.name, details.name)
      })
    and every id in details.after { steps.any(step => step.id == id) }
}

// The step has the figures that the officer gave, and waits for each that they chose and no other.
spec fn is_as_chosen(step: Step, details: StepDetails) -> Bool {
  step.name == details.name
    and step.standard == details.standard
    and step.deadline == details.deadline
    and (step.position == details.position or is_same_name(step.position, details.position))
    and every id: Int { step.after.has(id) == details.after.has(id) }
}
