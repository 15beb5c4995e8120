// One drill, as a person sees it.
import calls
import time
import server/backend { User }
import ../share/steps { Step }
import ./account
import ./state { Drill, State }

pub data Heading {
  key id: Text,
  plan_id: Text,
  plan_name: Text,
  number: Int,
  held_on: time.Date,
  target: Int?,
}

// Who has a step.
pub data Part { person_id: Text, person: Text }

// `parts` has an entry for each step.
pub data DrillView { heading: Heading, steps: List<Step>, parts: List<Part> }

pub fn Heading.new(db: State, id: Str, drill: Drill) -> Heading {
  Heading {
    id,
    plan_id: drill.plan_id,
    plan_name: db.plans.get(drill.plan_id)?.name else panic("a plan outlasts its drills"),
    number: drill.number,
    held_on: drill.held_on,
    target: drill.target,
  }
}

pub fn saved_drill(db: State, id: Str) -> Drill {
  db.drills.get(id) else fail calls.not_found("There's no such drill. It may have been discarded.")
}

export query one(_: User, db: State, id: Text) -> DrillView {
  drill = saved_drill(db, id)
  parts = drill.crew.map(person_id => Part { person_id, person: account.name_of(db, person_id) })
  DrillView { heading: Heading(db, id, drill), steps: drill.steps, parts }
}
