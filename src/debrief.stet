// One drill, as a person sees it.
import calls
import time
import server/backend { User }
import ../share/steps { Seconds, Step }
import ./access
import ./account
import ./state { Drill, Report, State }
import ./timeline { Timeline }

pub data Heading {
  key id: Text,
  plan_id: Text,
  plan_name: Text,
  number: Int,
  held_on: time.Date,
  target: Int?,
}

// Who has a step, and whether they've reported it.
pub data Part {
  key place: Int,
  step: Text,
  person_id: Text,
  person: Text,
  is_mine: Bool,
  is_reported: Bool,
  my_seconds: Seconds?,
}

// A step on the timeline.
pub data Bar { start: Int, end: Int, slack: Int, possible_gain: Int, first_shown: Int? }

// `chain` has the places of a longest chain's steps.
pub data Outcome { total: Int, chain: List<Int>, bars: List<Bar> }

// `parts` and the outcome's `bars` have an entry for each step.
pub data DrillView { heading: Heading, steps: List<Step>, parts: List<Part>, outcome: Outcome? }

pub fn Heading.new(db: State, id: Str, drill: Drill) -> Heading {
  Heading {
    id,
    plan_id: drill.plan_id,
    plan_name: db.plans.get(drill.plan_id)?.name else panic("a plan outlasts its drills"),
    number: drill.number,
    held_on: drill.held_on,
    target: drill.target,
  }
}

pub fn saved_drill(db: State, id: Str) -> Drill {
  db.drills.get(id) else fail calls.not_found("There's no such drill. It may have been discarded.")
}

export query one(user: User, db: State, id: Text) -> DrillView {
  drill = saved_drill(db, id)
  DrillView {
    heading: Heading(db, id, drill),
    steps: drill.steps,
    parts: parts_of(db, user, id, drill),
    outcome: access.all_reports(db, id).map(reports => outcome_of(drill.steps, reports)),
  }
}

pub fn parts_of(db: State, user: User, id: Str, drill: Drill) -> List<Part> {
  List.filled_by(drill.steps.size, place => Part {
    place,
    step: drill.steps[place].name,
    person_id: drill.crew[place],
    person: account.name_of(db, drill.crew[place]),
    is_mine: drill.crew[place] == user.id,
    is_reported: db.reports.has((id, place)),
    my_seconds: access.own_report(db, user, id, place)?.seconds,
  })
}

fn outcome_of(steps: [Step], reports: [Report]) -> Outcome {
  seconds = reports.map(report => report.seconds)
  Timeline { starts, ends, slacks, total, chain } = timeline.assemble(steps, seconds)
  bars = List.filled_by(steps.size, place => Bar {
    start: starts[place],
    end: ends[place],
    slack: slacks[place],
    possible_gain: timeline.possible_gain(steps, seconds, total, place),
    first_shown: reports[place].first_shown,
  })

  Outcome { total, chain, bars }
}
