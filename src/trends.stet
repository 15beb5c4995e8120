// How a plan's drills went, taken together. A drill only counts once it's fully reported.
import server/backend { User }
import ../share/steps { Step }
import ./debrief { Heading }
import ./overview { timeline_of }
import ./state { State }
import ./tally { Sample, Tally }
import ./timeline { Timeline }

// How many of the latest drills to look at.
pub type DrillCount = Int where 1 <= it <= 100

pub data DrillTotal { heading: Heading, total: Int }

// `samples` has an entry for each drill, which is none if that didn't have the step.
pub data StepTrend {
  key id: Int,
  name: Text,
  is_in_plan: Bool,
  samples: List<Sample?>,
  tally: Tally,
}

// `drills` runs from the earliest to the latest, and `steps` from the most often on the longest
// chain to the least.
pub data Trends {
  plan_id: Text,
  drills: List<DrillTotal>,
  mean_total: Int?,
  steps: List<StepTrend>,
}

data Finished { heading: Heading, steps: List<Step>, timeline: Timeline }

// With no `plan_id`, or one that's gone, this takes the plan of the drill that was held last. It's
// none if there are no drills either.
export query of_plan(_: User, db: State, plan_id: Text, count: DrillCount) -> Trends? {
  id = if db.plans.has(plan_id) { plan_id } else { try latest_plan_id(db) }
  plan = try db.plans.get(id)
  finished = latest_finished(db, id, count)

  // A step goes by its latest name, so the plan is asked before the drills.
  var known = copy plan.steps
  for drill in reverse finished {
    for step in drill.steps {
      if not known.any(other => other.id == step.id) { known.push(step) }
    }
  }

  trends = known.filter_map(step => trend_of(step, finished, plan.steps))
  Trends {
    plan_id: id,
    drills: finished.map(drill => DrillTotal {
      heading: drill.heading,
      total: drill.timeline.total,
    }),
    mean_total: tally.mean(finished.map(drill => drill.timeline.total)),
    steps: trends.sorted_by(it => (-it.tally.held_up, it.tally.mean_slack else 0)),
  }
}

fn latest_plan_id(db: State) -> Text? {
  db.drills.all_by(it => it.day).reversed().limit(1).values().first()?.plan_id
}

fn latest_finished(db: State, plan_id: Str, count: DrillCount) -> List<Finished> {
  var finished = List<Finished>()
  for id in db.drills_of(plan_id) {
    drill = db.drills.get(id) else never
    timeline = timeline_of(db, id, drill) else continue
    finished.push(Finished { heading: Heading(db, id, drill), steps: drill.steps, timeline })
    if finished.size == count { break }
  }

  finished.reversed()
}

// This is none if none of the drills had the step.
fn trend_of(step: Step, finished: [Finished], planned: [Step]) -> StepTrend? {
  samples = finished.map(drill => sample_of(drill, step.id))
  taken = samples.filter_map(sample => sample)
  if taken.is_empty() { return none }

  is_in_plan = planned.any(other => other.id == step.id)
  StepTrend { id: step.id, name: step.name, is_in_plan, samples, tally: tally.tally(taken) }
}

fn sample_of(drill: Finished, step_id: Int) -> Sample? {
  place = try drill.steps.find_where(step => step.id == step_id)
  Timeline { starts, ends, slacks, .. } = drill.timeline
  Sample { seconds: ends[place] - starts[place], slack: slacks[place] }
}
