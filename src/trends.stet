// How a plan's drills went, taken together. A drill only counts once it's fully reported.
import server/backend { User }
import ../share/steps { Step }
import ./access { is_complete, saved_seconds }
import ./deadlines
import ./drill_record { Heading, is_total }
import ./finished { finished_drill }
import ./losses { Losses, are_losses }
import ./state { State }
import ./tally { Sample, Tally, is_mean, is_tally }
import ./timeline { Timeline, is_timeline }

// How many of the latest drills to look at.
pub type DrillCount = Int where 1 <= it <= 100

pub data DrillTotal { heading: Heading, total: Int }

// `samples` has an entry for each drill, which is none if that didn't have the step.
pub data StepTrend {
  key id: Int,
  name: Text,
  is_in_plan: Bool,
  samples: List<Sample?>,
  tally: Tally,
}

// `drills` runs from the earliest to the latest, and `steps` from the most often on the longest
// chain to the least.
pub data Trends {
  plan_id: Text,
  drills: List<DrillTotal>,
  mean_total: Int?,
  steps: List<StepTrend>,
}

// What the trends keep of a finished drill.
pub data Counted { heading: Heading, steps: List<Step>, timeline: Timeline, losses: Losses? }

// With no `plan_id`, or one that's gone, this takes the plan of the drill that was held last. It's
// none if there are no drills either.
export query of_plan(_: User, db: State, plan_id: Text, count: DrillCount) -> Trends? {
  claim succeeds
  claim if succeeds and db.plans.row(plan_id) is not none { result?.plan_id == plan_id }
  claim if succeeds and result is some(shown) {
    are_latest(db, shown.plan_id, count, shown.drills.map(drill => drill.heading.id))
  }

  claim if succeeds and result is some(shown) {
    is_mean(shown.drills.map(drill => drill.total), shown.mean_total)
      and every drill in shown.drills {
        is_total(db, drill.heading.id, drill.total)
          and drill.heading.target == db.drills.row(drill.heading.id)?.target
      }
  }

  // Each step of those drills is listed, with its own figures from them.
  claim if succeeds and result is some(shown) {
    ids = shown.drills.map(drill => drill.heading.id)
    every trend in shown.steps { is_trend(db, ids, trend) }
  }

  claim if succeeds and result is some(shown) {
    every drill in shown.drills {
      every step in steps_of(db, drill.heading.id) { shown.steps.any(trend => trend.id == step.id) }
    }
  }

  id = if db.plans.has(plan_id) { plan_id } else { try latest_plan_id(db) }
  plan = try db.plans.get(id)
  finished = latest_finished(db, id, count)

  steps = step_trends(plan.steps, finished)
  prove every trend in steps { is_trend(db, finished.map(drill => drill.heading.id), trend) } by {
    prove every drill in finished {
      is_sample(db, drill.heading.id, trend.id, sample_of(drill, trend.id))
    } by {
      sample_is_as_saved(db, drill, trend.id)
    }
  }

  Trends {
    plan_id: id,
    drills: finished.map(drill => DrillTotal {
      heading: drill.heading,
      total: drill.timeline.total,
    }),
    mean_total: tally.mean(finished.map(drill => drill.timeline.total)),
    steps,
  }
}

fn latest_plan_id(db: State) -> Text? {
  db.drills.all_by(it => it.day).reversed().limit(1).values().first()?.plan_id
}

fn latest_finished(db: State, plan_id: Str, count: DrillCount) -> List<Counted> {
  claim are_latest(db, plan_id, count, result.map(drill => drill.heading.id))
  claim every drill in result { is_as_saved(db, drill) }

  // privacy.stet needs to know that it depends on nothing else.
  spec all = db.drills_of(plan_id).map(id => counted_drill(db, id)).filter_map(it => it)
  claim identical(result, all[..min(all.size, count)].reversed())

  ids = db.drills_of(plan_id)
  var finished = List<Counted>()
  for at, id in ids {
    invariant finished.size < count
    invariant every found in finished {
      is_as_saved(db, found) and is_finished(db, plan_id, found.heading.id)
    }

    invariant every found in finished {
      every k in at..ids.size { db.is_no_later(ids[k], found.heading.id) }
    }

    invariant every i in 0..finished.size {
      every j in i + 1..finished.size {
        db.is_no_later(finished[j].heading.id, finished[i].heading.id)
      }
    }

    invariant every k in 0..at {
      if is_complete(db, ids[k]) { finished.any(found => found.heading.id == ids[k]) }
    }

    invariant identical(finished, ids[..at].map(it => counted_drill(db, it)).filter_map(it => it))

    finished.push(counted_drill(db, id) else continue)
    if finished.size == count {
      prove identical(finished, ids[..at + 1].map(it => counted_drill(db, it)).filter_map(it => it))
      prove identical(
        all,
        finished + ids[at + 1..].map(it => counted_drill(db, it)).filter_map(it => it),
      )
      break
    }
  }

  prove identical(finished, all[..min(all.size, count)])

  finished.reversed()
}

// This is none while any step is unreported.
pub fn counted_drill(db: State, id: Str) -> Counted? {
  claim (result is not none) == is_complete(db, id)
  claim if result is some(found) { found.heading.id == id and is_as_saved(db, found) }

  drill = try db.drills.get(id)
  finished = try finished_drill(db, id, drill)
  (timeline, losses) = (copy finished.timeline, finished.losses())
  Counted { heading: Heading(db, id, drill), steps: take drill.steps, timeline, losses }
}

fn step_trends(planned: [Step], finished: [Counted]) -> List<StepTrend> {
  claim every trend in result { is_drawn_from(finished, trend) }
  claim every drill in finished {
    every step in drill.steps { result.any(it => it.id == step.id) }
  }

  known = known_steps(planned, finished)
  trends = known.filter_map(step => trend_of(step, finished, planned))
  trends.sorted_by(it => (-it.tally.held_up, it.tally.mean_slack else 0))
}

// A step goes by its latest name, so the plan is asked before the drills.
fn known_steps(planned: [Step], finished: [Counted]) -> List<Step> {
  claim every drill in finished {
    every step in drill.steps { result.any(it => it.id == step.id) }
  }

  var known: List<Step> = planned
  for drill in reverse finished {
    for step in drill.steps {
      if not known.any(other => other.id == step.id) { known.push(step) }
    }
  }

  known
}

// This is none if none of the drills had the step.
fn trend_of(step: Step, finished: [Counted], planned: [Step]) -> StepTrend? {
  claim (result is not none) == finished.any(drill => drill.steps.any(it => it.id == step.id))
  claim if result is some(trend) { trend.id == step.id and is_drawn_from(finished, trend) }

  samples = finished.map(drill => sample_of(drill, step.id))
  taken = samples.filter_map(sample => sample)
  if taken.is_empty() { return none }

  is_in_plan = planned.any(other => other.id == step.id)
  StepTrend { id: step.id, name: step.name, is_in_plan, samples, tally: tally.tally(taken) }
}

fn sample_of(drill: Counted, step_id: Int) -> Sample? {
  place = try drill.steps.find_where(step => step.id == step_id)
  Timeline { starts, ends, slacks, .. } = drill.timeline
  Sample {
    seconds: ends[place] - starts[place],
    slack: slacks[place],
    overrun: if drill.losses is some(found) { found.overruns[place] } else { none },
    met_deadline: deadlines.is_met(drill.steps[place], ends[place]),
  }
}

// ## What the trends have to say

// `ids` are finished drills of the plan, from the earliest. Another is only left out if there's no
// room for it, and it was no later than any of them.
spec fn are_latest(db: State, plan_id: Str, count: Int, ids: [Text]) -> Bool {
  ids.size <= count
    and (every id in ids { is_finished(db, plan_id, id) })
    and (every i in 0..ids.size {
      every j in i + 1..ids.size { db.is_no_later(ids[i], ids[j]) }
    })
    and every left_out: Text {
      if is_finished(db, plan_id, left_out) and not ids.has(left_out) {
        ids.size == count and every id in ids { db.is_no_later(left_out, id) }
      }
    }
}

spec fn is_finished(db: State, plan_id: Str, id: Str) -> Bool {
  db.drills.row(id)?.plan_id == plan_id and is_complete(db, id)
}

spec fn is_as_saved(db: State, drill: Counted) -> Bool {
  id = drill.heading.id
  db.drills.row(id)?.steps == drill.steps
    and db.drills.row(id)?.target == drill.heading.target
    and is_total(db, id, drill.timeline.total)
    and is_timeline(drill.steps, saved_seconds(db, id), drill.timeline)
    and are_losses(
      drill.steps,
      saved_seconds(db, id),
      drill.timeline.total,
      drill.timeline.slacks,
      drill.losses,
    )
}

spec fn steps_of(db: State, id: Str) -> [Step] { db.drills.row(id)?.steps else [] }

spec fn is_trend(db: State, ids: [Text], trend: StepTrend) -> Bool {
  trend.samples.size == ids.size
    and (every i, id in ids { is_sample(db, id, trend.id, trend.samples[i]) })
    and is_tally(trend.samples.filter_map(sample => sample), trend.tally)
}

// It has the time that was saved for the step, and the step's slack in that drill's timeline. It's
// judged by that drill's own standards and deadline.
spec fn is_sample(db: State, id: Str, step_id: Int, sample: Sample?) -> Bool {
  (steps, seconds) = (steps_of(db, id), saved_seconds(db, id))
  taken = sample else return every step in steps { step.id != step_id }
  any place in 0..steps.size {
    steps[place].id == step_id and seconds[place] == taken.seconds and any timeline: Timeline {
      is_timeline(steps, seconds, timeline)
        and timeline.slacks[place] == taken.slack
        and taken.met_deadline == steps[place].deadline.map(due => timeline.ends[place] <= due)
        and any losses: Losses? {
          are_losses(steps, seconds, timeline.total, timeline.slacks, losses)
            and taken.overrun == if losses is some(found) { found.overruns[place] } else { none }
        }
    }
  }
}

spec fn is_drawn_from(finished: [Counted], trend: StepTrend) -> Bool {
  trend.samples == finished.map(drill => sample_of(drill, trend.id))
    and is_tally(trend.samples.filter_map(sample => sample), trend.tally)
}

proof fn sample_is_as_saved(db: State, drill: Counted, step_id: Int) {
  require is_as_saved(db, drill)
  claim is_sample(db, drill.heading.id, step_id, sample_of(drill, step_id))
}
