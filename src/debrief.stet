// One drill, as a person sees it.
import server/backend { User }
import ../share/steps { Seconds, Step }
import ./access { saved_report, saved_seconds }
import ./deadlines { Verdict, is_verdict, verdict_on }
import ./drill_record { Heading, is_total, name_in, saved_drill }
import ./finished { Finished, finished_drill }
import ./losses { Losses, are_losses, is_fair }
import ./state { Drill, State }
import ./timeline { Timeline, are_slacks, is_chain, is_gain, is_schedule, length }

// The names of a step's first person, and of the officer who last moved it.
pub data HandedOver { from: Text, by: Text }

// Who has a step, and whether they've reported it.
pub data Part {
  key place: Int,
  step: Text,
  person_id: Text,
  person: Text,
  handed_over: HandedOver?,
  is_mine: Bool,
  is_reported: Bool,
  my_seconds: Seconds?,
}

// A step on the timeline. `verdict` is none if it has no deadline.
pub data Bar {
  start: Int,
  end: Int,
  slack: Int,
  possible_gain: Int,
  first_shown: Int?,
  verdict: Verdict?,
}

// `chain` has the places of a longest chain's steps. `losses` is none if no step has a standard.
pub data Outcome { total: Int, chain: List<Int>, bars: List<Bar>, losses: Losses? }

pub data Signature { officer: Text, at: Moment, lessons: Text }

// `parts` and the outcome's `bars` have an entry for each step.
pub data DrillView {
  heading: Heading,
  steps: List<Step>,
  parts: List<Part>,
  outcome: Outcome?,
  signature: Signature?,
}

export query one(user: User, db: State, id: Text) -> DrillView {
  claim succeeds == (db.drills.row(id) is not none)
  claim if succeeds { db.drills.row(id)?.steps == result.steps }
  claim if succeeds { is_outcome(db, id, result.outcome) }

  // The page labels each bar with its part, and judges the total against this target.
  claim if succeeds and db.drills.row(id) is some(saved) {
    result.parts == parts_of(db, user, id, saved) and result.heading.target == saved.target
  }

  claim if succeeds and db.drills.row(id) is some(saved) {
    result.heading.held_on == saved.held_on
      and result.signature?.officer == saved.sign_off.map(it => name_in(db, saved, it.officer_id))
  }

  drill = saved_drill(db, id)
  DrillView {
    heading: Heading(db, id, drill),
    steps: drill.steps,
    parts: parts_of(db, user, id, drill),
    outcome: outcome_of(db, id, drill),
    signature: drill.sign_off.map(it => Signature {
      officer: name_in(db, drill, it.officer_id),
      at: it.at,
      lessons: it.lessons,
    }),
  }
}

pub fn parts_of(db: State, user: User, id: Str, drill: Drill) -> List<Part> {
  proved require db.drills.row(id) == drill

  // A person is offered just their own steps, and is shown what's saved for those.
  claim result.size == drill.steps.size and every place, part in result {
    part.place == place
      and part.step == drill.steps[place].name
      and part.person_id == drill.crew[place]
      and part.is_mine == (drill.crew[place] == user.id)
      and part.is_reported == (db.reports.row((id, place)) is not none)
      and if db.has_right_owners() {
        part.my_seconds == if part.is_mine { saved_report(db, id, place)?.seconds } else { none }
      }
  }

  // Each step is shown with its person, and with its mark if it has one.
  claim every place, part in result {
    part.person == name_in(db, drill, drill.crew[place])
      and if drill.handover_at(place) is some(mark) {
        part.handed_over?.from == name_in(db, drill, mark.first_person_id)
          and part.handed_over?.by == name_in(db, drill, mark.officer_id)
      } else {
        part.handed_over is none
      }
  }

  List.filled_by(drill.steps.size, place => Part {
    place,
    step: drill.steps[place].name,
    person_id: drill.crew[place],
    person: name_in(db, drill, drill.crew[place]),
    handed_over: drill.handover_at(place).map(it => HandedOver {
      from: name_in(db, drill, it.first_person_id),
      by: name_in(db, drill, it.officer_id),
    }),
    is_mine: drill.crew[place] == user.id,
    is_reported: db.reports.has((id, place)),
    my_seconds: access.own_report(db, user, id, place)?.seconds,
  })
}

// This is none while any step is unreported.
pub fn outcome_of(db: State, id: Str, drill: Drill) -> Outcome? {
  proved require db.drills.row(id) == drill
  claim is_outcome(db, id, result)

  finished = try finished_drill(db, id, drill)
  Finished { steps, reports, seconds, timeline: actual } = finished
  Timeline { starts, ends, slacks, total, chain } = actual
  bars = List.filled_by(steps.size, place => Bar {
    start: starts[place],
    end: ends[place],
    slack: slacks[place],
    possible_gain: timeline.possible_gain(steps, seconds, total, place),
    first_shown: reports[place].first_shown,
    verdict: verdict_on(steps, seconds, actual, place),
  })

  Outcome { total, chain, bars, losses: finished.losses() }
}

// ## What a reply may say of a drill

// There's none while any step is unreported. After that, the total, the bars, the highlighted chain
// and how the steps are judged all come from the drill's own steps and the times that were saved.
pub spec fn is_outcome(db: State, id: Str, outcome: Outcome?) -> Bool {
  Outcome { total, chain, bars, losses } = outcome else return is_total(db, id, none)
  steps = db.drills.row(id)?.steps else return false
  seconds = saved_seconds(db, id)
  (starts, ends) = (bars.map(bar => bar.start), bars.map(bar => bar.end))
  is_total(db, id, total)
    and is_chain(steps, chain)
    and length(seconds, chain) == total
    and is_schedule(steps, seconds, starts, ends)
    and are_slacks(steps, starts, ends, total, bars.map(bar => bar.slack))
    and are_losses(steps, seconds, total, bars.map(bar => bar.slack), losses)
    and (if losses is some(found) { is_fair(found) })
    and every place, bar in bars {
      is_gain(steps, seconds, total, place, bar.possible_gain)
        and bar.first_shown == saved_report(db, id, place)?.first_shown
        and is_verdict(steps, seconds, place, bar.end, bar.verdict)
    }
}
