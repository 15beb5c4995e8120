// Puts a drill together once all of its steps are reported. Its screen, the lists, the trends and
// the file all take their figures from here.
import ../share/steps { Seconds, Step, is_in_order }
import ./access { saved_report, saved_seconds }
import ./drill_record { is_total }
import ./losses { Losses, are_losses, is_fair, losses_of }
import ./state { Drill, Report, State }
import ./timeline { Timeline, is_timeline }

// `reports` and `seconds` have an entry for each of the drill's own steps.
pub type Finished {
  pub readonly steps: [Step],
  pub readonly reports: List<Report>,
  pub readonly seconds: List<Seconds>,
  pub readonly timeline: Timeline,
}
  claim is_in_order(@steps) and is_timeline(@steps, @seconds, @timeline)

// This is none while any step is unreported.
pub fn finished_drill(db: State, id: Str, drill: Drill) -> Finished? {
  from drill
  proved require db.drills.row(id) == drill
  claim is_total(db, id, result?.timeline.total)
  claim if result is some(found) {
    found.steps == drill.steps
      and found.seconds == saved_seconds(db, id)
      and found.reports.size == drill.steps.size
      and every place, report in found.reports { saved_report(db, id, place) == report }
  }

  reports = try access.all_reports(db, id)
  seconds = reports.map(report => report.seconds)
  Finished {
    steps: drill.steps,
    timeline: timeline.assemble(drill.steps, seconds),
    reports,
    seconds,
  }
}

// This is none if no step has a standard. It takes a second timeline, which the lists don't need.
pub fn Finished.losses(self) -> Losses? {
  claim are_losses(@steps, @seconds, @timeline.total, @timeline.slacks, result)
  claim if result is some(found) { is_fair(found) }

  losses_of(@steps, @seconds, @timeline)
}
