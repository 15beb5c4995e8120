// Who may see and report a time. Reports are private rows, and main.stet claims that only the two
// functions here can look inside one. Whatever only officers may do takes `Staff` instead.
import calls
import server/backend { User }
import server/private_rows
import ../share/steps { Seconds }
import ./state { Drill, Report, State }

pub fn own_report(db: State, user: User, drill_id: Str, place: Int) -> Report? {
  claim if result is not none { db.reports.row((drill_id, place))?.owner == user.id }
  claim if db.reports.row((drill_id, place))?.owner == user.id {
    result == saved_report(db, drill_id, place)
  }

  stored = try db.reports.get((drill_id, place))
  stored.read(private_rows.read_as(user.id))
}

// Gives every step's report, to anyone, but only once they're all in. So there's nothing that a
// total could be worked out from before then.
pub fn all_reports(db: State, drill_id: Str) -> List<Report>? {
  claim (result is not none) == is_complete(db, drill_id)
  claim if result is some(reports) {
    db.drills.row(drill_id)?.steps.size == reports.size
      and every place, report in reports { saved_report(db, drill_id, place) == report }
  }

  size = try db.drills.get(drill_id)?.steps.size
  var reports = List<Report>()
  for place in 0..size {
    stored = try db.reports.get((drill_id, place))
    reports.push(stored.read(private_rows.read_as(stored.owner)) else never)
  }

  reports
}

// The rules would all hold if every report were refused, so this claims exactly who may make one.
pub fn check_may_report(user_id: Str, drill: Drill, place: Int) {
  claim succeeds == (0 <= place < drill.steps.size and drill.crew[place] == user_id)

  assigned = drill.crew.get(place) else fail calls.not_found("That drill has no such step.")
  if assigned != user_id {
    fail calls.forbidden("That step is assigned to someone else, so only they can report it.")
  }
}

// ## For claims, which never run

// What's saved for a step, whoever may see it.
pub spec fn saved_report(db: State, drill_id: Str, place: Int) -> Report? {
  stored = try db.reports.row((drill_id, place))
  stored.read(private_rows.read_as(stored.owner))
}

// Whether there's such a drill, and each of its steps has been reported.
pub spec fn is_complete(db: State, drill_id: Str) -> Bool {
  db.drills.row(drill_id) is some(saved)
    and every place in 0..saved.steps.size { db.reports.row((drill_id, place)) is not none }
}

// The time that's saved for each step of a complete drill.
pub spec fn saved_seconds(db: State, drill_id: Str) -> [Seconds] {
  size = db.drills.row(drill_id)?.steps.size else 0
  range_list(0, size).map(place => saved_report(db, drill_id, place)?.seconds else 0)
}
