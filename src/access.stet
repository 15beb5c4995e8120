// Who may see and report a time. Reports are private rows, and main.stet claims that only the two
// functions here can look inside one. Whatever only officers may do takes `Staff` instead.
import calls
import server/backend { User }
import server/private_rows
import ./state { Drill, Report, State }

pub fn own_report(db: State, user: User, drill_id: Str, place: Int) -> Report? {
  claim if result is not none { db.reports.row((drill_id, place))?.owner == user.id }

  stored = try db.reports.get((drill_id, place))
  stored.read(private_rows.read_as(user.id))
}

// Gives every step's report, to anyone, but only once they're all in. So there's nothing that a
// total could be worked out from before then.
pub fn all_reports(db: State, drill_id: Str) -> List<Report>? {
  claim (result is not none)
    == (db.drills.row(drill_id) is some(saved)
      and every place in 0..saved.steps.size { db.reports.row((drill_id, place)) is not none })

  size = try db.drills.get(drill_id)?.steps.size
  var reports = List<Report>()
  for place in 0..size {
    stored = try db.reports.get((drill_id, place))
    reports.push(stored.read(private_rows.read_as(stored.owner)) else never)
  }

  reports
}

// The rules would all hold if every report were refused, so this claims exactly who may make one.
pub fn check_may_report(user_id: Str, drill: Drill, place: Int) {
  claim succeeds == (0 <= place < drill.steps.size and drill.crew[place] == user_id)

  assigned = drill.crew.get(place) else fail calls.not_found("That drill has no such step.")
  if assigned != user_id {
    fail calls.forbidden("That step is assigned to someone else, so only they can report it.")
  }
}
