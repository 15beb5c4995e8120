// Reporting how long a step took, and correcting that. A step is known by its place in its drill,
// which never changes.
import calls { Edit }
import server/backend { Tx, User }
import server/private_rows { Private }
import ../share/steps { Seconds }
import ./access
import ./debrief { unsigned_drill }
import ./state { Report, State }

export mutation report(
  user: User,
  edit db: State,
  edit tx: Tx,
  drill_id: Text,
  place: Int,
  seconds: Seconds,
) {
  access.check_may_report(tx.user_id, unsigned_drill(db, drill_id), place)

  // A form on another device may not know of the first report.
  if access.own_report(db, user, drill_id, place) is some(earlier) {
    if earlier.seconds == seconds { return }
    fail calls.invalid("You've already reported {earlier.seconds} s. Correct that if it's wrong.")
  }

  db.reports.put((drill_id, place), Private(tx.user_id, Report { seconds }))
}

export mutation correct(
  user: User,
  edit db: State,
  edit tx: Tx,
  drill_id: Text,
  place: Int,
  change: Edit<Seconds>,
) -> Seconds {
  access.check_may_report(tx.user_id, unsigned_drill(db, drill_id), place)
  earlier = access.own_report(db, user, drill_id, place)
    else fail calls.invalid("You haven't reported that step yet.")

  var corrected = Report { seconds: change.over(earlier.seconds) }
  first_shown = earlier.first_shown else earlier.seconds
  if access.all_reports(db, drill_id) is not none and first_shown != corrected.seconds {
    corrected.first_shown = first_shown
  }

  db.reports.put((drill_id, place), Private(tx.user_id, corrected))
  corrected.seconds
}
