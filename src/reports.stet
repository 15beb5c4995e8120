// Reporting how long a step took, and correcting that. A step is known by its place in its drill,
// which never changes.
import calls { Edit }
import server/backend { Tx, User }
import server/private_rows { Private }
import ../share/steps { Seconds }
import ./access { saved_report }
import ./drill_record { unsigned_drill }
import ./state { Report, State }

export mutation report(
  user: User,
  edit db: State,
  edit tx: Tx,
  drill_id: Text,
  place: Int,
  seconds: Seconds,
) {
  require user.id == tx.user_id

  // Whoever has the step is only refused if that would replace a different time.
  spec saved = saved_report(old db, drill_id, place)
  claim if (old db).has_right_owners() {
    succeeds
      == (is_open_to(old db, user.id, drill_id, place)
        and (saved is none or saved?.seconds == seconds))
  }

  claim if succeeds { saved_report(db, drill_id, place)?.seconds == seconds }
  claim if saved is not none and (old db).has_right_owners() { identical(db, old db) }
  claim changes_only(old db, db, drill_id, place)

  access.check_may_report(tx.user_id, unsigned_drill(db, drill_id), place)

  // A form on another device may not know of the first report.
  if access.own_report(db, user, drill_id, place) is some(earlier) {
    if earlier.seconds == seconds { return }
    fail calls.invalid("You've already reported {earlier.seconds} s. Correct that if it's wrong.")
  }

  db.reports.put((drill_id, place), Private(tx.user_id, Report { seconds }))
}

export mutation correct(
  user: User,
  edit db: State,
  edit tx: Tx,
  drill_id: Text,
  place: Int,
  change: Edit<Seconds>,
) -> Seconds {
  require user.id == tx.user_id

  // Whoever reported the step is only refused if their form showed an older time. `over` fails
  // then, and otherwise gives what they typed.
  spec saved = saved_report(old db, drill_id, place)
  claim if (old db).has_right_owners() {
    succeeds
      == (is_open_to(old db, user.id, drill_id, place)
        and saved is some(was)
        and change.over(was.seconds) returns _)
  }

  claim if succeeds { saved is some(was) and change.over(was.seconds) == result }
  claim if succeeds { saved_report(db, drill_id, place)?.seconds == result }

  // Once the crew have seen the timeline, a change to a time never goes unmarked.
  claim if succeeds {
    shown = saved?.first_shown else saved?.seconds
    saved_report(db, drill_id, place)?.first_shown
      == if access.is_complete(old db, drill_id) and shown != result { shown } else { none }
  }

  claim changes_only(old db, db, drill_id, place)

  access.check_may_report(tx.user_id, unsigned_drill(db, drill_id), place)
  earlier = access.own_report(db, user, drill_id, place)
    else fail calls.invalid("You haven't reported that step yet.")

  var corrected = Report { seconds: change.over(earlier.seconds) }
  first_shown = earlier.first_shown else earlier.seconds
  if access.all_reports(db, drill_id) is not none and first_shown != corrected.seconds {
    corrected.first_shown = first_shown
  }

  db.reports.put((drill_id, place), Private(tx.user_id, corrected))
  corrected.seconds
}

// Whether the step is this person's, in a drill that hasn't been signed off.
spec fn is_open_to(db: State, user_id: Str, drill_id: Str, place: Int) -> Bool {
  db.drills.row(drill_id) is some(drill)
    and drill.sign_off is none
    and drill.crew.get(place) == user_id
}

// Whether all that differs is this one step's time.
spec fn changes_only(before: State, after: State, drill_id: Str, place: Int) -> Bool {
  identical(after, State { ..before, reports: after.reports })
    and after.reports.differs_only_at(before.reports, (drill_id, place))
}
