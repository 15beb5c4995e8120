// Proves that what's changed later makes no difference to a drill. Nothing calls these functions.
import server/backend { User }
import ./access
import ./debrief
import ./drill_record { has_kept_names }
import ./overview
import ./state { State }
import ./trends

// Changing a plan never changes how an earlier drill is judged, on its screen, in the lists or in
// the trends. Each mutation that edits a plan claims to change only the plans, and this swaps those
// for any others.
pub fn ignores_later_plans(db: State, later: State, user: User, id: Text) -> ProofOnly<Bool> {
  proved require identical(later, State { ..db, plans: later.plans })
  claim if succeeds { result }

  prove identical(access.all_reports(db, id), access.all_reports(later, id))

  (shown, shown_later) = (debrief.one(user, db, id), debrief.one(user, later, id))
  (listed, listed_later) = (overview.result_of(db, id), overview.result_of(later, id))
  (counted, counted_later) = (trends.counted_drill(db, id), trends.counted_drill(later, id))
  proof_only(
    identical(shown.steps, shown_later.steps)
      and identical(shown.outcome, shown_later.outcome)
      and shown.heading.target == shown_later.heading.target
      and listed?.missed_deadlines == listed_later?.missed_deadlines
      and identical(counted?.steps, counted_later?.steps)
      and identical(counted?.timeline, counted_later?.timeline)
      and identical(counted?.losses, counted_later?.losses)
  )
}

// Once a sign-off has kept its people's names, the drill's screen is sent the same whatever anyone
// is called later.
pub fn ignores_later_names(db: State, later: State, user: User, id: Text) -> ProofOnly<Bool> {
  proved require identical(later, State { ..db, names: later.names })
  proved require db.drills.row(id) is some(drill) and has_kept_names(drill)
  claim if succeeds { result }

  (before, after) = (debrief.one(user, db, id), debrief.one(user, later, id))
  prove identical(access.all_reports(db, id), access.all_reports(later, id))
  prove identical(before.outcome, after.outcome)
  prove identical(before.parts, after.parts)
  proof_only(identical(before, after))
}
