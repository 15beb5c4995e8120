// Proves that a time in a drill that's still waiting makes no difference to what anyone else is
// sent. Each function asks a query twice, the second time with that time swapped for any other.
// Nothing calls them, so add one for each new query that reads times.
import server/backend { Staff, User }
import server/private_rows { Private }
import ./access
import ./debrief
import ./drill_file
import ./finished { finished_drill }
import ./overview
import ./state { Drill, Report, State }
import ./trends { DrillCount }

// A step, and another time that it might have had.
pub data Secret { drill_id: Text, place: Int, other: Report }

// Nothing is swapped if the time is the user's own, or if its drill is complete.
fn swapped(db: State, user: User, secret: Secret) -> State {
  claim looks_the_same(db, result, user)

  // Every total, timeline and cost comes from `finished_drill`, so each proof below rests on this.
  claim every id: Text {
    if db.drills.row(id) is some(drill) {
      identical(finished_drill(db, id, drill), finished_drill(result, id, drill))
    }
  }

  // The proofs below would say nothing if this never swapped a time.
  claim if db.reports.row((secret.drill_id, secret.place)) is some(hidden)
      and hidden.owner != user.id
      and db.drills.row(secret.drill_id) is not none
      and not access.is_complete(db, secret.drill_id) {
    access.saved_report(result, secret.drill_id, secret.place) == secret.other
  }

  Secret { drill_id, place, other } = secret
  var changed = copy db
  if db.reports.get((drill_id, place)) is some(saved)
      and saved.owner != user.id
      and db.drills.get(drill_id) is some(drill)
      and not db.is_fully_reported(drill_id, drill.steps.size) {
    changed.reports.put((drill_id, place), Private(saved.owner, other))
  }

  prove every id: Text {
    identical(access.all_reports(db, id), access.all_reports(changed, id))
  }

  changed
}

// A refusal could give a time away too, so those are compared as well.
type Answer<T, E> = replied(T) | refused(E)

fn answer<T, E>(ask: fn() -> T fails E) -> Answer<T, E> {
  :replied(ask() catch refusal { return :refused(refusal) })
}

pub fn is_hidden_in_debrief(db: State, user: User, secret: Secret, id: Text) -> ProofOnly<Bool>
    fails nothing {
  claim result

  other = swapped(db, user, secret)
  before = answer(() => debrief.one(user, db, id))
  after = answer(() => debrief.one(user, other, id))
  if db.drills.get(id) is some(drill) {
    proof same_parts(db, other, user, id, drill)
  }

  proof_only(identical(before, after))
}

pub fn is_hidden_in_log(db: State, user: User, secret: Secret) -> ProofOnly<Bool> fails nothing {
  claim result

  other = swapped(db, user, secret)
  before = answer(() => overview.log(user, db))
  after = answer(() => overview.log(user, other))
  (kept, other_kept) = (overview.kept_drills(db), overview.kept_drills(other))
  (lines, other_lines) = (overview.discarded_drills(db), overview.discarded_drills(other))
  prove identical(kept, other_kept)
  prove identical(lines, other_lines)
  prove before is :replied(a) and after is :replied(b) and identical(a, b)
  proof_only(identical(before, after))
}

pub fn is_hidden_at_home(db: State, user: User, secret: Secret) -> ProofOnly<Bool> fails nothing {
  claim result

  other = swapped(db, user, secret)
  before = answer(() => overview.home(user, db))
  after = answer(() => overview.home(user, other))
  prove every id: Text {
    identical(overview.result_of(db, id), overview.result_of(other, id))
  }

  prove every id: Text {
    identical(overview.waiting_drill(db, user, id), overview.waiting_drill(other, user, id))
  } by {
    if db.drills.row(id) is some(drill) { same_parts(db, other, user, id, drill) }
  }

  days = db.drills.all_by(it => it.day).reversed().keys()
  unsigned = db.drills.all_by(it => it.unsigned_day).reversed().keys()
  prove identical(
    days.map(id => overview.result_of(db, id)),
    days.map(id => overview.result_of(other, id)),
  )
  prove identical(
    unsigned.map(id => overview.waiting_drill(db, user, id)),
    unsigned.map(id => overview.waiting_drill(other, user, id)),
  )
  prove before is :replied(a) and after is :replied(b) and identical(a.waiting, b.waiting)
  prove before is :replied(a) and after is :replied(b) and identical(a.latest, b.latest)
  proof_only(identical(before, after))
}

pub fn is_hidden_in_trends(
  db: State,
  user: User,
  secret: Secret,
  plan_id: Text,
  count: DrillCount,
) -> ProofOnly<Bool> fails nothing {
  claim result

  other = swapped(db, user, secret)
  before = answer(() => trends.of_plan(user, db, plan_id, count))
  after = answer(() => trends.of_plan(user, other, plan_id, count))
  prove every id: Text {
    identical(trends.counted_drill(db, id), trends.counted_drill(other, id))
  }

  prove every plan: Text {
    identical(
      db.drills_of(plan).map(id => trends.counted_drill(db, id)),
      other.drills_of(plan).map(id => trends.counted_drill(other, id)),
    )
  }

  proof_only(identical(before, after))
}

// `reader` is anyone else, so this also covers a time that the officer reported.
pub fn is_hidden_in_file(
  db: State,
  staff: Staff,
  reader: User,
  secret: Secret,
  plan_id: Text,
) -> ProofOnly<Bool> fails nothing {
  claim result

  other = swapped(db, reader, secret)
  before = answer(() => drill_file.of_plan(staff, db, plan_id))
  after = answer(() => drill_file.of_plan(staff, other, plan_id))
  entries = drill_file.entries_of(db, plan_id)
  prove identical(entries, drill_file.entries_of(other, plan_id))
  rows = entries.flat_map(entry => drill_file.rows_of(db, entry))
  other_rows = entries.flat_map(entry => drill_file.rows_of(other, entry))
  prove every entry in entries {
    identical(drill_file.rows_of(db, entry), drill_file.rows_of(other, entry))
  }

  prove identical(
    entries.map(it => drill_file.rows_of(db, it)),
    entries.map(it => drill_file.rows_of(other, it)),
  )
  prove identical(rows, other_rows)
  proof_only(identical(before, after))
}

// ## Lemmas

// The states differ only in times that the user isn't allowed to see.
spec fn looks_the_same(a: State, b: State, user: User) -> Bool {
  identical(b, State { ..a, reports: b.reports }) and every key: (Text, Int) {
    a.reports.row(key)?.owner == b.reports.row(key)?.owner
      and if a.reports.row(key)?.owner == user.id or access.is_complete(a, key.0) {
        identical(a.reports.row(key), b.reports.row(key))
      }
  }
}

proof fn same_parts(a: State, b: State, user: User, id: Str, drill: Drill) {
  require looks_the_same(a, b, user) and a.drills.row(id) == drill
  claim identical(debrief.parts_of(a, user, id, drill), debrief.parts_of(b, user, id, drill))
}
