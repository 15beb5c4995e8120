// What officers do to a drill. reports.stet has what the crew do.
import calls { Edit, Seen }
import time
import server/backend { Staff, Tx }
import ../share/days
import ../share/direction { isolated }
import ./account
import ./debrief { Outcome, is_outcome, outcome_of }
import ./drill_record { has_kept_names, saved_drill, unsigned_drill }
import ./names
import ./plans { PlanView, saved_plan }
import ./state { database, Discard, Drill, Handover, Lessons, SignOff, State }

// Someone who can be given a step.
pub data Colleague { key id: Text, name: Text }
pub data Seat { position: Text, person_id: Text }

// People who share a name are told apart by their addresses.
export query roster(_: Staff) -> List<Colleague> {
  active = database.members().list().items.filter(member => not member.disabled)
  given = active.map(member => account.name_of(database.state(), member.id))
  is_shared = names.are_shared(given)
  var listed = List<Colleague>()
  for i, member in active {
    name = if is_shared[i] { "{isolated(given[i])} ({member.name})" } else { copy given[i] }
    listed.push(Colleague { id: member.id, name })
  }

  listed.sorted_by(colleague => names.key(colleague.name))
}

// Who filled each position in the plan's latest drill, as a suggestion for the next.
export query last_seats(_: Staff, db: State, plan_id: Text) -> List<Seat> {
  var seats = List<Seat>()
  if db.drills_of(plan_id).first() is some(id) {
    drill = saved_drill(db, id)
    for place, step in drill.steps {
      if seats.any(seat => seat.position == step.position) { continue }
      seats.push(Seat { position: step.position, person_id: drill.crew[place] })
    }
  }

  seats
}

// Returns the drill's id. `seen` has the plan's count of drills as well as its steps, so two
// officers don't both start the same drill.
export mutation start(
  _: Staff,
  edit db: State,
  edit tx: Tx,
  seen: Seen<PlanView>,
  held_on: time.Date,
  seats: List<Seat>,
) -> Text {
  // It has the steps that the officer was shown, each with whoever they put in its position.
  claim if succeeds {
    db.drills.row(result) is some(drill)
      and drill.plan_id == seen.value.id
      and drill.held_on == held_on
      and drill.steps == seen.value.steps
      and every place, step in drill.steps {
        seats.has(Seat { position: step.position, person_id: drill.crew[place] })
      }
  }

  plan_id = seen.value.id
  var plan = saved_plan(db, plan_id)
  seen.check_unchanged(PlanView(plan_id, plan), message: plan_has_changed)
  if plan.steps.is_empty() {
    fail calls.invalid("Add a step to this plan before running it.")
  }

  check_day(held_on, tx.now)

  crew = plan.steps.map(step => seated_at(tx, seats, step.position))
  plan.drills_started += 1
  id = tx.new_id()
  db.drills.insert(id, Drill {
    plan_id,
    number: plan.drills_started,
    held_on,
    target: plan.target,
    steps: plan.steps,
    crew,
  })

  db.plans.put(plan_id, plan)
  id
}

const plan_has_changed =
  "Someone has just changed this plan or started a drill of it. Check, and then try again."

// For a day that was mistyped.
export mutation change_day(
  _: Staff,
  edit db: State,
  edit tx: Tx,
  id: Text,
  change: Edit<time.Date>,
) -> time.Date {
  spec saved = (old db).drills.row(id)
  claim succeeds
    == (saved is some(was)
      and was.sign_off is none
      and change.over(was.held_on) returns day
      and day.year >= 2000
      and day <= time.date(tx.now + 14h))

  // All that changes is this drill's day.
  claim if succeeds {
    saved is some(was)
      and change.over(was.held_on) == result
      and db.drills.row(id) == Drill { ..was, held_on: result }
  }

  claim identical(db, State { ..old db, drills: db.drills })
    and db.drills.differs_only_at((old db).drills, id)

  drill = unsigned_drill(db, id)
  held_on = change.over(drill.held_on)
  check_day(held_on, tx.now)
  db.drills.put(id, Drill { ..drill, held_on })
  held_on
}

// Gives unreported steps to someone else. `seen_crew` is who had each of the drill's steps.
export mutation hand_over(
  _: Staff,
  edit db: State,
  edit tx: Tx,
  id: Text,
  seen_crew: Seen<List<Text>>,
  places: List<Int>,
  person_id: Text,
) {
  claim if succeeds {
    db.drills.row(id) is some(drill)
      and drill.crew.size == seen_crew.value.size
      and every place, had_it in seen_crew.value {
        drill.crew[place] == if places.has(place) { person_id } else { had_it }
      }
  }

  claim db.drills.differs_only_at((old db).drills, id)

  saved = unsigned_drill(db, id)
  seen_crew.check_unchanged(saved.crew)
  if places.is_empty() { fail calls.invalid("Choose the steps to hand over.") }
  if places.any(place => not 0 <= place < saved.crew.size) {
    fail calls.not_found("That drill has no such step.")
  }

  check_can_report(tx, person_id)

  crew = List.filled_by(saved.crew.size, place => if places.has(place) {
    copy person_id
  } else {
    copy saved.crew[place]
  })

  if not db.keeps_reporters(id, saved.crew, crew) {
    fail calls.invalid(
      "A step that you chose has been reported, so it stays with whoever did that."
    )
  }

  handovers = List.filled_by(crew.size, place => mark_of(saved, place, crew[place], tx.user_id))
  db.drills.put(id, Drill { ..saved, crew, handovers })
}

// A step's mark once that officer has given it to that person, who may have it already.
fn mark_of(drill: Drill, place: Int, person_id: Str, officer_id: Str) -> Handover? {
  if person_id == drill.crew[place] { return drill.handover_at(place) }
  first_person_id = drill.first_person(place) else never
  if person_id == first_person_id { none } else { Handover { first_person_id, officer_id } }
}

// What an officer signs: a drill's day and its timeline.
pub data Findings { held_on: time.Date, outcome: Outcome? }

// `seen` is what the officer was shown, so they never sign a correction unread.
export mutation sign_off(
  _: Staff,
  edit db: State,
  edit tx: Tx,
  id: Text,
  seen: Seen<Findings>,
  lessons: Lessons,
) {
  claim if succeeds {
    seen.value.outcome is not none
      and is_outcome(old db, id, seen.value.outcome)
      and db.drills.row(id)?.held_on == seen.value.held_on
  }

  claim if succeeds { db.drills.row(id)?.sign_off?.lessons == lessons }
  claim if succeeds { db.drills.row(id) is some(signed) and has_kept_names(signed) }

  claim db.drills.differs_only_at((old db).drills, id)

  var drill = unsigned_drill(db, id)
  if not db.is_fully_reported(id, drill.steps.size) {
    fail calls.invalid("A drill can't be signed off until every step has been reported.")
  }

  seen.check_unchanged(
    Findings { held_on: drill.held_on, outcome: outcome_of(db, id, drill) },
    message: if seen.value.held_on != drill.held_on {
      "The drill's day has just been changed. Check it, and then sign off again."
    } else {
      "A time has just been corrected. Check the timeline, and then sign off again."
    },
  )
  named = Map.of(drill.people() + [tx.user_id], it => (copy it, account.name_of(db, it)))
  drill.sign_off = SignOff { officer_id: tx.user_id, at: tx.now, lessons, names: named }
  db.drills.put(id, drill)
}

// For a drill that was called off or entered by mistake. `seen_reports` is how many times would go.
export mutation discard(_: Staff, edit db: State, edit tx: Tx, id: Text, seen_reports: Seen<Int>) {
  claim if succeeds { db.drills.row(id) is none }
  claim db.drills.differs_only_at((old db).drills, id)

  if not db.drills.has(id) { return }
  drill = unsigned_drill(db, id)
  seen_reports.check_unchanged(
    db.reports.count_under(id),
    message: "Someone has just reported a step. Check before you discard the drill.",
  )
  db.discards.insert((drill.plan_id, id), Discard {
    number: drill.number,
    held_on: drill.held_on,
    officer: account.name_of(db, tx.user_id),
    at: tx.now,
    was_complete: db.is_fully_reported(id, drill.steps.size),
  })

  _ = db.reports.remove_range(:under(id))
  db.drills.remove(id)
}

fn check_day(day: time.Date, now: Moment) {
  if day.year < days.first_year { fail calls.invalid(days.too_early) }

  // The server doesn't know the station's time zone, and none is over 14 hours ahead of UTC.
  if day > time.date(now + 14h) { fail calls.invalid("That day hasn't come yet.") }
}

fn seated_at(tx: Tx, seats: [Seat], position: Str) -> Text {
  seat = seats.first_where(it => it.position == position)
    else fail calls.invalid("Choose someone for {isolated(position)}.")
  check_can_report(tx, seat.person_id)
  copy seat.person_id
}

fn check_can_report(tx: Tx, person_id: Str) {
  if tx.members.get(person_id)?.disabled != false {
    fail calls.invalid("Someone you chose is no longer on the crew. Choose another person.")
  }
}
