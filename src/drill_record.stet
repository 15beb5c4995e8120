// Finds a saved drill, and gives its heading, its status and the names in it, which every screen
// and the file have alike.
import calls
import time
import ../share/status { Status }
import ./access { is_complete, saved_seconds }
import ./account
import ./state { Drill, State }
import ./timeline { is_longest }

pub data Heading {
  key id: Text,
  plan_id: Text,
  plan_name: Text,
  number: Int,
  held_on: time.Date,
  target: Int?,
}

pub fn Heading.new(db: State, id: Str, drill: Drill) -> Heading {
  Heading {
    id,
    plan_id: drill.plan_id,
    plan_name: plan_name(db, drill.plan_id),
    number: drill.number,
    held_on: drill.held_on,
    target: drill.target,
  }
}

pub fn plan_name(db: State, plan_id: Str) -> Text {
  db.plans.get(plan_id)?.name else panic("a plan outlasts its drills")
}

pub fn saved_drill(db: State, id: Str) -> Drill {
  db.drills.get(id) else fail calls.not_found("There's no such drill. It may have been discarded.")
}

// The drill, if it may still be changed.
pub fn unsigned_drill(db: State, id: Str) -> Drill {
  drill = saved_drill(db, id)
  if drill.sign_off is not none {
    fail calls.invalid("This drill has been signed off, so it can't be changed.")
  }

  drill
}

// What a drill calls someone: their name at its sign-off, and until then today's.
pub fn name_in(db: State, drill: Drill, person_id: Str) -> Text {
  claim if drill.sign_off?.names.get(person_id) is some(kept) { result == kept }
  claim if drill.sign_off is none and db.names.row(person_id) is some(today) { result == today }

  drill.sign_off?.names.get(person_id) else account.name_of(db, person_id)
}

pub fn status_of(drill: Drill, total: Int?) -> Status {
  if drill.sign_off is not none { return :signed_off }
  if total is none { :waiting } else { :complete }
}

// ## For claims

// Whether it's signed off, with a name for the officer and for everyone at a step or in a mark.
pub spec fn has_kept_names(drill: Drill) -> Bool {
  kept = drill.sign_off else return false
  kept.names.has(kept.officer_id) and every place, person_id in drill.crew {
    kept.names.has(person_id)
      and if drill.handover_at(place) is some(mark) {
        kept.names.has(mark.first_person_id) and kept.names.has(mark.officer_id)
      }
  }
}

// There's no total while any step is unreported. After that, it's the length of the longest chain
// of the drill's own steps, with the times that were saved for them.
pub spec fn is_total(db: State, id: Str, total: Int?) -> Bool {
  shown = total else return not is_complete(db, id)
  is_complete(db, id)
    and db.drills.row(id) is some(drill)
    and is_longest(drill.steps, saved_seconds(db, id), shown)
}
