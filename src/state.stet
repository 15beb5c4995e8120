// What the server saves. rules.stet says how it may change.
part rules

import time
import server/members
import server/private_rows { Private }
import server/saved_state
import server/store
import ../share/steps { Seconds, Steps }
import ./account
import ./names { is_respelling, is_same_name, may_be_given }
import ./roles { Role }

// A form shows the message that follows each `where`.
pub type UserName = Text
  where not it.is_blank() and it.char_count() <= 100, "Enter a name of up to 100 characters."

pub type PlanName = Text
  where not it.is_blank() and it.char_count() <= 80, "Enter a name of up to 80 characters."

pub type Target = Int where 1 <= it <= 7_200, "Enter a target from 1 to 7,200 seconds."

// A kind of drill, which is run again and again.
pub data Plan {
  name: PlanName,
  target: Target?,
  steps: Steps = [],
  last_step_id: Int = 0,  // An id is never used again, since trends follow a step by it.
  drills_started: Int = 0,
}

pub type Lessons = Text where it.char_count() <= 2_000, "Keep the note to 2,000 characters."

// `names` has what the officer and the drill's people were called then, by their ids. It's empty in
// a sign-off that was saved before names were kept.
pub data SignOff {
  officer_id: Text,
  at: Moment,
  lessons: Lessons,
  names: Map<Text, UserName> = Map(),
}

// The mark on a step that isn't with its first person. `officer_id` is who last moved it.
pub data Handover { first_person_id: Text, officer_id: Text }

// One run of a plan, with its own copy of the steps and the target. `crew` has the id of whoever
// is to report each step. `handovers` is empty until the first, and then has an entry for each
// step.
pub data Drill {
  plan_id: Text,
  number: Int,
  held_on: time.Date,
  target: Target?,
  steps: Steps,
  crew: List<Text>,
  sign_off: SignOff? = none,
  handovers: List<Handover?> = [],
} where crew.size == steps.size and not steps.is_empty()

pub fn Drill.handover_at(self, place: Int) -> Handover? { try @handovers.get(place) }

// The id of whoever had a step when the drill began.
pub fn Drill.first_person(self, place: Int) -> Text? {
  @handover_at(place)?.first_person_id else try @crew.get(place)
}

// The ids of everyone whom the drill names at a step.
pub fn Drill.people(self) -> List<Text> {
  claim every place, person_id in @crew {
    result.has(person_id)
      and if @handover_at(place) is some(mark) {
        result.has(mark.first_person_id) and result.has(mark.officer_id)
      }
  }

  marks = @handovers.filter_map(it => it)
  @crew + marks.map(it => copy it.first_person_id) + marks.map(it => copy it.officer_id)
}

pub data DrillIndexes {
  day: store.Index<time.Date>,
  unsigned_day: store.Index<time.Date>,
  plan_and_day: store.Index<(Text, time.Date, Int)>,
}

pub DrillIndexes is store.Indexes<Text, Drill> {
  fn add_keys(edit self, _id: Text, drill: Drill) {
    @day.add(drill.held_on)
    if drill.sign_off is none { @unsigned_day.add(drill.held_on) }
    @plan_and_day.add((drill.plan_id, drill.held_on, drill.number))
  }
}

// `first_shown` is the time that the crew first saw in the timeline, if it's been corrected since.
pub data Report { seconds: Seconds, first_shown: Seconds? = none }

// All that's left of a discarded drill. `officer` is the name that they had then.
pub data Discard {
  number: Int,
  held_on: time.Date,
  officer: UserName,
  at: Moment,
  was_complete: Bool,
}

pub type State {
  // By user id. Show these to others, and not email addresses.
  pub names: store.Table<Text, UserName> = store.Table(),
  pub plans: store.Table<Text, Plan> = store.Table(),                                  // by id
  pub drills: store.Table<Text, Drill, store.InMemory, DrillIndexes> = store.Table(),  // by id

  // By the drill's id and the step's place in it. A report's owner is whoever made it.
  pub reports: store.Table<(Text, Int), Private<Report>> = store.Table(),

  // By the plan's id and the drill's. They're apart from the drills, so only the log meets them.
  pub discards: store.Table<(Text, Text), Discard> = store.Table(),
}

pub State is store.Tables

// Whether an account other than this one has the name, even an invited or a disabled one.
pub fn State.is_anothers_name(self, user_id: Str, name: Str) -> Bool {
  claim result == any id: Text {
    id != user_id and @names.row(id) is some(other) and is_same_name(other, name)
  }

  @others_names(user_id).any(other => is_same_name(other, name))
}

pub fn State.others_names(self, user_id: Str) -> List<Text> {
  claim every name in result {
    any id: Text { id != user_id and @names.row(id) == name }
  }

  claim every id: Text {
    if id != user_id and @names.row(id) is some(name) { result.has(name) }
  }

  @names.all().keys().filter(id => id != user_id).map(id => @names.get(id) else never)
}

// The ids of a plan's drills, from the one that was held last.
pub fn State.drills_of(self, plan_id: Str) -> List<Text> {
  claim every id in result { @drills.row(id)?.plan_id == plan_id }
  claim every id: Text {
    if @drills.row(id)?.plan_id == plan_id { result.has(id) }
  }

  claim every i in 0..result.size {
    every j in i + 1..result.size { @is_no_later(result[j], result[i]) }
  }

  @drills.all_by(it => it.plan_and_day).under(plan_id).reversed().keys()
}

// Of two drills that were held on one day, the later is the one with the higher number.
pub spec fn State.is_no_later(self, id: Str, other_id: Str) -> Bool {
  @drills.row(id) is some(drill)
    and @drills.row(other_id) is some(other)
    and (drill.held_on < other.held_on
      or (drill.held_on == other.held_on and drill.number <= other.number))
}

pub fn State.has_drills(self, plan_id: Str) -> Bool { not @drills_of(plan_id).is_empty() }

pub fn State.is_fully_reported(self, drill_id: Str, step_count: Int) -> Bool {
  claim result == every place in 0..step_count { @reports.row((drill_id, place)) is not none }

  for place in 0..step_count {
    if not @reports.has((drill_id, place)) { return false }
  }

  true
}

// Whether each step that has been reported is with the same person in both lists.
pub fn State.keeps_reporters(self, drill_id: Str, old_crew: [Text], new_crew: [Text]) -> Bool {
  claim result == every place in 0..old_crew.size {
    new_crew.get(place) == old_crew[place] or @reports.row((drill_id, place)) is none
  }

  for place, person_id in old_crew {
    if new_crew.get(place) != person_id and @reports.has((drill_id, place)) { return false }
  }

  true
}

pub const database = saved_state.Database<State>.new()

// Users sign in with an email address that they've shown is theirs. Their session is in a cookie.
pub const store_options: saved_state.Options = saved_state.Options {
  members: members.Options {
    token_transport: :cookie,
    names: :confirmed_emails,
    top_role: Role.admin.rank(),  // so that an admin who leaves can be removed by another
  },
}
