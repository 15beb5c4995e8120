// What the server saves, and the rules that every change has to follow.
import time
import server/members
import server/private_rows { Private }
import server/saved_state
import server/store
import ../share/steps { Seconds, Steps }
import ./roles { Role }

// A form shows the message that follows each `where`.
pub type UserName = Text
  where not it.is_blank() and it.char_count() <= 100, "Enter a name of up to 100 characters."

pub type PlanName = Text
  where not it.is_blank() and it.char_count() <= 80, "Enter a name of up to 80 characters."

pub type Target = Int where 1 <= it <= 7_200, "Enter a target from 1 to 7,200 seconds."

// A kind of drill, which is run again and again.
pub data Plan {
  name: PlanName,
  target: Target?,
  steps: Steps = [],
  last_step_id: Int = 0,  // An id is never used again, since trends follow a step by it.
  drills_started: Int = 0,
}

pub type Lessons = Text where it.char_count() <= 2_000, "Keep the note to 2,000 characters."

pub data SignOff { officer_id: Text, at: Moment, lessons: Lessons }

// One run of a plan, with its own copy of the steps and the target. `crew` has the id of whoever
// is to report each step.
pub data Drill {
  plan_id: Text,
  number: Int,
  held_on: time.Date,
  target: Target?,
  steps: Steps,
  crew: List<Text>,
  sign_off: SignOff? = none,
} where crew.size == steps.size and not steps.is_empty()

pub data DrillIndexes { plan_and_day: store.Index<(Text, time.Date)> }

pub DrillIndexes is store.Indexes<Text, Drill> {
  fn add_keys(edit self, _id: Text, drill: Drill) {
    @plan_and_day.add((drill.plan_id, drill.held_on))
  }
}

// `first_shown` is the time that the crew first saw in the timeline, if it's been corrected since.
pub data Report { seconds: Seconds, first_shown: Seconds? = none }

pub type State {
  // By user id. Show these to others, and not email addresses.
  pub names: store.Table<Text, UserName> = store.Table(),
  pub plans: store.Table<Text, Plan> = store.Table(),                                  // by id
  pub drills: store.Table<Text, Drill, store.InMemory, DrillIndexes> = store.Table(),  // by id

  // By the drill's id and the step's place in it. A report's owner is whoever made it.
  pub reports: store.Table<(Text, Int), Private<Report>> = store.Table(),
}

pub State is store.Tables

// A plan's drills, from the one that was held last.
pub fn State.drills_of(
  self,
  plan_id: Str,
) -> store.Iter<Text, Drill, store.InMemory, store.ByIndex<(Text, time.Date)>> {
  from self

  @drills.all_by(it => it.plan_and_day).under(plan_id).reversed()
}

pub fn State.has_drills(self, plan_id: Str) -> Bool { @drills_of(plan_id).limit(1).count() > 0 }

pub fn State.is_fully_reported(self, drill_id: Str, step_count: Int) -> Bool {
  claim result == every place in 0..step_count { @reports.row((drill_id, place)) is not none }

  for place in 0..step_count {
    if not @reports.has((drill_id, place)) { return false }
  }

  true
}

// Whether each step that has been reported is with the same person in both lists.
pub fn State.keeps_reporters(self, drill_id: Str, old_crew: [Text], new_crew: [Text]) -> Bool {
  claim result == every place in 0..old_crew.size {
    new_crew.get(place) == old_crew[place] or @reports.row((drill_id, place)) is none
  }

  for place, person_id in old_crew {
    if new_crew.get(place) != person_id and @reports.has((drill_id, place)) { return false }
  }

  true
}

pub const database = saved_state.Database<State>.new()

// Users sign in with an email address that they've shown is theirs. Their session is in a cookie.
pub const store_options: saved_state.Options = saved_state.Options {
  members: members.Options {
    token_transport: :cookie,
    names: :confirmed_emails,
    top_role: Role.admin.rank(),  // so that an admin who leaves can be removed by another
  },
}

pub State is saved_state.Stored {
  keeps_members = true
  keeps_jobs = true
  staff_role = Role.officer.rank()  // The lowest rank for an export that takes `Staff`.

  // This runs after every change, and nothing is saved if a rule is broken. Each `proved require`
  // has `stet prove` show that no mutation can break that rule.
  fn rules(before: State, after: State, edit tx: saved_state.Tx) {
    State { names, plans, drills, reports } = after
    is_officer = tx.role >= Role.officer.rank()

    only_own_name = names.all_changes(before.names, (member_id, _, _) => member_id == tx.user_id)
    tx.guard_rule("only an officer can set someone else's name", only_own_name or is_officer)

    same_plans = plans.all_changes(before.plans, (_, _, _) => false)
    kept_plans = tx.keeps_rule("only an officer can change a plan", same_plans or is_officer)
    proved require kept_plans

    same_drills = drills.all_changes(before.drills, (_, _, _) => false)
    kept_drills = tx.keeps_rule("only an officer can change a drill", same_drills or is_officer)
    proved require kept_drills

    keeps_order = drills.all_changes(before.drills, (_, old_drill, new_drill) => {
      drill = new_drill else return true
      if old_drill is some(earlier) { return drill.has_basis_of(earlier) }
      before.plans.get(drill.plan_id) is some(plan)
        and drill.steps == plan.steps
        and drill.target == plan.target
    })

    kept_order =
      tx.keeps_rule("a drill keeps the steps that its plan had when it began", keeps_order)
    proved require kept_order

    only_own_steps = reports.all_changes(before.reports, (key, _, new_report) => {
      (drill_id, place) = key
      report = new_report else return not drills.has(drill_id)
      report.owner == tx.user_id
        and drills.get(drill_id) is some(drill)
        and drill.crew.get(place) == tx.user_id
    })

    kept_own_steps = tx.keeps_rule("people only report the steps assigned to them", only_own_steps)
    proved require kept_own_steps

    keeps_reporters = drills.all_changes(before.drills, (id, old_drill, new_drill) => {
      (some(earlier), some(drill)) = (old_drill, new_drill) else return true
      before.keeps_reporters(id, earlier.crew, drill.crew)
    })

    kept_reporters = tx.keeps_rule("a reported step isn't handed over", keeps_reporters)
    proved require kept_reporters

    signed_when_done = drills.all_changes(before.drills, (id, _, new_drill) => {
      drill = new_drill else return true
      signed = drill.sign_off else return true
      signed.officer_id == tx.user_id and after.is_fully_reported(id, drill.steps.size)
    })

    kept_signing = tx.keeps_rule(
      "a drill is signed off in the officer's own name, once it's fully reported",
      signed_when_done,
    )
    proved require kept_signing

    stays_signed = drills.all_old_rows(before.drills, drill => drill.sign_off is none)
      and reports.all_changes(
        before.reports,
        (key, _, _) => before.drills.get(key.0)?.sign_off is none,
      )

    kept_signed = tx.keeps_rule("a drill that's signed off never changes", stays_signed)
    proved require kept_signed
  }

  // These hold of all the rows, so a release also tests them on the rows that it starts with.
  fn invariants(before: State, after: State, edit checks: saved_state.Checks) {
    State { plans, drills, reports, .. } = after

    has_plan = drills.all_new_values(before.drills, drill => drill.plan_id, id => plans.has(id))
      and plans.all_changes(
        before.plans,
        (id, _, plan) => plan is not none or not after.has_drills(id),
      )
    checks.guard_rule("a plan outlasts its drills", has_plan)

    has_drill = drills.all_changes(
      before.drills,
      (id, _, drill) => drill is not none or reports.count_under(id) == 0,
    )
    checks.guard_rule("a discarded drill's times go with it", has_drill)
  }
}

fn Drill.has_basis_of(self, earlier: Drill) -> Bool {
  @plan_id == earlier.plan_id and @steps == earlier.steps and @target == earlier.target
}
