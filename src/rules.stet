// The rules that every change to the saved data has to follow, whichever mutation makes it. `rules`
// lists them by subject, and each one's condition is further down under the same heading.
//
// Every rule is checked after every change, and nothing is saved if one is broken. That's all that
// `guard_rule` does. With `keeps_rule` and `proved require`, it's also proved that no mutation can
// break the rule.
part of state

pub State is saved_state.Stored {
  keeps_members = true
  keeps_jobs = true
  staff_role = Role.officer.rank()  // The lowest rank for an export that takes `Staff`.

  fn rules(before: State, after: State, edit tx: saved_state.Tx) {
    // A new table won't compile until it's listed here, so give it its rules.
    State { names: _, plans: _, drills: _, reports: _, discards: _ } = after
    change = Change { before, after, user_id: copy tx.user_id, now: tx.now }
    is_officer = tx.role >= Role.officer.rank()

    // Names: only checked
    tx.guard_rule(
      "only an officer can set someone else's name",
      is_officer or change.sets_only_own_name(),
    )
    tx.guard_rule("nobody changes their name to another account's", change.takes_nobodys_name())
    tx.guard_rule(
      "a new name can be seen, and doesn't set the direction of text",
      change.gives_allowed_names(),
    )

    // Plans: proved
    var kept =
      tx.keeps_rule("only an officer can change a plan", is_officer or change.touches_no_plan())
    proved require kept
    kept = tx.keeps_rule("a step's id is never used again", change.gives_new_step_ids())
    proved require kept

    // Drills: proved
    kept =
      tx.keeps_rule("only an officer can change a drill", is_officer or change.touches_no_drill())
    proved require kept
    kept = tx.keeps_rule(
      "a drill keeps the steps that its plan had when it began",
      change.keeps_drills_steps(),
    )
    proved require kept
    kept = tx.keeps_rule(
      "a drill is given a day from 2000 on, which has begun",
      change.gives_possible_days(),
    )
    proved require kept
    kept = tx.keeps_rule("a drill's number is never used again", change.gives_new_drill_numbers())
    proved require kept

    // Reports and handovers: proved
    kept =
      tx.keeps_rule("people only report the steps assigned to them", change.reports_own_steps())
    proved require kept
    kept = tx.keeps_rule("a reported step isn't handed over", change.moves_no_reported_step())
    proved require kept
    kept = tx.keeps_rule("a step never leaves its first person unmarked", change.marks_handovers())
    proved require kept

    // Sign-offs: proved
    kept = tx.keeps_rule(
      "a drill is signed off in the officer's own name, once it's fully reported",
      change.signs_off_when_complete(),
    )
    proved require kept
    kept =
      tx.keeps_rule("a sign-off keeps everyone's name as it stands", change.signs_off_with_names())
    proved require kept
    kept =
      tx.keeps_rule("a drill that's signed off never changes", change.touches_no_signed_drill())
    proved require kept

    // Discards: proved
    kept = tx.keeps_rule("a discarded drill leaves a true line", change.logs_discards())
    proved require kept
    kept = tx.keeps_rule(
      "a line comes from a discard, and stays while its plan does",
      change.tampers_with_no_line(),
    )
    proved require kept
  }

  // These hold of all the rows, so a release also tests them on the rows that it starts with.
  fn invariants(before: State, after: State, edit checks: saved_state.Checks) {
    State { plans, drills, reports, discards, .. } = after

    has_plan = drills.all_new_values(before.drills, drill => drill.plan_id, id => plans.has(id))
      and plans.all_changes(
        before.plans,
        (id, _, plan) => plan is not none or not after.has_drills(id),
      )
    var kept = checks.keeps_rule("a plan outlasts its drills", has_plan)
    proved require kept

    lines_go = plans.all_changes(
      before.plans,
      (id, _, plan) => plan is not none or discards.count_under(id) == 0,
    )
    kept = checks.keeps_rule("a deleted plan's lines go with it", lines_go)
    proved require kept

    line_has_plan =
      discards.all_changes(before.discards, (key, _, line) => line is none or plans.has(key.0))
    checks.guard_rule("a discarded drill's line has its plan", line_has_plan)

    has_drill = drills.all_changes(
      before.drills,
      (id, _, drill) => drill is not none or reports.count_under(id) == 0,
    )
    kept = checks.keeps_rule("a discarded drill's times go with it", has_drill)
    proved require kept

    has_step = reports.all_changes(before.reports, (key, _, new_report) => {
      report = new_report else return true
      drills.get(key.0) is some(drill) and drill.crew.get(key.1) == report.owner
    })

    kept = checks.keeps_rule("a time belongs to whoever has its step", has_step)
    proved require kept

    counts_ids = plans.all_changes(before.plans, (_, _, new_plan) => {
      plan = new_plan else return true
      plan.steps.all(step => step.id <= plan.last_step_id)
    })

    checks.guard_rule("a plan's next step gets a new id", counts_ids)

    // So the last three are true of every state that a server starts on or saves. The first line
    // is only a step, without which the others aren't proved of a start.
    proved require if checks.have_passed() { has_plan and has_drill and has_step and counts_ids }
    proved require if before.has_all_plans() and checks.have_passed() { after.has_all_plans() }
    proved require if before.has_right_owners() and checks.have_passed() {
      after.has_right_owners()
    }

    proved require if before.counts_its_ids() and checks.have_passed() { after.counts_its_ids() }
  }
}

// What a mutation did, for whom and when.
data Change { before: read State, after: read State, user_id: Text, now: Moment }

// ## Names

fn Change.sets_only_own_name(self) -> Bool {
  @after.names.all_changes(@before.names, (member_id, _, _) => member_id == @user_id)
}

// An invitation may reuse a name, so namesakes exist, and each may respell their own.
fn Change.takes_nobodys_name(self) -> Bool {
  @after.names.all_changes(@before.names, (member_id, old_name, new_name) => {
    (some(was), some(name)) = (old_name, new_name) else return true
    member_id != @user_id
      or is_respelling(was, name)
      or not @after.is_anothers_name(member_id, name)
  })
}

// This only tests a name as it's given, since an earlier release saved any that wasn't blank.
fn Change.gives_allowed_names(self) -> Bool {
  @after.names.all_new_values(@before.names, name => name, name => may_be_given(name))
    and @after.plans.all_new_values(@before.plans, plan => plan.name, name => may_be_given(name))
    and @after.plans.all_changes(@before.plans, (_, old_plan, new_plan) => {
      known = old_plan?.steps else []
      (new_plan?.steps else []).all(step => {
        (known.any(it => it.name == step.name) or may_be_given(step.name))
          and (known.any(it => it.position == step.position) or may_be_given(step.position))
      })
    })
}

// ## Plans

fn Change.touches_no_plan(self) -> Bool {
  @after.plans.all_changes(@before.plans, (_, _, _) => false)
}

fn Change.gives_new_step_ids(self) -> Bool {
  @after.plans.all_changes(@before.plans, (_, old_plan, new_plan) => {
    plan = new_plan else return true
    (known, last_id) = (old_plan?.steps else [], old_plan?.last_step_id else 0)
    plan.last_step_id >= last_id and plan.steps.all(step => {
      last_id < step.id <= plan.last_step_id or known.any(other => other.id == step.id)
    })
  })
}

// ## Drills

fn Change.touches_no_drill(self) -> Bool {
  @after.drills.all_changes(@before.drills, (_, _, _) => false)
}

fn Change.keeps_drills_steps(self) -> Bool {
  @after.drills.all_changes(@before.drills, (_, old_drill, new_drill) => {
    drill = new_drill else return true
    if old_drill is some(earlier) { return drill.has_basis_of(earlier) }
    @before.plans.get(drill.plan_id) is some(plan)
      and drill.steps == plan.steps
      and drill.target == plan.target
  })
}

fn Drill.has_basis_of(self, earlier: Drill) -> Bool {
  @plan_id == earlier.plan_id and @steps == earlier.steps and @target == earlier.target
}

// This only tests a day as it's given, since an earlier release saved any past day.
fn Change.gives_possible_days(self) -> Bool {
  @after.drills.all_new_values(
    @before.drills,
    drill => drill.held_on,
    day => { day.year >= 2000 and day <= time.date(@now + 14h) },
  )
}

fn Change.gives_new_drill_numbers(self) -> Bool {
  counts_up = @after.plans.all_changes(@before.plans, (_, old_plan, new_plan) => {
    plan = new_plan else return true
    plan.drills_started >= (old_plan?.drills_started else 0)
  })

  counts_up and @after.drills.all_changes(@before.drills, (id, old_drill, new_drill) => {
    drill = new_drill else return true
    if old_drill is some(earlier) { return drill.number == earlier.number }
    (some(old_plan), some(plan)) =
      (@before.plans.get(drill.plan_id), @after.plans.get(drill.plan_id)) else return false

    // One change could start several drills, so they're compared with each other too.
    old_plan.drills_started < drill.number <= plan.drills_started
      and @after.drills.all_changes(@before.drills, (other_id, _, other) => {
        other_id == id or other?.plan_id != drill.plan_id or other?.number != drill.number
      })
  })
}

// ## Reports and handovers

fn Change.reports_own_steps(self) -> Bool {
  @after.reports.all_changes(@before.reports, (key, _, new_report) => {
    (drill_id, place) = key
    report = new_report else return not @after.drills.has(drill_id)
    report.owner == @user_id
      and @after.drills.get(drill_id) is some(drill)
      and drill.crew.get(place) == @user_id
  })
}

fn Change.moves_no_reported_step(self) -> Bool {
  @after.drills.all_changes(@before.drills, (id, old_drill, new_drill) => {
    (some(earlier), some(drill)) = (old_drill, new_drill) else return true
    @before.keeps_reporters(id, earlier.crew, drill.crew)
  })
}

fn Change.marks_handovers(self) -> Bool {
  @after.drills.all_changes(@before.drills, (_, old_drill, new_drill) => {
    drill = new_drill else return true
    earlier = old_drill else return drill.handovers.is_empty()
    drill.marks_moves_since(earlier, @user_id)
  })
}

// A step that hasn't moved keeps its mark. One that has is marked with its first person and this
// officer, unless it's back with that person.
fn Drill.marks_moves_since(self, earlier: Drill, officer_id: Str) -> Bool {
  // The drill never forgets who had a step first, and with no mark, that's whoever has it now.
  claim if result {
    every place in 0..@crew.size { @first_person(place) == earlier.first_person(place) }
  }

  List.filled_by(@crew.size, place => place).all(place => {
    mark = @handover_at(place)
    if earlier.crew.get(place) == @crew[place] { return mark == earlier.handover_at(place) }
    if earlier.first_person(place) == @crew[place] { return mark is none }
    mark is some(made)
      and earlier.first_person(place) == made.first_person_id
      and made.officer_id == officer_id
  })
}

// ## Sign-offs

fn Change.signs_off_when_complete(self) -> Bool {
  @after.drills.all_changes(@before.drills, (id, _, new_drill) => {
    drill = new_drill else return true
    signed = drill.sign_off else return true
    signed.officer_id == @user_id and @after.is_fully_reported(id, drill.steps.size)
  })
}

fn Change.signs_off_with_names(self) -> Bool {
  @after.drills.all_changes(@before.drills, (_, _, new_drill) => {
    drill = new_drill else return true
    signed = drill.sign_off else return true
    signed.names.get(signed.officer_id) == account.name_of(@before, signed.officer_id)
      and drill.people().all(id => signed.names.get(id) == account.name_of(@before, id))
  })
}

fn Change.touches_no_signed_drill(self) -> Bool {
  @after.drills.all_old_rows(@before.drills, drill => drill.sign_off is none)
    and @after.reports.all_changes(
      @before.reports,
      (key, _, _) => @before.drills.get(key.0)?.sign_off is none,
    )
}

// ## Discards

// The line is given in full, so it can't hold anything that comes from a time.
fn Change.logs_discards(self) -> Bool {
  @after.drills.all_changes(@before.drills, (id, old_drill, new_drill) => {
    (some(drill), none) = (old_drill, new_drill) else return true
    not @after.plans.has(drill.plan_id)
      or @after.discards.get((drill.plan_id, id)) == Discard {
        number: drill.number,
        held_on: drill.held_on,
        officer: account.name_of(@before, @user_id),
        at: @now,
        was_complete: @before.is_fully_reported(id, drill.steps.size),
      }
  })
}

fn Change.tampers_with_no_line(self) -> Bool {
  @after.discards.all_changes(@before.discards, (key, old_line, new_line) => {
    (plan_id, id) = key
    if old_line is not none { return new_line is none and not @after.plans.has(plan_id) }
    @before.drills.get(id)?.plan_id == plan_id and not @after.drills.has(id)
  })
}

// ## What's true of every state, for claims

spec fn State.has_all_plans(self) -> Bool {
  every id: Text {
    if @drills.row(id) is some(drill) { @plans.row(drill.plan_id) is not none }
  }
}

// Each saved time is for a step of a drill, and was reported by whoever has that step.
pub spec fn State.has_right_owners(self) -> Bool {
  every key: (Text, Int) {
    if @reports.row(key) is some(report) {
      @drills.row(key.0) is some(drill) and drill.crew.get(key.1) == report.owner
    }
  }
}

// No step has an id that its plan has yet to give out.
pub spec fn State.counts_its_ids(self) -> Bool {
  every id: Text {
    if @plans.row(id) is some(plan) {
      every step in plan.steps { step.id <= plan.last_step_id }
    }
  }
}

pub proof fn new_state_is_valid() {
  claim State {}.has_all_plans() and State {}.has_right_owners() and State {}.counts_its_ids()
}
