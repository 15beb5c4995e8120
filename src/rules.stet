// The rules that every change to the saved data has to follow, whichever mutation makes it.
part of state

pub State is saved_state.Stored {
  keeps_members = true
  keeps_jobs = true
  staff_role = Role.officer.rank()  // The lowest rank for an export that takes `Staff`.

  // This runs after every change, and nothing is saved if a rule is broken. Each `proved require`
  // has `stet prove` show that no mutation can break that rule.
  fn rules(before: State, after: State, edit tx: saved_state.Tx) {
    State { names, plans, drills, reports, discards } = after
    is_officer = tx.role >= Role.officer.rank()

    only_own_name = names.all_changes(before.names, (member_id, _, _) => member_id == tx.user_id)
    tx.guard_rule("only an officer can set someone else's name", only_own_name or is_officer)

    // An invitation may reuse a name, so namesakes exist, and each may respell their own.
    takes_no_name = names.all_changes(before.names, (member_id, old_name, new_name) => {
      (some(was), some(name)) = (old_name, new_name) else return true
      member_id != tx.user_id
        or is_respelling(was, name)
        or not after.is_anothers_name(member_id, name)
    })

    tx.guard_rule("nobody changes their name to another account's", takes_no_name)

    // These only test a name as it's given, since an earlier release saved any that wasn't blank.
    sound_names = names.all_new_values(before.names, name => name, name => may_be_given(name))
      and plans.all_new_values(before.plans, plan => plan.name, name => may_be_given(name))
      and plans.all_changes(before.plans, (_, old_plan, new_plan) => {
        known = old_plan?.steps else []
        (new_plan?.steps else []).all(step => {
          (known.any(it => it.name == step.name) or may_be_given(step.name))
            and (known.any(it => it.position == step.position) or may_be_given(step.position))
        })
      })

    tx.guard_rule("a new name can be seen, and doesn't set the direction of text", sound_names)

    same_plans = plans.all_changes(before.plans, (_, _, _) => false)
    kept_plans = tx.keeps_rule("only an officer can change a plan", same_plans or is_officer)
    proved require kept_plans

    same_drills = drills.all_changes(before.drills, (_, _, _) => false)
    kept_drills = tx.keeps_rule("only an officer can change a drill", same_drills or is_officer)
    proved require kept_drills

    keeps_order = drills.all_changes(before.drills, (_, old_drill, new_drill) => {
      drill = new_drill else return true
      if old_drill is some(earlier) { return drill.has_basis_of(earlier) }
      before.plans.get(drill.plan_id) is some(plan)
        and drill.steps == plan.steps
        and drill.target == plan.target
    })

    kept_order =
      tx.keeps_rule("a drill keeps the steps that its plan had when it began", keeps_order)
    proved require kept_order

    // This only tests a day as it's given, since an earlier release saved any past day.
    sound_days = drills.all_new_values(
      before.drills,
      drill => drill.held_on,
      day => { day.year >= 2000 and day <= time.date(tx.now + 14h) },
    )

    kept_days = tx.keeps_rule("a drill is given a day from 2000 on, which has begun", sound_days)
    proved require kept_days

    fresh_ids = plans.all_changes(before.plans, (_, old_plan, new_plan) => {
      plan = new_plan else return true
      (known, last_id) = (old_plan?.steps else [], old_plan?.last_step_id else 0)
      plan.last_step_id >= last_id and plan.steps.all(step => {
        last_id < step.id <= plan.last_step_id or known.any(other => other.id == step.id)
      })
    })

    kept_ids = tx.keeps_rule("a step's id is never used again", fresh_ids)
    proved require kept_ids

    counts_up = plans.all_changes(before.plans, (_, old_plan, new_plan) => {
      plan = new_plan else return true
      plan.drills_started >= (old_plan?.drills_started else 0)
    })

    fresh_numbers = drills.all_changes(before.drills, (id, old_drill, new_drill) => {
      drill = new_drill else return true
      if old_drill is some(earlier) { return drill.number == earlier.number }
      (some(old_plan), some(plan)) =
        (before.plans.get(drill.plan_id), plans.get(drill.plan_id)) else return false

      // One change could start several drills, so they're compared with each other too.
      old_plan.drills_started < drill.number <= plan.drills_started
        and drills.all_changes(before.drills, (other_id, _, other) => {
          other_id == id or other?.plan_id != drill.plan_id or other?.number != drill.number
        })
    })

    kept_numbers =
      tx.keeps_rule("a drill's number is never used again", counts_up and fresh_numbers)
    proved require kept_numbers

    only_own_steps = reports.all_changes(before.reports, (key, _, new_report) => {
      (drill_id, place) = key
      report = new_report else return not drills.has(drill_id)
      report.owner == tx.user_id
        and drills.get(drill_id) is some(drill)
        and drill.crew.get(place) == tx.user_id
    })

    kept_own_steps = tx.keeps_rule("people only report the steps assigned to them", only_own_steps)
    proved require kept_own_steps

    keeps_reporters = drills.all_changes(before.drills, (id, old_drill, new_drill) => {
      (some(earlier), some(drill)) = (old_drill, new_drill) else return true
      before.keeps_reporters(id, earlier.crew, drill.crew)
    })

    kept_reporters = tx.keeps_rule("a reported step isn't handed over", keeps_reporters)
    proved require kept_reporters

    marks_handovers = drills.all_changes(before.drills, (_, old_drill, new_drill) => {
      drill = new_drill else return true
      earlier = old_drill else return drill.handovers.is_empty()
      drill.marks_moves_since(earlier, tx.user_id)
    })

    kept_marks = tx.keeps_rule("a step never leaves its first person unmarked", marks_handovers)
    proved require kept_marks

    signed_when_done = drills.all_changes(before.drills, (id, _, new_drill) => {
      drill = new_drill else return true
      signed = drill.sign_off else return true
      signed.officer_id == tx.user_id and after.is_fully_reported(id, drill.steps.size)
    })

    kept_signing = tx.keeps_rule(
      "a drill is signed off in the officer's own name, once it's fully reported",
      signed_when_done,
    )
    proved require kept_signing

    keeps_names = drills.all_changes(before.drills, (_, _, new_drill) => {
      drill = new_drill else return true
      signed = drill.sign_off else return true
      signed.names.get(signed.officer_id) == account.name_of(before, signed.officer_id)
        and drill.people().all(id => signed.names.get(id) == account.name_of(before, id))
    })

    kept_names = tx.keeps_rule("a sign-off keeps everyone's name as it stands", keeps_names)
    proved require kept_names

    stays_signed = drills.all_old_rows(before.drills, drill => drill.sign_off is none)
      and reports.all_changes(
        before.reports,
        (key, _, _) => before.drills.get(key.0)?.sign_off is none,
      )

    kept_signed = tx.keeps_rule("a drill that's signed off never changes", stays_signed)
    proved require kept_signed

    // The line is given in full, so it can't hold anything that comes from a time.
    leaves_line = drills.all_changes(before.drills, (id, old_drill, new_drill) => {
      (some(drill), none) = (old_drill, new_drill) else return true
      not plans.has(drill.plan_id)
        or discards.get((drill.plan_id, id)) == Discard {
          number: drill.number,
          held_on: drill.held_on,
          officer: account.name_of(before, tx.user_id),
          at: tx.now,
          was_complete: before.is_fully_reported(id, drill.steps.size),
        }
    })

    kept_line = tx.keeps_rule("a discarded drill leaves a true line", leaves_line)
    proved require kept_line

    lines_stay = discards.all_changes(before.discards, (key, old_line, new_line) => {
      (plan_id, id) = key
      if old_line is not none { return new_line is none and not plans.has(plan_id) }
      before.drills.get(id)?.plan_id == plan_id and not drills.has(id)
    })

    kept_lines =
      tx.keeps_rule("a line comes from a discard, and stays while its plan does", lines_stay)
    proved require kept_lines
  }

  // These hold of all the rows, so a release also tests them on the rows that it starts with.
  fn invariants(before: State, after: State, edit checks: saved_state.Checks) {
    State { plans, drills, reports, discards, .. } = after

    has_plan = drills.all_new_values(before.drills, drill => drill.plan_id, id => plans.has(id))
      and plans.all_changes(
        before.plans,
        (id, _, plan) => plan is not none or not after.has_drills(id),
      )
    kept_plans = checks.keeps_rule("a plan outlasts its drills", has_plan)
    proved require kept_plans

    lines_go = plans.all_changes(
      before.plans,
      (id, _, plan) => plan is not none or discards.count_under(id) == 0,
    )
    kept_lines = checks.keeps_rule("a deleted plan's lines go with it", lines_go)
    proved require kept_lines

    line_has_plan =
      discards.all_changes(before.discards, (key, _, line) => line is none or plans.has(key.0))
    checks.guard_rule("a discarded drill's line has its plan", line_has_plan)

    has_drill = drills.all_changes(
      before.drills,
      (id, _, drill) => drill is not none or reports.count_under(id) == 0,
    )
    kept_drills = checks.keeps_rule("a discarded drill's times go with it", has_drill)
    proved require kept_drills

    has_step = reports.all_changes(before.reports, (key, _, new_report) => {
      report = new_report else return true
      drills.get(key.0) is some(drill) and drill.crew.get(key.1) == report.owner
    })

    kept_steps = checks.keeps_rule("a time belongs to whoever has its step", has_step)
    proved require kept_steps

    counts_ids = plans.all_changes(before.plans, (_, _, new_plan) => {
      plan = new_plan else return true
      plan.steps.all(step => step.id <= plan.last_step_id)
    })

    checks.guard_rule("a plan's next step gets a new id", counts_ids)

    // So the last three are true of every state that a server starts on or saves. The first line
    // is only a step, without which the others aren't proved of a start.
    proved require if checks.have_passed() { has_plan and has_drill and has_step and counts_ids }
    proved require if before.has_all_plans() and checks.have_passed() { after.has_all_plans() }
    proved require if before.has_right_owners() and checks.have_passed() {
      after.has_right_owners()
    }

    proved require if before.counts_its_ids() and checks.have_passed() { after.counts_its_ids() }
  }
}

spec fn State.has_all_plans(self) -> Bool {
  every id: Text {
    if @drills.row(id) is some(drill) { @plans.row(drill.plan_id) is not none }
  }
}

// Each saved time is for a step of a drill, and was reported by whoever has that step.
pub spec fn State.has_right_owners(self) -> Bool {
  every key: (Text, Int) {
    if @reports.row(key) is some(report) {
      @drills.row(key.0) is some(drill) and drill.crew.get(key.1) == report.owner
    }
  }
}

// No step has an id that its plan has yet to give out.
pub spec fn State.counts_its_ids(self) -> Bool {
  every id: Text {
    if @plans.row(id) is some(plan) {
      every step in plan.steps { step.id <= plan.last_step_id }
    }
  }
}

pub proof fn new_state_is_valid() {
  claim State {}.has_all_plans() and State {}.has_right_owners() and State {}.counts_its_ids()
}

fn Drill.has_basis_of(self, earlier: Drill) -> Bool {
  @plan_id == earlier.plan_id and @steps == earlier.steps and @target == earlier.target
}

// A step that hasn't moved keeps its mark. One that has is marked with its first person and this
// officer, unless it's back with that person.
fn Drill.marks_moves_since(self, earlier: Drill, officer_id: Str) -> Bool {
  // The drill never forgets who had a step first, and with no mark, that's whoever has it now.
  claim if result {
    every place in 0..@crew.size { @first_person(place) == earlier.first_person(place) }
  }

  List.filled_by(@crew.size, place => place).all(place => {
    mark = @handover_at(place)
    if earlier.crew.get(place) == @crew[place] { return mark == earlier.handover_at(place) }
    if earlier.first_person(place) == @crew[place] { return mark is none }
    mark is some(made)
      and earlier.first_person(place) == made.first_person_id
      and made.officer_id == officer_id
  })
}
