// These tests break each rule in `State.rules` on purpose. The mutations never do, so nothing else
// would notice if a rule were weakened or removed.

import ./ordering { steps_from }

// Ann has the first of a drill's two steps, and Bo has the second.
fn sample_drill() -> Drill {
  held_on = time.date(Moment.epoch())
  steps = steps_from(["a", "b a"])
  Drill { plan_id: "crash", number: 1, held_on, target: none, steps, crew: ["ann", "bo"] }
}

fn sample_state() -> State {
  var sample = State {}
  sample.plans.insert("crash", Plan { name: "Crash", target: none, steps: sample_drill().steps })
  sample.drills.insert("open", sample_drill())
  sample.reports.insert(("open", 0), report_by("ann"))
  sample.drills.insert("done", sample_drill())
  sample.drills.insert("signed", signed_by("olga"))
  for id in ["done", "signed"] {
    sample.reports.insert((id, 0), report_by("ann"))
    sample.reports.insert((id, 1), report_by("bo"))
  }

  sample
}

fn signed_by(officer_id: Str, lessons: Lessons = "") -> Drill {
  Drill { ..sample_drill(), sign_off: SignOff { officer_id, at: Moment.epoch(), lessons } }
}

fn discard(edit db: State, id: Str) {
  db.drills.remove(id)
  for place in 0..2 { db.reports.remove((id, place)) }
}

fn report_by(owner: Str, seconds: Seconds = 10) -> Private<Report> {
  Private(owner, Report { seconds })
}

// Olga is an officer, and everyone else is crew.
fn is_allowed(user_id: Str, make_edit: fn(edit State)) -> Bool {
  role = if user_id == "olga" { Role.officer } else { Role.crew }
  before = sample_state()
  var after = copy before, tx = saved_state.fake_tx(user_id, Moment.epoch(), role.rank())
  make_edit(edit after)
  saved_state.run_rules(before, after, edit tx)
  tx.broken_rule is none
}

test "only an officer can set someone else's name" {
  expect is_allowed(each("ann", "olga"), db => db.names.put("ann", "Ann"))
  expect not is_allowed("bo", db => db.names.put("ann", "Ann"))
}

test "only an officer can change a plan" {
  (id, plan) = (each("crash", "new"), Plan { name: "Spill", target: 90 })
  expect is_allowed("olga", db => db.plans.put(id, plan))
  expect not is_allowed("ann", db => db.plans.put(id, plan))
  expect not is_allowed("ann", db => db.plans.remove("crash"))
}

test "only an officer can change a drill" {
  (id, drill) = (each("open", "new"), Drill { ..sample_drill(), crew: ["ann", "ann"] })
  expect is_allowed("olga", db => db.drills.put(id, drill))
  expect not is_allowed("ann", db => db.drills.put(id, drill))
  expect not is_allowed("ann", db => discard(edit db, "open"))
}

test "a drill keeps the steps that its plan had when it began" {
  changed = each(
    Drill { ..sample_drill(), steps: steps_from(["a", "b"]) },
    Drill { ..sample_drill(), target: 90 },
    Drill { ..sample_drill(), plan_id: "other" },
  )
  expect not is_allowed("olga", db => db.drills.put(each("open", "new"), changed))
}

test "people only report the steps assigned to them" {
  expect is_allowed("bo", db => db.reports.put(("open", 1), report_by("bo")))
  expect is_allowed("ann", db => db.reports.put(("open", 0), report_by("ann", 11)))

  other = each("ann", "olga")
  expect not is_allowed(other, db => db.reports.put(("open", 1), report_by(each(other, "bo"))))
  expect not is_allowed("bo", db => db.reports.put(("open", 1), report_by(other)))
  expect not is_allowed("bo", db => db.reports.put(("open", each(0, 2)), report_by("bo")))
  expect not is_allowed(other, db => db.reports.remove(("open", 0)))
}

test "a reported step isn't handed over" {
  expect not is_allowed("olga", db => db.drills.put("open", Drill {
    ..sample_drill(),
    crew: ["bo", "bo"],
  }))
}

test "a drill is signed off in the officer's own name, once it's fully reported" {
  expect is_allowed("olga", db => db.drills.put("done", signed_by("olga")))
  expect not is_allowed("olga", db => db.drills.put("done", signed_by("omar")))
  expect not is_allowed("olga", db => db.drills.put(each("open", "new"), signed_by("olga")))
}

test "a drill that's signed off never changes" {
  changed = each(sample_drill(), signed_by("olga", "Second thoughts"))
  expect not is_allowed("olga", db => db.drills.put("signed", changed))
  expect not is_allowed("olga", db => discard(edit db, "signed"))
  expect not is_allowed("ann", db => db.reports.put(("signed", 0), report_by("ann", 11)))
}

test "no row is left without the one that it belongs to" {
  expect is_allowed("olga", db => discard(edit db, "done"))
  expect not is_allowed("olga", db => db.drills.remove("done"))
  expect not is_allowed("olga", db => db.plans.remove("crash"))
}
