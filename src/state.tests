// These tests break each rule in `State.rules` on purpose. The mutations never do, so nothing else
// would notice if a rule were weakened or removed.

import ../share/steps { Step }
import ./ordering { steps_from }
import ./station { date }

fn now() -> Moment { date("2027-03-01").start_of_day() }

// Ann has the first of a drill's two steps, and Bo has the second.
fn sample_drill() -> Drill {
  held_on = date("2027-02-01")
  steps = steps_from(["a", "b a"])
  Drill { plan_id: "crash", number: 1, held_on, target: none, steps, crew: ["ann", "bo"] }
}

// Its steps' ids are 97 and 98. It has had a step "c" too, which was 99, and a fourth drill.
fn sample_plan() -> Plan {
  steps = sample_drill().steps
  Plan { name: "Crash", target: none, steps, last_step_id: 99, drills_started: 4 }
}

fn sample_names() -> Map<Text, UserName> {
  var given = Map<Text, UserName>()
  for id in ["ann", "bo", "olga", "omar"] { given[id] = id.upper_ascii() }
  given
}

fn sample_state() -> State {
  var sample = State {}
  for id, name in sample_names() { sample.names.insert(id, name) }
  sample.plans.insert("crash", sample_plan())
  sample.plans.insert("spill", Plan { name: "Spill", target: none })
  sample.discards.insert(("spill", "gone"), line_by("OMAR", false))
  sample.drills.insert("open", sample_drill())
  sample.reports.insert(("open", 0), report_by("ann"))
  sample.drills.insert("done", sample_drill())
  sample.drills.insert("moved", moved_to("cy", mark("bo", "omar")))
  sample.drills.insert("early", drill_on("0027-01-05"))
  sample.drills.insert("signed", signed_by("olga"))
  for id in ["done", "signed"] {
    sample.reports.insert((id, 0), report_by("ann"))
    sample.reports.insert((id, 1), report_by("bo"))
  }

  sample
}

fn mark(first_person_id: Str, officer_id: Str) -> Handover? {
  Handover { first_person_id, officer_id }
}

// The drill with its second step given to that person.
fn moved_to(person_id: Str, made: Handover?) -> Drill {
  Drill { ..sample_drill(), crew: ["ann", person_id], handovers: [none, made] }
}

fn drill_on(day: Str) -> Drill { Drill { ..sample_drill(), held_on: date(day) } }

fn signed_by(
  officer_id: Str,
  lessons: Lessons = "",
  kept: Map<Text, UserName> = sample_names(),
) -> Drill {
  sign_off = SignOff { officer_id, at: Moment.epoch(), lessons, names: kept }
  Drill { ..sample_drill(), sign_off }
}

// Saves a drill as the plan's fifth, with the number that it's given.
fn begin(edit db: State, id: Str, drill: Drill, number: Int = 5) {
  db.plans.put("crash", Plan { ..sample_plan(), drills_started: 5 })
  db.drills.put(id, Drill { ..drill, number })
}

fn line_by(officer: Str, was_complete: Bool) -> Discard {
  Discard { number: 1, held_on: sample_drill().held_on, officer, at: now(), was_complete }
}

fn discard(edit db: State, id: Str, officer: Str = "OLGA") {
  db.discards.put(("crash", id), line_by(officer, was_complete: db.is_fully_reported(id, 2)))
  db.drills.remove(id)
  for place in 0..2 { db.reports.remove((id, place)) }
}

fn report_by(owner: Str, seconds: Seconds = 10) -> Private<Report> {
  Private(owner, Report { seconds })
}

// Olga is an officer, and everyone else is crew.
fn is_allowed(user_id: Str, make_edit: fn(edit State)) -> Bool {
  is_allowed_from(sample_state(), user_id, make_edit)
}

fn is_allowed_from(before: State, user_id: Str, make_edit: fn(edit State)) -> Bool {
  role = if user_id == "olga" { Role.officer } else { Role.crew }
  var after = copy before, tx = saved_state.fake_tx(user_id, now(), role.rank())
  make_edit(edit after)
  saved_state.run_rules(before, after, edit tx)
  tx.broken_rule is none
}

test "only an officer can set someone else's name" {
  expect is_allowed(each("ann", "olga"), db => db.names.put("ann", "Ann"))
  expect not is_allowed("bo", db => db.names.put("ann", "Ann"))
}

test "nobody changes their name to another account's" {
  id = each("ann", "olga")
  expect is_allowed(id, db => db.names.put(id, each(Text(id), "Dee")))
  expect not is_allowed(id, db => db.names.put(id, each("BO", " bo")))
  expect is_allowed("olga", db => db.names.put("invited", "BO"))
}

type Named = person | plan | step | position

fn give_name(edit db: State, named: Named, name: Str) {
  var plan = db.plans.get("crash") else never
  [first, second] = copy plan.steps else never
  match named {
    :person => db.names.put("ann", name)
    :plan => plan.name = name
    :step => plan.steps = [Step { ..first, name }, second]
    :position => plan.steps = [Step { ..first, position: name }, second]
  }

  db.plans.put("crash", plan)
}

test "a new name can be seen and doesn't set the direction of text, but a saved one may stay" {
  (named, name) = (each(Named.all), each("\u{2800}", "bo\u{202e}"))
  expect is_allowed("olga", db => give_name(edit db, named, "Dee"))
  expect not is_allowed("olga", db => give_name(edit db, named, name))

  var earlier = sample_state()
  give_name(edit earlier, named, name)
  other = each(Named.all)
  expect is_allowed_from(earlier, "olga", db => give_name(edit db, other, "Dee"))
}

test "only an officer can change a plan" {
  (id, plan) = (each("crash", "new"), Plan { ..sample_plan(), name: "Spill", target: 90 })
  expect is_allowed("olga", db => db.plans.put(id, plan))
  expect not is_allowed("ann", db => db.plans.put(id, plan))
  expect not is_allowed("ann", db => db.plans.remove("crash"))
}

test "only an officer can change a drill" {
  drill = Drill { ..sample_drill(), crew: ["ann", "ann"] }
  expect is_allowed("olga", db => db.drills.put("open", moved_to("ann", mark("bo", "olga"))))
  expect not is_allowed("ann", db => db.drills.put("open", moved_to("ann", mark("bo", "ann"))))
  expect is_allowed("olga", db => begin(edit db, "new", drill))
  expect not is_allowed("ann", db => begin(edit db, "new", drill))
  expect not is_allowed("ann", db => discard(edit db, "open", officer: "ANN"))
}

test "a drill keeps the steps that its plan had when it began" {
  changed = each(
    Drill { ..sample_drill(), steps: steps_from(["a", "b"]) },
    Drill { ..sample_drill(), steps: sample_drill().steps.map(it => Step { ..it, standard: 5 }) },
    Drill { ..sample_drill(), steps: sample_drill().steps.map(it => Step { ..it, deadline: 5 }) },
    Drill { ..sample_drill(), target: 90 },
    Drill { ..sample_drill(), plan_id: "other" },
  )
  expect not is_allowed("olga", db => db.drills.put("open", changed))
  expect not is_allowed("olga", db => begin(edit db, "new", changed))
}

test "a drill is given a day from 2000 on, which has begun" {
  (day, is_sound) = each(
    ("0027-01-05", false),
    ("1999-12-31", false),
    ("2000-01-01", true),
    ("2027-03-01", true),
    ("2027-03-02", false),
  )
  expect is_allowed("olga", db => begin(edit db, "new", drill_on(day))) == is_sound
  expect is_allowed("olga", db => db.drills.put("open", drill_on(day))) == is_sound

  // A drill that was saved with an early day can go on with it.
  expect is_allowed("olga", db => db.drills.put("early", drill_on("0027-01-05")))
  expect is_allowed("ann", db => db.reports.put(("early", 0), report_by("ann")))
}

fn may_have_steps(lines: [Str], last_step_id: Int) -> Bool {
  plan = Plan { ..sample_plan(), steps: steps_from(lines), last_step_id }
  is_allowed("olga", db => db.plans.put("crash", plan))
}

test "a step's id is never used again" {
  expect may_have_steps(["b", "a b", "d"], 100) and may_have_steps(["b"], 99)
  expect not may_have_steps(["a", "b a", "c"], each(99, 100))

  // Either of these would let a later change give out an id that has been used.
  expect not may_have_steps(["a", "b a"], 98)
  expect not may_have_steps(["a", "b a", "d"], 99)
}

test "a drill's number is never used again" {
  drill = sample_drill()
  expect is_allowed("olga", db => begin(edit db, "new", drill, 5))
  expect not is_allowed("olga", db => begin(edit db, "new", drill, each(1, 4, 6)))
  expect not is_allowed("olga", db => begin(edit db, "open", drill, 5))
  expect not is_allowed("olga", db => {
    for id in ["new", "newer"] { begin(edit db, id, drill, 5) }
  })

  expect not is_allowed("olga", db => {
    db.plans.put("crash", Plan { ..sample_plan(), drills_started: 3 })
  })
}

test "people only report the steps assigned to them" {
  expect is_allowed("bo", db => db.reports.put(("open", 1), report_by("bo")))
  expect is_allowed("ann", db => db.reports.put(("open", 0), report_by("ann", 11)))

  other = each("ann", "olga")
  expect not is_allowed(other, db => db.reports.put(("open", 1), report_by(each(other, "bo"))))
  expect not is_allowed("bo", db => db.reports.put(("open", 1), report_by(other)))
  expect not is_allowed("bo", db => db.reports.put(("open", each(0, 2)), report_by("bo")))
  expect not is_allowed(other, db => db.reports.remove(("open", 0)))
}

test "a reported step isn't handed over" {
  expect not is_allowed("olga", db => db.drills.put("open", Drill {
    ..sample_drill(),
    crew: ["bo", "bo"],
    handovers: [mark("ann", "olga"), none],
  }))
}

test "a step never leaves its first person unmarked" {
  unmarked: Handover? = none
  for (id, person_id, made, is_right) in [
    ("open", "cy", mark("bo", "olga"), true),
    ("open", "cy", unmarked, false),
    ("open", "cy", mark("ann", "olga"), false),
    ("open", "cy", mark("bo", "omar"), false),
    ("open", "bo", mark("bo", "olga"), false),
    ("moved", "ann", mark("bo", "olga"), true),
    ("moved", "ann", mark("cy", "olga"), false),
    ("moved", "ann", mark("bo", "omar"), false),
    ("moved", "bo", unmarked, true),
    ("moved", "bo", mark("bo", "olga"), false),
    ("moved", "cy", unmarked, false),
    ("moved", "cy", mark("bo", "olga"), false),
  ] {
    expect is_allowed("olga", db => db.drills.put(id, moved_to(person_id, made))) == is_right
  }

  expect not is_allowed("olga", db => begin(edit db, "new", moved_to("cy", mark("bo", "olga"))))
}

test "a drill is signed off in the officer's own name, once it's fully reported" {
  expect is_allowed("olga", db => db.drills.put("done", signed_by("olga")))
  expect not is_allowed("olga", db => db.drills.put("done", signed_by("omar")))
  expect not is_allowed("olga", db => db.drills.put("open", signed_by("olga")))
  expect not is_allowed("olga", db => begin(edit db, "new", signed_by("olga")))
}

test "a sign-off keeps everyone's name as it stands" {
  id = each("ann", "bo", "olga")
  var kept = sample_names()
  if each(false, true) { kept[id] = "Someone" } else { _ = kept.swap_remove(id) }
  expect not is_allowed("olga", db => db.drills.put("done", signed_by("olga", kept: kept)))
}

test "a drill that's signed off never changes" {
  changed = each(sample_drill(), signed_by("olga", "Second thoughts"))
  expect not is_allowed("olga", db => db.drills.put("signed", changed))
  expect not is_allowed("olga", db => discard(edit db, "signed"))
  expect not is_allowed("ann", db => db.reports.put(("signed", 0), report_by("ann", 11)))
}

test "a discarded drill leaves a true line" {
  expect is_allowed("olga", db => discard(edit db, each("open", "done")))
  line = line_by("OLGA", true)
  untrue = each(
    line_by("OMAR", true),
    line_by("OLGA", false),
    Discard { ..line, number: 20 },
    Discard { ..line, held_on: date("2027-02-02") },
    Discard { ..line, at: Moment.epoch() },
  )
  expect not is_allowed("olga", db => {
    discard(edit db, "done")
    db.discards.put(("crash", "done"), untrue)
  })

  expect not is_allowed("olga", db => {
    discard(edit db, "done")
    db.discards.remove(("crash", "done"))
  })
}

test "a line comes from a discard, and stays while its plan does" {
  key = each(("spill", "gone"), ("crash", "done"), ("crash", "made-up"))
  expect not is_allowed("olga", db => db.discards.put(key, line_by("OLGA", true)))
  expect not is_allowed("olga", db => db.discards.remove(("spill", "gone")))
  expect is_allowed("olga", db => {
    db.discards.remove(("spill", "gone"))
    db.plans.remove("spill")
  })
}

test "no row is left without the one that it belongs to" {
  expect is_allowed("olga", db => discard(edit db, "done"))
  expect not is_allowed("olga", db => {
    db.discards.put(("crash", "done"), line_by("OLGA", true))
    db.drills.remove("done")
  })

  expect not is_allowed("olga", db => db.plans.remove(each("crash", "spill")))
}

// No change could save such a plan, but a backup might have one.
test "a plan's next step gets a new id" {
  plan = Plan { ..sample_plan(), last_step_id: each(97, 98) }
  var before = sample_state()
  before.plans.put("crash", plan)
  var after = copy before, tx = saved_state.fake_tx("olga", Moment.epoch(), Role.officer.rank())
  after.plans.put("crash", Plan { ..plan, name: "Spill" })
  saved_state.run_rules(before, after, edit tx)
  expect (tx.broken_rule is none) == (plan.last_step_id == 98)
}
