// The plans and the people that scenes use.
import calls { Edit, ExportCall, Seen }
import time
import server/scenarios { TestClient }
import ../share/steps { Deadline, Seconds, Standard, Step }
import ./account { UserName }
import ./debrief
import ./drills { Findings, Seat }
import ./people { invited }
import ./plan_steps { StepDetails, editing_step, set_figures }
import ./plans { PlanDetails, PlanView }
import ./reports
import ./state { Target }

// ## Plans

// Its steps get ids from 1, and each belongs to one of `positions`.
pub data SamplePlan { target: Target, steps: List<StepDetails> }

pub const positions: [Str] = ["Watch", "Rescuer", "Driver"]

//     Alarm ─┬─ Dress ────────────┬─ Drive
//            ├─ Doors ────────────┤
//            └─ Start the truck ──┘
const crash = SamplePlan {
  target: 90,
  steps: [
    StepDetails { name: "Alarm", position: "Watch" },
    StepDetails { name: "Dress", position: "Rescuer", after: [1] },
    StepDetails { name: "Doors", position: "Watch", after: [1] },
    StepDetails { name: "Start the truck", position: "Driver", after: [1] },
    StepDetails { name: "Drive", position: "Driver", after: [2, 3, 4] },
  ],
}

// This is like `crash`, with Foam after Drive. Every step has a standard, and two have deadlines.
pub const with_standards = SamplePlan {
  target: 95,
  steps: [
    StepDetails { name: "Alarm", position: "Watch", standard: 5 },
    StepDetails { name: "Dress", position: "Rescuer", after: [1], standard: 25 },
    StepDetails { name: "Doors", position: "Watch", after: [1], standard: 15, deadline: 25 },
    StepDetails { name: "Truck", position: "Driver", after: [1], standard: 20 },
    StepDetails { name: "Drive", position: "Driver", after: [2, 3, 4], standard: 50, deadline: 85 },
    StepDetails { name: "Foam", position: "Driver", after: [5], standard: 10 },
  ],
}

// Doors starts before Board, though it's listed after.
//
//     Alarm ─┬─ Dress ── Board ─┬─ Drive
//            └─ Doors ──────────┘
pub const boarding = SamplePlan {
  target: 90,
  steps: [
    StepDetails { name: "Alarm", position: "Watch" },
    StepDetails { name: "Dress", position: "Rescuer", after: [1] },
    StepDetails { name: "Board", position: "Rescuer", after: [2] },
    StepDetails { name: "Doors", position: "Watch", after: [1] },
    StepDetails { name: "Drive", position: "Driver", after: [3, 4] },
  ],
}

// Every step but Board has a standard, and two have deadlines.
pub const boarding_with_standards = SamplePlan {
  target: 95,
  steps: [
    StepDetails { name: "Alarm", position: "Watch", standard: 5 },
    StepDetails { name: "Dress", position: "Rescuer", after: [1], standard: 25 },
    StepDetails { name: "Board", position: "Rescuer", after: [2] },
    StepDetails { name: "Doors", position: "Watch", after: [1], standard: 15, deadline: 25 },
    StepDetails { name: "Drive", position: "Driver", after: [3, 4], standard: 50, deadline: 85 },
  ],
}

//     Dress ── Board ── Drive
pub const three_steps = SamplePlan {
  target: 90,
  steps: [
    StepDetails { name: "Dress", position: "Rescuer" },
    StepDetails { name: "Board", position: "Rescuer", after: [1] },
    StepDetails { name: "Drive", position: "Driver", after: [2] },
  ],
}

//     Doors ── Drive
pub const two_steps = SamplePlan {
  target: 90,
  steps: [
    StepDetails { name: "Doors", position: "Watch" },
    StepDetails { name: "Drive", position: "Driver", after: [1] },
  ],
}

// Returns the plan's id.
pub fn add_crash_plan(
  officer: TestClient,
  name: Str = "Crash",
  sample: SamplePlan = crash,
) -> Text {
  id = officer.send(Server.plans.add(PlanDetails { name, target: sample.target }))
  for details in sample.steps { _ = officer.send(Server.plan_steps.add(id, details)) }
  id
}

// ## Calls
// Each is made from what its sender is shown now, so a test can keep it and send it once it's
// stale.

pub fn date(day: Str) -> time.Date { time.Date.parse(day) else panic("not a date") }

pub fn renaming(person: TestClient, name: Str) -> ExportCall<UserName> {
  Server.account.rename(Edit.of(name_of(person), name))
}

pub fn rename(person: TestClient, name: Str) { _ = person.send(renaming(person, name)) }

pub fn name_of(person: TestClient) -> Text { person.send(Server.account.me()).name }

// Starts a drill, with these people as Watch, Rescuer and Driver. A
// scene begins on the first of March.
pub fn starting(
  officer: TestClient,
  plan_id: Str,
  ids: [Text],
  day: Str = "2027-03-01",
) -> ExportCall<Text> {
  var seats = List<Seat>()
  for i, person_id in ids { seats.push(Seat { position: positions[i], person_id }) }

  seen = Seen.of(officer.send(Server.plans.one(plan_id)))
  Server.drills.start(seen, date(day), seats)
}

pub fn handing_over(
  officer: TestClient,
  drill_id: Str,
  places: List<Int>,
  person_id: Str,
) -> ExportCall<()> {
  crew = officer.send(Server.debrief.one(drill_id)).parts.map(part => copy part.person_id)
  Server.drills.hand_over(drill_id, Seen.of(crew), places, person_id)
}

pub fn changing_day(officer: TestClient, drill_id: Str, day: Str) -> ExportCall<time.Date> {
  was = officer.send(Server.debrief.one(drill_id)).heading.held_on
  Server.drills.change_day(drill_id, Edit.of(was, date(day)))
}

pub fn signing_off(officer: TestClient, drill_id: Str, lessons: Str = "") -> ExportCall<()> {
  shown = officer.send(Server.debrief.one(drill_id))
  findings = Findings { held_on: shown.heading.held_on, outcome: shown.outcome }
  Server.drills.sign_off(drill_id, Seen.of(findings), lessons)
}

// ## The station

// Olga is an officer. Ann has the watch, Bo is the rescuer and Cy drives. `seats` says which of
// those three has each step.
pub data Station {
  olga: TestClient,
  ann: TestClient,
  bo: TestClient,
  cy: TestClient,
  crew_ids: List<Text>,
  plan: Text,
  seats: List<Int>,
}

pub fn Station.new(sample: SamplePlan = crash) -> Station {
  (olga, _) = invited("olga", :officer)
  ((ann, ann_id), (bo, bo_id), (cy, cy_id)) = (invited("ann"), invited("bo"), invited("cy"))
  plan = add_crash_plan(olga, sample: sample)
  Station { olga, ann, bo, cy, crew_ids: [ann_id, bo_id, cy_id], plan, seats: sample.seats() }
}

// Adds a second plan, and returns the same people with that one.
pub fn Station.with_plan(self, name: Str) -> Station {
  Station { ..self, plan: add_crash_plan(@olga, name), seats: crash.seats() }
}

fn SamplePlan.seats(self) -> List<Int> {
  @steps.map(step => positions.find(step.position) else never)
}

// The id of whoever was invited by that name.
pub fn Station.id_of(self, name: Str) -> Text { people.id_of(@olga, name) }

// ## What Olga does to the plan

pub fn Station.shown_plan(self) -> PlanView { @olga.send(Server.plans.one(@plan)) }

pub fn Station.rename_plan(self, name: Str) {
  @edit_plan(details => { details.name = name })
}

pub fn Station.set_target(self, target: Target?) {
  @edit_plan(details => { details.target = target })
}

fn Station.edit_plan(self, change: fn(edit PlanDetails)) {
  was = @shown_plan().details
  var details = copy was
  change(edit details)
  _ = @olga.send(Server.plans.update(@plan, Edit.of(was, details)))
}

pub fn Station.delete_plan(self) { @olga.send(Server.plans.delete(Seen.of(@shown_plan()))) }

pub fn Station.step(self, name: Str) -> Step {
  @shown_plan().steps.first_where(step => step.name == name) else panic("there's no such step")
}

pub fn Station.add_step(self, details: StepDetails) {
  _ = @olga.send(Server.plan_steps.add(@plan, details))
}

pub fn Station.rename_step(self, was: Str, name: Str) {
  _ = @olga.send(editing_step(@plan, @step(was), details => { details.name = name }))
}

pub fn Station.set_position(self, name: Str, position: Str) {
  _ = @olga.send(editing_step(@plan, @step(name), details => { details.position = position }))
}

// Gives one of the plan's steps this standard and this deadline.
pub fn Station.set(self, name: Str, standard: Standard?, deadline: Deadline? = none) {
  _ = @olga.send(set_figures(@plan, @step(name), standard, deadline))
}

pub fn Station.remove_step(self, name: Str) {
  @olga.send(Server.plan_steps.remove(@plan, Seen.of(@step(name))))
}

// ## Drills

pub fn Station.start(self, day: Str = "2027-03-01") -> Text {
  @olga.send(starting(@olga, @plan, @crew_ids, day))
}

// Has each step's owner report it, for as many steps as there are times.
pub fn Station.report(self, drill_id: Str, times: [Seconds]) {
  for place, seconds in times {
    @owner_of(place).send(Server.reports.report(drill_id, place, seconds))
  }
}

pub fn Station.owner_of(self, place: Int) -> TestClient {
  match @seats[place] {
    0 => @ann
    1 => @bo
    else => @cy
  }
}

// Starts a drill, has those times reported, and returns its id.
pub fn Station.run(self, times: [Seconds], day: Str = "2027-03-01") -> Text {
  drill_id = @start(day)
  @report(drill_id, times)
  drill_id
}

// Has Olga give some steps to whoever was invited by that name.
pub fn Station.hand_over(self, drill_id: Str, places: List<Int>, to: Str) {
  @olga.send(handing_over(@olga, drill_id, places, @id_of(to)))
}
