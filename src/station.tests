// The plan and the people that most scenes use.
import calls { ExportCall, Seen }
import time
import server/scenarios { TestClient }
import ../share/steps { Deadline, Seconds, Standard, Step }
import ./debrief
import ./drills { Findings, Seat }
import ./people { invited }
import ./plan_steps { StepDetails, set_figures }
import ./plans { PlanDetails }
import ./reports

// Adds this plan, with a target of 90 seconds, and returns its id. The steps' ids are 1 to 5.
//
//     Alarm ─┬─ Dress ────────────┬─ Drive
//            ├─ Doors ────────────┤
//            └─ Start the truck ──┘
pub fn add_crash_plan(officer: TestClient, name: Str = "Crash") -> Text {
  id = officer.send(Server.plans.add(PlanDetails { name, target: 90 }))
  for details in [
    StepDetails { name: "Alarm", position: "Watch" },
    StepDetails { name: "Dress", position: "Rescuer", after: [1] },
    StepDetails { name: "Doors", position: "Watch", after: [1] },
    StepDetails { name: "Start the truck", position: "Driver", after: [1] },
    StepDetails { name: "Drive", position: "Driver", after: [2, 3, 4] },
  ] {
    _ = officer.send(Server.plan_steps.add(id, details))
  }

  id
}

// Adds a plan like that one, with a target of 95 seconds, and with Foam after Drive. Every step has
// a standard, and two have deadlines.
pub fn add_plan_with_standards(officer: TestClient) -> Text {
  id = officer.send(Server.plans.add(PlanDetails { name: "Crash", target: 95 }))
  for details in [
    StepDetails { name: "Alarm", position: "Watch", standard: 5 },
    StepDetails { name: "Dress", position: "Rescuer", after: [1], standard: 25 },
    StepDetails { name: "Doors", position: "Watch", after: [1], standard: 15, deadline: 25 },
    StepDetails { name: "Truck", position: "Driver", after: [1], standard: 20 },
    StepDetails { name: "Drive", position: "Driver", after: [2, 3, 4], standard: 50, deadline: 85 },
    StepDetails { name: "Foam", position: "Driver", after: [5], standard: 10 },
  ] {
    _ = officer.send(Server.plan_steps.add(id, details))
  }

  id
}

// The call that starts a drill of either plan, with these people as Watch, Rescuer and Driver. A
// scene begins on the first of March.
pub fn starting(
  officer: TestClient,
  plan_id: Str,
  ids: [Text],
  day: Str = "2027-03-01",
) -> ExportCall<Text> {
  var seats = List<Seat>()
  for i, person_id in ids {
    seats.push(Seat { position: ["Watch", "Rescuer", "Driver"][i], person_id })
  }

  seen = Seen.of(officer.send(Server.plans.one(plan_id)))
  Server.drills.start(seen, time.Date.parse(day) else never, seats)
}

// The call that signs a drill off as that officer is shown it now.
pub fn signing_off(officer: TestClient, drill_id: Str, lessons: Str = "") -> ExportCall<()> {
  shown = officer.send(Server.debrief.one(drill_id))
  findings = Findings { held_on: shown.heading.held_on, outcome: shown.outcome }
  Server.drills.sign_off(drill_id, Seen.of(findings), lessons)
}

// Olga is an officer. Ann has the watch, Bo is the rescuer and Cy drives. `seats` says which of
// those three has each step.
pub data Station {
  olga: TestClient,
  ann: TestClient,
  bo: TestClient,
  cy: TestClient,
  crew_ids: List<Text>,
  plan: Text,
  seats: List<Int> = [0, 1, 0, 2, 2, 2],
}

pub fn Station.new(has_standards: Bool = false) -> Station {
  staffed(olga => if has_standards { add_plan_with_standards(olga) } else { add_crash_plan(olga) })
}

// A station whose plan has a target of 90 seconds, and lists Board before Doors.
//
//     Alarm ─┬─ Dress ── Board ─┬─ Drive
//            └─ Doors ──────────┘
pub fn boarding_station() -> Station {
  station = staffed(olga => olga.send(Server.plans.add(PlanDetails { name: "Crash", target: 90 })))
  for details in [
    StepDetails { name: "Alarm", position: "Watch" },
    StepDetails { name: "Dress", position: "Rescuer", after: [1] },
    StepDetails { name: "Board", position: "Rescuer", after: [2] },
    StepDetails { name: "Doors", position: "Watch", after: [1] },
    StepDetails { name: "Drive", position: "Driver", after: [3, 4] },
  ] {
    _ = station.olga.send(Server.plan_steps.add(station.plan, details))
  }

  Station { ..station, seats: [0, 1, 1, 0, 2] }
}

fn staffed(add_plan: fn(TestClient) -> Text) -> Station {
  (olga, _) = invited("olga", :officer)
  ((ann, ann_id), (bo, bo_id), (cy, cy_id)) = (invited("ann"), invited("bo"), invited("cy"))
  Station { plan: add_plan(olga), olga, ann, bo, cy, crew_ids: [ann_id, bo_id, cy_id] }
}

pub fn Station.step(self, name: Str) -> Step {
  @olga.send(Server.plans.one(@plan)).steps.first_where(step => step.name == name) else never
}

// Gives one of the plan's steps this standard and this deadline.
pub fn Station.set(self, name: Str, standard: Standard?, deadline: Deadline? = none) {
  _ = @olga.send(set_figures(@plan, @step(name), standard, deadline))
}

pub fn Station.start(self, day: Str = "2027-03-01") -> Text {
  @olga.send(starting(@olga, @plan, @crew_ids, day))
}

// Has each step's owner report it, for as many steps as there are times.
pub fn Station.report(self, drill_id: Str, times: [Seconds]) {
  for place, seconds in times {
    @owner_of(place).send(Server.reports.report(drill_id, place, seconds))
  }
}

pub fn Station.owner_of(self, place: Int) -> TestClient {
  match @seats[place] {
    0 => @ann
    1 => @bo
    else => @cy
  }
}

// Starts a drill, has those times reported, and returns its id.
pub fn Station.run(self, times: [Seconds], day: Str = "2027-03-01") -> Text {
  drill_id = @start(day)
  @report(drill_id, times)
  drill_id
}
