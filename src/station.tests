// The plan and the people that most scenes use.
import calls { ExportCall, Seen }
import time
import server/scenarios { TestClient }
import ../share/steps { Seconds }
import ./debrief
import ./drills { Findings, Seat }
import ./people { invited }
import ./plan_steps { StepDetails }
import ./plans { PlanDetails }
import ./reports

// Adds this plan, with a target of 90 seconds, and returns its id. The steps' ids are 1 to 5.
//
//     Alarm ─┬─ Dress ────────────┬─ Drive
//            ├─ Doors ────────────┤
//            └─ Start the truck ──┘
pub fn add_crash_plan(officer: TestClient, name: Str = "Crash") -> Text {
  id = officer.send(Server.plans.add(PlanDetails { name, target: 90 }))
  for details in [
    StepDetails { name: "Alarm", position: "Watch" },
    StepDetails { name: "Dress", position: "Rescuer", after: [1] },
    StepDetails { name: "Doors", position: "Watch", after: [1] },
    StepDetails { name: "Start the truck", position: "Driver", after: [1] },
    StepDetails { name: "Drive", position: "Driver", after: [2, 3, 4] },
  ] {
    _ = officer.send(Server.plan_steps.add(id, details))
  }

  id
}

// The call that starts a drill of that plan, with these people as Watch, Rescuer and Driver. A
// scene begins on the first of March.
pub fn starting(
  officer: TestClient,
  plan_id: Str,
  ids: [Text],
  day: Str = "2027-03-01",
) -> ExportCall<Text> {
  var seats = List<Seat>()
  for i, person_id in ids {
    seats.push(Seat { position: ["Watch", "Rescuer", "Driver"][i], person_id })
  }

  seen = Seen.of(officer.send(Server.plans.one(plan_id)))
  Server.drills.start(seen, time.Date.parse(day) else never, seats)
}

// The call that signs a drill off as that officer is shown it now.
pub fn signing_off(officer: TestClient, drill_id: Str, lessons: Str = "") -> ExportCall<()> {
  shown = officer.send(Server.debrief.one(drill_id))
  findings = Findings { held_on: shown.heading.held_on, outcome: shown.outcome }
  Server.drills.sign_off(drill_id, Seen.of(findings), lessons)
}

// Olga is an officer. Ann has the watch, Bo is the rescuer and Cy drives.
pub data Station {
  olga: TestClient,
  ann: TestClient,
  bo: TestClient,
  cy: TestClient,
  crew_ids: List<Text>,
  plan: Text,
}

pub fn Station.new() -> Station {
  (olga, _) = invited("olga", :officer)
  ((ann, ann_id), (bo, bo_id), (cy, cy_id)) = (invited("ann"), invited("bo"), invited("cy"))
  Station { plan: add_crash_plan(olga), olga, ann, bo, cy, crew_ids: [ann_id, bo_id, cy_id] }
}

pub fn Station.start(self, day: Str = "2027-03-01") -> Text {
  @olga.send(starting(@olga, @plan, @crew_ids, day))
}

// Has each step's owner report it, for as many steps as there are times.
pub fn Station.report(self, drill_id: Str, times: [Seconds]) {
  for place, seconds in times {
    @owner_of(place).send(Server.reports.report(drill_id, place, seconds))
  }
}

pub fn Station.owner_of(self, place: Int) -> TestClient {
  match place {
    0 | 2 => @ann
    1 => @bo
    else => @cy
  }
}

// Starts a drill, has those times reported, and returns its id.
pub fn Station.run(self, times: [Seconds], day: Str = "2027-03-01") -> Text {
  drill_id = @start(day)
  @report(drill_id, times)
  drill_id
}
