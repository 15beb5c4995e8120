// The plan and the people that most scenes use.
import server/scenarios { TestClient }
import ./plan_steps { StepDetails }
import ./plans { PlanDetails }

// Adds this plan, with a target of 90 seconds, and returns its id. The steps' ids are 1 to 5.
//
//     Alarm ─┬─ Dress ────────────┬─ Drive
//            ├─ Doors ────────────┤
//            └─ Start the truck ──┘
pub fn add_crash_plan(officer: TestClient, name: Str = "Crash") -> Text {
  id = officer.send(Server.plans.add(PlanDetails { name, target: 90 }))
  for details in [
    StepDetails { name: "Alarm", position: "Watch" },
    StepDetails { name: "Dress", position: "Rescuer", after: [1] },
    StepDetails { name: "Doors", position: "Watch", after: [1] },
    StepDetails { name: "Start the truck", position: "Driver", after: [1] },
    StepDetails { name: "Drive", position: "Driver", after: [2, 3, 4] },
  ] {
    _ = officer.send(Server.plan_steps.add(id, details))
  }

  id
}
