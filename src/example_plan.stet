// A plan that a new station can start from, and then edit.
import ../share/steps { Step }
import ./state { Plan }

pub fn plan() -> Plan {
  listed: List<Step> = [
    Step { id: 1, name: "Take the tower's call", position: "Watch room", after: [], standard: 10 },
    Step { id: 2, name: "Dress in protective gear", position: "Rescuer", after: [], standard: 30 },
    Step { id: 3, name: "Reach the cab", position: "Driver", after: [], standard: 15 },
    Step { id: 4, name: "Open the bay doors", position: "Watch room", after: [1], standard: 15 },
    Step { id: 5, name: "Get runway clearance", position: "Crew chief", after: [1], standard: 20 },
    Step { id: 6, name: "Board and belt in", position: "Rescuer", after: [2], standard: 10 },
    Step { id: 7, name: "Start the truck", position: "Driver", after: [3], standard: 15 },
    Step {
      id: 8,
      name: "Drive to the scene",
      position: "Driver",
      after: [4, 5, 6, 7],
      standard: 100,
      deadline: 150,
    },
    Step { id: 9, name: "Size up the fire", position: "Crew chief", after: [8], standard: 15 },
    Step { id: 10, name: "Charge the pump", position: "Driver", after: [8], standard: 10 },
    Step { id: 11, name: "Put foam on target", position: "Rescuer", after: [9, 10], standard: 15 },
  ]

  Plan { name: "Runway crash response", target: 180, steps: listed, last_step_id: listed.size }
}
