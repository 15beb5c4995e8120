"""The people and the plan that the scripts use, as src/station.tests has for scenes."""
from built_server import sign_in

# Alarm ─┬─ Dress ── Board ─┬─ Drive
#        └─ Doors ──────────┘
CRASH_STEPS = ["Alarm", "Dress", "Board", "Doors", "Drive"]
CRASH_POSITIONS = ["Watch", "Rescuer", "Rescuer", "Watch", "Driver"]


def rename(person, name):
    person.call("account/rename", change={"was": person.call("account/me")["name"], "now": name})


def add_plan(officer, name, steps=CRASH_STEPS, positions=CRASH_POSITIONS):
    """Adds a plan of five steps that's shaped like Crash, and returns its id."""
    plan = officer.call("plans/add", details={"name": name, "target": 90})
    for step, position, after in zip(steps, positions, [[], [1], [2], [1], [3, 4]]):
        details = {"name": step, "position": position, "after": after}
        officer.call("plan_steps/add", plan_id=plan, details=details)
    return plan


def set_figures(officer, plan, **figures):
    """Gives these figures to every step of a plan whose steps have none."""
    for step in officer.call("plans/one", id=plan)["steps"]:
        was = {key: step[key] for key in ["name", "position", "after"]}
        change = {"was": was, "now": was | figures}
        officer.call("plan_steps/update", plan_id=plan, step_id=step["id"], change=change)


class Station:
    """Signs in olga, who is an officer, and ann, bo and cy. They have to have accounts."""

    def __init__(self):
        self.olga, self.ann, self.bo, self.cy = map(sign_in, ["olga", "ann", "bo", "cy"])
        self.ids = {it["email"].split("@")[0]: it["id"] for it in self.olga.call("people/list")}

    def run(self, plan, times):
        """Starts a drill, has as many steps reported as there are times, and returns its id."""
        crew, seen = ["ann", "bo", "bo", "ann", "cy"], self.olga.call("plans/one", id=plan)
        seated = {step["position"]: self.ids[who] for step, who in zip(seen["steps"], crew)}
        seats = [{"position": position, "person_id": id} for position, id in seated.items()]
        drill = self.olga.call("drills/start", seen=seen, held_on="2020-01-01", seats=seats)
        for place, (who, seconds) in enumerate(zip(crew, times)):
            getattr(self, who).call("reports/report", drill_id=drill, place=place, seconds=seconds)
        return drill

    def run_corrected(self, plan):
        drill = self.run(plan, [5, 37, 6, 22, 48])
        self.bo.call("reports/correct", drill_id=drill, place=1, change={"was": 37, "now": 27})
        return drill

    def sign_off(self, drill):
        outcome = self.olga.call("debrief/one", id=drill)["outcome"]
        seen = {"held_on": "2020-01-01", "outcome": outcome}
        self.olga.call("drills/sign_off", id=drill, seen=seen, lessons="")
