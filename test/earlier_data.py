"""A station's data from a release that accepted any name that wasn't blank. earlier_data.tar.xz
has it, and was written by running this file with PROGRAM set to a build of commit 79c2750."""
import pathlib
import tarfile
import tempfile

from built_server import serving, sign_in

ARCHIVE = pathlib.Path(__file__).with_suffix(".tar.xz")

# U+202E reverses all that follows it. U+2067 and U+2069 begin and end an isolated run, and so could
# undo the page's own. ann is still ann.
PEOPLE = {"olga": "\u2069olga\u202e", "bo": "bo\u202e", "cy": "ann\u2800"}
PLAN = "\u2067Spill\u202e"
STEPS = ["Call\u202e", "Foam\u202b", "\u2069Pump\u202e", "Hose\u2029\u202e", "Sweep\u202e"]
POSITIONS = ["Watch\u202e", "Rescuer\u202e", "Rescuer\u202e", "Watch\u202e", "Driver\u202e"]


def unpack(folder):
    with tarfile.open(ARCHIVE) as archive:
        archive.extractall(folder)


def rename(person, name):
    person.call("account/rename", change={"was": person.call("account/me")["name"], "now": name})


def add_plan(officer, name, steps, positions):
    plan = officer.call("plans/add", details={"name": name, "target": 90})
    for step, position, after in zip(steps, positions, [[], [1], [2], [1], [3, 4]]):
        details = {"name": step, "position": position, "after": after}
        officer.call("plan_steps/add", plan_id=plan, details=details)
    return plan


class Station:
    def __init__(self):
        self.olga, self.ann, self.bo, self.cy = map(sign_in, ["olga", "ann", "bo", "cy"])
        self.ids = {it["email"].split("@")[0]: it["id"] for it in self.olga.call("people/list")}

    def run(self, plan, times):
        """Starts a drill, has as many steps reported as there are times, and returns its id."""
        crew, seen = ["ann", "bo", "bo", "ann", "cy"], self.olga.call("plans/one", id=plan)
        seated = {step["position"]: self.ids[who] for step, who in zip(seen["steps"], crew)}
        seats = [{"position": position, "person_id": id} for position, id in seated.items()]
        drill = self.olga.call("drills/start", seen=seen, held_on="2020-01-01", seats=seats)
        for place, (who, seconds) in enumerate(zip(crew, times)):
            getattr(self, who).call("reports/report", drill_id=drill, place=place, seconds=seconds)
        return drill

    def run_corrected(self, plan):
        drill = self.run(plan, [5, 37, 6, 22, 48])
        self.bo.call("reports/correct", drill_id=drill, place=1, change={"was": 37, "now": 27})
        return drill

    def sign_off(self, drill):
        outcome = self.olga.call("debrief/one", id=drill)["outcome"]
        seen = {"held_on": "2020-01-01", "outcome": outcome}
        self.olga.call("drills/sign_off", id=drill, seen=seen, lessons="")


def write(folder):
    # Each start adds an admin, which saves mailing an invitation.
    for who in ["ann", "bo", "cy"]:
        with serving(folder, who) as person:
            rename(person, PEOPLE.get(who, who))

    with serving(folder, "olga") as olga:
        station = Station()
        for who in ["ann", "bo", "cy"]:
            olga.call("people/set_role", id=station.ids[who], role="crew")
        rename(olga, PEOPLE["olga"])
        steps = ["Alarm", "Dress", "Board", "Doors", "Drive"]
        crash = add_plan(olga, "Crash", steps, ["Watch", "Rescuer", "Rescuer", "Watch", "Driver"])
        station = Station()
        station.sign_off(station.run_corrected(crash))
        add_plan(olga, PLAN, STEPS, POSITIONS)


if __name__ == "__main__":
    with tempfile.TemporaryDirectory() as scratch, tarfile.open(ARCHIVE, "w:xz") as archive:
        write(f"{scratch}/data")
        pathlib.Path(f"{scratch}/data/earlier-pages").unlink()  # a copy of that build's page
        archive.add(f"{scratch}/data", "data")
