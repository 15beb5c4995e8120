#!/usr/bin/env python3
"""Runs the largest plan through the built server: 60 steps of an hour, each waiting for all
before it, in as many drills as the trends can show. It then restarts the server and reads them.
Every step of the last is handed over from a different person, and as many drills are discarded.
Every step is as far over its standard as it can be, and misses its deadline. The downloaded
file has them all, and so does one of over 100 MB, for a plan with the longest names."""
import csv
import io
import tempfile

from built_server import serving

STEPS, SECONDS, DRILLS = 60, 3600, 100
NAMES = [f"{number}".rjust(100, "é") for number in range(STEPS)]


def add_plan(admin):
    plan = admin.call("plans/add", details={"name": "Largest", "target": 180})
    for number in range(1, STEPS + 1):
        step = {"name": f"Step {number}", "position": f"{number}", "after": list(range(1, number))}
        admin.call("plan_steps/add", plan_id=plan, details=step | {"standard": 1, "deadline": 1})
    forecast = admin.timed("plans/one", id=plan)["forecast"]
    assert forecast["total"] == STEPS and forecast["past_deadlines"] == list(range(STEPS))
    return plan


def invite_crew(admin):
    for number, name in enumerate(NAMES):
        admin.call("people/invite", name=name, email=f"crew{number}@example.com", role="crew")
    ids = {person["name"]: person["id"] for person in admin.call("drills/roster")}
    return [ids[name] for name in NAMES]


def start(admin, plan, crew):
    seats = [{"position": f"{place + 1}", "person_id": id} for place, id in enumerate(crew)]
    seen = admin.call("plans/one", id=plan)
    return admin.call("drills/start", seen=seen, held_on="2020-01-01", seats=seats)


def report(admin, drill):
    for place in range(STEPS):
        admin.call("reports/report", drill_id=drill, place=place, seconds=SECONDS)


def run_drills(admin):
    admin_id = admin.call("drills/roster")[0]["id"]
    plan, crew = add_plan(admin), invite_crew(admin)
    for _ in range(DRILLS - 1):
        report(admin, start(admin, plan, [admin_id] * STEPS))
    for _ in range(DRILLS):
        admin.call("drills/discard", id=start(admin, plan, crew), seen_reports=0)

    drill, places = start(admin, plan, crew), list(range(STEPS))
    admin.timed("drills/hand_over", id=drill, seen_crew=crew, places=places, person_id=admin_id)
    report(admin, drill)
    admin.timed("drills/change_day", id=drill, change={"was": "2020-01-01", "now": "2020-01-02"})
    seen = {"held_on": "2020-01-02", "outcome": admin.call("debrief/one", id=drill)["outcome"]}
    admin.timed("drills/sign_off", id=drill, seen=seen, lessons="é" * 2000)
    admin.timed("account/rename", change={"was": "Admin", "now": "é" * 100})
    return plan, drill


def check_file(text):
    assert text.startswith("\ufeffPlan,")
    rows = list(csv.reader(io.StringIO(text, newline=""), strict=True))[1:]
    expected = []
    for number in range(1, 2 * DRILLS + 1):
        is_last = number == 2 * DRILLS
        drill = ["Largest", number, "2020-01-02" if is_last else "2020-01-01"]
        if DRILLS <= number and not is_last:
            expected.append(drill + ["Discarded"] + [""] * 11)
            continue
        status, person = ("Signed off", "Admin") if is_last else ("Not signed off", "é" * 100)
        for place in range(STEPS):
            times = [SECONDS, place * SECONDS, (place + 1) * SECONDS, 0]
            judged = [1, SECONDS - 1, 1, STEPS * SECONDS, 180]
            expected.append(drill + [status, f"Step {place + 1}", person] + times + judged)
    assert rows == [[str(cell) for cell in row] for row in expected]


def check_huge_file(admin):
    """This needs more memory than a request is given by default."""
    drills, letter = 2000, "\U00010437"
    admin.call("account/rename", change={"was": "é" * 100, "now": letter * 100})
    admin_id = next(it["id"] for it in admin.call("drills/roster") if it["name"] == letter * 100)
    plan = admin.call("plans/add", details={"name": letter * 80})
    for number in range(1, STEPS + 1):
        step = {"name": f"{number}".rjust(60, letter), "position": f"{number}"}
        admin.call("plan_steps/add", plan_id=plan, details=step)
    for _ in range(drills):
        start(admin, plan, [admin_id] * STEPS)
    text = admin.timed("drill_file/of_plan", plan_id=plan)
    assert text.count("\r\n") == 1 + drills * STEPS and len(text.encode()) > 100_000_000


with tempfile.TemporaryDirectory() as scratch:
    with serving(f"{scratch}/data") as admin:
        plan, drill = run_drills(admin)

    with serving(f"{scratch}/data") as admin:
        shown = admin.timed("debrief/one", id=drill)
        outcome = shown["outcome"]
        assert outcome["total"] == STEPS * SECONDS and outcome["chain"] == list(range(STEPS))
        assert outcome["losses"]["lost"] == STEPS * (SECONDS - 1)
        deciders = [bar["verdict"]["decided_by"] for bar in outcome["bars"]]
        assert deciders == [list(range(place + 1)) for place in range(STEPS)]
        marks = [part["handed_over"] for part in shown["parts"]]
        assert marks == [{"from": name, "by": "Admin"} for name in NAMES]
        trends = admin.timed("trends/of_plan", plan_id=plan, count=DRILLS)
        assert [step["tally"]["held_up"] for step in trends["steps"]] == [DRILLS] * STEPS
        costs = [step["tally"]["cost"] for step in trends["steps"]]
        assert costs == [DRILLS * (SECONDS - 1)] * STEPS
        latest = admin.timed("overview/home")["latest"]
        assert [row["missed_deadlines"] for row in latest] == [STEPS] * 5
        log = admin.timed("overview/log")
        assert sum(row["missed_deadlines"] for row in log) == DRILLS * STEPS
        totals = [row.get("total") for row in log]
        assert totals == [STEPS * SECONDS] + [None] * DRILLS + [STEPS * SECONDS] * (DRILLS - 1)
        check_file(admin.timed("drill_file/of_plan", plan_id=plan))
        check_huge_file(admin)
