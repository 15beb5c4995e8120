#!/usr/bin/env python3
"""Runs the largest plan through the built server: 60 steps of an hour, each waiting for all
before it, in as many drills as the trends can show. It then restarts the server and reads them."""
import contextlib
import http.client
import json
import os
import subprocess
import tempfile
import time
import uuid

STEPS, SECONDS, DRILLS = 60, 3600, 100
PORT = int(os.environ["PORT"])
ADMIN = {"email": "admin@example.com", "password": "a-long-password"}


class Client:
    def __init__(self):
        self.connection = http.client.HTTPConnection("127.0.0.1", PORT, timeout=60)
        self.cookie = ""

    def call(self, export, **arguments):
        headers = {
            "Content-Type": "application/json",
            "Origin": f"http://127.0.0.1:{PORT}",
            "Idempotency-Key": str(uuid.uuid4()),
            "Cookie": self.cookie,
        }
        self.connection.request("POST", f"/_calls/{export}", json.dumps(arguments), headers)
        reply = self.connection.getresponse()
        body = reply.read()
        assert reply.status == 200, (export, reply.status, body)
        self.cookie = reply.getheader("Set-Cookie", self.cookie).split(";")[0]
        return json.loads(body or "null")

    def timed(self, export, **arguments):
        began = time.monotonic()
        result = self.call(export, **arguments)
        print(f"{export}: {(time.monotonic() - began) * 1000:.0f} ms")
        return result


def sign_in():
    for _ in range(300):
        with contextlib.suppress(ConnectionError):
            client = Client()
            client.call("account/sign_in", **ADMIN)
            return client
        time.sleep(0.1)
    raise TimeoutError("the server didn't start")


@contextlib.contextmanager
def serving(folder):
    settings = {"DATA": folder, "ADMIN_EMAIL": ADMIN["email"], "ADMIN_PASSWORD": ADMIN["password"]}
    server = subprocess.Popen(
        [os.environ["PROGRAM"]], env=os.environ | settings, stderr=subprocess.DEVNULL
    )
    try:
        yield sign_in()
    finally:
        server.terminate()
        server.wait()


def run_drills(admin):
    plan = admin.call("plans/add", details={"name": "Largest", "target": 180})
    for number in range(1, STEPS + 1):
        step = {"name": f"Step {number}", "position": "Crew", "after": list(range(1, number))}
        admin.call("plan_steps/add", plan_id=plan, details=step)

    seats = [{"position": "Crew", "person_id": admin.call("drills/roster")[0]["id"]}]
    for _ in range(DRILLS):
        seen = admin.call("plans/one", id=plan)
        drill = admin.call("drills/start", seen=seen, held_on="2020-01-01", seats=seats)
        for place in range(STEPS):
            admin.call("reports/report", drill_id=drill, place=place, seconds=SECONDS)
    return plan, drill


with tempfile.TemporaryDirectory() as scratch:
    with serving(f"{scratch}/data") as admin:
        plan, drill = run_drills(admin)

    with serving(f"{scratch}/data") as admin:
        outcome = admin.timed("debrief/one", id=drill)["outcome"]
        assert outcome["total"] == STEPS * SECONDS and outcome["chain"] == list(range(STEPS))
        trends = admin.timed("trends/of_plan", plan_id=plan, count=DRILLS)
        assert [step["tally"]["held_up"] for step in trends["steps"]] == [DRILLS] * STEPS
        assert [row["total"] for row in admin.timed("overview/log")] == [STEPS * SECONDS] * DRILLS
