#!/usr/bin/env python3
"""Starts the built server on names that an earlier release saved, and that it would now refuse."""
import tempfile

import earlier_data
from built_server import serving
from earlier_data import PEOPLE, PLAN, STEPS
from station import Station, rename, set_figures

with tempfile.TemporaryDirectory() as scratch:
    earlier_data.unpack(scratch)
    with serving(f"{scratch}/data", "olga") as olga:
        station, [signed] = Station(), olga.call("overview/log")
        crash, spill = olga.call("plans/list")

        # They stop nothing from being saved.
        rename(station.bo, PEOPLE["bo"])
        rename(station.cy, PEOPLE["cy"])
        change = {"was": spill["details"], "now": {"name": PLAN, "target": 60}}
        olga.call("plans/update", id=spill["id"], change=change)
        set_figures(olga, spill["id"], standard=9)
        steps = olga.call("plans/one", id=spill["id"])["steps"]
        assert [(step["name"], step["standard"]) for step in steps] == [(it, 9) for it in STEPS]
        for plan in [crash, spill]:
            station.sign_off(station.run(plan["id"], [5, 37, 6, 22, 48]))
            olga.call("drills/discard", id=station.run(plan["id"], []), seen_reports=0)

        # They can be changed, and a drill that was signed off keeps them.
        rename(station.cy, "cy")
        rename(station.bo, "bo")
        parts = olga.call("debrief/one", id=signed["heading"]["id"])["parts"]
        kept = ["ann", PEOPLE["bo"], PEOPLE["bo"], "ann", PEOPLE["cy"]]
        assert [part["person"] for part in parts] == kept
