#!/usr/bin/env python3
"""A name can change the order in which the text around it is drawn, though that text still reads
the same to a test. So this measures where Chromium puts each character."""
import tempfile

import earlier_data
from built_server import serving
from chromium import open_tab
from earlier_data import Station, rename


def drawn(tab, selector):
    """Each match's characters from left to right, without its spaces."""
    blocks = [sorted(block, key=lambda glyph: glyph.x) for block in tab.blocks(selector)]
    return ["".join(glyph.char for glyph in block) for block in blocks]


def backwards(name):
    return name.replace(" ", "")[::-1]


def check_signed_drill(tab, station):
    [signed] = station.olga.call("overview/log")
    tab.visit(f"/drills/{signed['heading']['id']}", "li.lane")
    assert drawn(tab, ".lane small")[1] == "bo·5–32s·was37s", drawn(tab, ".lane small")


def check_new_drill(tab, station):
    bo, cy, title = "محمد علي", "דוד כהן", "תרגיל"
    rename(station.bo, bo)
    rename(station.cy, cy)
    steps = ["Alarm", "Dress", "Board", "Doors", "Drive"]
    plan = earlier_data.add_plan(station.olga, title, steps, ["A", "B", "B", "A", "C"])
    tab.visit(f"/drills/{station.run_corrected(plan)}", "li.lane")
    assert drawn(tab, ".lane small") == [
        "ann·0–5s",
        f"{backwards(bo)}·5–32s·was37s",
        "ann·5–27s",
        f"{backwards(bo)}·32–38s",
        f"{backwards(cy)}·38–86s",
    ], drawn(tab, ".lane small")
    assert drawn(tab, "h1") == [f"{backwards(title)},drill1"], drawn(tab, "h1")


with tempfile.TemporaryDirectory() as scratch:
    earlier_data.unpack(scratch)
    with serving(f"{scratch}/data", "olga") as olga, open_tab(olga, f"{scratch}/browser") as tab:
        station = Station()
        check_signed_drill(tab, station)
        check_new_drill(tab, station)
