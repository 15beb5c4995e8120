#!/usr/bin/env python3
"""A name can change the order in which the text around it is drawn, though that text still reads
the same to a test. So this measures where Chromium puts each character."""
import itertools
import re
import tempfile
import unicodedata

import earlier_data
from built_server import serving
from chromium import open_tab
from earlier_data import PEOPLE, PLAN, POSITIONS, STEPS
from station import Station, add_plan, rename, set_figures


def drawn(tab, selector):
    """Each match's characters from left to right, without its spaces."""
    blocks = [sorted(block, key=lambda glyph: glyph.x) for block in tab.blocks(selector)]
    return ["".join(glyph.char for glyph in block) for block in blocks]


def backwards(name):
    return name.replace(" ", "")[::-1]


def check_signed_drill(tab, station):
    [signed] = station.olga.call("overview/log")
    tab.visit(f"/drills/{signed['heading']['id']}", "li.lane")
    assert drawn(tab, ".lane small")[1] == "bo·5–32s·was37s", drawn(tab, ".lane small")


def check_new_drill(tab, station):
    bo, cy, title = "محمد علي", "דוד כהן", "תרגיל"
    rename(station.bo, bo)
    rename(station.cy, cy)
    plan = add_plan(station.olga, title)
    tab.visit(f"/drills/{station.run_corrected(plan)}", "li.lane")
    assert drawn(tab, ".lane small") == [
        "ann·0–5s",
        f"{backwards(bo)}·5–32s·was37s",
        "ann·5–27s",
        f"{backwards(bo)}·32–38s",
        f"{backwards(cy)}·38–86s",
    ], drawn(tab, ".lane small")
    assert drawn(tab, "h1") == [f"{backwards(title)},drill1"], drawn(tab, "h1")


def misplaced(tab, names):
    """The blocks in which something is drawn left of what it follows, other than inside a name."""
    seen = [[it for it in name if unicodedata.category(it)[0] not in "CZ"] for name in names]
    pattern = "|".join(re.escape("".join(it).replace("\u2800", "")) for it in seen) + "|."
    for block in tab.blocks("body"):
        text = "".join(glyph.char for glyph in block)
        pieces = [block[it.start() : it.end()] for it in re.finditer(pattern, text)]
        for earlier, later in itertools.combinations(pieces, 2):
            pairs = itertools.product(earlier, later)
            if any(a.top < (b.top + b.bottom) / 2 < a.bottom and b.x < a.x for a, b in pairs):
                yield text
                break


def fill_screens(station, plan):
    """Has the screens say all that they can of a plan, and returns a finished and an open drill."""
    olga = station.olga
    set_figures(olga, plan, standard=30, deadline=1)

    # The two chains tie, and olga takes over the last step.
    done, waiting = station.run(plan, [5, 37, 6, 43]), station.run(plan, [5])
    for drill in [done, waiting]:
        crew = [part["person_id"] for part in olga.call("debrief/one", id=drill)["parts"]]
        to = station.ids["olga"]
        olga.call("drills/hand_over", id=drill, seen_crew=crew, places=[4], person_id=to)
    olga.call("reports/report", drill_id=done, place=4, seconds=48)
    station.bo.call("reports/correct", drill_id=done, place=2, change={"was": 6, "now": 7})
    station.ann.call("reports/correct", drill_id=done, place=3, change={"was": 43, "now": 44})
    station.sign_off(done)
    olga.call("drills/discard", id=station.run(plan, []), seen_reports=0)
    olga.call("plan_steps/remove", plan_id=plan, seen=olga.call("plans/one", id=plan)["steps"][2])

    namesake = station.bo.call("account/me")["name"].replace("\u202e", "")
    olga.call("people/invite", name=namesake, email="2nd@example.com", role="crew")
    return done, waiting


def screens(tab, plan, done, waiting):
    """Opens each screen, and each dialog and message that has a name, and yields what it is."""
    for address, ready in [
        ("/", ".button"),
        ("/people", ".person"),
        ("/plans", ".plan-card"),
        (f"/plans/{plan}", ".alert"),
        (f"/plans/{plan}/start", "select"),
        (f"/trends?plan={plan}", ".badge"),
        ("/drills", ".row-link"),
        (f"/drills/{done}", ".tie"),
        (f"/drills/{waiting}", ".handovers"),
    ]:
        tab.visit(address, f"main {ready}")
        yield address

    tab.visit("/drills", ".row-link")
    tab.click("[aria-label='Filter by Plan']", ".table-choices label")
    yield "Filter by Plan"

    for button, ready in [("Discard", ".confirm"), ("Hand over steps", "option + option")]:
        tab.visit(f"/drills/{waiting}", ".handovers")
        tab.click("button", ready, text=button)
        yield button

    tab.visit(f"/plans/{plan}", ".step-buttons")
    tab.click("button", "dialog[open]", text="Edit plan")
    tab.click("button", ".confirm", text="Delete plan")
    yield "Delete plan"
    tab.visit(f"/plans/{plan}", ".step-buttons")
    tab.click("[aria-label^=Remove]", ".confirm")
    yield "Remove step"

    tab.visit(f"/plans/{plan}", ".step-buttons")
    tab.click(".step-buttons button", "#waits-for")
    tab.click("#waits-for", "[role=option]")
    yield "Waits for"
    tab.click("[role=option]:last-child", ".chip")
    tab.click("dialog .primary", ".form-error")
    yield "a circle"
    tab.type("#waits-for", "\u202eCall")
    tab.run("() => document.querySelector('.form-error')?.classList.add('earlier')")
    tab.click("dialog .primary", ".form-error:not(.earlier)")
    yield "a name that wasn't picked"


def check_screens(tab, station, plan, names):
    shown = screens(tab, plan, *fill_screens(station, plan))
    wrong = [f"{screen}: {text}" for screen in shown for text in misplaced(tab, names)]
    assert not wrong, "\n".join(["These are drawn out of order:"] + wrong)


def check_saved_names(tab, station):
    plan = station.olga.call("plans/list")[1]["id"]
    check_screens(tab, station, plan, [*PEOPLE.values(), PLAN, *STEPS, *POSITIONS])


def check_new_names(tab, station):
    # U+2029 and U+001C end a paragraph, and with it any isolated run.
    people = ["אולגה", "آن\u2029ماري", "محمد علي", "דוד\x1cכהן"]
    for person, name in zip([station.olga, station.ann, station.bo, station.cy], people):
        rename(person, name)
    title, steps = "דליפה 2", ["אזעקה", "ציוד 1", "صعود", "Doors דלת", "٣ قيادة"]
    positions = ["צופה", "منقذ", "منقذ", "צופה", "נהג"]
    plan = add_plan(station.olga, title, steps, positions)
    # The other plans are on some of these screens too.
    earlier = [*PEOPLE.values(), PLAN, *STEPS, *POSITIONS, "תרגיל", "דוד כהן"]
    check_screens(tab, station, plan, [*people, title, *steps, *positions, *earlier])


with tempfile.TemporaryDirectory() as scratch:
    earlier_data.unpack(scratch)
    with serving(f"{scratch}/data", "olga") as olga, open_tab(olga, f"{scratch}/browser") as tab:
        station = Station()
        check_signed_drill(tab, station)
        check_saved_names(tab, station)
        check_new_drill(tab, station)
        check_new_names(tab, station)
