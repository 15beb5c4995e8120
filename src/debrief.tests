// These read back what a drill's screen shows, and compare it with figures worked out by hand.
import calls { Edit }
import test_tabs { BrowserTab, css }
import server/scenarios { becomes_true }
import ./main { play }
import ./plan_steps { set_after }
import ./station { Station, rename, with_standards }
import ./reports

with scenarios

test "the timeline appears with the last report, and highlights the longest chain" with test_tabs {
  play(() => {
    station = Station()
    drill = station.run([5, 30, 12, 20])
    tab = station.olga.open_tab("/drills/{drill}")
    expect not tab.is_visible("Total") and not tab.is_visible("Timeline")

    station.cy.send(Server.reports.report(drill, 4, 50))
    expect becomes_true(5s, () => tab.is_visible("Timeline"))
    expect tab.texts(css(".total p")) == ["85 s", "5 s under the 90 s target"]
    expect tab.texts(css(".chain strong")) == ["Alarm", "Dress", "Drive"]
    expect tab.texts(css(".chain b")) == ["5 s", "30 s", "50 s"]
    expect tab.texts(css(".chain small")) == [5, 10, 50].map(gain => "Up to {gain} s to gain")
    expect tab.count(css(".tie")) == 0

    expect tab.texts(css("li.is-critical strong")) == ["Alarm", "Dress", "Drive"]
    expect tab.texts(css("li .took")) == ["5 s", "30 s", "12 s", "20 s", "50 s"]
    expect tab.texts(css("li .slack")) == ["None", "None", "18 s", "10 s", "None"]
    expect tab.texts(css(".lane small"))
      == ["ann · 0–5 s", "bo · 5–35 s", "ann · 5–17 s", "cy · 5–25 s", "cy · 35–85 s"]
  })
}

// Where each match begins and ends along the track, in seconds, if the track is `span` long.
fn drawn(tab: BrowserTab, selector: Str, span: Int) -> List<(Int, Int)> {
  track = tab.bounding_boxes(css("li .track"))[0]
  tab.bounding_boxes(css(selector)).map(box => {
    ends = [box.x, box.x + box.width].map(x => (x - track.x) / track.width * F64(span))
    (ends[0].round().to_int_clamped(-1, 999), ends[1].round().to_int_clamped(-1, 999))
  })
}

test "bars, slack and the target are drawn to scale" with test_tabs {
  play(() => {
    station = Station()
    tab = station.olga.open_tab("/drills/{station.run([5, 30, 12, 20, 65])}")
    expect drawn(tab, "li .bar", 100) == [(0, 5), (5, 35), (5, 17), (5, 25), (35, 100)]
    expect drawn(tab, "li:not(.is-critical) .spare", 100) == [(17, 35), (25, 35)]
    expect tab.attribute(css("path.target"), "d") == "M90 0 V5"
    expect tab.count(css(".handoff")) == 4 and tab.count(css(".handoff.is-critical")) == 2
    expect tab.texts(css(".is-over")) == ["10 s over the 90 s target"]
  })
}

test "each deadline and the part of a bar that's over are drawn to scale, on a phone too"
    with test_tabs {
  play(() => {
    station = Station(with_standards)
    tab = station.olga.open_tab("/drills/{station.run([5, 37, 22, 20, 48, 10])}")
    tab.resize(each(360, 1_280), 740)
    expect drawn(tab, "li .over", 100) == [(30, 42), (20, 27)]
    expect drawn(tab, "li .deadline", 100) == [(25, 25), (85, 85)]
    expect tab.texts(css("li .note")) == [
      "12 s over its standard",
      "7 s over its standard",
      "Missed its 25 s deadline",
      "Missed its 85 s deadline",
    ]
  })
}

test "the timeline makes room for a late deadline, and points to a far one" with test_tabs {
  play(() => {
    station = Station()
    station.set("Doors", none, 7_200)
    station.set("Drive", none, 120)
    tab = station.olga.open_tab("/drills/{station.run([5, 30, 12, 20, 50])}")
    expect drawn(tab, "li .bar", 120)[4] == (35, 85)
    expect drawn(tab, "li .deadline", 120).map(ends => ends.1) == [120, 120]
    expect tab.texts(css("li:has(.is-beyond) .note")) == ["Met its 7,200 s deadline"]
  })
}

test "a drill with no standards or deadlines shows nothing of them" with test_tabs {
  play(() => {
    station = Station()
    drill = station.run([5, 60, 15, 20, 50])
    station.set("Dress", 25, 30)
    tab = station.olga.open_tab("/")
    for address in [Text("/"), "/drills", "/trends", "/drills/{drill}"] {
      tab.visit(address)
      shown = tab.screen().lower_ascii()
      expect ["deadline", "standard", "lost", "train"].filter(it => shown.contains(it)) == []
    }
  })
}

test "a tie highlights both chains, and a later correction shows" with test_tabs {
  play(() => {
    station = Station()
    tab = station.cy.open_tab("/drills/{station.run([5, 30, 12, 30, 55])}")
    expect tab.is_visible("It was a tie: “Start the truck” also held everyone up.")
    expect tab.texts(css("li.is-critical strong")) == ["Alarm", "Dress", "Start the truck", "Drive"]
    expect tab.texts(css(".chain small"))[1] == "Nothing to gain alone"
    expect tab.is_visible("Exactly on the 90 s target") and tab.count(css(".is-over")) == 0

    tab.click("Correct Start the truck")
    tab.type("Seconds for Start the truck", "33")
    tab.click("Save")
    expect tab.texts(css(".chain strong")) == ["Alarm", "Start the truck", "Drive"]
    expect tab.texts(css(".lane small"))[3] == "cy · 5–38 s · was 30 s"
  })
}

test "a long name doesn't hide that a time was corrected" with test_tabs {
  play(() => {
    station = Station()
    drill = station.run([5, 130, 12, 20, 50])
    rename(station.bo, "Christopher Montgomery-Smith")
    _ = station.bo.send(Server.reports.correct(drill, 1, Edit.of(130, 30)))
    tab = station.olga.open_tab("/drills/{drill}")
    expect tab.texts(css(".lane small"))[1] == "Christopher Montgomery-Smith · 5–35 s · was 130 s"
    expect not tab.overflows_horizontally(css(".lane small"))
  })
}

test "steps are listed in the order that they started" with test_tabs {
  play(() => {
    station = Station()
    _ = station.olga.send(set_after(station.olga, station.plan, 3, []))
    tab = station.olga.open_tab("/drills/{station.run([5, 30, 40, 20, 50])}")
    expect tab.texts(css(".lane strong")) == ["Alarm", "Doors", "Dress", "Start the truck", "Drive"]
    expect tab.attribute(css(".handoff.is-critical"), "d") == "M40 1.5 V4.5"
  })
}

test "a drill that took no time can still be drawn" with test_tabs {
  play(() => {
    station = Station()
    tab = station.olga.open_tab("/drills/{station.run([0, 0, 0, 0, 0])}")
    expect tab.texts(css(".figure")) == ["0 s"] and tab.count(css("li.is-critical")) == 5
  })
}

test "no screen is too wide for a phone" with test_tabs {
  play(() => {
    station = Station()
    (done, open) = (station.run([5, 30, 12, 20, 50]), station.run([5]))
    tab = station.ann.open_tab("/")
    tab.resize(360, 740)
    for address in [
      Text("/"),
      "/drills",
      "/drills/{done}",
      "/drills/{open}",
      "/trends",
      "/plans/{station.plan}",
    ] {
      tab.visit(address)
      expect not tab.overflows_horizontally(css("html"))
    }
  })
}
