import calls { Edit }
import test_tabs { BrowserTab, css }
import server/scenarios { becomes_true }
import ./main { play }
import ./plan_steps { set_after }
import ./station { Station, with_standards }
import ./timeline { Drawn, all_chains, drill_from }
import ./reports

with scenarios

// A standard of 0 stands for none.
type DrawnStandard = Int where 0 <= it <= 3

test "the figures match those from listing every chain" (
  drawn: [Drawn; 7],
  standards: [DrawnStandard; 7],
) {
  var (steps, seconds) = drill_from(drawn)
  for place, standard in standards {
    if standard > 0 { steps[place].standard = standard }
  }

  found = losses_of(steps, seconds, timeline.assemble(steps, seconds)) else {
    expect standards.all(standard => standard == 0)
    return
  }

  chains = all_chains(steps)
  total = chains.map(chain => chain.sum(it => seconds[it])).max() else never
  ideal = chains.map(chain => chain.sum(it => min(seconds[it], steps[it].standard else 9))).max()
  expect found.total_at_standard == ideal and found.lost == total - found.total_at_standard

  // A step costs as much as the longest chain through it went past the total at standard.
  for place, standard in standards {
    through = chains.filter(chain => chain.has(place)).map(chain => chain.sum(it => seconds[it]))
    over = max(0, seconds[place] - standard)
    cost = min(over, max(0, (through.max() else never) - found.total_at_standard))
    expect found.overruns[place] == if standard == 0 { none } else { Overrun { over, cost } }
  }
}

// ## Through the page

// The total, the total at standard and the seconds lost.
pub fn totals_on(tab: BrowserTab) -> List<Text> { tab.texts(css(".figure, .losses dd")) }

// Each row of the tables in a section, as its cells with commas between them.
pub fn rows_in(tab: BrowserTab, section: Str) -> List<Text> {
  List.filled_by(tab.count(css("{section} tbody tr:has(td.wrap)")), row => {
    tab.texts(css("{section} tbody tr:nth-child({row + 1} of :has(td.wrap)) td")).join(", ")
  })
}

fn opened(station: Station, times: [Seconds]) -> BrowserTab {
  station.olga.open_tab("/drills/{station.run(times)}")
}

test "a step that had slack to cover it costs nothing, and a correction changes the costs"
    with test_tabs {
  play(() => {
    station = Station(with_standards)
    drill = station.run([5, 37, 22, 20, 48, 10])
    tab = station.olga.open_tab("/drills/{drill}")
    expect totals_on(tab) == ["100 s", "88 s", "12 s"]
    expect rows_in(tab, ".losses")
      == ["Dress, 37 s, 25 s, 12 s, 12 s", "Doors, 22 s, 15 s, 7 s, 0 s"]

    _ = station.bo.send(Server.reports.correct(drill, 1, Edit.of(37, 27)))
    expect becomes_true(5s, () => totals_on(tab) == ["90 s", "88 s", "2 s"])
    expect rows_in(tab, ".losses") == ["Dress, 27 s, 25 s, 2 s, 2 s", "Doors, 22 s, 15 s, 7 s, 0 s"]
  })
}

test "two steps that were late side by side both count, the furthest over first" with test_tabs {
  play(() => {
    tab = opened(Station(with_standards), [5, 33, 15, 33, 50, 10])
    expect totals_on(tab) == ["98 s", "90 s", "8 s"]
    expect rows_in(tab, ".losses")
      == ["Truck, 33 s, 20 s, 13 s, 8 s", "Dress, 33 s, 25 s, 8 s, 8 s"]
    expect tab.has_text(css(".losses"), "costs may add up to more than was lost")
  })
}

test "a step with slack has a cost if the drill lost more than that" with test_tabs {
  play(() => {
    tab = opened(Station(with_standards), [4, 30, 15, 40, 50, 13])
    expect totals_on(tab) == ["107 s", "89 s", "18 s"]
    expect rows_in(tab, ".losses") == [
      "Truck, 40 s, 20 s, 20 s, 18 s",
      "Dress, 30 s, 25 s, 5 s, 5 s",
      "Foam, 13 s, 10 s, 3 s, 3 s",
    ]
    expect tab.texts(css("li .slack"))[1] == "10 s"
  })
}

test "steps that tie are in the timeline's order, and not the plan's" with test_tabs {
  play(() => {
    station = Station(with_standards)
    _ = station.olga.send(set_after(station.olga, station.plan, 4, []))
    tab = opened(station, [5, 25, 17, 22, 51, 10])
    expect tab.texts(css(".losses td.wrap")) == ["Drive", "Truck", "Doors"]
  })
}

test "a drill says so if no step was over" with test_tabs {
  play(() => {
    tab = opened(Station(with_standards), [5, 25, 15, 20, 50, 9])
    expect tab.is_visible("No step was over its standard.") and tab.count(css("table")) == 0
    expect totals_on(tab) == ["89 s", "89 s", "0 s"]
  })
}

test "an officer starts a drill despite a warning, and signs off what it lost" with test_tabs {
  play(() => {
    station = Station(with_standards)
    _ = station.start()
    station.set("Dress", 31)
    if each(false, true) { station.set("Alarm", none) }
    tab = station.olga.open_tab("/plans/{station.plan}/start")
    tab.click("Start drill")
    drill = tab.address().strip_prefix("/drills/") else never
    station.report(Text(drill), [5, 37, 22, 20, 48, 10])

    tab.reload()
    tab.click("Sign off")
    expect tab.has_text(css("main"), "Signed off by olga")
    expect totals_on(tab) == ["100 s", "94 s", "6 s"]
  })
}
