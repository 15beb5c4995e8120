import calls { Edit }
import test_tabs { BrowserTab, css }
import server/scenarios { becomes_true }
import ./losses { rows_in, totals_on }
import ./main { play }
import ./ordering { steps_from }
import ./station { Station, with_standards }
import ./timeline { Drawn, all_chains, drill_from }
import ./reports

with scenarios

type DrawnDeadline = Int where 1 <= it <= 8

test "a verdict matches the one from listing every chain" (
  drawn: [Drawn; 7],
  deadline: DrawnDeadline,
) {
  var (steps, seconds) = drill_from(drawn)
  for edit step in steps { step.deadline = deadline }

  actual = timeline.assemble(steps, seconds)
  for place in 0..steps.size {
    chains = all_chains(steps).filter(chain => chain.last() == place)
    end = chains.map(chain => chain.sum(it => seconds[it])).max() else never
    longest = chains.filter(chain => chain.sum(it => seconds[it]) == end)
    on_longest = List.filled_by(7, it => it).filter(it => longest.any(chain => chain.has(it)))
    expect verdict_on(steps, seconds, actual, place) == Verdict {
      deadline,
      is_met: end <= deadline,
      decided_by: if end > deadline { on_longest } else { [] },
    }
  }
}

test "a step that took no time decides a miss, but one that only ended at that moment doesn't" {
  var steps = steps_from(["a", "b a", "c", "d b"])
  steps[3].deadline = 10
  seconds: List<Seconds> = [0, 7, 7, 4]
  expect verdict_on(steps, seconds, timeline.assemble(steps, seconds), 3)?.decided_by == [0, 1, 3]
}

// ## Through the page

pub fn deadlines_on(tab: BrowserTab) -> List<Text> {
  texts = tab.texts(css(".deadlines li :is(strong, small, .badge)"))
  texts.chunks(3).map(it => "{it[0]}: {it[1]} {it[2]}")
}

test "a miss names the steps that decided it, and a correction can mend it" with test_tabs {
  play(() => {
    station = Station(with_standards)
    drill = station.run([5, 37, 22, 20, 48, 10])
    tab = station.olga.open_tab("/drills/{drill}")
    doors = "Doors: Due by 25 s, and ended at 27 s. Decided by “Alarm” and “Doors”. Missed by 2 s"
    expect deadlines_on(tab) == [
      doors,
      "Drive: Due by 85 s, and ended at 90 s. Decided by “Alarm”, “Dress”, and “Drive”. Missed by 5 s",
    ]
    expect tab.texts(css("li .slack"))[2] == "15 s"

    _ = station.bo.send(Server.reports.correct(drill, 1, Edit.of(37, 27)))
    expect becomes_true(5s, () => {
      deadlines_on(tab) == [doors, "Drive: Due by 85 s, and ended at 80 s. Met by 5 s"]
    })
  })
}

test "chains that tie both decide a miss" with test_tabs {
  play(() => {
    station = Station(with_standards)
    tab = station.ann.open_tab("/drills/{station.run([5, 33, 15, 33, 50, 10])}")
    expect deadlines_on(tab) == [
      "Doors: Due by 25 s, and ended at 20 s. Met by 5 s",
      "Drive: Due by 85 s, and ended at 88 s. Decided by “Alarm”, “Dress”, “Truck”, and “Drive”. Missed by 3 s",
    ]
  })
}

test "a deadline needs no standard, and is met by ending exactly on it" with test_tabs {
  play(() => {
    station = Station()
    station.set("Drive", none, 85)
    tab = station.ann.open_tab("/drills/{station.run([5, 30, 12, 20, 50])}")
    expect deadlines_on(tab) == ["Drive: Due by 85 s, and ended at 85 s. Met exactly"]
    expect tab.count(css(".losses")) == 0
  })
}

test "the log and the latest results count missed deadlines, even under the target" with test_tabs {
  play(() => {
    station = Station(with_standards)
    _ = station.run([5, 25, 20, 20, 55, 10])
    drill = station.run([5, 37, 22, 20, 48, 10])
    tab = station.ann.open_tab(each("/drills", "/"))
    expect tab.texts(css("main .badge")).sorted() == ["2 deadlines missed", "5 s over", "On target"]

    _ = station.bo.send(Server.reports.correct(drill, 1, Edit.of(37, 27)))
    tab.reload()
    expect tab.texts(css("main .badge")).sorted() == ["1 deadline missed", "5 s under", "On target"]
    expect tab.texts(css(":is(tbody tr, .results li):first-child .badge")).sorted()
      == ["1 deadline missed", "5 s under"]
  })
}

test "nothing is judged while a drill waits, even a deadline whose steps are all in"
    with test_tabs {
  play(() => {
    station = Station(with_standards)
    station.set("Drive", none, 85)
    drill = station.run([5, 37, 22, 20, 60])
    tab = each(station.olga, station.ann).open_tab("/")
    for address in [Text("/"), "/drills", "/trends", "/drills/{drill}"] {
      tab.visit(address)
      shown = tab.screen().lower_ascii()
      expect ["deadline", "standard", "missed", "met ", "lost", "s over"].filter(
        it => shown.contains(it)
      ) == []
    }

    station.cy.send(Server.reports.report(drill, 5, 10))
    expect becomes_true(5s, () => totals_on(tab) == ["112 s", "100 s", "12 s"])
    expect rows_in(tab, ".losses")
      == ["Dress, 37 s, 25 s, 12 s, 12 s", "Doors, 22 s, 15 s, 7 s, 0 s"]
  })
}
