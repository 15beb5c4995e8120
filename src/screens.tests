// Reading an element's text doesn't show that a person could see it, so this measures each screen.
import calls { Edit, Seen }
import test_tabs { css }
import server/scenarios
import ./drills
import ./main { play }
import ./people { invited }
import ./station { Station, rename, starting }
import ./reports

with scenarios

// A name with `size` characters, which ends with `mark` so that it's unlike the others.
fn long_name(word: Str, size: Int, mark: Int) -> Text {
  "{word.repeat(size).first_bytes(size - 1)}{mark}"
}

// Makes the names of the plan, its steps and the crew as long as they may be.
fn lengthen_names(station: Station, word: Str) {
  station.rename_plan(long_name(word, 80, 0))
  for step in station.shown_plan().steps {
    station.rename_step(step.name, long_name(word, 60, step.id))
  }

  for i, person in [station.olga, station.ann, station.bo, station.cy] {
    rename(person, long_name(word, 100, i))
  }
}

// Gives every step a standard that's far too short or too long, and a deadline likewise.
fn give_extreme_figures(station: Station) {
  for step in station.shown_plan().steps {
    if step.id % 2 == 0 {
      station.set(step.name, 3_600, 7_200)
    } else {
      station.set(step.name, 1, 1)
    }
  }
}

fn addresses(station: Station, done: Str, open: Str) -> List<Text> {
  [
    "/drills/{done}",
    "/drills/{open}",
    "/",
    "/drills",
    "/trends",
    "/plans",
    "/plans/{station.plan}",
    "/plans/{station.plan}/start",
  ]
}

// This leaves out a diagram's boxes, which have a fixed size, and a table's cells of buttons.
const words =
  "main :is(h1, h2, p, a, b, strong, small, dd, td, th *):not(.sr-only, .box *, td:has(button))"

test "the longest names and times are never cut off, and widen no screen" with test_tabs {
  set_time_limit(2m)
  play(() => {
    station = Station()
    lengthen_names(station, each("Montgomery ", "W"))
    if each(false, true) { give_extreme_figures(station) }
    (done, open) = (station.run([3_600, 3_600, 0, 3_600]), station.run([5]))
    for drill in [done, open] { station.hand_over(drill, [4], "bo") }
    station.bo.send(Server.reports.report(done, 4, 3_600))
    station.olga.send(Server.drills.discard(station.start(), Seen.of(0)))
    _ = station.bo.send(Server.reports.correct(done, 1, Edit.of(3_600, 3_599)))

    tab = station.olga.open_tab("/")
    tab.resize(each(360, 800, 1_280), 740)
    for address in addresses(station, done, open) {
      tab.visit(address)
      expect not tab.overflows_horizontally(css(words))
      expect not tab.overflows_horizontally(css("html"))
    }

    // The lines behind the timeline are drawn by row number, so its rows have to stay even.
    tab.visit("/drills/{done}")
    rows = tab.bounding_boxes(css("li.lane"))
    for i, label in tab.bounding_boxes(css("li.lane .label")) {
      expect label.height <= rows[i].height and (rows[i].height - rows[0].height).abs() < 1.0
    }
  })
}

test "no control covers another" with test_tabs {
  set_time_limit(2m)
  play(() => {
    // The officer has every step, and so is offered every control.
    station = Station()
    if each(false, true) { give_extreme_figures(station) }
    (omar, omar_id) = invited("omar", :officer)
    [done, open] = [5, 1].map(reported => {
      drill = omar.send(starting(omar, station.plan, List.filled(3, omar_id)))
      for place in 0..reported { omar.send(Server.reports.report(drill, place, 10)) }
      drill
    }) else never

    tab = omar.open_tab("/")
    tab.resize(each(360, 800, 1_280), 740)
    for address in addresses(station, done, open) + ["/people", "/account"] {
      tab.visit(address)
      controls = tab.bounding_boxes(css("main :is(a, button, input, select, textarea)"))
      for i, control in controls {
        expect controls[..i].filter(other => other.overlaps(control)) == []
      }
    }
  })
}
