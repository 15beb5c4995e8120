import random
import test_tabs { BrowserTab, css }
import server/scenarios { kill, start }
import ./deadlines { deadlines_on }
import ./losses { rows_in, totals_on }
import ./main { play }
import ./plan_steps { StepDetails }
import ./station { Station, add_crash_plan, boarding, signing_off, with_standards }
import ./state { Target }
import ./reports
import ./debrief

with scenarios

// The totals are 85, 95 and 91 seconds. Dress decides the first, Start the truck the second, and
// they tie in the third. They're entered out of order, and a fourth is still waiting.
fn run_drills(station: Station) {
  _ = station.run([5, 30, 12, 20, 50], "2027-02-01")
  _ = station.run([6, 28, 21, 28, 57], "2027-02-15")
  _ = station.run([5, 25, 10, 40, 50], "2027-02-08")
  _ = station.run([5, 5, 99, 5], "2027-02-22")
}

fn trends(station: Station, count: DrillCount = 10) -> Trends {
  station.ann.send(Server.trends.of_plan(station.plan, count)) else never
}

fn held_up(shown: Trends) -> List<Text> {
  shown.steps.map(step => "{step.name} {step.tally.held_up}/{step.tally.drills}")
}

test "trends cover a plan's latest finished drills, by the day that they were held" {
  play(() => {
    station = Station()
    expect station.ann.send(Server.trends.of_plan("", 10)) is none
    expect trends(station).drills.is_empty()

    run_drills(station)
    other = station.with_plan("Other")
    _ = other.run([1, 1, 9, 1, 1])
    expect trends(station).drills.map(drill => drill.total) == [85, 95, 91]
    expect held_up(trends(station, 2))
      == ["Alarm 2/2", "Start the truck 2/2", "Drive 2/2", "Dress 1/2", "Doors 0/2"]
    expect station.ann.send(Server.trends.of_plan("", 10))?.plan_id == other.plan
  })
}

test "of drills that were held on one day, the first to be started is the first to drop out" {
  play(() => {
    station = Station()
    drills = List.filled_by(11, _ => station.start("2027-02-10"))
    for drill in reverse drills { station.report(drill, [1, 1, 1, 1, 1]) }
    _ = station.run([1, 1, 1, 1, 1], "2027-02-09")
    expect trends(station).drills.map(drill => drill.heading.number)
      == [2, 3, 4, 5, 6, 7, 8, 9, 10, 11]
    expect trends(station, 30).drills.map(drill => drill.heading.number)[..3] == [12, 1, 2]
  })
}

test "a step is followed through a renaming, and only counted in the drills that had it" {
  play(() => {
    station = Station()
    _ = station.run([5, 30, 12, 20, 50])
    station.rename_step("Dress", "Suit up")
    station.remove_step("Alarm")
    station.add_step(StepDetails { name: "Foam", position: "Driver", after: [5] })
    expect held_up(trends(station)).size == 5

    drill = station.start()
    for place, person in [station.bo, station.ann, station.cy, station.cy, station.cy] {
      person.send(Server.reports.report(drill, place, 10 - place))
    }

    expect held_up(trends(station))
      == ["Suit up 2/2", "Drive 2/2", "Foam 1/1", "Alarm 1/1", "Start the truck 0/2", "Doors 0/2"]
    expect trends(station).steps.filter(step => not step.is_in_plan).map(step => step.id) == [1]
  })
}

test "a step that has been removed goes by the last name that a drill had for it" {
  play(() => {
    station = Station()
    _ = station.run([5, 30, 12, 20, 50])
    station.rename_step("Doors", "Bay doors")
    _ = station.run([5, 30, 40, 20, 50])
    station.remove_step("Bay doors")
    expect held_up(trends(station))
      == ["Alarm 2/2", "Drive 2/2", "Dress 1/2", "Bay doors 1/2", "Start the truck 0/2"]
  })
}

// ## Through the page

fn column(tab: BrowserTab, number: Int) -> List<Text> {
  tab.texts(css("tbody td:nth-child({number})"))
}

test "the screen shows each step's record, and each drill's total" with test_tabs {
  play(() => {
    station = Station()
    tab = station.bo.open_tab("/trends")
    expect tab.is_visible("No finished drills yet")

    run_drills(station)
    tab.reload()
    expect tab.texts(css(".stats dd")) == ["3", "90 s", "85 s", "1 of 3"]
    expect column(tab, 1) == ["Alarm", "Drive", "Start the truck", "Dress", "Doors"]
    expect column(tab, 3) == ["3 of 3", "3 of 3", "2 of 3", "2 of 3", "0 of 3"]
    expect column(tab, 4) == ["5 s", "52 s", "29 s", "28 s", "14 s"]
    expect column(tab, 5) == ["None", "None", "10 s", "15 s", "18 s"]
    expect column(tab, 6) == ["None", "None", "10 s", "15 s", "7 s"]
    expect [1, 2, 3].map(n => tab.count(css("i.is-critical:nth-child({n})"))) == [3, 3, 4]

    expect tab.texts(css(".totals b")) == ["85", "95", "91"]
    expect tab.texts(css(".totals .is-over small")) == ["Feb 8", "Feb 15"]
    columns = tab.bounding_boxes(css(".totals i"))
    expect columns.map(box => (box.height / columns[1].height * 95.0).round()) == [85.0, 95.0, 91.0]
    tab.click("Drill 3, Feb 8, 2027: 95 s")
    expect tab.is_visible("Crash, drill 3")
  })
}

test "a person picks the plan, and how far back to look" with test_tabs {
  play(() => {
    station = Station()
    for _ in 0..11 { _ = station.run([0, 0, 0, 0, 90]) }
    _ = add_crash_plan(station.olga, "Other")
    tab = station.bo.open_tab("/trends")
    expect tab.is_visible("10 of 10") and tab.count(css(".totals .is-over")) == 0
    tab.click("Last 30")
    expect tab.texts(css(".stats dd")) == ["11", "90 s", "90 s", "11 of 11"]
    tab.type("Plan", "Other")
    expect tab.is_visible("No finished drills yet")
  })
}

test "each drill's square can be seen, up to the latest" with test_tabs {
  play(() => {
    station = Station()
    for _ in 0..30 { _ = station.run([5, 30, 12, 20, 50]) }
    tab = station.bo.open_tab("/trends")
    for count in [10, 30] {
      tab.click("Last {count}")
      for width in [1_280, 800, 360] {
        tab.resize(width, 800)
        cell = tab.bounding_boxes(css("td:has(.history)"))[0]
        squares = tab.bounding_boxes(css(".history i"))[..count]
        expect squares.count(it => it.width >= 2.0 and it.x + it.width <= cell.x + cell.width)
          == count
        expect cell.x + cell.width <= F64(width)
      }
    }
  })
}

test "each drill is judged against the target that it began with, if it had one" with test_tabs {
  play(() => {
    station = Station()
    targets: List<Target?> = [90, 80, none, 85]
    for target in targets {
      station.set_target(target)
      _ = station.run([5, 30, 12, 20, 50])
    }

    tab = station.bo.open_tab("/trends")
    expect tab.texts(css(".stats dd")) == ["4", "85 s", "85 s", "2 of 3"]
    expect tab.count(css(".totals .target")) == 3
    expect [1, 2, 3, 4].map(n => tab.count(css(".totals .is-over:nth-child({n})"))) == [0, 1, 0, 0]
  })
}

// The seconds at which each column has its line, measured against the column of the longest total.
fn target_lines(tab: BrowserTab, longest: Int) -> List<Int?> {
  tallest = tab.bounding_boxes(css(".totals i")).max_by(box => box.height) else never
  List.filled_by(tab.count(css(".totals li")), i => {
    line = css(".totals li:nth-child({i + 1}) .target")
    if tab.count(line) == 0 { return none }
    box = tab.bounding_box(line)
    height = tallest.y + tallest.height - (box.y + box.height)
    (height / tallest.height * F64(longest)).round().to_int()
  })
}

test "a distant target leaves the other drills their lines, and is said to be too high"
    with test_tabs {
  play(() => {
    station = Station(boarding)
    for drive in [32, 37] { _ = station.run([5, 37, 6, 22, drive]) }
    target = each(180, 170)
    station.set_target(target)
    _ = station.run([5, 37, 6, 22, 34])

    tab = station.bo.open_tab("/trends")
    expect tab.texts(css(".totals b")) == ["80", "85", "82"] and tab.is_visible("3 of 3")
    expect target_lines(tab, 85)
      == [some(90), some(90), if target == 170 { some(170) } else { none }]
    expect tab.has_text(css("main"), "too high to be drawn") == (target == 180)
  })
}

test "each target of up to twice the longest total has its line, and the words match"
    with test_tabs {
  set_time_limit(2m)
  play(() => {
    station = Station()
    tab = station.bo.open_tab("/trends")
    targets: List<Target?> = [none, 1, 40, 80, 81, 170, 171, 7_200]
    var rng = random.new(each(1, 2, 3)), held = List<(Int, Int?)>()
    for total in [0, 40, 30, 85, 20, 40, 0, 40, 30, 40, 30, 40, 30, 40] {
      target = targets[rng.below(targets.size)]
      station.set_target(target)
      _ = station.run([0, 0, 0, 0, total])
      held.push((total, target.map(it => Int(it))))
      tab.reload()

      shown = held[max(0, held.size - 10)..]
      longest = shown.map(it => it.0).max() else never
      lines =
        shown.map(it => if it.1 is some(goal) and goal <= 2 * longest { some(goal) } else { none })
      drawn = lines.count(line => line is not none)
      expect tab.count(css(".totals .target")) == drawn
      if drawn > 0 { expect target_lines(tab, longest) == lines }
      expect tab.has_text(css("main"), "dashed line") == (drawn > 0)
      expect tab.has_text(css("main"), "too high") == (drawn < shown.count(it => it.1 is not none))
    }
  })
}

// ## Standards and deadlines

fn deadline_trends(tab: BrowserTab) -> List<Text> {
  tab.texts(css(".deadlines li > *")).chunks(2).map(it => it.join(": "))
}

test "each drill is judged by its own figures, whatever happens to the plan" with test_tabs {
  set_time_limit(2m)
  play(() => {
    station = Station(with_standards)
    (olga, first) = (station.olga, station.start())
    station.set("Dress", 40)
    station.set("Drive", 50, 90)
    second = station.start()
    for drill in [first, second] { station.report(drill, [5, 37, 22, 20, 48, 10]) }

    tab = station.ann.open_tab("/")
    doors = "Doors: Due by 25 s, and ended at 27 s. Decided by “Alarm” and “Doors”. Missed by 2 s"
    for stage in ["finished", "restarted", "removed"] {
      if stage == "restarted" {
        olga.send(signing_off(olga, first))
        kill()
        start([])
      } else if stage == "removed" {
        station.remove_step("Doors")
      }

      tab.visit("/drills/{first}")
      expect totals_on(tab) == ["100 s", "88 s", "12 s"]
      expect rows_in(tab, ".losses")
        == ["Dress, 37 s, 25 s, 12 s, 12 s", "Doors, 22 s, 15 s, 7 s, 0 s"]
      expect deadlines_on(tab) == [
        doors,
        "Drive: Due by 85 s, and ended at 90 s. Decided by “Alarm”, “Dress”, and “Drive”. Missed by 5 s",
      ]

      tab.visit("/drills/{second}")
      expect totals_on(tab) == ["100 s", "100 s", "0 s"]
      expect rows_in(tab, ".losses") == ["Doors, 22 s, 15 s, 7 s, 0 s"]
      expect deadlines_on(tab) == [doors, "Drive: Due by 90 s, and ended at 90 s. Met exactly"]

      tab.visit("/trends")
      name = if stage == "removed" { "Doors Removed" } else { "Doors" }
      expect rows_in(tab, ".training") == ["Dress, 1 of 2, 12 s", "{name}, 2 of 2, 0 s"]
      expect deadline_trends(tab) == ["Drive: Met in 1 of 2", "{name}: Met in 0 of 2"]
    }

    next = olga.send(Server.debrief.one(station.start())).steps
    expect next.filter(step => step.deadline is not none).map(step => Text(step.name)) == ["Drive"]
  })
}

test "what to train comes first, and counts just the drills that gave a standard" with test_tabs {
  play(() => {
    station = Station(with_standards)
    planned = station.shown_plan().steps
    for step in planned { station.set(step.name, none) }
    first = station.run([5, 60, 15, 20, 50, 10])
    for step in planned { station.set(step.name, step.standard, step.deadline) }
    _ = station.run([5, 37, 22, 20, 48, 10])
    _ = station.run([5, 33, 15, 33, 50, 10])
    _ = station.run([4, 30, 15, 40, 50, 13])
    _ = station.run([99, 99, 99, 99, 99])

    tab = station.ann.open_tab("/drills/{first}")
    expect totals_on(tab) == ["125 s"] and tab.count(css(".deadlines, .deadline, .over")) == 0

    tab.visit("/trends")
    expect tab.texts(css("main :is(h2, dt)"))[..3] == ["What to train", "Overall", "Drills"]
    expect tab.texts(css(".stats dd"))[0] == "4"
    expect rows_in(tab, ".training")
      == ["Truck, 2 of 3, 26 s", "Dress, 3 of 3, 25 s", "Foam, 1 of 3, 3 s", "Doors, 1 of 3, 0 s"]
    expect deadline_trends(tab) == ["Drive: Met in 0 of 3", "Doors: Met in 2 of 3"]
  })
}

test "steps of equal cost go by times over, and then as the table of steps has them"
    with test_tabs {
  play(() => {
    station = Station(with_standards)
    _ = station.run([5, 25, 15, 20, 50, 10])
    tab = station.ann.open_tab("/trends")
    expect tab.is_visible("No step was over its standard in these drills.")

    // Neither costs anything, and Truck has less slack, so the table has it before Doors.
    _ = station.run([5, 25, 16, 21, 50, 10])
    tab.reload()
    expect rows_in(tab, ".training") == ["Truck, 1 of 2, 0 s", "Doors, 1 of 2, 0 s"]

    _ = station.run([5, 25, 16, 20, 50, 10])
    tab.reload()
    expect rows_in(tab, ".training") == ["Doors, 2 of 3, 0 s", "Truck, 1 of 3, 0 s"]
  })
}
