import calls { Edit, Seen }
import csv
import test_tabs { css }
import server/scenarios { anonymous, wait }
import ../share/steps { Seconds }
import ./account { signed_in }
import ./main { play }
import ./station { Station, boarding, boarding_with_standards, rename, signing_off, three_steps }
import ./drills
import ./reports
import ./overview

with scenarios

const usual_times: [Seconds] = [5, 37, 6, 22, 48]
const usual_day = "2027-01-04"

fn file_of(station: Station) -> Text { station.olga.send(Server.drill_file.of_plan(station.plan)) }

const first_row = "\u{feff}Plan,Drill,Held on,Status,Step,Person,Took,Start,End,Slack,Standard,Cost,Deadline,Total,Target\r\n"

// The lines that follow the first row.
fn lines_of(file: Str) -> List<Text> {
  rest = file.strip_prefix(first_row) else panic("the first row is wrong")
  rest.lines().map(line => Text(line))
}

// The cells of some columns in each row after the first, with a | between them.
pub fn columns_of(station: Station, columns: [Int]) -> List<Text> {
  csv.rows(file_of(station), ',')[1..].map(row => columns.map(column => copy row[column]).join("|"))
}

const usual_lines: List<Text> = [
  "Crash,1,2027-01-04,Not signed off,Alarm,ann,5,0,5,0,5,0,,96,95",
  "Crash,1,2027-01-04,Not signed off,Dress,bo,37,5,42,0,25,12,,96,95",
  "Crash,1,2027-01-04,Not signed off,Doors,ann,22,5,27,21,15,0,25,96,95",
  "Crash,1,2027-01-04,Not signed off,Board,bo,6,42,48,0,,,,96,95",
  "Crash,1,2027-01-04,Not signed off,Drive,cy,48,48,96,0,50,0,85,96,95",
]

test "a drill has a row for each step, which follows a correction and a sign-off" {
  play(() => {
    station = Station(boarding_with_standards)
    drill = station.run(usual_times, usual_day)
    expect lines_of(file_of(station)) == usual_lines

    _ = station.bo.send(Server.reports.correct(drill, 1, Edit.of(37, 27)))
    station.olga.send(signing_off(station.olga, drill))
    expect lines_of(file_of(station)) == [
      "Crash,1,2027-01-04,Signed off,Alarm,ann,5,0,5,0,5,0,,86,95",
      "Crash,1,2027-01-04,Signed off,Dress,bo,27,5,32,0,25,2,,86,95",
      "Crash,1,2027-01-04,Signed off,Doors,ann,22,5,27,11,15,0,25,86,95",
      "Crash,1,2027-01-04,Signed off,Board,bo,6,32,38,0,,,,86,95",
      "Crash,1,2027-01-04,Signed off,Drive,cy,48,38,86,0,50,0,85,86,95",
    ]
  })
}

test "drills go by day and number, a discarded one has one row, and no other plan's is there" {
  play(() => {
    station = Station(boarding_with_standards)
    drills = ["06", "04", "06"].map(day => station.run(usual_times, "2027-01-{day}"))
    other = station.with_plan("Fuel fire")
    _ = other.run([1, 2, 3, 4, 5], "2027-01-05")
    station.olga.send(Server.drills.discard(other.start("2027-01-05"), Seen.of(0)))
    station.olga.send(Server.drills.discard(drills[2], Seen.of(5)))

    expect columns_of(station, [0, 1, 2])
      == List<Text>.filled(5, "Crash|2|2027-01-04")
        + List<Text>.filled(5, "Crash|1|2027-01-06")
        + ["Crash|3|2027-01-06"]
    expect lines_of(file_of(station)).last() == "Crash,3,2027-01-06,Discarded,,,,,,,,,,,"
  })
}

test "a step that took no time has 0, and a plan with no limits has empty cells" {
  play(() => {
    station = Station()
    station.set_target(none)
    _ = station.run([5, 30, 0, 20, 50])
    expect columns_of(station, [6]) == ["5", "30", "0", "20", "50"]
    expect columns_of(station, [10, 11, 12, 14]) == List<Text>.filled(5, "|||")
  })
}

test "names keep their accents, commas and quotes, and none is a formula" {
  play(() => {
    station = Station(boarding_with_standards)
    station.rename_step("Doors", "Doors, \"east\"")
    station.rename_step("Board", "=1+1")
    rename(station.ann, "Zoë")
    _ = station.run(usual_times, usual_day)
    expect csv.rows(file_of(station), ',').map(row => row.size) == List.filled(6, 15)
    expect columns_of(station, [4, 5])
      == ["Alarm|Zoë", "Dress|bo", "Doors, \"east\"|Zoë", "'=1+1|bo", "Drive|cy"]
  })
}

test "a formula in a name gets an apostrophe, even after spacing or an invisible character" {
  play(() => {
    station = Station(boarding)
    _ = station.run(usual_times)
    var cases: List<(Text, Text)> = [
      ("a; =1+1", "a;' =1+1"),
      ("Foam, -10 C", "Foam,' -10 C"),
      ("Truck 1", "Truck 1"),
      ("Doors - east", "Doors - east"),
      (" cy", " cy"),
    ]

    for before in [" ", "\u{a0}", "\u{200b}", "\u{feff}", "\u{0}"] {
      for formula in ["=1+1", "@SUM(A1)"] {
        cases.push(("{before}{formula}", "'{before}{formula}"))
      }
    }

    for (name, cell) in cases {
      rename(station.cy, name)
      expect columns_of(station, [4, 5])[4] == "Drive|{cell}"
    }
  })
}

test "a name keeps its own apostrophes, and gets another if one looks like a guard" {
  play(() => {
    station = Station(three_steps)
    _ = station.start()
    for (name, cell) in [
      ("d'Arc, Jeanne", "d'Arc, Jeanne"),
      ("'007", "''007"),
      ("O'Neil; =1+1", "O'Neil;' =1+1"),
    ] {
      rename(station.cy, name)
      expect columns_of(station, [4, 5])[2] == "Drive|{cell}"
    }
  })
}

test "the name of a plan, a step or a person is kept from becoming a date" {
  play(() => {
    station = Station(boarding_with_standards)
    station.rename_plan("March 2027")
    station.rename_step("Alarm", "1-2")
    rename(station.ann, "May 2")
    _ = station.run(usual_times, usual_day)
    expect columns_of(station, [0, 1, 2, 4, 5, 6])[0] == "'March 2027|1|2027-01-04|'1-2|'May 2|5"
  })
}

test "a plan with no drills has just the first row, for officers, until it's gone" {
  play(() => {
    station = Station(boarding_with_standards)
    asking = Server.drill_file.of_plan(station.plan)
    expect file_of(station) == first_row and signed_in("admin").send(asking) == first_row
    expect station.bo.post_call(asking).status() == 403
    expect anonymous().post_call(asking).status() == 401

    station.delete_plan()
    expect station.olga.post_call(asking).status() == 404
  })
}

test "the file goes back further than the trends" {
  set_time_limit(2m)
  play(() => {
    station = Station(boarding_with_standards)
    for _ in 0..101 { _ = station.run(usual_times, usual_day) }
    expect columns_of(station, [1]) == List.filled_by(505, row => "{1 + row / 5}")
  })
}

test "a waiting drill has its steps in their own order, and no time, not even the officer's" {
  play(() => {
    station = Station(boarding_with_standards)
    station.olga.send(Server.drills.discard(station.start(usual_day), Seen.of(0)))
    drill = station.run([5, 37, 6], usual_day)
    station.hand_over(drill, [3], "olga")
    station.olga.send(Server.reports.report(drill, 3, 22))
    expect lines_of(file_of(station)) == [
      "Crash,1,2027-01-04,Discarded,,,,,,,,,,,",
      "Crash,2,2027-01-04,Waiting for reports,Alarm,ann,,,,,5,,,,95",
      "Crash,2,2027-01-04,Waiting for reports,Dress,bo,,,,,25,,,,95",
      "Crash,2,2027-01-04,Waiting for reports,Board,bo,,,,,,,,,95",
      "Crash,2,2027-01-04,Waiting for reports,Doors,olga,,,,,15,,25,,95",
      "Crash,2,2027-01-04,Waiting for reports,Drive,cy,,,,,50,,85,,95",
    ]
  })
}

test "a drill keeps its own steps and limits, and once it's signed off, its names" {
  play(() => {
    station = Station(boarding_with_standards)
    station.olga.send(signing_off(station.olga, station.run(usual_times, usual_day)))
    _ = station.run(usual_times, usual_day)
    station.rename_plan("Fire")
    station.set_target(60)
    station.set("Alarm", 2, 3)
    station.rename_step("Alarm", "Bell")
    rename(station.ann, "Anna")
    _ = station.run(usual_times, usual_day)

    lines = lines_of(file_of(station))
    expect lines[0] == "Fire,1,2027-01-04,Signed off,Alarm,ann,5,0,5,0,5,0,,96,95"
    expect lines[5] == "Fire,2,2027-01-04,Not signed off,Alarm,Anna,5,0,5,0,5,0,,96,95"
    expect lines[10] == "Fire,3,2027-01-04,Not signed off,Bell,Anna,5,0,5,0,2,3,3,96,60"
  })
}

// ## Through the page

test "the button saves the file as it stands at each press, and changes nothing" with test_tabs {
  play(() => {
    station = Station(boarding_with_standards)
    tab = each(station.olga, signed_in("admin")).open_tab("/plans/{station.plan}")
    tab.click("Download drills")
    _ = station.run(usual_times, usual_day)
    wait(2s)

    (screen, log) = (tab.screen(), station.olga.send(Server.overview.log()))
    tab.click("Download drills")
    expect tab.downloads().map(file => copy file.name) == ["Crash drills.csv", "Crash drills.csv"]
    expect tab.downloads()[0].body == first_row.bytes
    expect lines_of(tab.downloads()[1].text()) == usual_lines
    expect tab.screen() == screen and station.olga.send(Server.overview.log()) == log
  })
}

test "crew aren't shown the button" with test_tabs {
  play(() => {
    station = Station(boarding_with_standards)
    tab = station.bo.open_tab("/plans/{station.plan}")
    expect tab.texts(css("h1")) == ["Crash"] and not tab.is_visible("Download drills")
  })
}

test "if the plan goes while the request is on its way, there's a refusal and no file"
    with test_tabs {
  play(() => {
    station = Station(boarding_with_standards)
    tab = station.olga.open_tab("/plans/{station.plan}")
    tab.set_network(:late_request(1s), only: "/_calls/drill_file/")
    tab.click("Download drills")
    station.delete_plan()
    wait(5s)
    expect tab.screen().contains("There's no such plan.") and tab.downloads().is_empty()
  })
}
