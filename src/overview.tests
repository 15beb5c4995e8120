import test_tabs { css }
import server/scenarios
import ./main { play }
import ./station { Station }

with scenarios

test "the home screen has a person's steps, and the total once they're in" with test_tabs {
  play(() => {
    station = Station()
    _ = station.run([5, 30, 12, 20])
    expect station.bo.open_tab("/").is_visible("Nothing to report")

    tab = station.cy.open_tab("/")
    expect tab.is_visible("1 step to report") and tab.count(css(".results li")) == 0
    expect tab.texts(css(".my-steps strong")) == ["Start the truck", "Drive"]
    tab.type("Seconds for Drive", "62")
    tab.click("Report Drive")
    expect tab.is_visible("Nothing to report") and tab.count(css("article")) == 0
    expect tab.texts(css(".results b")) == ["97 s"] and tab.is_visible("7 s over")
  })
}

test "the latest results are the five finished drills that were held last" with test_tabs {
  play(() => {
    station = Station()
    for day in [3, 1, 6, 2, 5, 6] { _ = station.run([0, 0, 0, 0, 85 + day], "2027-02-0{day}") }
    _ = station.run([1, 1, 1, 1])
    tab = station.olga.open_tab("/")
    expect tab.texts(css(".results a")) == [6, 3, 5, 1, 4].map(number => "Crash, drill {number}")
    expect tab.texts(css(".results .badge"))
      == ["1 s over", "1 s over", "On target", "2 s under", "3 s under"]
    expect tab.texts(css("article h2")) == ["Crash, drill 7"]
  })
}

test "only an officer is offered a drill to start" with test_tabs {
  play(() => {
    station = Station()
    expect not station.ann.open_tab("/").is_visible("Start a drill")
    tab = station.olga.open_tab("/")
    tab.click("Crash")
    expect tab.is_visible("Start drill 1")
  })
}

test "the log lists every drill, with no total for one that's waiting" with test_tabs {
  play(() => {
    station = Station()
    tab = station.ann.open_tab("/drills")
    expect tab.is_visible("No drills have been held yet.")

    signed = station.run([5, 30, 12, 20, 50], "2027-02-01")
    _ = station.run([5, 30, 12, 20], "2027-02-03")
    _ = station.run([5, 30, 12, 45, 50], "2027-02-02")
    officer = station.olga.open_tab("/drills/{signed}")
    officer.click("Sign off")

    tab.reload()
    expect tab.texts(css("tbody td:nth-child(2)")) == ["2", "3", "1"]
    expect tab.texts(css("tbody .status"))
      == ["Waiting for reports", "Not signed off", "Signed off"]
    expect tab.texts(css("tbody td:nth-child(5)")) == ["", "100 s", "85 s"]
    expect tab.texts(css("tbody .badge")) == ["10 s over", "5 s under"]
  })
}
