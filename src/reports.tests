import random
import tasks
import test_tabs { BrowserTab, css }
import server/scenarios { becomes_true, wait, TestClient, anonymous, kill, start }
import ./account { sign_in_by_form }
import ./debrief { Outcome }
import ./main { play }
import ./station { Station, boarding }

with scenarios

fn outcome(client: TestClient, drill: Str) -> Outcome? {
  client.send(Server.debrief.one(drill)).outcome
}

test "there's no total until the last step is reported, even one that couldn't matter" {
  play(() => {
    station = Station()
    (drill, last) = (station.start(), each(0, 2, 4))
    times: [Seconds] = [5, 30, 0, 20, 50]
    for place in [0, 1, 2, 3, 4].filter(place => place != last) + [last] {
      expect outcome(station.olga, drill) is none
      station.owner_of(place).send(Server.reports.report(drill, place, times[place]))
    }

    expect outcome(station.bo, drill) is some(result)
      and result.total == 85
      and result.chain == [0, 1, 4]
  })
}

test "a person sees their own times, and only that the others have reported" {
  play(() => {
    station = Station()
    parts = station.ann.send(Server.debrief.one(station.run([5, 30, 12]))).parts
    expect parts.map(part => part.my_seconds) == [some(5), none, some(12), none, none]
    expect parts.map(part => part.is_reported) == [true, true, true, false, false]
  })
}

test "nobody else can report or correct a step, not even an officer" {
  play(() => {
    station = Station()
    (drill, other) = (station.run([5]), each(copy station.bo, copy station.olga))
    expect other.send(Server.reports.report(drill, 2, 9)) fails e
      and e.message.contains("assigned to someone else")
    expect other.send(Server.reports.correct(drill, 0, Edit.of(5, 9))) fails e
      and e.kind is :forbidden
    expect anonymous().send(Server.reports.report(drill, 2, 9)) fails e and e.kind is :signed_out
    expect station.ann.send(Server.reports.report(drill, each(-1, 5), 9)) fails e
      and e.kind is :not_found
  })
}

test "a second device doesn't overwrite a report or a correction that it hasn't seen" {
  play(() => {
    station = Station()
    (drill, ann) = (station.run([5]), station.ann)
    ann.send(Server.reports.report(drill, 0, 5))
    expect ann.send(Server.reports.report(drill, 0, 6)) fails e
      and e.message.contains("already reported 5 s")
    _ = ann.send(Server.reports.correct(drill, 0, Edit.of(5, 7)))
    expect ann.send(Server.reports.correct(drill, 0, Edit.of(5, 8))) fails e
      and e.code == "changed_elsewhere"
    expect ann.send(Server.reports.correct(drill, 2, Edit.of(5, 8))) fails e
      and e.message.contains("haven't reported")
  })
}

test "a correction moves the chain, and shows if the crew had seen the earlier time" {
  play(() => {
    station = Station()
    (drill, bo) = (station.run([5, 300, 12, 20]), station.bo)
    _ = bo.send(Server.reports.correct(drill, 1, Edit.of(300, 30)))
    station.cy.send(Server.reports.report(drill, 4, 50))
    expect outcome(bo, drill) is some(first) and first.bars[1].first_shown is none

    _ = bo.send(Server.reports.correct(drill, 1, Edit.of(30, 25)))
    _ = bo.send(Server.reports.correct(drill, 1, Edit.of(25, 15)))
    corrected = outcome(bo, drill) else never
    expect corrected.total == 75 and corrected.chain == [0, 3, 4]
    expect corrected.bars[1].first_shown == 30

    _ = bo.send(Server.reports.correct(drill, 1, Edit.of(15, 30)))
    expect outcome(bo, drill) is some(last) and last.bars[1].first_shown is none
  })
}

test "reports that arrive together are all kept, through a restart" {
  play(() => {
    simulate(only: [], () => {
      station = Station()
      drill = station.start()
      _ = tasks.map_index(5, place => {
        station.owner_of(place).post_call(Server.reports.report(drill, place, 10 + place))
      })

      kill()
      start([])
      expect outcome(station.olga, drill)?.total == 10 + 13 + 14
    })
  })
}

test "a report can be sent again after a crash or a failed disk" {
  play(() => {
    station = Station()
    drill = station.run([5, 30, 12, 20])
    same_call = station.cy.with_header("idempotency-key", "drive")
    _ = simulate(() => same_call.post_call(Server.reports.report(drill, 4, 50)))
    same_call.send(Server.reports.report(drill, 4, 50))
    expect outcome(station.olga, drill)?.total == 85
  })
}

// ## Through the page

test "a person reports and corrects their own steps, and the others see who is left"
    with test_tabs {
  play(() => {
    station = Station()
    address = "/drills/{station.start()}"
    (ann, olga) = (station.ann.open_tab(address), station.olga.open_tab(address))
    expect ann.texts(css(".my-steps strong")) == ["Alarm", "Doors"]
    expect not olga.is_visible("Your steps")

    for (step, seconds) in [("Alarm", "5"), ("Doors", "120")] {
      ann.type("Seconds for {step}", seconds)
      ann.click("Report {step}")
    }

    ann.click("Correct Doors")
    ann.type("Seconds for Doors", "12")
    ann.click("Save")
    expect ann.texts(css(".reported")) == ["5 s", "12 s"]
    expect becomes_true(5s, () => olga.is_visible("2 of 5 reported. Waiting for bo and cy."))
    expect olga.texts(css(".is-reported strong")) == ["Alarm", "Doors"]
  })
}

test "a time that can't be right is explained, and isn't saved" with test_tabs {
  play(() => {
    station = Station()
    tab = station.bo.open_tab("/drills/{station.start()}")
    tab.type("Seconds for Dress", each("-1", "3601"))
    tab.click("Report Dress")
    expect tab.is_visible("Enter whole seconds, from 0 to 3,600.")
    expect tab.has_text(css("main"), "0 of 5 reported")
  })
}

test "a report gets through a bad network" with test_tabs {
  play(() => {
    station = Station()
    tab = station.bo.open_tab("/drills/{station.start()}")
    tab.type("Seconds for Dress", "30")
    tab.set_network(each(:lost_request(1), :lost_reply(1), :repeat(5s)))
    tab.click("Report Dress")
    wait(45s)
    expect tab.texts(css(".reported")) == ["30 s"]
  })
}

test "each stopwatch goes on through a reload, and fills in the nearest second" with test_tabs {
  play(() => {
    station = Station()
    _ = station.start()
    tab = station.ann.open_tab("/")
    tab.click("Time Alarm")
    wait(4s)
    tab.click("Time Doors")
    tab.reload()
    wait(7600ms)
    tab.click("Stop timing Alarm")
    tab.click("Stop timing Doors")
    expect tab.value("Seconds for Alarm") == "12" and tab.value("Seconds for Doors") == "8"
    tab.click("Report Alarm")
    expect tab.texts(css(".reported")) == ["12 s"]
  })
}

test "a stopwatch that was forgotten doesn't fill in a time" with test_tabs {
  play(() => {
    station = Station()
    _ = station.start()
    tab = station.bo.open_tab("/")
    tab.click("Time Dress")
    tab.close()
    wait(2h)
    later = station.bo.open_tab("/")
    later.click("Stop timing Dress")
    expect later.is_visible("That stopwatch ran for too long. Type the time instead.")
    expect later.value("Seconds for Dress") == ""
  })
}

test "a stopwatch's reading is still there after a reload" with test_tabs {
  play(() => {
    station = Station()
    _ = station.start()
    tab = station.bo.open_tab("/")
    tab.click("Time Dress")
    wait(12s)
    tab.click("Stop timing Dress")
    tab.reload()
    expect tab.value("Seconds for Dress") == "12"
  })
}

const stop_first = "Stop the stopwatch first."

test "a step isn't reported while its stopwatch is running" with test_tabs {
  set_time_limit(2m)
  play(() => {
    station = Station(boarding)
    tab = station.cy.open_tab("/drills/{station.start()}")
    false_start = each("1", "")
    if false_start == "1" {
      tab.click("Time Drive")
      wait(1s)
      tab.click("Stop timing Drive")
    }

    tab.click("Time Drive")
    wait(46s)
    if each(false, true) { tab.reload() }
    if each(false, true) {
      tab.press_in("Seconds for Drive", "enter")
    } else {
      tab.click("Report Drive")
    }

    expect tab.has_text(css("main"), "0 of 5 reported") and tab.is_visible(stop_first)
    expect tab.value("Seconds for Drive") == false_start

    wait(2s)
    tab.click("Stop timing Drive")
    tab.click("Report Drive")
    expect tab.texts(css(".reported")) == ["48 s"] and not tab.is_visible(stop_first)
  })
}

test "a running stopwatch is mentioned before anything that's wrong with the field" with test_tabs {
  play(() => {
    station = Station(boarding)
    tab = station.cy.open_tab("/drills/{station.start()}")
    tab.click("Time Drive")
    tab.type("Seconds for Drive", each("3601", "x"))
    tab.click("Report Drive")
    expect tab.is_visible(stop_first)
  })
}

test "another step's stopwatch doesn't stop a report, and goes on" with test_tabs {
  play(() => {
    station = Station(boarding)
    tab = station.ann.open_tab("/drills/{station.start()}")
    tab.click("Time Doors")
    tab.type("Seconds for Alarm", "5")
    tab.click("Report Alarm")
    expect tab.texts(css(".reported")) == ["5 s"]

    wait(22s)
    tab.click("Stop timing Doors")
    expect tab.value("Seconds for Doors") == "22"
  })
}

// What may come between timing a step and reporting it.
type Interruption = reload | back | link | other_screen | new_tab | sign_out

// Returns a tab that shows Bo's steps again.
fn interrupt(station: Station, tab: BrowserTab, how: Interruption) -> BrowserTab {
  match how {
    :reload => tab.reload()
    :back => {
      tab.click("Plans")
      tab.back()
    }
    :link => for link in ["Plans", "Home"] { tab.click(link) }
    :other_screen => tab.click(if tab.address() == "/" { "Crash, drill 1" } else { "Home" })
    :new_tab => {
      tab.close()
      return station.bo.open_tab("/")
    }
    :sign_out => {
      tab.click("Sign out")
      sign_in_by_form(tab, "bo", "a-password")
    }
  }

  tab
}

test "a step that was timed can be reported, whatever comes between" with test_tabs {
  set_time_limit(2m)
  play(() => {
    station = Station()
    _ = station.start()
    var tab = station.bo.open_tab("/")
    tab.click("Time Dress")
    tab = interrupt(station, tab, each(Interruption.all))
    wait(12s)
    tab.click("Stop timing Dress")
    reading = tab.value("Seconds for Dress")
    tab = interrupt(station, tab, each(Interruption.all))
    tab.click("Report Dress")
    expect tab.texts(css(".reported")) == ["{reading} s"]
    expect tab.stored(:unsent, "unreported") == `{"seconds":{}}`
  })
}

type Move = press_stopwatch | type_time | press_report | press_enter | reload | change_tab

// What Ann has done about one of her steps. `started` is in seconds from the scene's start.
data Timing { step: Text, started: Int? = none, is_sent: Bool = false }

test "a stopwatch runs until it's stopped, whatever else is pressed, in any tab" with test_tabs {
  set_time_limit(2m)
  play(() => {
    station = Station(boarding)
    drill = station.start()
    tabs = [station.ann.open_tab("/"), station.ann.open_tab("/drills/{drill}")]
    var timings = [Timing { step: "Alarm" }, Timing { step: "Doors" }]
    var rng = random.new(each(0..12)), at = 0
    for second in 0..24 {
      edit timing = timings[rng.below(2)]
      (tab, step, move) = (tabs[at], copy timing.step, Move.all[rng.below(Move.all.size)])
      match move {
        :reload => tab.reload()
        :change_tab => at = 1 - at
        _ if timing.is_sent => {}
        :press_stopwatch => if timing.started.take() is some(since) {
          tab.click("Stop timing {step}")
          expect tab.value("Seconds for {step}") == "{second - since}"
        } else {
          tab.click("Time {step}")
          timing.started = second
        }
        :type_time => tab.type("Seconds for {step}", "99")
        :press_report | :press_enter => {
          if move is :press_enter {
            tab.press_in("Seconds for {step}", "enter")
          } else {
            tab.click("Report {step}")
          }

          timing.is_sent = tab.is_visible("Correct {step}")
        }
      }

      wait(1s)
      for other in timings {
        expect tabs[at].is_visible("Stop timing {other.step}") == (other.started is not none)
      }
    }
  })
}

test "of a time that was typed and a stopwatch's, the later is kept" with test_tabs {
  play(() => {
    station = Station()
    _ = station.start()
    (how, is_typed_last) = (each(Interruption.all), each(true, false))
    var tab = station.bo.open_tab("/")
    if not is_typed_last { tab.type("Seconds for Dress", "30") }
    tab.click("Time Dress")
    wait(12s)
    tab.click("Stop timing Dress")
    if is_typed_last { tab.type("Seconds for Dress", "30") }
    tab = interrupt(station, tab, how)
    expect tab.value("Seconds for Dress") == if is_typed_last { "30" } else { "12" }
  })
}

test "a time that's kept on a shared device is only offered to its owner, for its step"
    with test_tabs {
  play(() => {
    station = Station()
    drill = station.start()
    tab = station.ann.open_tab("/")
    tab.type("Seconds for Doors", "12")
    tab.type("Seconds for Alarm", "3.5")
    expect tab.value("Seconds for Alarm") == "3.5"
    tab.reload()
    expect tab.value("Seconds for Doors") == "12" and tab.value("Seconds for Alarm") == ""
    expect not tab.is_visible("Dismiss")

    station.hand_over(drill, [2], "bo")
    tab.click("Sign out")
    sign_in_by_form(tab, "bo", "a-password")
    expect tab.value("Seconds for Doors") == ""
  })
}
