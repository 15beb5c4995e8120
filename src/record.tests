// What a drill's record says, and goes on saying, about who did what and when.
import calls { Seen }
import tasks
import test_tabs { css }
import server/scenarios { TestClient, kill, start }
import ./drill_file { columns_of }
import ./drills
import ./main { play }
import ./people { invited }
import ./account { signed_in }
import ./debrief { HandedOver }
import ./overview { Home }
import ./reports
import ./station {
  Station, changing_day, date, handing_over, rename, signing_off, starting, three_steps, two_steps,
}
import ./trends { Trends }

with scenarios

// ## Names

test "a signed-off drill keeps its names, and an open one shows today's" with test_tabs {
  play(() => {
    station = Station(two_steps)
    first = station.run([30, 70])
    station.olga.send(signing_off(station.olga, first))
    second = station.start()
    rename(station.cy, "Cyrus")
    rename(station.olga, "Olga K")
    if each(false, true) {
      kill()
      start([])
    }

    tab = station.bo.open_tab("/drills/{first}")
    expect tab.texts(css(".lane small")) == ["ann · 0–30 s", "cy · 30–100 s"]
    expect tab.texts(css(".figure")) == ["100 s"]
    expect tab.is_visible("Signed off by olga on Mar 1, 2027")
    tab.visit("/drills/{second}")
    expect tab.texts(css(".box small")) == ["Waiting for ann", "Waiting for Cyrus"]
  })
}

// What may happen at a station after a sign-off.
type Later = renames | swaps_names | leaves | namesake | plan_edit | restart

test "whatever happens later, a signed-off drill reads the same but for its plan's name" {
  play(() => {
    station = Station(two_steps)
    Station { olga, ann, bo, cy, .. } = station
    (oscar, _) = invited("oscar", :officer)
    drill = station.run([30])
    oscar.send(handing_over(oscar, drill, [1], station.id_of("bo")))
    bo.send(Server.reports.report(drill, 1, 70))
    rename(ann, "Ann at sign-off")
    olga.send(signing_off(olga, drill))
    var signed = bo.send(Server.debrief.one(drill))
    expect signed.parts[0].person == "Ann at sign-off"

    match each(Later.all) {
      :renames => for i, person in [olga, oscar, ann, bo, cy] { rename(person, "Person {i}") }
      :swaps_names => {
        rename(cy, "Nobody")
        rename(olga, "cy")
        rename(cy, "olga")
      }
      :leaves => for id in ["olga", "oscar", "ann", "cy"].map(it => station.id_of(it)) {
        signed_in("admin").send(Server.people.set_disabled(id, true))
      }
      :namesake => olga.send(Server.people.invite("cy", "second@example.com", :crew))
      :plan_edit => {
        station.rename_plan("Spill")
        station.set_target(60)
        station.remove_step("Doors")
        signed.heading.plan_name = "Spill"
      }
      :restart => {
        kill()
        start([])
      }
    }

    expect bo.send(Server.debrief.one(drill)) == signed
  })
}

// ## Days

const too_early = "A drill's day can't be before 1 January 2000."

test "a drill isn't started for a day before 2000, and the try uses up no number" {
  play(() => {
    station = Station(two_steps)
    for day in ["0027-01-05", "1999-12-31"] {
      expect station.start(day) fails e and e.message == too_early
    }

    expect station.bo.send(Server.debrief.one(station.start("2000-01-01"))).heading.number == 1
  })
}

test "the start screen says why an early day is refused, and takes a better one" with test_tabs {
  play(() => {
    station = Station(two_steps)
    _ = station.start()
    tab = station.olga.open_tab("/plans/{station.plan}/start")
    for day in ["0027-01-05", "1999-12-31"] {
      tab.type("Held on", day)
      tab.click("Start drill")
      expect tab.is_visible(too_early)
    }

    tab.type("Held on", "2000-01-01")
    tab.click("Start drill")
    expect tab.is_visible("Crash, drill 2") and tab.has_text(css("hgroup"), "Held Jan 1, 2000")
  })
}

test "only an officer changes a day, within the limits of a start, and not from a stale form" {
  play(() => {
    station = Station(two_steps)
    (oscar, _) = invited("oscar", :officer)
    (olga, drill) = (station.olga, station.start("2000-01-01"))
    expect olga.send(changing_day(olga, drill, "1999-12-31")) fails e and e.message == too_early
    expect olga.send(changing_day(olga, drill, "2099-01-01")) fails e
      and e.message == "That day hasn't come yet."
    stale = changing_day(olga, drill, "2027-01-05")
    expect station.ann.send(stale) fails e and e.kind is :forbidden
    expect olga.send(Server.debrief.one(drill)).heading.held_on == date("2000-01-01")

    _ = oscar.send(changing_day(olga, drill, "2027-01-06"))
    expect olga.send(stale) fails e and e.code == "changed_elsewhere"
  })
}

test "the lists follow a changed day, and a sign-off that showed the old one is refused" {
  play(() => {
    station = Station(two_steps)
    Station { olga, bo, plan, .. } = station
    (oscar, _) = invited("oscar", :officer)
    (drill, _) = (station.run([30, 70], "2026-01-07"), station.run([20, 60], "2027-01-05"))
    expect bo.send(Server.trends.of_plan(plan, 10))?.drills.map(it => it.total) == [100, 80]

    stale = signing_off(oscar, drill)
    var shown = bo.send(Server.debrief.one(drill))
    shown.heading.held_on = olga.send(changing_day(olga, drill, "2027-01-07"))
    expect bo.send(Server.debrief.one(drill)) == shown
    expect bo.send(Server.trends.of_plan(plan, 10))?.drills.map(it => it.total) == [80, 100]
    expect bo.send(Server.overview.log()).map(it => it.heading.number) == [1, 2]
    expect bo.send(Server.overview.home()).latest.map(it => it.heading.number) == [1, 2]

    expect oscar.send(stale) fails e and e.message.contains("day has just been changed")
    oscar.send(signing_off(oscar, drill))
    expect olga.send(changing_day(olga, drill, "2027-01-06")) fails e
      and e.message.contains("signed off")
  })
}

test "when a sign-off races a change of day, just one of them happens" {
  play(() => {
    simulate(only: [], () => {
      station = Station(two_steps)
      (oscar, _) = invited("oscar", :officer)
      drill = station.run([30, 70])
      (signing, changing) =
        (signing_off(oscar, drill), changing_day(station.olga, drill, "2027-01-07"))
      replies = tasks.map_index(2, i => match i {
        0 => oscar.post_call(signing)
        else => station.olga.post_call(changing)
      })

      expect replies.count(reply => reply.status() == 200) == 1
      shown = station.bo.send(Server.debrief.one(drill))
      expect (shown.signature is none) == (shown.heading.held_on == date("2027-01-07"))
    })
  })
}

test "an officer changes the day on its screen, which stops another's first press" with test_tabs {
  play(() => {
    station = Station(two_steps)
    address = "/drills/{station.run([30, 70], "2026-01-07")}"
    olga = station.olga.open_tab(address)
    oscar = invited("oscar", :officer).0.open_tab(address)
    expect not station.ann.open_tab(address).is_visible("Change day")
    olga.click("Change day")
    expect olga.value("Held on") == "2026-01-07"
    olga.type("Held on", "0027-01-07")
    olga.click("Save day")
    expect olga.is_visible(too_early)
    olga.type("Held on", "2027-01-07")
    olga.click("Save day")
    expect olga.has_text(css("hgroup"), "Held Jan 7, 2027") and not olga.is_visible("Save day")

    // Olga's own change doesn't stop her.
    signer = if each(false, true) {
      olga
    } else {
      scenarios.wait(5s)
      oscar.click("Sign off")
      expect oscar.has_text(css("hgroup"), "Held Jan 7, 2027") and oscar.is_visible("Sign off")
      oscar
    }

    signer.click("Sign off")
    expect signer.has_text(css("main"), "Signed off by") and not signer.is_visible("Change day")
  })
}

// ## Handovers

test "a step shows its first person and who last moved it, until it's back" with test_tabs {
  play(() => {
    station = Station(two_steps)
    (oscar, _) = invited("oscar", :officer)
    drill = station.start()
    tab = station.ann.open_tab(each("/drills/{drill}", Text("/")))
    for (officer, to, by) in [(station.olga, "bo", "olga"), (oscar, "ann", "oscar")] {
      officer.send(handing_over(officer, drill, [1], station.id_of(to)))
      scenarios.wait(5s)
      expect tab.texts(css(".handovers li")) == ["Drive is with {to} Handed over from cy by {by}"]
    }

    station.hand_over(drill, [1], "cy")
    scenarios.wait(5s)
    expect not tab.has_text(css("main"), "Handed over")
  })
}

test "a step that stays where it is keeps its mark, which has today's names" {
  play(() => {
    station = Station(two_steps)
    (oscar, _) = invited("oscar", :officer)
    drill = station.start()
    station.hand_over(drill, [1], "bo")
    oscar.send(handing_over(oscar, drill, [0, 1], station.id_of("bo")))
    rename(station.cy, "Cyrus")
    expect station.ann.send(Server.debrief.one(drill)).parts.map(it => copy it.handed_over)
      == [HandedOver { from: "ann", by: "oscar" }, HandedOver { from: "Cyrus", by: "olga" }]
  })
}

test "an officer who takes a step is shown in the timeline, and after sign-off" with test_tabs {
  play(() => {
    station = Station(two_steps)
    (olga, drill) = (station.olga, station.run([30]))
    station.hand_over(drill, [1], "olga")
    olga.send(Server.reports.report(drill, 1, 0))
    if each(false, true) {
      olga.send(signing_off(olga, drill))
      rename(station.cy, "Cyrus")
    }

    tab = station.bo.open_tab("/drills/{drill}")
    expect tab.texts(css(".figure")) == ["30 s"]
    expect tab.texts(css(".lane small"))
      == ["ann · 0–30 s", "olga · 30–30 s", "Handed over from cy by olga"]
  })
}

test "someone whose invitation is withdrawn is called Someone who left" with test_tabs {
  play(() => {
    station = Station(three_steps)
    olga = station.olga
    olga.send(Server.people.invite("dee", "dee@example.com", :crew))
    dee_id = station.id_of("dee")
    drill = olga.send(starting(olga, station.plan, station.crew_ids[..2] + [dee_id]))
    olga.send(Server.people.withdraw(dee_id))
    expect olga.send(Server.debrief.one(drill)).parts[2].person == "Someone who left"
    expect columns_of(station, [4, 5])[2] == "Drive|Someone who left"

    station.hand_over(drill, [2], "cy")
    expect olga.open_tab("/drills/{drill}").texts(css(".handovers li"))
      == ["Drive is with cy Handed over from Someone who left by olga"]
  })
}

// ## Discards

test "a discarded drill leaves a line with no times, which counts nowhere else" with test_tabs {
  play(() => {
    station = Station(two_steps)
    Station { olga, bo, plan, .. } = station
    (oscar, _) = invited("oscar", :officer)
    (first, second) = (station.run([30, 70], "2027-02-01"), station.run([25], "2027-02-01"))
    olga.send(Server.drills.discard(first, Seen.of(2)))
    oscar.send(Server.drills.discard(second, Seen.of(1)))

    // None of these changes a line.
    olga.send(Server.drills.discard(second, Seen.of(1)))
    rename(olga, "Olga K")
    kill()
    start([])

    tab = bo.open_tab("/drills")
    expect tab.texts(css("tbody td")).chunks(6).map(row => row.join("|")) == [
      "Crash|2|Feb 1, 2027|Discarded By oscar on Mar 1, 2027. Not every step had been reported.||",
      "Crash|1|Feb 1, 2027|Discarded By olga on Mar 1, 2027. Every step had been reported.||",
    ]

    expect tab.count(css("tbody a")) == 0
    reader = each(copy olga, copy station.ann, copy bo)
    for drill in [first, second] {
      expect reader.send(Server.debrief.one(drill)) fails e and e.kind is :not_found
    }

    expect reader.send(Server.overview.log()).map(it => it.total) == [none, none]
    expect reader.send(Server.overview.home()) == Home {}
    expect reader.send(Server.trends.of_plan(plan, 10))
      == Trends { plan_id: plan, drills: [], mean_total: none, steps: [] }
    expect reader.send(Server.trends.of_plan("", 10)) is none
    expect olga.send(Server.drills.last_seats(plan)).is_empty()

    station.delete_plan()
    tab.reload()
    expect tab.is_visible("No drills have been held yet.")
  })
}

test "a line has its day's place among every plan's drills, and only goes with its own plan" {
  play(() => {
    station = Station(two_steps)
    Station { olga, bo, .. } = station
    spill = station.with_plan("Spill")
    for day in ["2027-02-02", "2027-02-01"] {
      _ = station.start(day)
      olga.send(Server.drills.discard(spill.start(day), Seen.of(0)))
      olga.send(Server.drills.discard(station.start(day), Seen.of(0)))
    }

    expect log_of(bo) == ["Crash 2", "Spill 1", "Crash 1", "Crash 4", "Spill 2", "Crash 3"]
    spill.delete_plan()
    station.rename_plan("Fire")
    expect log_of(bo) == ["Fire 2", "Fire 1", "Fire 4", "Fire 3"]
  })
}

fn log_of(person: TestClient) -> List<Text> {
  person.send(Server.overview.log()).map(it => "{it.heading.plan_name} {it.heading.number}")
}
