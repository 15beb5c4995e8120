import calls { Edit }
import tasks
import test_tabs { css }
import server/scenarios
import ./account { signed_in }
import ./main { play }
import ./people { invited }
import ./plan_steps { set_after }
import ./plans { PlanDetails }
import ./station { Station, handing_over, signing_off, starting }
import ./debrief
import ./reports

with scenarios

test "each step goes to whoever is in its position" {
  play(() => {
    station = Station()
    drill = station.bo.send(Server.debrief.one(station.start()))
    expect drill.parts.map(part => copy part.person) == ["ann", "bo", "ann", "cy", "cy"]
    expect drill.heading.number == 1 and drill.heading.target == 90
  })
}

test "a drill keeps the order it began with, and the next one gets the new order" {
  play(() => {
    station = Station()
    (olga, plan, first) = (station.olga, station.plan, station.start())
    began_with = olga.send(Server.debrief.one(first)).steps
    _ = olga.send(set_after(olga, plan, 2, [4]))
    station.remove_step("Doors")
    expect olga.send(Server.debrief.one(first)).steps == began_with
    expect olga.send(Server.debrief.one(station.start())).steps.map(it => it.id) == [1, 4, 2, 5]
  })
}

test "a drill keeps the target it began with" {
  play(() => {
    station = Station()
    drill = station.start()
    station.set_target(60)
    expect station.olga.send(Server.debrief.one(drill)).heading.target == 90
  })
}

test "a drill isn't started from a screen that shows an older plan" {
  play(() => {
    Station { olga, plan, crew_ids, .. } = Station()
    stale = starting(olga, plan, crew_ids)
    _ = olga.send(set_after(olga, plan, 2, [4]))
    expect olga.send(stale) fails e and e.message == plan_has_changed
  })
}

test "two officers who start a drill at once start only one" {
  play(() => {
    simulate(only: [], () => {
      Station { olga, plan, crew_ids, .. } = Station()
      (officers, call) = ([copy olga, invited("omar", :officer).0], starting(olga, plan, crew_ids))
      replies = tasks.map_index(2, i => officers[i].post_call(call))
      expect replies.count(reply => reply.status() == 200) == 1
      expect olga.send(Server.plans.one(plan)).drills_started == 1
    })
  })
}

test "a drill can be entered late, but not before its day has begun somewhere" {
  play(() => {
    station = Station()
    _ = station.start("2026-12-24")
    expect station.start("2027-03-02") fails e and e.message == "That day hasn't come yet."
    scenarios.wait(1h)  // It's now past midnight on Kiritimati.
    _ = station.start("2027-03-02")
  })
}

test "a drill needs an officer, a step, and someone on the crew in every position" {
  play(() => {
    Station { olga, ann, plan, crew_ids, .. } = Station()
    expect ann.send(starting(ann, plan, crew_ids)) fails e and e.kind is :forbidden
    expect olga.send(starting(olga, plan, crew_ids[..2])) fails e
      and e.message == "Choose someone for Driver."

    empty = olga.send(Server.plans.add(PlanDetails { name: "Empty", target: none }))
    expect olga.send(starting(olga, empty, crew_ids)) fails e and e.message.contains("Add a step")

    olga.send(Server.people.set_disabled(crew_ids[2], true))
    driver = each(copy crew_ids[2], Text("made-up"))
    expect olga.send(starting(olga, plan, crew_ids[..2] + [driver])) fails e
      and e.message.contains("no longer on the crew")
    expect olga.send(Server.drills.roster()).map(it => copy it.name)
      == ["Admin", "ann", "bo", "olga"]
  })
}

test "the roster tells apart two people with one name" {
  play(() => {
    (olga, _) = invited("olga", :officer)
    olga.send(Server.people.invite("olga", "second@example.com", :crew))
    expect olga.send(Server.drills.roster()).map(it => copy it.name)
      == ["Admin", "olga (olga@example.com)", "olga (second@example.com)"]
  })
}

test "two people with one name are told apart, though a space follows one" with test_tabs {
  play(() => {
    station = Station()
    station.olga.send(Server.people.invite("ann ", "second@example.com", :crew))
    tab = station.olga.open_tab("/plans/{station.plan}/start")
    expect tab.texts(css("option"))[2..4] == ["ann (ann@example.com)", "ann (second@example.com)"]
  })
}

test "a step that's handed over can only be reported by its new owner" {
  play(() => {
    station = Station()
    (drill, olga) = (station.run([5]), station.olga)
    expect station.hand_over(drill, [0, 2], "bo") fails e
      and e.message.contains("has been reported")
    expect station.hand_over(drill, [5], "bo") fails e and e.kind is :not_found
    stale = handing_over(olga, drill, [2], station.id_of("cy"))
    station.hand_over(drill, [2], "bo")
    expect olga.send(stale) fails e and e.code == "changed_elsewhere"
    expect station.ann.send(Server.reports.report(drill, 2, 9)) fails e and e.kind is :forbidden
    station.bo.send(Server.reports.report(drill, 2, 9))
  })
}

test "when a report races a handover, just one of them happens" {
  play(() => {
    simulate(only: [], () => {
      station = Station()
      drill = station.start()
      handing = handing_over(station.olga, drill, [0], station.id_of("bo"))
      replies = tasks.map_index(2, i => match i {
        0 => station.ann.post_call(Server.reports.report(drill, 0, 5))
        else => station.olga.post_call(handing)
      })

      expect replies.count(reply => reply.status() == 200) == 1
      part = station.olga.send(Server.debrief.one(drill)).parts[0]
      expect part.is_reported == (part.person == "ann")
    })
  })
}

test "a drill is only signed off when it's complete and unchanged, and then it's final" {
  play(() => {
    station = Station()
    (drill, olga, cy) = (station.run([5, 30, 12, 20]), station.olga, station.cy)
    expect olga.send(signing_off(olga, drill)) fails e and e.message.contains("every step")
    cy.send(Server.reports.report(drill, 4, 50))
    stale = signing_off(olga, drill)
    _ = cy.send(Server.reports.correct(drill, 3, Edit.of(20, 21)))
    expect olga.send(stale) fails e and e.message.contains("just been corrected")
    olga.send(signing_off(olga, drill))

    refusal = "This drill has been signed off, so it can't be changed."
    expect cy.send(Server.reports.correct(drill, 4, Edit.of(50, 40))) fails e
      and e.message == refusal
    expect olga.send(Server.drills.discard(drill, Seen.of(5))) fails e and e.message == refusal
    expect olga.send(signing_off(olga, drill)) fails e and e.message == refusal
  })
}

test "crew can't hand over, sign off or discard a drill, and nor can an officer who has left" {
  play(() => {
    station = Station()
    (open, done) = (station.start(), station.run([1, 2, 3, 4, 5]))
    call = each(
      handing_over(station.olga, open, [1], station.id_of("ann")),
      signing_off(station.olga, done),
      Server.drills.discard(open, Seen.of(0)),
    )
    expect station.ann.send(call) fails e and e.kind is :forbidden

    (omar, omar_id) = invited("omar", :officer)
    signed_in("admin").send(Server.people.set_disabled(omar_id, true))
    expect omar.send(call) fails e and e.kind is :signed_out
    expect omar.send(starting(station.olga, station.plan, station.crew_ids)) fails e
      and e.kind is :signed_out
  })
}

test "a discarded drill takes no more reports, and frees its plan to be deleted" {
  play(() => {
    station = Station()
    (drill, olga) = (station.run([5, 30]), station.olga)
    deleting = Server.plans.delete(Seen.of(olga.send(Server.plans.one(station.plan))))
    expect olga.send(deleting) fails e and e.message == "This plan has drills, so it has to stay."
    expect olga.send(Server.drills.discard(drill, Seen.of(1))) fails e
      and e.message.contains("just reported")

    olga.send(Server.drills.discard(drill, Seen.of(2)))
    expect station.ann.send(Server.reports.report(drill, 2, 9)) fails e
      and e.message.contains("discarded")
    olga.send(deleting)
    expect olga.send(Server.plans.list()).is_empty()
  })
}

// ## Through the page

test "an officer picks the crew, and they're suggested for the next drill" with test_tabs {
  play(() => {
    station = Station()
    tab = station.olga.open_tab("/plans/{station.plan}/start")
    expect tab.value("Held on") == "2027-03-01"
    for (position, name) in [("Watch", "cy"), ("Rescuer", "bo"), ("Driver", "cy")] {
      tab.type(position, name)
    }

    tab.click("Start drill")
    expect tab.is_visible("Crash, drill 1")
    expect tab.is_visible("0 of 5 reported. Waiting for cy and bo.")

    tab.visit("/plans/{station.plan}/start")
    tab.type("Watch", "ann")
    tab.click("Start drill")
    expect tab.is_visible("Crash, drill 2")
    expect tab.texts(css(".box small"))
      == ["ann", "bo", "ann", "cy", "cy"].map(name => "Waiting for {name}")
  })
}

test "a drill that's entered late gets its own day, and its crew aren't suggested" with test_tabs {
  play(() => {
    station = Station()
    _ = station.start("2027-02-20")
    tab = station.olga.open_tab("/plans/{station.plan}/start")
    tab.type("Held on", "2027-02-10")
    tab.type("Watch", "cy")
    tab.click("Start drill")
    expect tab.has_text(css("hgroup"), "Held Feb 10, 2027")

    suggested = station.olga.send(Server.drills.last_seats(station.plan))
    expect suggested.map(seat => copy seat.person_id) == station.crew_ids
  })
}

test "the crew and the day that were chosen are still there after a reload" with test_tabs {
  play(() => {
    station = Station()
    _ = station.start()
    tab = station.olga.open_tab("/plans/{station.plan}/start")
    tab.type("Held on", "2027-02-10")
    tab.type("Watch", "cy")
    tab.reload()
    tab.click("Start drill")
    expect tab.is_visible("0 of 5 reported. Waiting for cy and bo.")
    expect tab.has_text(css("hgroup"), "Held Feb 10, 2027")

    // They aren't kept for the drill after it.
    tab.visit("/plans/{station.plan}/start")
    expect tab.value("Held on") == "2027-03-01" and tab.value("Watch") == station.crew_ids[0]
  })
}

// What may happen while an officer is choosing the crew.
type Meanwhile = reload | back | other_drill | new_position

test "a drill starts with the crew that were chosen, whatever happens meanwhile" with test_tabs {
  play(() => {
    station = Station()
    Station { olga, plan, crew_ids, .. } = station
    _ = station.start("2027-02-01")
    tab = olga.open_tab("/plans/{plan}/start")
    for (position, name) in [("Watch", "cy"), ("Rescuer", "ann"), ("Driver", "bo")] {
      tab.type(position, name)
    }

    match each(Meanwhile.all) {
      :reload => tab.reload()
      :back => {
        tab.click("Plans")
        tab.back()
      }
      :other_drill => _ = olga.send(starting(olga, plan, List.filled(3, crew_ids[0]), "2027-02-02"))
      :new_position => {
        station.set_position("Alarm", "Tower")
        scenarios.wait(5s)
        tab.type("Tower", "cy")
      }
    }

    // The first press is stopped if the plan has changed.
    scenarios.wait(5s)
    tab.click("Start drill")
    if tab.is_visible("Start drill") { tab.click("Start drill") }
    expect tab.texts(css(".box small"))
      == ["cy", "ann", "cy", "bo", "bo"].map(name => "Waiting for {name}")
  })
}

test "nobody is put in the place of someone who has left" with test_tabs {
  play(() => {
    station = Station()
    _ = station.start()
    tab = station.olga.open_tab("/plans/{station.plan}/start")
    tab.type("Watch", "cy")
    tab.type("Driver", "ann")
    for id in station.crew_ids[1..] { station.olga.send(Server.people.set_disabled(id, true)) }
    scenarios.wait(5s)
    tab.click("Start drill")
    expect tab.value("Watch") == "" and tab.value("Rescuer") == ""
    expect station.shown_plan().drills_started == 1
  })
}

test "an officer hands over two steps, and their new owner is shown them" with test_tabs {
  play(() => {
    station = Station()
    address = "/drills/{station.run([5])}"
    (olga, bo) = (station.olga.open_tab(address), station.bo.open_tab(address))
    expect not bo.is_visible("Hand over steps") and not bo.is_visible("Discard")
    olga.click("Hand over steps")
    expect not olga.is_visible("Alarm (ann)")
    olga.click("Doors (ann)")
    olga.click("Drive (cy)")
    olga.type("Give them to", "bo")
    olga.click("Hand over")
    expect scenarios.becomes_true(
      5s,
      () => bo.texts(css(".my-steps strong")) == ["Dress", "Doors", "Drive"],
    )
  })
}

test "an officer signs off with a note, and the crew can no longer correct" with test_tabs {
  play(() => {
    station = Station()
    address = "/drills/{station.run([5, 30, 12, 20, 50])}"
    (olga, bo) = (station.olga.open_tab(address), station.bo.open_tab(address))
    expect bo.is_visible("Correct Dress") and not bo.is_visible("Sign off")
    olga.type("What to work on", "Stage the boots.")
    olga.click("Sign off")
    expect scenarios.becomes_true(5s, () => bo.is_visible("Signed off by olga on Mar 1, 2027"))
    expect bo.is_visible("Stage the boots.") and not bo.is_visible("Correct Dress")
    expect not olga.is_visible("Discard")
  })
}

test "an officer discards a drill, and anyone who has it open is told" with test_tabs {
  play(() => {
    station = Station()
    address = "/drills/{station.run([5])}"
    (olga, bo) = (station.olga.open_tab(address), station.bo.open_tab(address))
    olga.click("Discard")
    expect olga.has_text(css("dialog"), "It has 1 reported time.")
    olga.click("Discard drill")
    expect olga.is_visible("The drill was discarded.") and olga.address() != address
    expect scenarios.becomes_true(5s, () => bo.has_text(css("body"), "It may have been discarded."))
  })
}

test "a correction that arrives while the officer is away stops their first press" with test_tabs {
  play(() => {
    station = Station()
    drill = station.run([5, 30, 12, 20, 50])
    tab = station.olga.open_tab("/drills/{drill}")
    tab.hide()
    _ = station.cy.send(Server.reports.correct(drill, 4, Edit.of(50, 70)))
    tab.show()
    tab.click("Sign off")
    expect tab.is_visible("105 s") and tab.is_visible("Sign off")
    tab.click("Sign off")
    expect tab.is_visible("Signed off by olga on Mar 1, 2027")
  })
}

test "someone whose report is overtaken by a handover is told why" with test_tabs {
  play(() => {
    station = Station()
    drill = station.start()
    tab = station.bo.open_tab("/")
    tab.type("Seconds for Dress", "30")
    tab.set_network(:late_request(2s))
    tab.click("Report Dress")
    station.hand_over(drill, [1], "ann")
    expect scenarios.becomes_true(10s, () => tab.has_text(css("body"), "assigned to someone else"))
  })
}
