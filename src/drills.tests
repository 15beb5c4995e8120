import tasks
import test_tabs { css }
import server/scenarios
import ./main { play }
import ./people { invited }
import ./plan_steps { set_after }
import ./plans { PlanDetails }
import ./station { Station, starting }
import ./debrief

with scenarios

test "each step goes to whoever is in its position" {
  play(() => {
    station = Station()
    drill = station.bo.send(Server.debrief.one(station.start()))
    expect drill.parts.map(part => copy part.person) == ["ann", "bo", "ann", "cy", "cy"]
    expect drill.heading.number == 1 and drill.heading.target == 90
  })
}

test "a drill keeps the order it began with, and the next one gets the new order" {
  play(() => {
    station = Station()
    (olga, plan, first) = (station.olga, station.plan, station.start())
    began_with = olga.send(Server.debrief.one(first)).steps
    _ = olga.send(set_after(olga, plan, 2, [4]))
    olga.send(Server.plan_steps.remove(plan, Seen.of(began_with[2])))
    expect olga.send(Server.debrief.one(first)).steps == began_with
    expect olga.send(Server.debrief.one(station.start())).steps.map(it => it.id) == [1, 4, 2, 5]
  })
}

test "a drill isn't started from a screen that shows an older plan" {
  play(() => {
    Station { olga, plan, crew_ids, .. } = Station()
    stale = starting(olga, plan, crew_ids)
    _ = olga.send(set_after(olga, plan, 2, [4]))
    expect olga.send(stale) fails e and e.message == plan_has_changed
  })
}

test "two officers who start a drill at once start only one" {
  play(() => {
    simulate(only: [], () => {
      Station { olga, plan, crew_ids, .. } = Station()
      (officers, call) = ([copy olga, invited("omar", :officer).0], starting(olga, plan, crew_ids))
      replies = tasks.map_index(2, i => officers[i].post_call(call))
      expect replies.count(reply => reply.status() == 200) == 1
      expect olga.send(Server.plans.one(plan)).drills_started == 1
    })
  })
}

test "a drill can be entered late, but not before its day has begun somewhere" {
  play(() => {
    station = Station()
    _ = station.start("2026-12-24")
    expect station.start("2027-03-02") fails e and e.message == "That day hasn't come yet."
    scenarios.wait(1h)  // It's now past midnight on Kiritimati.
    _ = station.start("2027-03-02")
  })
}

test "a drill needs an officer, a step, and someone on the crew in every position" {
  play(() => {
    Station { olga, ann, plan, crew_ids, .. } = Station()
    expect ann.send(starting(ann, plan, crew_ids)) fails e and e.kind is :forbidden
    expect olga.send(starting(olga, plan, crew_ids[..2])) fails e
      and e.message == "Choose someone for Driver."

    empty = olga.send(Server.plans.add(PlanDetails { name: "Empty", target: none }))
    expect olga.send(starting(olga, empty, crew_ids)) fails e and e.message.contains("Add a step")

    olga.send(Server.people.set_disabled(crew_ids[2], true))
    driver = each(copy crew_ids[2], Text("made-up"))
    expect olga.send(starting(olga, plan, crew_ids[..2] + [driver])) fails e
      and e.message.contains("no longer on the crew")
    expect olga.send(Server.drills.roster()).map(it => copy it.name)
      == ["Admin", "ann", "bo", "olga"]
  })
}

test "the roster tells apart two people with one name" {
  play(() => {
    (olga, _) = invited("olga", :officer)
    olga.send(Server.people.invite("olga", "second@example.com", :crew))
    expect olga.send(Server.drills.roster()).map(it => copy it.name)
      == ["Admin", "olga (olga@example.com)", "olga (second@example.com)"]
  })
}

// ## Through the page

test "an officer picks the crew, and they're suggested for the next drill" with test_tabs {
  play(() => {
    station = Station()
    tab = station.olga.open_tab("/plans/{station.plan}/start")
    expect tab.value("Held on") == "2027-03-01"
    for (position, name) in [("Watch", "cy"), ("Rescuer", "bo"), ("Driver", "cy")] {
      tab.type(position, name)
    }

    tab.click("Start drill")
    expect tab.is_visible("Crash, drill 1")
    expect tab.is_visible("0 of 5 reported. Waiting for cy and bo.")

    tab.visit("/plans/{station.plan}/start")
    tab.type("Watch", "ann")
    tab.click("Start drill")
    expect tab.is_visible("Crash, drill 2")
    expect tab.texts(css(".box small"))
      == ["ann", "bo", "ann", "cy", "cy"].map(name => "Waiting for {name}")
  })
}
