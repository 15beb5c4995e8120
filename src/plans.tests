import test_tabs { css }
import server/scenarios { anonymous }
import ./main { play }
import ./people { invited }

with scenarios

test "an officer adds a plan, and the crew see it" with test_tabs {
  play(() => {
    tab = invited("olga", :officer).0.open_tab("/plans")
    expect tab.is_visible("No plans yet")
    tab.click("New plan")
    tab.type("Name", "Runway crash")
    tab.type("Target in seconds", "180")
    tab.click("Add plan")
    expect tab.is_visible("No steps yet")

    crew = invited("ann").0.open_tab("/plans")
    expect crew.texts(css(".plan-card h2")) == ["Runway crash"]
    expect crew.is_visible("0 steps · Target 180 s") and not crew.is_visible("New plan")
  })
}

test "a plan can keep a name that an earlier release saved, and no other can take it" {
  saved: [Str] = ["Crash", "Crash\u{2800}", "Spill\u{202e}", "\u{200e}"]
  var db = State {}
  for i, name in saved { db.plans.put("{i}", Plan { name, target: none }) }
  for i, name in saved {
    check_name(db, "{i}", name)
    check_name(db, "{i}", "Fire")
    expect check_name(db, "new", name) fails _
  }

  check_name(db, "0", "CRASH")
  check_name(db, "2", "Spill")
  expect check_name(db, "1", "Crash") fails e and e.message.contains("already has")
}

test "crew can't add a plan, and a visitor can't list them" {
  play(() => {
    adding = Server.plans.add(PlanDetails { name: "Mine", target: none })
    expect invited("ann").0.send(adding) fails e and e.kind is :forbidden
    expect anonymous().send(Server.plans.list()) fails e and e.kind is :signed_out
  })
}

test "two plans can't have the same name" {
  play(() => {
    (olga, _) = invited("olga", :officer)
    _ = olga.send(Server.plans.add(PlanDetails { name: "Fuel spill", target: none }))
    again = Server.plans.add(PlanDetails { name: " fuel SPILL", target: none })
    expect olga.send(again) fails e and e.message == "Another plan already has that name."
  })
}

test "a plan's name and target can be changed, but not over a change that wasn't seen" {
  play(() => {
    (olga, _) = invited("olga", :officer)
    first = PlanDetails { name: "Spill", target: none }
    second = PlanDetails { name: "Spill", target: 120 }
    id = olga.send(Server.plans.add(first))
    _ = olga.send(Server.plans.update(id, Edit.of(first, second)))
    late = Edit.of(first, PlanDetails { name: "Spill", target: 90 })
    expect olga.send(Server.plans.update(id, late)) fails e and e.code == "changed_elsewhere"
    expect olga.send(Server.plans.one(id)).details == second
  })
}

test "a new station can start from the example, once" with test_tabs {
  play(() => {
    (olga, _) = invited("olga", :officer)
    tab = olga.open_tab("/plans")
    tab.click("Start from an example")
    expect tab.is_visible("11 steps · Target 180 s")
    expect olga.send(Server.plans.add_example()) fails e
      and e.message == "The example has already been added."
  })
}

test "an officer edits a plan, and then deletes it" with test_tabs {
  play(() => {
    (olga, _) = invited("olga", :officer)
    id = olga.send(Server.plans.add(PlanDetails { name: "Spill", target: 60 }))
    tab = olga.open_tab("/plans/{id}")
    tab.click("Edit plan")
    tab.type("Target in seconds", "")
    tab.click("Save")
    expect tab.is_visible("0 steps")

    for button in ["Edit plan", "Delete plan", "Delete"] { tab.click(button) }
    expect tab.address() == "/plans" and tab.is_visible("No plans yet")
  })
}
