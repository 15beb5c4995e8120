import tasks
import test_tabs { BoundingBox, BrowserTab, css, role }
import server/scenarios { TestClient }
import ./main { play }
import ./people { invited }
import ./station { Station, add_crash_plan, with_standards }

with scenarios

fn steps_of(client: TestClient, plan_id: Str) -> List<Step> {
  client.send(Server.plans.one(plan_id)).steps
}

// The call that makes a change to a step, from a form that showed it as it's given here.
pub fn editing_step(
  plan_id: Str,
  step: Step,
  change: fn(edit StepDetails),
) -> calls.ExportCall<StepDetails> {
  var details = StepDetails(step)
  change(edit details)
  Server.plan_steps.update(plan_id, step.id, Edit.of(StepDetails(step), details))
}

// The call that makes a step wait for `after`, and nothing else.
pub fn set_after(
  client: TestClient,
  plan_id: Str,
  step_id: Int,
  after: List<Int>,
) -> calls.ExportCall<StepDetails> {
  step = steps_of(client, plan_id).first_where(it => it.id == step_id) else never
  editing_step(plan_id, step, details => { details.after = after })
}

// The call that gives a step this standard and this deadline.
pub fn set_figures(
  plan_id: Str,
  step: Step,
  standard: Standard?,
  deadline: Deadline?,
) -> calls.ExportCall<StepDetails> {
  editing_step(plan_id, step, details => {
    details.standard = standard
    details.deadline = deadline
  })
}

test "a step that waits for a later one is moved after it" {
  play(() => {
    (olga, _) = invited("olga", :officer)
    plan = add_crash_plan(olga)
    _ = olga.send(set_after(olga, plan, 2, [4, 4]))
    expect steps_of(olga, plan).map(step => step.id) == [1, 3, 4, 2, 5]
    expect steps_of(olga, plan)[3].after == [4]
  })
}

test "a step keeps a name and a position that an earlier release saved, until they're changed" {
  saved: List<Step> = [
    Step { id: 1, name: "Dress", position: "Driver", after: [] },
    Step { id: 2, name: "Dress\u{2800}", position: "Driver\u{2800}", after: [] },
    Step { id: 3, name: "\u{200e}", position: "Watch\u{202e}", after: [] },
  ]

  plan = Plan { name: "Crash", target: none, steps: saved, last_step_id: 3 }
  step = each(saved)
  details = StepDetails(step)
  expect checked_step(plan, step.id, StepDetails { ..details, standard: 5 })
    == Step { ..step, standard: 5 }
  expect checked_step(plan, step.id, StepDetails { ..details, position: "Chief" }).position
    == "Chief"
  expect checked_step(plan, 4, StepDetails { ..details, name: "Foam" }).position == step.position
  expect checked_step(plan, 4, details) fails e and e.message.contains("already has")
  expect checked_step(plan, 1, StepDetails { ..details, name: "DRESS" }).name == "DRESS"
  expect checked_step(plan, 2, StepDetails { ..details, name: "Dress" }) fails _
}

test "a circle is refused, with the steps that would make it" {
  play(() => {
    (olga, _) = invited("olga", :officer)
    plan = add_crash_plan(olga)
    before = steps_of(olga, plan)
    expect olga.send(set_after(olga, plan, 1, [3])) fails e
      and e.message
        == "That would go in a circle: “Alarm” waits for “Doors”, which waits for “Alarm”."
    expect olga.send(set_after(olga, plan, 3, [3])) fails e
      and e.message == "A step can't wait for itself."
    expect steps_of(olga, plan) == before
  })
}

test "of two officers who each add half of a circle at once, one is refused" {
  play(() => {
    simulate(only: [], () => {
      officers = [invited("olga", :officer).0, invited("omar", :officer).0]
      plan = add_crash_plan(officers[0])
      halves = [set_after(officers[0], plan, 2, [3]), set_after(officers[1], plan, 3, [2])]
      replies = tasks.map_index(2, i => officers[i].post_call(halves[i]))
      expect replies.count(reply => reply.status() == 200) == 1
      expect replies.count(reply => reply.contains("go in a circle")) == 1
    })
  })
}

test "a removed step can't be waited for or edited, and its id isn't used again" {
  play(() => {
    (olga, _) = invited("olga", :officer)
    plan = add_crash_plan(olga)
    stale_edit = set_after(olga, plan, 5, [1])
    olga.send(Server.plan_steps.remove(plan, Seen.of(steps_of(olga, plan)[4])))
    expect olga.send(stale_edit) fails e and e.message == "That step has been removed."

    foam = StepDetails { name: "Foam", position: "Driver", after: [5] }
    expect olga.send(Server.plan_steps.add(plan, foam)) fails e
      and e.message.contains("has been removed")
    expect olga.send(Server.plan_steps.add(plan, StepDetails { ..foam, after: [] })) == 6
  })
}

test "names differ by more than capitals, and a position keeps one spelling" {
  play(() => {
    (olga, _) = invited("olga", :officer)
    plan = add_crash_plan(olga)
    doors = StepDetails { name: "DOORS", position: "driver " }
    expect olga.send(Server.plan_steps.add(plan, doors)) fails e
      and e.message == "Another step already has that name."
    _ = olga.send(Server.plan_steps.add(plan, StepDetails { ..doors, name: "Radio" }))
    expect steps_of(olga, plan)[5].position == "Driver"
  })
}

test "a plan takes 60 steps, and no more" {
  play(() => {
    (olga, _) = invited("olga", :officer)
    plan = add_crash_plan(olga)
    for id in 6..=60 {
      step = StepDetails { name: "Step {id}", position: "Driver", after: [id - 1] }
      _ = olga.send(Server.plan_steps.add(plan, step))
    }

    one_more = Server.plan_steps.add(plan, StepDetails { name: "More", position: "Driver" })
    expect olga.send(one_more) fails e and e.message == "A plan can have up to 60 steps."
  })
}

test "only an officer changes a standard or a deadline, and not over a change that wasn't seen" {
  play(() => {
    station = Station(with_standards)
    change = set_figures(station.plan, station.step("Doors"), each(15, 16), 26)
    expect station.ann.send(change) fails e and e.kind is :forbidden

    station.set("Doors", 3_600, 7_200)
    expect station.olga.send(change) fails e and e.code == "changed_elsewhere"
    expect (station.step("Doors").standard, station.step("Doors").deadline) == (3_600, 7_200)
  })
}

test "the server refuses a standard or a deadline that no form would send" {
  play(() => {
    station = Station()
    (figure, status) = each(
      (`"standard": 0`, 400),
      (`"standard": 3601`, 400),
      (`"standard": 12.5`, 400),
      (`"deadline": 0`, 400),
      (`"deadline": 7201`, 400),
      (`"deadline": 12.5`, 400),
      (`"standard": 1, "deadline": 1`, 200),
    )
    details = `{"name": "Foam", "position": "Driver", ` + figure + "}"
    body = `{"plan_id": "` + station.plan + `", "details": ` + details + "}"
    expect station.olga.post("/_calls/plan_steps/add", body).status() == status
    expect steps_of(station.olga, station.plan).size == if status == 200 { 6 } else { 5 }
  })
}

test "a step keeps its figures when it's moved, or when a prerequisite is removed" {
  play(() => {
    station = Station(with_standards)
    Station { olga, plan, .. } = station
    _ = olga.send(set_after(olga, plan, 3, [4]))
    station.remove_step("Dress")
    expect steps_of(olga, plan).map(step => step.standard else 0) == [5, 20, 15, 50, 10]
    expect steps_of(olga, plan).map(step => step.deadline else 0) == [0, 0, 25, 85, 0]
  })
}

// ## Through the page

fn wait_for(tab: BrowserTab, name: Str) {
  tab.type("Waits for", name)
  tab.click(role(:option, name))
}

test "an officer adds a step, and removes one that it waits for" with test_tabs {
  play(() => {
    (olga, _) = invited("olga", :officer)
    tab = olga.open_tab("/plans/{add_crash_plan(olga)}")
    tab.click("New step")
    tab.type("Step", "Foam")
    tab.type("Position that does it", "Rescuer")
    wait_for(tab, "Drive")
    tab.click("Add step")
    expect tab.is_visible("6 steps · Target 90 s")
    expect tab.count(css(".diagram .line")) == 7
    expect tab.texts(css("tbody td:nth-child(3)"))
      == ["The alarm", "Alarm", "Alarm", "Alarm", "Dress, Doors, Start the truck", "Drive"]

    tab.click("Remove Drive")
    tab.click("Remove")
    expect tab.texts(css(".diagram strong"))
      == ["Alarm", "Dress", "Doors", "Start the truck", "Foam"]
    expect tab.texts(css("tbody td:nth-child(3)"))[4] == "Dress, Doors, Start the truck"
  })
}

test "an edited step is saved with what it waited for, and what was added" with test_tabs {
  play(() => {
    (olga, _) = invited("olga", :officer)
    plan = add_crash_plan(olga)
    tab = olga.open_tab("/plans/{plan}")
    tab.click("Edit Dress")
    wait_for(tab, "Start the truck")
    tab.click("Save")
    expect steps_of(olga, plan).map(step => step.id) == [1, 3, 4, 2, 5]
    expect steps_of(olga, plan)[3].after == [1, 4]
  })
}

test "an officer sets, changes and clears a step's figures, and the crew see them" with test_tabs {
  play(() => {
    station = Station(with_standards)
    tab = station.olga.open_tab("/plans/{station.plan}")
    tab.click("New step")
    tab.type("Step", "Rescue")
    tab.type("Position that does it", "Rescuer")
    tab.type("Standard in seconds", "3600")
    tab.type("Deadline in seconds", "7200")
    tab.click("Add step")

    for (name, field, typed) in [("Doors", "Standard", ""), ("Drive", "Deadline", "90")] {
      tab.click("Edit {name}")
      tab.type("{field} in seconds", typed)
      tab.click("Save")
    }

    crew = station.ann.open_tab("/plans/{station.plan}")
    expect crew.texts(css("tbody td:nth-child(4)"))
      == ["5 s", "25 s", "None", "20 s", "50 s", "10 s", "3,600 s"]
    expect crew.texts(css("tbody td:nth-child(5)"))
      == ["None", "None", "25 s", "None", "90 s", "None", "7,200 s"]
  })
}

test "a figure that's out of range or isn't whole is explained, and isn't saved" with test_tabs {
  play(() => {
    station = Station(with_standards)
    (before, tab) = (station.step("Doors"), station.olga.open_tab("/plans/{station.plan}"))
    tab.click("Edit Doors")
    for typed in ["0", "3601"] {
      tab.type("Standard in seconds", typed)
      tab.click("Save")
      expect tab.is_visible("Enter a standard from 1 to 3,600 whole seconds.")
    }

    tab.type("Standard in seconds", "12.5")
    tab.click("Save")
    expect tab.is_visible("Enter a whole number.")

    tab.type("Standard in seconds", "16")
    for typed in ["0", "7201"] {
      tab.type("Deadline in seconds", typed)
      tab.click("Save")
      expect tab.is_visible("Enter a deadline from 1 to 7,200 whole seconds.")
    }

    expect station.step("Doors") == before
  })
}

test "on a phone, pressing the middle of a step's Edit edits it" with test_tabs {
  play(() => {
    (olga, _) = invited("olga", :officer)
    tab = olga.open_tab("/plans/{add_crash_plan(olga)}")
    tab.resize(360, 740)

    // By itself, `click` would look for a part of the button that nothing covers.
    button = tab.bounding_box("Edit Dress")
    tab.point_at("Edit Dress", button.width / 2.0, button.height / 2.0)
    tab.click("Edit Dress")
    expect tab.value("Step") == "Dress"
  })
}

test "a prerequisite that's typed but not picked isn't dropped" with test_tabs {
  play(() => {
    (olga, _) = invited("olga", :officer)
    plan = add_crash_plan(olga)
    tab = olga.open_tab("/plans/{plan}")
    tab.click("New step")
    tab.type("Waits for", "Drive")
    tab.press("tab")
    tab.type("Step", "Foam")
    tab.type("Position that does it", "Rescuer")
    tab.click("Add step")
    expect steps_of(olga, plan).size == 5
    expect tab.has_text(css("dialog"), "Pick “Drive” from the list under Waits for")

    wait_for(tab, "Drive")
    tab.click("Add step")
    expect steps_of(olga, plan)[5].after == [5]
  })
}

test "a step is only saved if it would wait for all that its form shows" with test_tabs {
  set_time_limit(2m)
  play(() => {
    (olga, _) = invited("olga", :officer)
    plan = add_crash_plan(olga)
    (before, tab) = (steps_of(olga, plan), olga.open_tab("/plans/{plan}"))
    (opener, saver) = each(("New step", "Add step"), ("Edit Dress", "Save"))
    tab.click(opener)
    wait_for(tab, "Doors")
    tab.type("Waits for", each("Start the truck", "No such step"))
    if each(true, false) { tab.type("Waits for", "") }
    tab.press("tab")
    tab.type("Step", "Foam")
    tab.type("Position that does it", "Rescuer")

    is_all_picked = tab.value("Waits for") == ""
    tab.click(saver)
    if is_all_picked {
      expect steps_of(olga, plan).any(step => step.name == "Foam" and step.after.has(3))
    } else {
      expect steps_of(olga, plan) == before and tab.value("Step") == "Foam"
    }
  })
}

test "the form explains a circle, and keeps what was chosen" with test_tabs {
  play(() => {
    (olga, _) = invited("olga", :officer)
    tab = olga.open_tab("/plans/{add_crash_plan(olga)}")
    tab.click("Edit Dress")
    wait_for(tab, "Drive")
    tab.click("Save")
    expect tab.has_text(css("dialog"), "“Dress” waits for “Drive”, which waits for “Dress”.")
    expect tab.count(css(".chip")) == 2
  })
}

test "crew can read a plan, but can't change it" with test_tabs {
  play(() => {
    ((olga, _), (ann, _)) = (invited("olga", :officer), invited("ann"))
    plan = add_crash_plan(olga)
    tab = ann.open_tab("/plans/{plan}")
    expect tab.count(css("tbody td:nth-child(3)")) == 5
    expect not (tab.is_visible("New step") or tab.is_visible("Edit Dress"))
    expect ann.send(set_after(ann, plan, 2, [])) fails e and e.kind is :forbidden
  })
}

test "the diagram has an arrow into a step for each that it waits for" with test_tabs {
  play(() => {
    (olga, _) = invited("olga", :officer)
    tab = olga.open_tab("/plans/{add_crash_plan(olga)}")
    arrows = tab.bounding_boxes(css(".diagram .arrow"))
    arrows_in = tab.bounding_boxes(css(".diagram .box")).map(box => {
      arrows.count(arrow => arrow.overlaps(BoundingBox { ..box, x: box.x - 4.0 }))
    })

    expect arrows_in == [0, 1, 1, 1, 3]
  })
}
