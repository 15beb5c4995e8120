// What a drill's record says, and goes on saying, about who did what and when.
import calls { Edit, ExportCall, Seen }
import tasks
import test_tabs { css }
import time
import server/scenarios { TestClient, kill, start }
import ../share/steps { Seconds }
import ./drills { Seat }
import ./main { play }
import ./people { invited }
import ./plan_steps { StepDetails }
import ./plans { PlanDetails }
import ./account { signed_in }
import ./debrief { HandedOver }
import ./overview { Home }
import ./reports
import ./station { add_crash_plan, signing_off, starting }
import ./trends { Trends }

with scenarios

// Olga and Oscar are officers. Ann has Dress, and Cy has Drive, which waits for it.
data Shift {
  olga: TestClient,
  oscar: TestClient,
  ann: TestClient,
  bo: TestClient,
  cy: TestClient,
  plan: Text,
}

fn Shift.new() -> Shift {
  (olga, oscar) = (invited("olga", :officer).0, invited("oscar", :officer).0)
  plan = olga.send(Server.plans.add(PlanDetails { name: "Crash", target: 90 }))
  for details in [
    StepDetails { name: "Dress", position: "Rescuer" },
    StepDetails { name: "Drive", position: "Driver", after: [1] },
  ] {
    _ = olga.send(Server.plan_steps.add(plan, details))
  }

  Shift { olga, oscar, ann: invited("ann").0, bo: invited("bo").0, cy: invited("cy").0, plan }
}

// The id of whoever was invited by that name.
fn Shift.id_of(self, name: Str) -> Text { people.id_of(@olga, name) }

// Starts a drill, has as many steps reported as there are times, and returns its id.
fn Shift.run(self, times: [Seconds], day: Str = "2027-03-01") -> Text {
  seats: List<Seat> = [
    Seat { position: "Rescuer", person_id: @id_of("ann") },
    Seat { position: "Driver", person_id: @id_of("cy") },
  ]

  seen = Seen.of(@olga.send(Server.plans.one(@plan)))
  drill = @olga.send(Server.drills.start(seen, date(day), seats))
  for place, seconds in times {
    [@ann, @cy][place].send(Server.reports.report(drill, place, seconds))
  }

  drill
}

// The call that changes a drill's day from what's shown now.
fn Shift.changing_day(self, drill: Str, day: Str) -> ExportCall<time.Date> {
  was = @olga.send(Server.debrief.one(drill)).heading.held_on
  Server.drills.change_day(drill, Edit.of(was, date(day)))
}

fn Shift.hand_over(self, officer: TestClient, drill: Str, places: List<Int>, to: Str) {
  crew = officer.send(Server.debrief.one(drill)).parts.map(part => copy part.person_id)
  officer.send(Server.drills.hand_over(drill, Seen.of(crew), places, @id_of(to)))
}

fn date(day: Str) -> time.Date { time.Date.parse(day) else panic("not a date") }

fn rename(person: TestClient, name: Str) {
  _ = person.send(Server.account.rename(Edit.of(person.send(Server.account.me()).name, name)))
}

// ## Names

test "a signed-off drill keeps its names, and an open one shows today's" with test_tabs {
  play(() => {
    shift = Shift()
    first = shift.run([30, 70])
    shift.olga.send(signing_off(shift.olga, first))
    second = shift.run([])
    rename(shift.cy, "Cyrus")
    rename(shift.olga, "Olga K")
    if each(false, true) {
      kill()
      start([])
    }

    tab = shift.bo.open_tab("/drills/{first}")
    expect tab.texts(css(".lane small")) == ["ann · 0–30 s", "cy · 30–100 s"]
    expect tab.texts(css(".figure")) == ["100 s"]
    expect tab.is_visible("Signed off by olga on Mar 1, 2027")
    tab.visit("/drills/{second}")
    expect tab.texts(css(".box small")) == ["Waiting for ann", "Waiting for Cyrus"]
  })
}

// What may happen at a station after a sign-off.
type Later = renames | swaps_names | leaves | namesake | plan_edit | restart

test "whatever happens later, a signed-off drill reads the same but for its plan's name" {
  play(() => {
    shift = Shift()
    Shift { olga, oscar, ann, bo, cy, plan } = shift
    drill = shift.run([30])
    shift.hand_over(oscar, drill, [1], "bo")
    bo.send(Server.reports.report(drill, 1, 70))
    rename(ann, "Ann at sign-off")
    olga.send(signing_off(olga, drill))
    var signed = bo.send(Server.debrief.one(drill))
    expect signed.parts[0].person == "Ann at sign-off"

    match each(Later.all) {
      :renames => for i, person in [olga, oscar, ann, bo, cy] { rename(person, "Person {i}") }
      :swaps_names => {
        rename(cy, "Nobody")
        rename(olga, "cy")
        rename(cy, "olga")
      }
      :leaves => for id in ["olga", "oscar", "ann", "cy"].map(it => shift.id_of(it)) {
        signed_in("admin").send(Server.people.set_disabled(id, true))
      }
      :namesake => olga.send(Server.people.invite("cy", "second@example.com", :crew))
      :plan_edit => {
        was = olga.send(Server.plans.one(plan))
        renamed = PlanDetails { name: "Spill", target: 60 }
        _ = olga.send(Server.plans.update(plan, Edit.of(was.details, renamed)))
        olga.send(Server.plan_steps.remove(plan, Seen.of(was.steps[0])))
        signed.heading.plan_name = "Spill"
      }
      :restart => {
        kill()
        start([])
      }
    }

    expect bo.send(Server.debrief.one(drill)) == signed
  })
}

const name_is_taken = "Someone else already has that name."

test "nobody takes another account's name, but anyone may respell their own" {
  play(() => {
    shift = Shift()
    Shift { olga, bo, cy, .. } = shift
    for is_disabled in [false, true] {
      olga.send(Server.people.set_disabled(shift.id_of("ann"), is_disabled))
      for name in ["ann", " ANN "] {
        expect rename(cy, name) fails e and e.message == name_is_taken
      }
    }

    expect cy.send(Server.account.me()).name == "cy"
    rename(cy, "CY")
    olga.send(Server.people.invite("bo", "second@example.com", :crew))
    rename(bo, "Bo")
    expect [cy, bo].map(it => it.send(Server.account.me()).name) == ["CY", "Bo"]
  })
}

test "the account screen says that a name is taken" with test_tabs {
  play(() => {
    tab = Shift().cy.open_tab("/account")
    tab.type("Your name", "ann")
    tab.click("Change name")
    expect tab.is_visible(name_is_taken) and not tab.is_visible("Your name has been changed.")
  })
}

test "of two people who take one name at once, just one gets it" {
  play(() => {
    simulate(only: [], () => {
      given = ["ann", "cy"]
      both = given.map(name => invited(name).0)
      replies =
        tasks.map_index(2, i => both[i].post_call(Server.account.rename(Edit.of(given[i], "Dee"))))
      expect replies.count(reply => reply.status() == 200) == 1
      expect replies.count(reply => reply.contains(name_is_taken)) == 1
    })
  })
}

test "inviting someone who has an account doesn't rename them" {
  play(() => {
    Shift { olga, cy, .. } = Shift()
    expect olga.send(Server.people.invite("ann", "{each("olga", "cy")}@example.com", :crew)) fails _
    expect [olga, cy].map(it => it.send(Server.account.me()).name) == ["olga", "cy"]
  })
}

// ## Days

const too_early = "A drill's day can't be before 1 January 2000."

test "a drill isn't started for a day before 2000, and the try uses up no number" {
  play(() => {
    shift = Shift()
    for day in ["0027-01-05", "1999-12-31"] {
      expect shift.run([], day) fails e and e.message == too_early
    }

    expect shift.bo.send(Server.debrief.one(shift.run([], "2000-01-01"))).heading.number == 1
  })
}

test "the start screen says why an early day is refused, and takes a better one" with test_tabs {
  play(() => {
    shift = Shift()
    _ = shift.run([])
    tab = shift.olga.open_tab("/plans/{shift.plan}/start")
    for day in ["0027-01-05", "1999-12-31"] {
      tab.type("Held on", day)
      tab.click("Start drill")
      expect tab.is_visible(too_early)
    }

    tab.type("Held on", "2000-01-01")
    tab.click("Start drill")
    expect tab.is_visible("Crash, drill 2") and tab.has_text(css("hgroup"), "Held Jan 1, 2000")
  })
}

test "only an officer changes a day, within the limits of a start, and not from a stale form" {
  play(() => {
    shift = Shift()
    (olga, drill) = (shift.olga, shift.run([], "2000-01-01"))
    expect olga.send(shift.changing_day(drill, "1999-12-31")) fails e and e.message == too_early
    expect olga.send(shift.changing_day(drill, "2099-01-01")) fails e
      and e.message == "That day hasn't come yet."
    stale = shift.changing_day(drill, "2027-01-05")
    expect shift.ann.send(stale) fails e and e.kind is :forbidden
    expect olga.send(Server.debrief.one(drill)).heading.held_on == date("2000-01-01")

    _ = shift.oscar.send(shift.changing_day(drill, "2027-01-06"))
    expect olga.send(stale) fails e and e.code == "changed_elsewhere"
  })
}

test "the lists follow a changed day, and a sign-off that showed the old one is refused" {
  play(() => {
    shift = Shift()
    Shift { olga, oscar, bo, plan, .. } = shift
    (drill, _) = (shift.run([30, 70], "2026-01-07"), shift.run([20, 60], "2027-01-05"))
    expect bo.send(Server.trends.of_plan(plan, 10))?.drills.map(it => it.total) == [100, 80]

    stale = signing_off(oscar, drill)
    var shown = bo.send(Server.debrief.one(drill))
    shown.heading.held_on = olga.send(shift.changing_day(drill, "2027-01-07"))
    expect bo.send(Server.debrief.one(drill)) == shown
    expect bo.send(Server.trends.of_plan(plan, 10))?.drills.map(it => it.total) == [80, 100]
    expect bo.send(Server.overview.log()).map(it => it.heading.number) == [1, 2]
    expect bo.send(Server.overview.home()).latest.map(it => it.heading.number) == [1, 2]

    expect oscar.send(stale) fails e and e.message.contains("day has just been changed")
    oscar.send(signing_off(oscar, drill))
    expect olga.send(shift.changing_day(drill, "2027-01-06")) fails e
      and e.message.contains("signed off")
  })
}

test "when a sign-off races a change of day, just one of them happens" {
  play(() => {
    simulate(only: [], () => {
      shift = Shift()
      drill = shift.run([30, 70])
      (signing, changing) =
        (signing_off(shift.oscar, drill), shift.changing_day(drill, "2027-01-07"))
      replies = tasks.map_index(2, i => match i {
        0 => shift.oscar.post_call(signing)
        else => shift.olga.post_call(changing)
      })

      expect replies.count(reply => reply.status() == 200) == 1
      shown = shift.bo.send(Server.debrief.one(drill))
      expect (shown.signature is none) == (shown.heading.held_on == date("2027-01-07"))
    })
  })
}

test "an officer changes the day on its screen, which stops another's first press" with test_tabs {
  play(() => {
    shift = Shift()
    address = "/drills/{shift.run([30, 70], "2026-01-07")}"
    (olga, oscar) = (shift.olga.open_tab(address), shift.oscar.open_tab(address))
    expect not shift.ann.open_tab(address).is_visible("Change day")
    olga.click("Change day")
    expect olga.value("Held on") == "2026-01-07"
    olga.type("Held on", "0027-01-07")
    olga.click("Save day")
    expect olga.is_visible(too_early)
    olga.type("Held on", "2027-01-07")
    olga.click("Save day")
    expect olga.has_text(css("hgroup"), "Held Jan 7, 2027") and not olga.is_visible("Save day")

    // Olga's own change doesn't stop her.
    signer = if each(false, true) {
      olga
    } else {
      scenarios.wait(5s)
      oscar.click("Sign off")
      expect oscar.has_text(css("hgroup"), "Held Jan 7, 2027") and oscar.is_visible("Sign off")
      oscar
    }

    signer.click("Sign off")
    expect signer.has_text(css("main"), "Signed off by") and not signer.is_visible("Change day")
  })
}

// ## Handovers

test "a step shows its first person and who last moved it, until it's back" with test_tabs {
  play(() => {
    shift = Shift()
    drill = shift.run([])
    tab = shift.ann.open_tab(each("/drills/{drill}", Text("/")))
    for (officer, to, by) in [(shift.olga, "bo", "olga"), (shift.oscar, "ann", "oscar")] {
      shift.hand_over(officer, drill, [1], to)
      scenarios.wait(5s)
      expect tab.texts(css(".handovers li")) == ["Drive is with {to} Handed over from cy by {by}"]
    }

    shift.hand_over(shift.olga, drill, [1], "cy")
    scenarios.wait(5s)
    expect not tab.has_text(css("main"), "Handed over")
  })
}

test "a step that stays where it is keeps its mark, which has today's names" {
  play(() => {
    shift = Shift()
    drill = shift.run([])
    shift.hand_over(shift.olga, drill, [1], "bo")
    shift.hand_over(shift.oscar, drill, [0, 1], "bo")
    rename(shift.cy, "Cyrus")
    expect shift.ann.send(Server.debrief.one(drill)).parts.map(it => copy it.handed_over)
      == [HandedOver { from: "ann", by: "oscar" }, HandedOver { from: "Cyrus", by: "olga" }]
  })
}

test "an officer who takes a step is shown in the timeline, and after sign-off" with test_tabs {
  play(() => {
    shift = Shift()
    (olga, drill) = (shift.olga, shift.run([30]))
    shift.hand_over(olga, drill, [1], "olga")
    olga.send(Server.reports.report(drill, 1, 0))
    if each(false, true) {
      olga.send(signing_off(olga, drill))
      rename(shift.cy, "Cyrus")
    }

    tab = shift.bo.open_tab("/drills/{drill}")
    expect tab.texts(css(".figure")) == ["30 s"]
    expect tab.texts(css(".lane small"))
      == ["ann · 0–30 s", "olga · 30–30 s", "Handed over from cy by olga"]
  })
}

// ## Discards

test "a discarded drill leaves a line with no times, which counts nowhere else" with test_tabs {
  play(() => {
    shift = Shift()
    Shift { olga, oscar, bo, plan, .. } = shift
    (first, second) = (shift.run([30, 70], "2027-02-01"), shift.run([25], "2027-02-01"))
    olga.send(Server.drills.discard(first, Seen.of(2)))
    oscar.send(Server.drills.discard(second, Seen.of(1)))

    // None of these changes a line.
    olga.send(Server.drills.discard(second, Seen.of(1)))
    rename(olga, "Olga K")
    kill()
    start([])

    tab = bo.open_tab("/drills")
    expect tab.texts(css("tbody td")).chunks(6).map(row => row.join("|")) == [
      "Crash|2|Feb 1, 2027|Discarded By oscar on Mar 1, 2027. Not every step had been reported.||",
      "Crash|1|Feb 1, 2027|Discarded By olga on Mar 1, 2027. Every step had been reported.||",
    ]

    expect tab.count(css("tbody a")) == 0
    reader = each(copy olga, copy shift.ann, copy bo)
    for drill in [first, second] {
      expect reader.send(Server.debrief.one(drill)) fails e and e.kind is :not_found
    }

    expect reader.send(Server.overview.log()).map(it => it.total) == [none, none]
    expect reader.send(Server.overview.home()) == Home {}
    expect reader.send(Server.trends.of_plan(plan, 10))
      == Trends { plan_id: plan, drills: [], mean_total: none, steps: [] }
    expect reader.send(Server.trends.of_plan("", 10)) is none
    expect olga.send(Server.drills.last_seats(plan)).is_empty()

    olga.send(Server.plans.delete(Seen.of(olga.send(Server.plans.one(plan)))))
    tab.reload()
    expect tab.is_visible("No drills have been held yet.")
  })
}

test "a line has its day's place among every plan's drills, and only goes with its own plan" {
  play(() => {
    shift = Shift()
    Shift { olga, bo, .. } = shift
    (spill, crew) = (add_crash_plan(olga, "Spill"), List.filled(3, shift.id_of("bo")))
    for day in ["2027-02-02", "2027-02-01"] {
      _ = shift.run([], day)
      olga.send(Server.drills.discard(olga.send(starting(olga, spill, crew, day)), Seen.of(0)))
      olga.send(Server.drills.discard(shift.run([], day), Seen.of(0)))
    }

    expect log_of(bo) == ["Crash 2", "Spill 1", "Crash 1", "Crash 4", "Spill 2", "Crash 3"]
    olga.send(Server.plans.delete(Seen.of(olga.send(Server.plans.one(spill)))))
    was = olga.send(Server.plans.one(shift.plan)).details
    _ = olga.send(Server.plans.update(shift.plan, Edit.of(was, PlanDetails {
      ..was,
      name: "Fire",
    })))

    expect log_of(bo) == ["Fire 2", "Fire 1", "Fire 4", "Fire 3"]
  })
}

fn log_of(person: TestClient) -> List<Text> {
  person.send(Server.overview.log()).map(it => "{it.heading.plan_name} {it.heading.number}")
}
