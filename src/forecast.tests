import test_tabs { BrowserTab, css }
import server/scenarios
import ./main { play }
import ./people { invited }
import ./plans { PlanDetails }
import ./station { Station, with_standards }

with scenarios

fn forecast_on(tab: BrowserTab) -> List<Text> {
  tab.reload()
  tab.texts(css(".forecast p"))
}

test "a plan gives its total at standard, and warns of what that would miss" with test_tabs {
  play(() => {
    station = Station(with_standards)
    tab = station.ann.open_tab("/plans/{station.plan}")
    expect forecast_on(tab) == ["If every step takes its standard, the total is 90 s."]

    station.set("Dress", 30)
    expect forecast_on(tab) == ["If every step takes its standard, the total is 95 s."]

    station.set("Dress", 31)
    expect forecast_on(tab) == [
      "If every step takes its standard, the total is 96 s.",
      "The 95 s target would be missed by 1 s.",
      "The 85 s deadline for “Drive” would be missed by 1 s.",
    ]

    // A warning stops nothing.
    _ = station.start()

    station.set("Foam", none)
    expect forecast_on(tab) == ["1 step lacks a standard."]
    station.set("Alarm", none)
    expect forecast_on(tab) == ["2 steps lack a standard."]
  })
}

test "a plan with no target still warns of each deadline" with test_tabs {
  play(() => {
    station = Station(with_standards)
    station.set_target(none)
    station.set("Doors", 40, 25)
    expect forecast_on(station.ann.open_tab("/plans/{station.plan}")) == [
      "If every step takes its standard, the total is 105 s.",
      "The 25 s deadline for “Doors” would be missed by 20 s.",
      "The 85 s deadline for “Drive” would be missed by 10 s.",
    ]
  })
}

test "a plan with no steps has no forecast" with test_tabs {
  play(() => {
    (olga, _) = invited("olga", :officer)
    id = olga.send(Server.plans.add(PlanDetails { name: "Spill", target: 60 }))
    expect forecast_on(olga.open_tab("/plans/{id}")) == []
  })
}

test "the example has standards and a deadline for reaching the scene, and no warning"
    with test_tabs {
  play(() => {
    (olga, _) = invited("olga", :officer)
    id = olga.send(Server.plans.add_example())
    expect forecast_on(olga.open_tab("/plans/{id}"))
      == ["If every step takes its standard, the total is 170 s."]
    steps = olga.send(Server.plans.one(id)).steps
    expect steps.filter(step => step.deadline is not none).map(step => Text(step.name))
      == ["Drive to the scene"]
  })
}
