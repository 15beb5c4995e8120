// Scenes run the real main on a simulated network, disk and clock.
import test_tabs { css, open_tab, role }
import server/scenarios
import ./account { sign_in_by_form, signed_in }
import ./people { invited }  // so that stet eval has it, as it does signed_in

// Starts the server and runs a scene. Put any settings that the server needs here, as in "LIMIT=5".
pub fn play(scene: fn()) {
  settings: [Str] = [
    "ADMIN_EMAIL=admin@example.com",
    "ADMIN_PASSWORD=a-password",
    "SMTP={scenarios.mail_relay_address("smtp")}",
    "MAIL_FROM=app@example.com",
    "SITE_URL=https://app.example",
  ]

  scenarios.run(main, settings: settings, scene)
}

test "the example in README.md goes as it says" with scenarios, test_tabs {
  play(() => {
    tab = open_tab("/")
    sign_in_by_form(tab, "admin", "a-password")
    tab.click("Plans")
    tab.click("New plan")
    tab.type("Name", "Crash")
    tab.type("Target in seconds", "90")
    tab.click("Add plan")

    steps: List<(Text, Text, List<Text>, Text)> = [
      ("Dress", "Rescuer", [], "30"),
      ("Doors", "Driver", [], "12"),
      ("Drive", "Driver", ["Dress", "Doors"], "50"),
    ]

    for (name, position, after, _) in steps {
      tab.click("New step")
      tab.type("Step", name)
      tab.type("Position that does it", position)
      for earlier in after {
        tab.type("Waits for", earlier)
        tab.click(role(:option, earlier))
      }

      tab.click("Add step")
    }

    tab.click("Start a drill")
    for position in ["Rescuer", "Driver"] { tab.type(position, "Admin") }
    tab.click("Start drill")
    for (name, _, _, seconds) in steps {
      expect not tab.is_visible("Total")
      tab.type("Seconds for {name}", seconds)
      tab.click("Report {name}")
    }

    expect tab.texts(css(".total p")) == ["80 s", "10 s under the 90 s target"]
    expect tab.texts(css(".chain strong")) == ["Dress", "Drive"]
    expect tab.texts(css("li .slack")) == ["None", "18 s", "None"]
  })
}
