// Scenes run the real main on a simulated network, disk and clock.
import test_tabs { css, open_tab }
import server/scenarios { wait }
import ./account { join_by_form, joined, signed_in }  // `joined` is here so that stet eval has it
import ./helpers { figures, fill_in_posting, offer_by_form }

// Starts the server and runs a scene. Put any settings that the server needs here, as in "LIMIT=5".
pub fn play(scene: fn()) { play_with(true, scene) }

pub fn play_with(autostart: Bool, scene: fn()) {
  settings: [Str] = [
    "ADMIN_EMAIL=admin@example.com",
    "ADMIN_PASSWORD=a-password",
    "SMTP={scenarios.mail_relay_address("smtp")}",
    "MAIL_FROM=app@example.com",
    "SITE_URL=https://app.example",
  ]

  scenarios.run(main, autostart: autostart, settings: settings, scene)
}

test "the example in README.md gives the figures that it says" with scenarios, test_tabs {
  play(() => {
    office = signed_in("admin").open_tab("/")
    fill_in_posting(office, "14:00", "18:30")
    office.type("Meters of lane to free", "30")
    office.click("Post to the board")

    depot = open_tab("/", browser: "private")
    join_by_form(depot, "ann")
    depot.click("Hirtshals → Larvik")
    for (plate, meters, price) in [
      ("AN 1", "25", "250"), ("AN 2", "17", "200"), ("AN 3", "15", "210"),
    ] {
      offer_by_form(depot, plate, meters, price)
      wait(10s)
    }

    office.reload()
    expect office.texts(css(".truck b")) == ["AN 2", "AN 3"]
    expect figures(office) == ["€410", "2", "32 m", "2 m"]

    office.click("Accept this set")
    office.click("Accept")
    wait(5s)
    expect depot.is_visible("AN 2 and AN 3 will wait for the next boat")
    expect depot.has_text(css(".result"), "You're owed €410.")
      and office.is_visible("Print for the ramp")
  })
}
