// Scenes run the real main on a simulated network, disk and clock.
import test_tabs { css, open_tab }
import server/scenarios { checkpoint }
import ./account { mailed_code, sign_in_by_form }
import ./helpers { early_field, early_title }
import ./people { invited }  // so that stet eval has it

// Starts the server and runs a scene. Put any settings that the server needs here, as in "LIMIT=5".
pub fn play(scene: fn()) {
  settings: [Str] = [
    "ADMIN_EMAIL=admin@example.com",
    "ADMIN_PASSWORD=a-password",
    "SMTP={scenarios.mail_relay_address("smtp")}",
    "MAIL_FROM=app@example.com",
    "SITE_URL=https://app.example",
  ]

  scenarios.run(main, settings: settings, scene)
}

test "the example in README.md goes from a new server to its first backlogs"
    with scenarios, test_tabs {
  play(() => {
    (tab, since) = (open_tab("/"), checkpoint())
    sign_in_by_form(tab, "admin", "a-password")
    tab.click("Team")
    tab.type("Stage of Admin", "Arrivals")
    tab.click("Report")
    tab.type(early_field, "600")
    tab.click("Report {early_title}")
    tab.click("Board")
    expect tab.is_visible("600 parcels waiting, with the most at Document checks")

    tab.click("Team")
    tab.click("Invite someone")
    tab.type("Their name", "bo")
    tab.type("Their email", "bo@example.com")
    tab.type("Their stage", "Document checks")
    tab.click("Invite")
    tab.visit("/reset#{mailed_code("bo", since)}")
    tab.type("Password", "another-password")
    tab.click("Set password")
    tab.click("Sign in with it")
    sign_in_by_form(tab, "bo", "another-password")
    tab.click("Report")
    tab.type(early_field, "450")
    tab.click("Report {early_title}")
    tab.click("Board")
    expect tab.texts(css(".pool .size")) == ["150 waiting", "450 waiting", "0 waiting"]
  })
}
