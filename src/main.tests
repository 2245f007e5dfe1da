// Scenes run the real main on a simulated network, disk and clock.
import test_tabs { css, open_tab }
import server/scenarios
import ./helpers { joined, sign_in_by_form }  // `joined` is for stet eval.

// Starts the server and runs a scene. Put any settings that the server needs here, as in "LIMIT=5".
pub fn play(scene: fn()) {
  settings: [Str] = [
    "ADMIN_EMAIL=admin@example.com",
    "ADMIN_PASSWORD=a-password",
    "SMTP={scenarios.mail_relay_address("smtp")}",
    "MAIL_FROM=app@example.com",
    "SITE_URL=https://app.example",
  ]

  scenarios.run(main, settings: settings, scene)
}

test "the example in README.md works as it's written" with scenarios, test_tabs {
  play(() => {
    tab = open_tab("/")
    sign_in_by_form(tab, "admin", "a-password")
    tab.click("New puzzle")
    for side in ["Width", "Height"] { tab.type(side, "3") }
    for row in 1..=3 {
      for column in 1..=row { tab.click("Row {row}, column {column}") }
    }

    expect tab.texts(css(".verdict")) == ["11 points ★☆☆☆☆ Gentle"]
    expect tab.texts(css(".breakdown li"))
      == ["Finished line 2 steps × 1 2", "Small gap 0 steps × 2 0", "Overlap 3 steps × 3 9"]
    tab.type("Title", "Stair")
    tab.click("Save")
    expect tab.is_visible("Solved in 5 steps") and tab.is_visible("Play")
    for target in ["Send to the editor", "Desk (1)", "Stair", "Accept"] { tab.click(target) }
    expect tab.is_visible("Accepted by Admin")
  })
}
