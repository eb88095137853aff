// Scenes run the real main on a simulated network, disk and clock.
import test_tabs { css, open_tab }
import server/scenarios
import ./helpers/accounts { joined }  // so that stet eval has it

// Starts the server and runs a scene.
pub fn play(scene: fn()) { play_with(main, scene) }

pub fn play_with(program: concurrent fn() -> u8, scene: fn()) {
  settings: [Str] = [
    "ADMIN_EMAIL=admin@example.com",
    "ADMIN_PASSWORD=a-password",
    "SMTP={scenarios.mail_relay_address("smtp")}",
    "MAIL_FROM=app@example.com",
    "SITE_URL=https://app.example",
  ]

  scenarios.run(program, settings: settings, scene)
}

test "a visitor can try the methods on the example farms" with scenarios, test_tabs {
  play(() => {
    tab = open_tab("/")
    expect tab.is_visible("The mill has 120 of 200 bins")
    expect tab.texts(css(".method-proportional strong")) == ["12 bins", "36 bins", "72 bins"]
    expect tab.texts(css(".method-equal_bins strong")) == ["20 bins", "50 bins", "50 bins"]
    expect tab.texts(css(".method-equal_cuts strong")) == ["0 bins", "30 bins", "90 bins"]

    tab.type("Bins at the mill", "17")
    expect tab.is_visible("The mill has 170 of 200 bins")
    expect tab.texts(css(".method-equal_cuts strong")) == ["10 bins", "50 bins", "110 bins"]

    // A point is a step and the bins that are missing. Equal bins fill this farm at 60 of 200.
    tab.click("Small farm")
    line = tab.attribute(css("polyline.method-equal_bins"), "points") else ""
    expect line.starts_with("0,20 1,17 2,14 3,10 4,7 5,4 6,0 7,0") and line.ends_with(" 20,0")
  })
}
