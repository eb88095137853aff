// The example in README.md, with each step done on the page.
import test_tabs { BrowserTab, open_tab }
import server/scenarios { checkpoint, wait }
import ./helpers/accounts { mailed_code, sign_in_by_form }
import ./helpers/checks { column }
import ./main { play }

with scenarios

fn invite_by_form(office: BrowserTab, name: Str) -> BrowserTab {
  since = checkpoint()
  office.type("Their name", name)
  office.type("Their email", "{name.lower_ascii()}@example.com")
  office.click("Invite")
  farm = open_tab("/reset#{mailed_code(name, since)}", browser: name)
  farm.type("Password", "a-password")
  farm.click("Set password")
  farm.click("Sign in with it")
  sign_in_by_form(farm, name, "a-password")
  farm
}

// Lets an open page catch up with what others have done, and then presses each in turn.
fn press(tab: BrowserTab, targets: [Str]) {
  wait(5s)
  for target in targets { tab.click(target) }
}

test "the README's example goes from the first start to a run sheet" with test_tabs {
  play(() => {
    office = open_tab("/")
    sign_in_by_form(office, "admin", "a-password")
    office.click("People")
    farms = [("Cy", 40), ("Ann", 100), ("Bo", 60)].map(((name, need)) => {
      (invite_by_form(office, name), need)
    })

    press(office, ["Ballots", "New ballot"])
    office.type("Name", "North")
    press(office, ["Start ballot", "Add a shortage"])
    office.type("Cause", "Loco down")
    office.type("Bins available", "120")
    office.click("Add")
    for (farm, need) in farms {
      press(farm, ["North"])
      farm.type("Your daily need", "{need}")
      farm.click("Save my need")
    }

    office.reload()
    press(office, ["Open voting", "Lock and open"])
    for (farm, _) in farms { press(farm, ["Approve proportional shares", "Save my vote"]) }
    press(office, ["Count the votes", "End voting and count", "Record proportional shares"])
    office.click("Post a short day")
    office.type("Cause", "Derailment")
    office.type("Bins available", "120")
    press(office, ["Share the bins", "Run sheet for Tuesday 2 March", "Print"])
    expect column(office, 1) == ["Ann", "Bo", "Cy"] and column(office, 2) == ["100", "60", "40"]
    expect column(office, 3) == ["60", "36", "24"]

    bo = farms[2].0
    press(bo, ["Set a limit"])
    bo.type("Most bins each day", "20")
    bo.click("Save the limit")
    wait(5s)
    expect column(office, 4) == ["71", "20", "29"]
  })
}
