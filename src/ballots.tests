import test_tabs { css }
import server/scenarios { anonymous }
import ./account { joined, signed_in }
import ./main { play }

test "an officer starts ballots, and a grower sees the newest first" with scenarios, test_tabs {
  play(() => {
    office = signed_in("admin").open_tab("/")
    expect office.is_visible("No ballots yet")
    for title in ["2026 crush", "2027 crash"] {
      office.visit("/")
      office.click("New ballot")
      office.type("Name", title)
      office.click("Start ballot")
    }

    office.click("Rename")
    office.type("Name", "2027 crush")
    office.click("Save")

    farm = joined("ann").open_tab("/")
    expect farm.texts(css(".ballots h2")) == ["2027 crush", "2026 crush"]
    expect not farm.is_visible("New ballot")
  })
}

test "a grower can't start a ballot, and a visitor can't list them" with scenarios {
  play(() => {
    expect joined("ann").send(Server.ballots.start("Mine")) fails e and e.kind is :forbidden
    expect anonymous().send(Server.ballots.list()) fails e and e.kind is :signed_out
  })
}
