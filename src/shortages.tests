import test_tabs { BrowserTab, css }
import server/scenarios
import ./ballots
import ./helpers/accounts { joined, signed_in }
import ./main { play }

fn add_by_form(office: BrowserTab, cause: Str, available: Str) {
  office.click("Add a shortage")
  office.type("Cause", cause)
  office.type("Bins available", available)
  office.click("Add")
}

test "an officer adds, edits and removes shortages, and the mildest is first"
    with scenarios, test_tabs {
  play(() => {
    officer = signed_in("admin")
    office = officer.open_tab("/ballots/{officer.send(Server.ballots.start("2027"))}")
    expect office.is_visible("No shortages have been entered.")
    add_by_form(office, "Flood", "50")
    add_by_form(office, "Loco down", "120")
    expect office.texts(css(".shortages h3")) == ["Loco down", "Flood"]

    office.click("Edit Flood")
    office.type("Bins available", "150")
    office.click("Save")
    expect office.texts(css(".shortages .figure")) == ["150 bins", "120 bins"]

    office.click("Remove Loco down")
    office.click("Remove")
    expect office.texts(css(".shortages h3")) == ["Flood"]

    add_by_form(office, "Cyclone", "-1")
    expect office.is_visible("Enter a whole number of bins, from 0 to a million.")
  })
}

test "a shortage isn't added by a grower or past the limit, or removed if it has changed"
    with scenarios {
  play(() => {
    (officer, flood) = (signed_in("admin"), Shortage { cause: "Flood", available: 50 })
    id = officer.send(Server.ballots.start("2027"))
    expect joined("ann").send(Server.shortages.add(id, flood)) fails e and e.kind is :forbidden
    for _ in 0..8 { officer.send(Server.shortages.add(id, flood)) }
    expect officer.send(Server.shortages.add(id, flood)) fails e
      and e.message.contains("Remove one")

    seen = copy officer.send(Server.ballots.one(id)).scenarios[0]
    worse = Edit.of(flood, Shortage { ..flood, available: 5 })
    _ = officer.send(Server.shortages.change(id, seen.id, worse))
    expect officer.send(Server.shortages.remove(id, Seen.of(seen))) fails e
      and e.code == "changed_elsewhere"
  })
}
