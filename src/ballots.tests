import test_tabs { BrowserTab, css, wait }
import server/scenarios { anonymous }
import ./account { joined, signed_in }
import ./main { play }
import ./scenes { new_mill }

test "an officer starts ballots, and a grower sees the newest first" with scenarios, test_tabs {
  play(() => {
    office = signed_in("admin").open_tab("/")
    expect office.is_visible("No ballots yet")
    for title in ["2026 crush", "2027 crash"] {
      office.visit("/")
      office.click("New ballot")
      office.type("Name", title)
      office.click("Start ballot")
    }

    office.click("Manage this ballot")
    office.click("Rename")
    office.type("Name", "2027 crush")
    office.click("Save")

    farm = joined("ann").open_tab("/")
    expect farm.texts(css(".ballots h2")) == ["2027 crush", "2026 crush"]
    expect not farm.is_visible("New ballot")
  })
}

test "a grower can't start a ballot, and a visitor can't list them" with scenarios {
  play(() => {
    expect joined("ann").send(Server.ballots.start("Mine")) fails e and e.kind is :forbidden
    expect anonymous().send(Server.ballots.list()) fails e and e.kind is :signed_out
  })
}

test "the list tells each person where a ballot is up to, and what they have to do"
    with scenarios, test_tabs {
  play(() => {
    mill = new_mill()
    (farm, office) = (mill.ann.open_tab("/"), mill.officer.open_tab("/"))
    expect status(farm) == ["Enter your need", "Needs"]
    mill.enter_need(mill.ann, 20)
    mill.enter_need(mill.bo, 60)
    expect status(farm) == ["Collecting needs", "Needs"]
      and farm.is_visible("2 growers, 80 bins a day")
    mill.open_voting()
    expect status(farm) == ["Vote by Tuesday 2 March", "Vote"]
    mill.vote(mill.ann, [:equal_bins])
    expect status(farm) == ["Voting until Tuesday 2 March", "Vote"]
    expect status(office) == ["Voting until Tuesday 2 March", "Vote"]
    mill.vote(mill.bo, [])
    expect status(office) == ["Ready to count", "Vote"]
    mill.count_votes()
    expect status(office) == ["Record the result", "Result"]
    expect status(farm) == ["Votes counted", "Result"]
    mill.record(:equal_bins)
    expect status(farm) == ["Decided: equal bins"]
  })
}

fn status(tab: BrowserTab) -> List<Text> {
  wait(15s)
  tab.texts(css(".ballots .badge")) + tab.texts(css("[aria-current=step]"))
}
