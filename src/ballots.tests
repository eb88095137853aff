import test_tabs { BrowserTab, css, wait }
import server/scenarios { anonymous }
import ./account { UserName }
import ./helpers/accounts { accept, invite, joined, signed_in }
import ./helpers/mill { Reached }
import ./helpers/scenes { crush_without_needs, north_with_needs, river_with_needs }
import ./main { play }
import ./needs
import ./short_days

test "an officer starts ballots, and a grower sees the newest first" with scenarios, test_tabs {
  play(() => {
    office = signed_in("admin").open_tab("/")
    expect office.is_visible("No ballots yet")
    for title in ["2026 crush", "2027 crash"] {
      office.visit("/")
      office.click("New ballot")
      office.type("Name", title)
      office.click("Start ballot")
    }

    office.click("Manage this ballot")
    office.click("Rename")
    office.type("Name", "2027 crush")
    office.click("Save")

    farm = joined("ann").open_tab("/")
    expect farm.texts(css(".ballots h2")) == ["2027 crush", "2026 crush"]
    expect not farm.is_visible("New ballot")
  })
}

test "a grower can't start a ballot, and a visitor can't list them" with scenarios {
  play(() => {
    expect joined("ann").send(Server.ballots.start("Mine")) fails e and e.kind is :forbidden
    expect anonymous().send(Server.ballots.list()) fails e and e.kind is :signed_out
  })
}

test "the list tells each person where a ballot is up to, and what they have to do"
    with scenarios, test_tabs {
  play(() => {
    mill = crush_without_needs()
    (farm, office) = (mill.ann.open_tab("/"), mill.officer.open_tab("/"))
    expect status(farm) == ["Enter your need", "Needs"]
    mill.enter_need(mill.ann, 20)
    mill.enter_need(mill.bo, 60)
    expect status(farm) == ["Collecting needs", "Needs"]
      and farm.is_visible("2 growers, 80 bins a day")
    mill.open_voting()
    expect status(farm) == ["Vote by Tuesday 2 March", "Vote"]
    mill.vote(mill.ann, [:equal_bins])
    expect status(farm) == ["Voting until Tuesday 2 March", "Vote"]
    expect status(office) == ["Voting until Tuesday 2 March", "Vote"]
    mill.vote(mill.bo, [])
    expect status(office) == ["Ready to count", "Vote"]
    mill.count_votes()
    expect status(office) == ["Record the result", "Result"]
    expect status(farm) == ["Votes counted", "Result"]
    mill.record(:equal_bins)
    expect status(farm) == ["Decided: equal bins"]
  })
}

fn status(tab: BrowserTab) -> List<Text> {
  wait(15s)
  tab.texts(css(".ballots .badge")) + tab.texts(css("[aria-current=step]"))
}

test "once voting opens, everyone who is signed in sees who has a vote" with scenarios, test_tabs {
  play(() => {
    (mill, di) = (north_with_needs(), joined("Di"))
    farm = mill.tab(mill.bo)
    sent = [
      mill.bo.post_call(Server.ballots.list()),
      mill.bo.post_call(Server.ballots.one(mill.id)),
      mill.bo.post_call(Server.ballots.voters(mill.id)),
      mill.bo.post_call(Server.needs.outlook(mill.id)),
      mill.bo.post_call(Server.short_days.list(mill.id)),
    ]
    for name in ["Ann", "Cy", "Di"] {
      expect not farm.screen().contains(name) and not sent.any(reply => reply.contains(name))
    }

    expect farm.is_visible("80 short, enough for 60% of the need")
    mill.open_voting()
    wait(5s)
    for tab in [copy farm, mill.tab(di), mill.tab(mill.officer)] {
      expect tab.texts(css(".voters p")) == ["Ann, Bo, Cy"]
    }

    mill.vote(mill.cy, [:equal_bins])
    wait(5s)
    expect farm.is_visible("1 of 3") and farm.texts(css(".voters p")) == ["Ann, Bo, Cy"]
    expect anonymous().send(Server.ballots.voters(mill.id)) fails e and e.kind is :signed_out
  })
}

test "the voters are listed while a ballot is voted on, counted or decided"
    with scenarios, test_tabs {
  play(() => {
    (mill, stage) = (north_with_needs(), each(Reached.all))
    mill.go_on_to(stage)
    is_listed = stage is not :collecting and stage is not :called_off
    expect mill.bo.send(Server.ballots.voters(mill.id))?.join(", ")
      == if is_listed { some("Ann, Bo, Cy") } else { none }
    expect mill.tab(mill.bo).is_visible("Growers in this ballot") == is_listed
  })
}

test "the voters are that ballot's own, in order whatever their case, accents or spaces"
    with scenarios {
  play(() => {
    north = north_with_needs()
    mill = river_with_needs(north.officer, north.cy, north.bo)
    names: List<UserName> = ["Eva", " Zed", "Émile", "de Luca", "abe"]
    for i, name in names {
      expect accept(invite(mill.officer, name, "farm-{i}", :grower))
      mill.enter_need(signed_in("farm-{i}"), 10 + i)
    }

    mill.open_voting()
    expect north.ann.send(Server.ballots.voters(mill.id))?.join(",")
      == "abe,Bo,Cy,de Luca,Émile,Eva, Zed"
  })
}
