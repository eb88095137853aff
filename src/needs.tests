import test_tabs { css, wait }
import server/scenarios
import ../share/methods { Method }
import ./ballots
import ./helpers/accounts { joined, signed_in }
import ./helpers/mill { Reached }
import ./helpers/scenes { crush_with_needs, crush_without_needs }
import ./main { play }

with scenarios

test "a grower enters, changes and withdraws a need, and the totals follow" with test_tabs {
  play(() => {
    mill = crush_without_needs()
    mill.enter_need(mill.bo, 60)
    farm = mill.tab(mill.ann)
    for (need, total) in [("25", "85 bins"), ("140", "200 bins")] {
      farm.type("Your daily need", need)
      farm.click("Save my need")
      expect farm.texts(css(".stats dd")) == ["{need} bins", "2", total]
    }

    expect farm.texts(css(".shortages .muted"))
      == ["80 short, enough for 60% of the need", "150 short, enough for 25% of the need"]

    farm.click("Withdraw it")
    farm.click("Withdraw")
    expect farm.texts(css(".stats dd")) == ["1", "60 bins"] and farm.value("Your daily need") == ""
    expect farm.is_visible("Enough for everyone")
  })
}

test "a need that isn't a sensible whole number is explained" with test_tabs {
  play(() => {
    mill = crush_without_needs()
    farm = mill.tab(mill.ann)
    farm.type("Your daily need", each("0", "-4", "2001", "12.5"))
    farm.click("Save my need")
    expect farm.screen().contains("Enter a whole number")
    expect mill.seen_by(mill.ann).my_need is none
  })
}

test "an officer can't enter a need, and a stale screen can't overwrite one" {
  play(() => {
    mill = crush_with_needs()
    expect mill.enter_need(mill.officer, 10) fails e and e.kind is :forbidden

    stale = Server.needs.enter(mill.id, Edit<Need?>.of(none, 99))
    expect mill.ann.send(stale) fails e and e.code == "changed_elsewhere"
    expect mill.seen_by(mill.ann).total_need == 200
  })
}

test "a stale screen can't withdraw a need" {
  play(() => {
    mill = crush_with_needs()
    expect mill.ann.send(Server.needs.withdraw(mill.id, Seen<Need?>.of(25))) fails e
      and e.code == "changed_elsewhere"
  })
}

test "each ballot has its own needs" {
  play(() => {
    mill = crush_with_needs()
    other = mill.ann.send(Server.ballots.one(mill.officer.send(Server.ballots.start("2028"))))
    expect other.my_need is none and other.total_need == 0 and other.grower_count == 0
  })
}

test "a grower sees their own bins in each shortage, as others enter their needs" with test_tabs {
  play(() => {
    mill = crush_without_needs()
    mill.enter_need(mill.bo, 60)
    farm = mill.tab(mill.bo)
    expect farm.texts(css("article.method-equal_cuts strong")) == ["60 bins", "50 bins"]

    mill.enter_need(mill.cy, 120)
    mill.enter_need(mill.ann, 20)
    wait(15s)
    expect farm.texts(css("article.method-proportional .share"))
      == ["Loco down 36 bins 24 short", "Flood 15 bins 45 short"]
    expect farm.texts(css("article.method-equal_bins strong")) == ["50 bins", "17 bins"]
    expect farm.texts(css("article.method-equal_cuts strong")) == ["30 bins", "0 bins"]
  })
}

test "the slider and its drawings show a grower's bins in any shortage" with test_tabs {
  play(() => {
    mill = crush_with_needs()
    farm = mill.tab(mill.cy)
    farm.type("Bins at the mill", "14")
    expect farm.is_visible("The mill has 140 of 200 bins")
    expect farm.texts(css(".any-shortage strong")) == ["84 bins", "60 bins", "100 bins"]

    train = farm.attribute(css(".any-shortage .method-proportional .train div"), "style") else ""
    dot = farm.attribute(css(".dot.method-equal_bins"), "style") else ""
    expect train.contains("width: 70%") and dot.contains("left: 70%") and dot.contains("bottom: 50")
  })
}

test "each of a grower's figures is under the name of the method that gives it" with test_tabs {
  play(() => {
    mill = crush_with_needs()
    farm = mill.tab(mill.cy)
    expect farm.texts(css("article h3")) == ["In proportion", "Equal bins", "Equal cuts"]
    expect farm.texts(css("article > p")) == [
      "Everyone gets the same fraction of their need.",
      "Everyone gets the same number of bins, up to their need.",
      "Everyone loses the same number of bins, down to zero.",
    ]
    expect farm.texts(css("article strong"))
      == ["72 bins", "30 bins", "50 bins", "17 bins", "90 bins", "50 bins"]
    expect farm.texts(css(".any-shortage .share")) == [
      "In proportion 90 bins 30 short",
      "Equal bins 70 bins 50 short",
      "Equal cuts 103 bins 17 short",
    ]
  })
}

test "the first to enter an equal need gets the odd bin, even after changing it" {
  play(() => {
    mill = crush_without_needs()
    for grower in [copy mill.cy, copy mill.ann, copy mill.bo] { mill.enter_need(grower, 30) }
    mill.enter_need(mill.cy, 31)
    mill.enter_need(mill.cy, 30)
    for (grower, in_flood) in [(copy mill.cy, 17), (copy mill.ann, 17), (copy mill.bo, 16)] {
      mine = grower.send(Server.needs.outlook(mill.id)) else never
      expect Method.all.all(method => mine.forecasts[1].outcome.bins.get(method) == in_flood)
    }
  })
}

test "the chart is marked as provisional before any shortage has been entered" with test_tabs {
  play(() => {
    (officer, ann) = (signed_in("admin"), joined("ann"))
    id = officer.send(Server.ballots.start("2027 crush"))
    _ = ann.send(Server.needs.enter(id, Edit<Need?>.of(none, 20)))
    expect ann.open_tab("/ballots/{id}").screen().contains("These figures will move")
  })
}

test "each section with a grower's outcomes is marked as provisional just until voting opens"
    with test_tabs {
  play(() => {
    (mill, stage) = (crush_with_needs(), each(Reached.all))
    mill.go_on_to(stage)
    sections = mill.tab(mill.bo).texts(css("section")).filter(it => it.contains("Equal cuts"))
    expect sections.is_empty() == (stage is :called_off)
    for section in sections {
      expect section.contains("These figures will move") == (stage is :collecting)
    }
  })
}
