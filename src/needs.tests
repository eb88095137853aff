import test_tabs { css }
import server/scenarios
import ./main { play }
import ./scenes { mill_with_needs, new_mill }
import ./ballots

with scenarios

test "a grower enters, changes and withdraws a need, and the totals follow" with test_tabs {
  play(() => {
    mill = new_mill()
    mill.enter_need(mill.bo, 60)
    farm = mill.tab(mill.ann)
    for (need, total) in [("25", "85 bins"), ("140", "200 bins")] {
      farm.type("Your daily need", need)
      farm.click("Save my need")
      expect farm.texts(css(".stats dd")) == ["{need} bins", "2", total]
    }

    expect farm.texts(css(".shortages .muted"))
      == ["80 short, so 60% of the need", "150 short, so 25% of the need"]

    farm.click("Withdraw it")
    farm.click("Withdraw")
    expect farm.texts(css(".stats dd")) == ["1", "60 bins"] and farm.value("Your daily need") == ""
    expect farm.is_visible("Enough for everyone")
  })
}

test "a need that isn't a sensible whole number is explained" with test_tabs {
  play(() => {
    mill = new_mill()
    farm = mill.tab(mill.ann)
    farm.type("Your daily need", each("0", "-4", "2001", "12.5"))
    farm.click("Save my need")
    expect farm.screen().contains("Enter a whole number")
    expect mill.seen_by(mill.ann).my_need is none
  })
}

test "an officer can't enter a need, and a stale screen can't overwrite one" {
  play(() => {
    mill = mill_with_needs()
    expect mill.enter_need(mill.officer, 10) fails e and e.kind is :forbidden

    stale = Server.needs.enter(mill.id, Edit<Need?>.of(none, 99))
    expect mill.ann.send(stale) fails e and e.code == "changed_elsewhere"
    expect mill.seen_by(mill.ann).total_need == 200
  })
}

test "each ballot has its own needs" {
  play(() => {
    mill = mill_with_needs()
    other = mill.ann.send(Server.ballots.one(mill.officer.send(Server.ballots.start("2028"))))
    expect other.my_need is none and other.total_need == 0 and other.grower_count == 0
  })
}
