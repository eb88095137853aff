// An open form keeps what was typed while others change the ballot.
import calls { Seen }
import test_tabs { BrowserTab, css }
import server/scenarios { wait }
import ./ballot { Bins, Shortage }
import ./main { play }
import ./needs
import ./people { invited }
import ./scenes { Mill, decided_north, june, mill_with_needs }
import ./shared_days { remove_day }
import ./shortages
import ../share/methods { Need }

with scenarios

fn Mill.add_shortage(self, available: Bins) {
  @officer.send(Server.shortages.add(@id, Shortage { cause: "Storm", available }))
}

fn Mill.remove_shortages(self) {
  for scenario in @seen_by(@officer).scenarios {
    @officer.send(Server.shortages.remove(@id, Seen.of(scenario)))
  }
}

fn errors(tab: BrowserTab) -> List<Text> { tab.texts(css(".form-error, .field-error")) }

test "forms for a limit and a short day stay when the first coming day is posted" with test_tabs {
  play(() => {
    mill = decided_north()
    (farm, office) = (mill.tab(mill.bo), mill.tab(invited("Clerk", :officer).0))
    farm.click("Set a limit")
    farm.type("Most bins each day", "20")
    office.click("Post a short day")
    office.type("Day", "2027-06-09")
    office.type("Cause", "Flood")
    office.type("Bins available", "100")

    mill.post_short_day(june(8), 120)
    wait(5s)
    expect farm.screen().contains("Derailment") and office.screen().contains("Derailment")
    expect farm.is_visible("Save the limit") and farm.value("Most bins each day") == "20"
    expect office.value("Day") == "2027-06-09" and office.value("Bins available") == "100"
    farm.click("Save the limit")
    wait(5s)
    office.click("Share the bins")
    expect mill.bins_on(june(8)) == [29, 71, 20] and mill.bins_on(june(9)) == [20, 50, 30]
  })
}

test "a form for a limit stays when the last coming day is removed" with test_tabs {
  play(() => {
    mill = decided_north()
    mill.post_short_day(june(8), 120)
    farm = mill.tab(mill.bo)
    farm.click("Set a limit")
    farm.type("Most bins each day", "20")
    remove_day(mill, june(8))
    wait(5s)
    expect farm.is_visible("No short days are coming up.") and farm.is_visible("Save the limit")
    farm.click("Save the limit")
    expect farm.texts(css(".limits li > div")) == ["Up to 20 bins Tuesday 8 June"]
  })
}

test "the form for sending back the only need stays when shortages come and go" with test_tabs {
  play(() => {
    mill = mill_with_needs()
    mill.remove_shortages()
    for name in ["ann", "cy"] { mill.send_back(name) }
    office = mill.tab(mill.officer)
    office.click("Send back bo's need")
    office.type("Reason", "Too high")
    mill.add_shortage(10)
    wait(5s)
    expect office.is_visible("Send it back") and office.value("Reason") == "Too high"

    is_withdrawn = each(false, true)
    if is_withdrawn {
      mill.bo.send(Server.needs.withdraw(mill.id, Seen<Need?>.of(60)))
    } else {
      mill.remove_shortages()
    }

    wait(5s)
    expect office.is_visible("Send it back") and office.value("Reason") == "Too high"
    office.click("Send it back")
    if is_withdrawn {
      expect errors(office) == ["That need is no longer in the ballot."]
      expect office.value("Reason") == "Too high" and mill.seen_by(mill.bo).my_send_back is none
    } else {
      expect mill.seen_by(mill.bo).my_send_back == "Too high"
    }
  })
}
