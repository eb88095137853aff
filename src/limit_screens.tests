// The page's lists and forms for limits. Each scene begins at 9 am on Monday 7 June 2027.
import test_tabs { BrowserTab, css }
import time { Date }
import server/scenarios
import ./account { joined }
import ./main { play }
import ./scenes { between, decided_north, june, june_mill, onward, skip_to, voting_mill }
import ./schedule { Days }

with scenarios

fn listed(farm: BrowserTab) -> List<Text> { farm.texts(css(".limits li > div")) }

fn fill_in(tab: BrowserTab, bins: Str, first: Int, last: Int?) {
  tab.type("Most bins each day", bins)
  tab.type("First day", "{june(first)}")
  if last is some(day) { tab.type("Last day", "{june(day)}") } else { tab.click("No last day") }
}

test "a grower sets and clears limits on a phone, and sees them as runs of days" with test_tabs {
  play(() => {
    mill = june_mill()
    farm = mill.tab(mill.bo)
    farm.resize(390, 800)
    expect farm.is_visible("You have no limits from today on.")
    for (bins, first, last) in [(0, 8, 12), (20, 9, 9), (60, 10, 10)] {
      farm.click("Set a limit")
      expect farm.value("First day") == "2027-06-08" and farm.value("Last day") == "2027-06-08"
      fill_in(farm, "{bins}", first, last)
      farm.click("Save the limit")
    }

    expect listed(farm) == [
      "Not cutting Tuesday 8 June",
      "Up to 20 bins Wednesday 9 June",
      "Not cutting Friday 11 June to Saturday 12 June",
    ]

    farm.click("Clear Wednesday 9 June")
    farm.click("Clear the limit")
    farm.click("Set a limit")
    fill_in(farm, "0", 13, none)
    farm.click("Save the limit")
    expect listed(farm) == ["Not cutting Tuesday 8 June", "Not cutting From Friday 11 June on"]
    expect listed(mill.tab(mill.ann)).is_empty()
  })
}

test "a grower sees an officer's reason, and can clear that limit from tomorrow" with test_tabs {
  play(() => {
    mill = june_mill()
    mill.set_limit_for("Bo", 0, onward(7), "Sold the farm")
    farm = mill.tab(mill.bo)
    reason = "From the traffic office: “Sold the farm”"
    expect listed(farm) == ["Not cutting From Monday 7 June on {reason}"]
    expect not mill.tab(mill.cy).screen().contains("Sold the farm")

    farm.click("Clear From Monday 7 June on")
    farm.click("Clear the limit")
    expect listed(farm) == ["Not cutting Monday 7 June {reason}"]
    expect farm.count(css(".limits li button")) == 0

    mill.set_limit_for("Bo", 60, between(7, 7), "My mistake")
    farm.reload()
    expect listed(farm) == ["No limit Monday 7 June From the traffic office: “My mistake”"]
  })
}

test "a refused limit says why beside its field, and keeps what was typed" with test_tabs {
  play(() => {
    mill = june_mill()
    farm = mill.tab(mill.bo)
    farm.click("Set a limit")
    wrong: List<(Text, Int, Int, Text)> = [
      ("61", 8, 8, "A limit can't be over the daily need of 60."),
      ("-1", 8, 8, "Enter a whole number of bins, from 0 to the daily need."),
      ("2.5", 8, 8, "Enter a whole number."),
      ("0", 7, 8, "Start tomorrow or later, as today's trains are out."),
      ("0", 9, 8, "The last day can't be before the first."),
    ]

    for (bins, first, last, why) in wrong {
      fill_in(farm, bins, first, last)
      farm.click("Save the limit")
      expect farm.texts(css(".field-error")) == [why] and farm.value("Most bins each day") == bins
    }

    expect listed(farm).is_empty()
  })
}

test "limits are offered only in a decided ballot, to a grower with a need" with test_tabs {
  play(() => {
    mill = if each(true, false) { june_mill() } else { voting_mill() }
    is_decided = mill.seen_by(mill.ann).stage is :decided(_)
    expect mill.tab(mill.ann).is_visible("Your limits") == is_decided
    expect not mill.tab(joined("Di")).is_visible("Your limits")
  })
}

fn rows(office: BrowserTab) -> List<Text> { office.texts(css(".limits tbody tr")) }

test "the officer sees everyone's runs of days, by name and then by date" with test_tabs {
  play(() => {
    mill = june_mill()
    expect mill.tab(mill.officer).is_visible("Nobody has a limit from today on.")
    mill.set_limit(mill.bo, 0, between(8, 12))
    mill.set_limit(mill.bo, 20, between(9, 9))
    mill.set_limit(mill.bo, 60, between(10, 10))
    mill.set_limit_for("Cy", 15, onward(7), "Short of drivers")
    expect rows(mill.tab(mill.officer)) == [
      "Bo 60 0 Tuesday 8 June Clear",
      "Bo 60 20 Wednesday 9 June Clear",
      "Bo 60 0 Friday 11 June to Saturday 12 June Clear",
      "Cy 40 15 From Monday 7 June on Short of drivers Clear",
    ]

    expect not mill.tab(mill.ann).is_visible("Growers' limits")
  })
}

test "the officer sets and clears the limit of a grower who has left, each with a reason"
    with test_tabs {
  play(() => {
    mill = june_mill()
    mill.set_disabled("Bo", true)
    office = mill.tab(mill.officer)
    office.click("Set a grower's limit")
    expect office.value("First day") == "2027-06-07"
    office.type("Grower", "bo")
    office.click("Bo (needs 60)")
    fill_in(office, "0", 7, none)
    office.click("Save the limit")
    expect office.count(css(".field-error")) == 1 and rows(office).is_empty()
    office.type("Reason, which they'll see", "Sold the farm")
    office.click("Save the limit")
    expect rows(office) == ["Bo 60 0 From Monday 7 June on Sold the farm Clear"]

    office.click("Clear Bo's limit, From Monday 7 June on")
    office.type("First day", "2027-06-09")
    office.type("Reason, which they'll see", "The sale fell through")
    office.click("Clear the limit")
    expect rows(office) == ["Bo 60 0 Monday 7 June to Tuesday 8 June Sold the farm Clear"]
    expect mill.bins_on(june(8)) == [34, 86, 0] and mill.bins_on(june(9)) == [24, 60, 36]
  })
}

fn clear_buttons(tab: BrowserTab) -> Int { tab.count(css(".limits button", text: "Clear")) }

fn after_7_june(days: Int) -> Date { june(7).plus_days(days) else never }

test "a page that's left open stops offering a grower Clear for a day that has begun"
    with test_tabs {
  play(() => {
    mill = decided_north()
    mill.set_limit(mill.bo, 0, between(8, 8))
    skip_to(june(7), 23h + 59m)
    (farm, office) = (mill.tab(mill.bo), mill.tab(mill.officer))
    expect clear_buttons(farm) == 1 and clear_buttons(office) == 1
    scenarios.wait(2m)
    expect listed(farm) == ["Not cutting Tuesday 8 June"]
    expect clear_buttons(farm) == 0 and clear_buttons(office) == 1
  })
}

test "Clear isn't offered for a run that starts 91 days ahead, until the next day" with test_tabs {
  play(() => {
    mill = decided_north()
    mill.set_limit(mill.bo, 0, onward(8))
    mill.set_limit(mill.bo, 60, Days { first: june(8), last: after_7_june(90) })
    skip_to(june(7), 23h + 59m)
    (farm, office) = (mill.tab(mill.bo), mill.tab(mill.officer))
    expect listed(farm) == ["Not cutting From Monday 6 September on"]
    expect clear_buttons(farm) == 0 and clear_buttons(office) == 0
    expect rows(office) == ["Bo 60 0 From Monday 6 September on"]

    scenarios.wait(2m)
    expect clear_buttons(farm) == 1 and clear_buttons(office) == 1
    is_officer = each(false, true)
    tab = if is_officer { office } else { farm }
    tab.click(css(".limits button", text: "Clear"))
    expect tab.value("First day") == "2027-09-06" and tab.is_checked("No last day")
    if is_officer { tab.type("Reason, which they'll see", "Replanted") }
    tab.click("Clear the limit")
    expect mill.tab(mill.officer).is_visible("Nobody has a limit from today on.")
  })
}

test "the page on the methods explains handing back, with an example" with test_tabs {
  play(() => {
    tab = joined("ann").open_tab("/methods")
    expect tab.count(css(".handing-back li")) == 5
    expect tab.texts(css(".handing-back li"))[2].contains("locked need less what they already have")
    expect tab.is_visible("A limit only caps what you would have got.")
    expect tab.is_visible(
      "In proportion, the three farms share 120 bins as 12, 36 and 72. If the medium farm isn't cutting, the small farm gets 17 and the large farm 103."
    )

    expect tab.is_visible(
      "If the large farm then sets a limit of 102, it gets 102, and the small farm 18."
    )
  })
}
