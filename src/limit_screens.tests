// The page's lists and forms for limits. Each scene begins at 9 am on Monday 7 June 2027.
import test_tabs { BrowserTab, css }
import time { Date }
import server/scenarios
import ../share/handing_back { Limit }
import ../share/queensland
import ./helpers/accounts { joined }
import ./helpers/checks { column }
import ./helpers/dates { between, june, onward, skip_to }
import ./helpers/scenes { decided_north, north_with_short_days, voting_crush }
import ./limits
import ./main { play }
import ./schedule { Days }

with scenarios

fn listed(farm: BrowserTab) -> List<Text> { farm.texts(css(".limits li > div")) }

fn fill_in(tab: BrowserTab, bins: Str, first: Int, last: Int?) {
  tab.type("Most bins each day", bins)
  tab.type("First day", "{june(first)}")
  if last is some(day) { tab.type("Last day", "{june(day)}") } else { tab.click("No last day") }
}

test "a grower sets and clears limits on a phone, and sees them as runs of days" with test_tabs {
  play(() => {
    mill = north_with_short_days()
    farm = mill.tab(mill.bo)
    farm.resize(390, 800)
    expect farm.is_visible("You have no limits from today on.")
    for (bins, first, last) in [(0, 8, 12), (20, 9, 9), (60, 10, 10)] {
      farm.click("Set a limit")
      expect farm.value("First day") == "2027-06-08" and farm.value("Last day") == "2027-06-08"
      fill_in(farm, "{bins}", first, last)
      farm.click("Save the limit")
    }

    expect listed(farm) == [
      "Not cutting Tuesday 8 June",
      "Up to 20 bins Wednesday 9 June",
      "Not cutting Friday 11 June to Saturday 12 June",
    ]

    farm.click("Clear Wednesday 9 June")
    farm.click("Clear the limit")
    farm.click("Set a limit")
    fill_in(farm, "0", 13, none)
    farm.click("Save the limit")
    expect listed(farm) == ["Not cutting Tuesday 8 June", "Not cutting From Friday 11 June on"]
    expect listed(mill.tab(mill.ann)).is_empty()
  })
}

test "a grower sees an officer's reason, and can clear that limit from tomorrow" with test_tabs {
  play(() => {
    mill = north_with_short_days()
    mill.set_limit_for("Bo", 0, onward(7), "Sold the farm")
    farm = mill.tab(mill.bo)
    reason = "From the traffic office: “Sold the farm”"
    expect listed(farm) == ["Not cutting From Monday 7 June on {reason}"]
    expect not mill.tab(mill.cy).screen().contains("Sold the farm")

    farm.click("Clear From Monday 7 June on")
    farm.click("Clear the limit")
    expect listed(farm) == ["Not cutting Monday 7 June {reason}"]
    expect farm.count(css(".limits li button")) == 0

    mill.set_limit_for("Bo", 60, between(7, 7), "My mistake")
    farm.reload()
    expect listed(farm) == ["No limit Monday 7 June From the traffic office: “My mistake”"]
  })
}

test "a refused limit says why beside its field, and keeps what was typed" with test_tabs {
  play(() => {
    mill = north_with_short_days()
    farm = mill.tab(mill.bo)
    farm.click("Set a limit")
    wrong: List<(Text, Int, Int, Text)> = [
      ("61", 8, 8, "A limit can't be over the daily need of 60."),
      ("-1", 8, 8, "Enter a whole number of bins, from 0 to the daily need."),
      ("2.5", 8, 8, "Enter a whole number."),
      ("0", 7, 8, "Start tomorrow or later, as today's trains are out."),
      ("0", 9, 8, "The last day can't be before the first."),
    ]

    for (bins, first, last, why) in wrong {
      fill_in(farm, bins, first, last)
      farm.click("Save the limit")
      expect farm.texts(css(".field-error")) == [why] and farm.value("Most bins each day") == bins
    }

    expect listed(farm).is_empty()
  })
}

test "limits are offered only in a decided ballot, to a grower with a need" with test_tabs {
  play(() => {
    mill = if each(true, false) { north_with_short_days() } else { voting_crush() }
    is_decided = mill.seen_by(mill.ann).stage is :decided(_)
    expect mill.tab(mill.ann).is_visible("Your limits") == is_decided
    expect not mill.tab(joined("Di")).is_visible("Your limits")
  })
}

fn rows(office: BrowserTab) -> List<Text> { office.texts(css(".limits tbody tr")) }

test "the officer sees everyone's runs of days, by name and then by date" with test_tabs {
  play(() => {
    mill = north_with_short_days()
    expect mill.tab(mill.officer).is_visible("Nobody has a limit from today on.")
    mill.set_limit(mill.bo, 0, between(8, 12))
    mill.set_limit(mill.bo, 20, between(9, 9))
    mill.set_limit(mill.bo, 60, between(10, 10))
    mill.set_limit_for("Cy", 15, onward(7), "Short of drivers")
    expect rows(mill.tab(mill.officer)) == [
      "Bo 60 0 Tuesday 8 June Clear",
      "Bo 60 20 Wednesday 9 June Clear",
      "Bo 60 0 Friday 11 June to Saturday 12 June Clear",
      "Cy 40 15 From Monday 7 June on Short of drivers Clear",
    ]

    expect not mill.tab(mill.ann).is_visible("Growers' limits")
  })
}

test "the officer sets and clears the limit of a grower who has left, each with a reason"
    with test_tabs {
  play(() => {
    mill = north_with_short_days()
    mill.set_disabled("Bo", true)
    office = mill.tab(mill.officer)
    office.click("Set a grower's limit")
    expect office.value("First day") == "2027-06-07"
    office.type("Grower", "bo")
    office.click("Bo (needs 60)")
    fill_in(office, "0", 7, none)
    office.click("Save the limit")
    expect office.count(css(".field-error")) == 1 and rows(office).is_empty()
    office.type("Reason, which they'll see", "Sold the farm")
    office.click("Save the limit")
    expect rows(office) == ["Bo 60 0 From Monday 7 June on Sold the farm Clear"]

    office.click("Clear Bo's limit, From Monday 7 June on")
    office.type("First day", "2027-06-09")
    office.type("Reason, which they'll see", "The sale fell through")
    office.click("Clear the limit")
    expect rows(office) == ["Bo 60 0 Monday 7 June to Tuesday 8 June Sold the farm Clear"]
    expect mill.bins_on(june(8)) == [34, 86, 0] and mill.bins_on(june(9)) == [24, 60, 36]
  })
}

test "an officer's form for a limit asks for a reason in the app's own words" with test_tabs {
  play(() => {
    mill = decided_north()
    mill.set_limit(mill.bo, 0, onward(8))
    (office, is_clearing) = (mill.tab(mill.officer), each(false, true))
    office.click(
      if is_clearing { "Clear Bo's limit, From Tuesday 8 June on" } else { "Set a grower's limit" }
    )
    office.click(if is_clearing { "Clear the limit" } else { "Save the limit" })
    expect office.texts(css(".field-error")).last() == "Give a reason of up to 300 characters."
  })
}

test "a grower can still read why an officer limited a day that has passed" with test_tabs {
  play(() => {
    mill = north_with_short_days()
    mill.set_limit_for("Bo", 0, between(7, 7), "Siding washed out")
    skip_to(june(8), 9h)
    farm = mill.tab(mill.bo)
    farm.click("1 earlier day")
    expect farm.is_visible("From the traffic office: “Siding washed out”")
  })
}

test "a run sheet that's already open gains its first limit" with test_tabs {
  play(() => {
    mill = north_with_short_days()
    sheet = mill.sheet_tab(june(8))
    mill.set_limit(mill.bo, 20, between(8, 8))
    scenarios.wait(10s)
    expect column(sheet, 3) == ["", "20", ""] and column(sheet, 4) == ["71", "20", "29"]
  })
}

fn clear_buttons(tab: BrowserTab) -> Int { tab.count(css(".limits button", text: "Clear")) }

fn after_7_june(days: Int) -> Date { june(7).plus_days(days) else never }

test "a page that's left open stops offering a grower Clear for a day that has begun"
    with test_tabs {
  play(() => {
    mill = decided_north()
    mill.set_limit(mill.bo, 0, between(8, 8))
    skip_to(june(7), 23h + 59m)
    (farm, office) = (mill.tab(mill.bo), mill.tab(mill.officer))
    expect clear_buttons(farm) == 1 and clear_buttons(office) == 1
    scenarios.wait(2m)
    expect listed(farm) == ["Not cutting Tuesday 8 June"]
    expect clear_buttons(farm) == 0 and clear_buttons(office) == 1
  })
}

test "Clear isn't offered for a run that starts 91 days ahead, until the next day" with test_tabs {
  play(() => {
    mill = decided_north()
    mill.set_limit(mill.bo, 0, onward(8))
    mill.set_limit(mill.bo, 60, Days { first: june(8), last: after_7_june(90) })
    skip_to(june(7), 23h + 59m)
    (farm, office) = (mill.tab(mill.bo), mill.tab(mill.officer))
    expect listed(farm) == ["Not cutting From Monday 6 September on"]
    expect clear_buttons(farm) == 0 and clear_buttons(office) == 0
    expect rows(office) == ["Bo 60 0 From Monday 6 September on"]

    scenarios.wait(2m)
    expect clear_buttons(farm) == 1 and clear_buttons(office) == 1
    is_officer = each(false, true)
    tab = if is_officer { office } else { farm }
    tab.click(css(".limits button", text: "Clear"))
    expect tab.value("First day") == "2027-09-06" and tab.is_checked("No last day")
    if is_officer { tab.type("Reason, which they'll see", "Replanted") }
    tab.click("Clear the limit")
    expect mill.tab(mill.officer).is_visible("Nobody has a limit from today on.")
  })
}

// Days after 7 June, near each end of those that can be changed.
type Ahead = Int where 0 <= it <= 2 or 88 <= it <= 90
data Drawn { choice: Choice, first: Ahead, last: Ahead? }

table Choice | bins: Limit {
  stopped    | 0
  some_bins  | 20
  all_bins   | 60
}

type DrawnLimits = List<Drawn> where it.size <= 4
type Nights = Int where 0 <= it <= 2

test "on a page left open, Clear is offered for just the runs that it can clear, and works" (
  drawn: DrawnLimits,
  nights: Nights,
  is_officer: Bool,
) with test_tabs {
  set_time_limit(2m)
  play(() => {
    mill = decided_north()
    for it in drawn {
      last = it.last.map(ahead => after_7_june(max(ahead, it.first)))
      mill.set_limit_for("Bo", it.choice.bins, Days { first: after_7_june(it.first), last }, "Wet")
    }

    tab = mill.tab(if is_officer { mill.officer } else { mill.bo })
    if nights > 0 { scenarios.wait(24h * nights - 9h + 1m) }
    soonest = if is_officer { nights } else { nights + 1 }
    changeable = List.filled_by(nights + 91 - soonest, i => after_7_june(soonest + i))
    for _ in 0..=2 * drawn.size {
      clearable = mill.bo.send(Server.limits.mine(mill.id))
        .filter(run => run.setting.limit is not none and changeable.any(day => run.days.has(day)))
      expect clear_buttons(tab) == clearable.size
      run = clearable.first() else return
      first = changeable.first_where(day => run.days.has(day)) else never
      tab.click(clear_label(run.days, is_officer))
      expect tab.value("First day") == "{first}"
      expect if run.days.last is some(last) {
        tab.value("Last day") == "{last}"
      } else {
        tab.is_checked("No last day")
      }

      if is_officer { tab.type("Reason, which they'll see", "Dry") }
      tab.click("Clear the limit")
      expect not tab.is_visible("Clear the limit")
      scenarios.wait(1s)
    }

    panic("a limit was never cleared")
  })
}

fn clear_label(days: Days, is_officer: Bool) -> Text {
  first = queensland.day_name(days.first)
  named = match days.last {
    none => "From {first} on"
    some(last) if last == days.first => first
    some(last) => "{first} to {queensland.day_name(last)}"
  }

  if is_officer { "Clear Bo's limit, {named}" } else { "Clear {named}" }
}
