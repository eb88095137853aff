// Who gets the bins on a short day with limits. Each scene begins at 9 am on Monday 7 June 2027,
// and bins are listed in the order of entry: Cy, Ann and Bo. limits.tests has which limits are
// accepted, and share/handing_back.tests the arithmetic by itself.
import calls { Edit }
import test_tabs { css }
import time { Date }
import server/scenarios { TestClient, kill, start }
import ../share/handing_back { Limit }
import ../share/methods { Need }
import ./ballot { Bins, Shortage }
import ./helpers/accounts { joined, signed_in }
import ./helpers/checks { column, mail_for, refusal, shares, totals }
import ./helpers/dates { between, june, onward, skip_to }
import ./helpers/mill { Mill }
import ./helpers/scenes { decided_north, north_with_short_days }
import ./limits
import ./main { play }
import ./needs
import ./roll
import ./short_days

with scenarios

// ## Passing bins on

test "the bins of a grower who isn't cutting go to the others, on just those days" with test_tabs {
  play(() => {
    mill = north_with_short_days()
    mill.set_limit(mill.bo, 0, between(8, 9))
    expect mill.bins_on(june(7)) == [24, 60, 36]
    expect mill.sheet_tab(june(7)).texts(css("thead th")) == ["Grower", "Need", "Send"]
    for day in [8, 9] {
      sheet = mill.sheet_tab(june(day))
      expect sheet.texts(css("thead th")) == ["Grower", "Need", "Limit", "Send"]
      expect column(sheet, 1) == ["Ann", "Bo", "Cy"] and column(sheet, 2) == ["100", "60", "40"]
      expect column(sheet, 3) == ["", "0", ""] and column(sheet, 4) == ["86", "0", "34"]
      expect totals(sheet) == ["To send out", "120 bins", "Short by", "20 bins"]
    }

    expect shares(mill.tab(mill.bo))
      == ["Your share 36 bins 24 short", "Not cutting", "Not cutting"]
    expect shares(mill.tab(mill.cy))
      == ["Your share 24 bins 16 short", "Your share 34 bins 6 short", "Your share 34 bins 6 short"]
    expect mill.tab(mill.cy).count(css("p", text: "Derailment: 120 of 200 bins")) == 3
  })
}

test "they're passed on by the recorded method" {
  play(() => {
    is_equal_bins = each(true, false)
    mill = north_with_short_days(if is_equal_bins { :equal_bins } else { :equal_cuts })
    mill.set_limit(mill.bo, 0, between(8, 9))
    expect mill.bins_on(june(8)) == if is_equal_bins { [40, 80, 0] } else { [30, 90, 0] }
  })
}

test "a limit caps what's passed on to its grower, and the rest is spare" with test_tabs {
  play(() => {
    mill = north_with_short_days()
    mill.set_limit(mill.ann, 70, between(8, 8))
    expect mill.bins_on(june(8)) == [24, 60, 36]
    expect shares(mill.tab(mill.ann))[1] == "Your share 60 bins 10 short"
    expect mill.tab(mill.ann).is_visible("Your limit is 70 bins.")

    mill.set_limit(mill.bo, 20, between(8, 8))
    expect mill.bins_on(june(8)) == [30, 70, 20]
    mill.set_limit(mill.bo, 0, between(8, 8))
    expect mill.bins_on(june(8)) == [40, 70, 0]
    sheet = mill.sheet_tab(june(8))
    expect totals(sheet) == ["To send out", "110 bins", "Short by", "0 bins", "Spare", "10 bins"]

    for grower in [copy mill.cy, copy mill.ann] { mill.set_limit(grower, 0, between(8, 8)) }
    sheet.reload()
    expect totals(sheet) == ["To send out", "0 bins", "Short by", "0 bins", "Spare", "120 bins"]
    expect column(sheet, 4) == ["0", "0", "0"]
  })
}

// Sets a limit for 8 June, and returns that run sheet's bins.
fn bins_after(mill: Mill, grower: TestClient, limit: Limit) -> List<Int> {
  mill.set_limit(grower, limit, between(8, 8))
  mill.bins_on(june(8))
}

test "bins are spare only once nobody can fill more" with test_tabs {
  play(() => {
    mill = north_with_short_days()
    expect bins_after(mill, mill.bo, 0) == [34, 86, 0]
    expect bins_after(mill, mill.ann, 70) == [40, 70, 0]
    expect totals(mill.sheet_tab(june(8)))[2..] == ["Short by", "0 bins", "Spare", "10 bins"]
  })
}

// Another ballot, decided in proportion, whose other growers have these needs.
fn south_line(needs: [Need], available: Bins) -> (Mill, List<TestClient>) {
  north = north_with_short_days()
  growers = List.filled_by(needs.size, i => (joined("south{i}"), needs[i]))
  south = north.decided_ballot("South", growers)
  south.post_short_day(june(8), available)
  (south, growers.map(it => copy it.0))
}

test "bins that take someone over their limit are handed back in turn" {
  play(() => {
    (south, growers) = south_line([40, 100, 60, 50], 150)
    expect south.bins_on(june(8)) == [24, 60, 36, 30]
    expect bins_after(south, growers[2], 0) == [32, 79, 0, 39]
    expect bins_after(south, growers[1], 70) == [36, 70, 0, 44]
    expect bins_after(south, growers[3], 42) == [38, 70, 0, 42]
  })
}

// NOTES.md has this as a known limit.
test "one grower's lower limit can cost another a bin" {
  play(() => {
    (south, growers) = south_line([90, 70, 70, 20], 150)
    expect south.bins_on(june(8)) == [54, 42, 42, 12]
    expect bins_after(south, growers[0], 51) == [51, 43, 43, 13]
    expect bins_after(south, growers[0], 50) == [50, 44, 44, 12]
  })
}

// ## A limit only caps

test "a limit of 70 gets 70 where no limit gets 71, and only Cy is emailed" with test_tabs {
  play(() => {
    mill = north_with_short_days()
    expect bins_after(mill, mill.bo, 20) == [29, 71, 20]
    expect mail_for(() => mill.set_limit(mill.ann, 70, between(8, 8)))
      == ["Cy, North: your bins on a short day have changed."]
    expect mill.bins_on(june(8)) == [30, 70, 20]
    expect shares(mill.tab(mill.ann))[1] == "Your share 70 bins need met"
  })
}

test "limits above what their growers get move no bins, and email nobody" with test_tabs {
  play(() => {
    mill = north_with_short_days()
    mill.set_limit(mill.bo, 20, between(8, 8))
    expect mail_for(() => mill.set_limit(mill.ann, 75, between(8, 8))).is_empty()
    expect mill.bins_on(june(8)) == [29, 71, 20]
    expect shares(mill.tab(mill.ann))[1] == "Your share 71 bins 4 short"
    expect mail_for(() => mill.set_limit(mill.cy, 30, between(8, 8))).is_empty()
    expect mill.bins_on(june(8)) == [29, 71, 20]
  })
}

test "a limit only caps with equal cuts" {
  play(() => {
    mill = north_with_short_days(:equal_cuts)
    expect bins_after(mill, mill.bo, 20) == [20, 80, 20]
    expect bins_after(mill, mill.ann, 80) == [20, 80, 20]
    expect bins_after(mill, mill.ann, 75) == [25, 75, 20]
  })
}

test "a limit only caps with equal bins" {
  play(() => {
    mill = north_with_short_days(:equal_bins)
    mill.set_limit(mill.bo, 20, between(8, 8))
    expect bins_after(mill, mill.ann, 70) == [40, 60, 20]
  })
}

test "a limit doesn't cost its grower an odd bin" {
  play(() => {
    (south, growers) = south_line([1, 3, 3, 2], 4)
    expect south.bins_on(june(8)) == [1, 1, 1, 1]
    expect bins_after(south, growers[3], 0) == [1, 2, 1, 0]
    expect bins_after(south, growers[1], 2) == [1, 2, 1, 0]
  })
}

// ## What a limit applies to

test "a limit holds on a day that's posted after it was set" {
  play(() => {
    mill = north_with_short_days()
    mill.set_limit(mill.bo, 0, between(8, 12))
    mill.set_limit(mill.bo, 20, between(9, 9))
    mill.set_limit(mill.bo, 60, between(10, 10))
    for day in [10, 11] { mill.post_short_day(june(day), 120) }
    expect [9, 10, 11].map(day => mill.bins_on(june(day)))
      == [[29, 71, 20], [24, 60, 36], [34, 86, 0]]
  })
}

test "a grower who has left gets no bins from today, for as long as the ballot is used" {
  play(() => {
    var mill = north_with_short_days()
    mill.set_limit_for("Bo", 0, onward(7), "Sold the farm")
    for day in 7..=9 { expect mill.bins_on(june(day)) == [34, 86, 0] }
    mill.set_limit(mill.bo, 60, between(8, 8))
    expect [7, 8, 9].map(day => mill.bins_on(june(day))) == [[34, 86, 0], [24, 60, 36], [34, 86, 0]]

    skip_to(Date.of(2027, 10, 1) else never, 9h)
    mill.officer = signed_in("admin")
    second = Date.of(2027, 10, 2) else never
    mill.post_short_day(second, 120)
    expect mill.bins_on(second) == [34, 86, 0]
  })
}

test "from midnight, nothing changes a day's limits or bins" with test_tabs {
  play(() => {
    mill = north_with_short_days()
    mill.set_limit(mill.bo, 0, onward(8))
    skip_to(june(9), 0s)
    expect refusal(() => mill.set_limit_for("Bo", 60, onward(8), "Back at work"))
      == "That day has already passed."
    mill.set_limit_for("Bo", 60, onward(9), "Back at work")
    expect mill.bins_on(june(9)) == [24, 60, 36]

    for step in 0..3 {
      if step == 1 { mill.set_disabled("Bo", true) }
      if step == 2 {
        kill()
        start([])
      }

      sheet = mill.sheet_tab(june(8))
      expect column(sheet, 3) == ["", "0", ""] and column(sheet, 4) == ["86", "0", "34"]
      sheet.close()
    }
  })
}

test "the total need, the forecasts and the rules for posting all ignore limits" with test_tabs {
  play(() => {
    mill = north_with_short_days()
    outlook = Server.needs.outlook(mill.id)
    comparison = Server.roll.taking_part(mill.id)
    before = (mill.seen_by(mill.bo), mill.bo.send(outlook), mill.officer.send(comparison))
    mill.set_limit(mill.bo, 0, between(8, 8))
    expect (mill.seen_by(mill.bo), mill.bo.send(outlook), mill.officer.send(comparison)) == before
    expect before.0.total_need == 200

    posted = Shortage { cause: "Derailment", available: 120 }
    (eased, enough) = (Shortage { ..posted, available: 150 }, Shortage { ..posted, available: 200 })
    _ = mill.officer.send(Server.short_days.change(mill.id, june(8), Edit.of(posted, eased)))
    expect mill.bins_on(june(8)) == [40, 100, 0]
    expect totals(mill.sheet_tab(june(8)))[4..] == ["Spare", "10 bins"]
    to_enough = Server.short_days.change(mill.id, june(8), Edit.of(eased, enough))
    expect refusal(() => { _ = mill.officer.send(to_enough) }).contains("isn't a shortage")
  })
}

test "a limit belongs to one ballot, and frees no date in another" {
  play(() => {
    mill = north_with_short_days()
    rerun = mill.decided_ballot("Rerun", [(copy mill.bo, 60), (joined("Di"), 40)])
    for day in [8, 10] { mill.set_limit(mill.bo, 0, between(day, day)) }
    expect refusal(() => rerun.post_short_day(june(8), 50)).contains("already posted in “North”")
    rerun.post_short_day(june(10), 50)
    expect rerun.bins_on(june(10)) == [30, 20]
    expect mill.bo.send(Server.limits.mine(rerun.id)).is_empty()
  })
}

test "a limit with no last day stays behind when its ballot is replaced" {
  play(() => {
    north = decided_north()
    north.set_limit(north.bo, 20, onward(8))
    newer = north.decided_ballot("New season", [(north.ann, 50), (north.bo, 110)])
    newer.post_short_day(june(20), 120)
    expect newer.bins_on(june(20)) == [37, 83]
    expect north.bo.send(Server.limits.mine(newer.id)).is_empty()
    expect north.bo.send(Server.limits.mine(north.id)).map(it => (it.days, it.setting.limit))
      == [(onward(8), some(20))]
  })
}
