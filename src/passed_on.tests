// Short days with limits. Each scene begins at 9 am on Monday 7 June 2027, and bins are listed as
// Cy's, Ann's and Bo's.
import calls { Edit }
import tasks
import test_tabs { css }
import time { Date }
import server/scenarios { kill, start }
import ./ballot { Shortage }
import ./helpers/accounts { id_of, joined, signed_in }
import ./helpers/checks { column, refusal, shares, totals }
import ./helpers/dates { between, june, onward, skip_to }
import ./helpers/scenes { north_with_short_days }
import ./limits
import ./main { play }
import ./needs
import ./roll
import ./short_days

with scenarios

test "the bins of a grower who isn't cutting go to the others, on just those days" with test_tabs {
  play(() => {
    mill = north_with_short_days()
    mill.set_limit(mill.bo, 0, between(8, 9))
    expect mill.bins_on(june(7)) == [24, 60, 36]
    expect mill.sheet_tab(june(7)).texts(css("thead th")) == ["Grower", "Need", "Send"]
    for day in [8, 9] {
      sheet = mill.sheet_tab(june(day))
      expect sheet.texts(css("thead th")) == ["Grower", "Need", "Limit", "Send"]
      expect column(sheet, 1) == ["Ann", "Bo", "Cy"] and column(sheet, 2) == ["100", "60", "40"]
      expect column(sheet, 3) == ["", "0", ""] and column(sheet, 4) == ["86", "0", "34"]
      expect totals(sheet) == ["To send out", "120 bins", "Short by", "20 bins"]
    }

    expect shares(mill.tab(mill.bo))
      == ["Your share 36 bins 24 short", "Not cutting", "Not cutting"]
    expect shares(mill.tab(mill.cy))
      == ["Your share 24 bins 16 short", "Your share 34 bins 6 short", "Your share 34 bins 6 short"]
    expect mill.tab(mill.cy).count(css("p", text: "Derailment: 120 of 200 bins")) == 3
  })
}

test "a run sheet that's already open gains its first limit" with test_tabs {
  play(() => {
    mill = north_with_short_days()
    sheet = mill.sheet_tab(june(8))
    mill.set_limit(mill.bo, 20, between(8, 8))
    scenarios.wait(10s)
    expect column(sheet, 3) == ["", "20", ""] and column(sheet, 4) == ["71", "20", "29"]
  })
}

test "they're passed on by the recorded method" {
  play(() => {
    is_equal_bins = each(true, false)
    mill = north_with_short_days(if is_equal_bins { :equal_bins } else { :equal_cuts })
    mill.set_limit(mill.bo, 0, between(8, 9))
    expect mill.bins_on(june(8)) == if is_equal_bins { [40, 80, 0] } else { [30, 90, 0] }
  })
}

test "a limit caps what's passed on to its grower, and the rest is spare" with test_tabs {
  play(() => {
    mill = north_with_short_days()
    mill.set_limit(mill.ann, 70, between(8, 8))
    expect mill.bins_on(june(8)) == [24, 60, 36]
    expect shares(mill.tab(mill.ann))[1] == "Your share 60 bins 10 short"
    expect mill.tab(mill.ann).is_visible("Your limit is 70 bins.")

    mill.set_limit(mill.bo, 20, between(8, 8))
    expect mill.bins_on(june(8)) == [30, 70, 20]
    mill.set_limit(mill.bo, 0, between(8, 8))
    expect mill.bins_on(june(8)) == [40, 70, 0]
    sheet = mill.sheet_tab(june(8))
    expect totals(sheet) == ["To send out", "110 bins", "Short by", "0 bins", "Spare", "10 bins"]

    for grower in [copy mill.cy, copy mill.ann] { mill.set_limit(grower, 0, between(8, 8)) }
    sheet.reload()
    expect totals(sheet) == ["To send out", "0 bins", "Short by", "0 bins", "Spare", "120 bins"]
    expect column(sheet, 4) == ["0", "0", "0"]
  })
}

test "a limit holds on a day that's posted after it was set" {
  play(() => {
    mill = north_with_short_days()
    mill.set_limit(mill.bo, 0, between(8, 12))
    mill.set_limit(mill.bo, 20, between(9, 9))
    mill.set_limit(mill.bo, 60, between(10, 10))
    for day in [10, 11] { mill.post_short_day(june(day), 120) }
    expect [9, 10, 11].map(day => mill.bins_on(june(day)))
      == [[29, 71, 20], [24, 60, 36], [34, 86, 0]]
  })
}

test "a grower who has left gets no bins from today, for as long as the ballot is used" {
  play(() => {
    var mill = north_with_short_days()
    mill.set_limit_for("Bo", 0, onward(7), "Sold the farm")
    for day in 7..=9 { expect mill.bins_on(june(day)) == [34, 86, 0] }
    mill.set_limit(mill.bo, 60, between(8, 8))
    expect [7, 8, 9].map(day => mill.bins_on(june(day))) == [[34, 86, 0], [24, 60, 36], [34, 86, 0]]

    skip_to(Date.of(2027, 10, 1) else never, 9h)
    mill.officer = signed_in("admin")
    second = Date.of(2027, 10, 2) else never
    mill.post_short_day(second, 120)
    expect mill.bins_on(second) == [34, 86, 0]
  })
}

test "from midnight, nothing changes a day's limits or bins" with test_tabs {
  play(() => {
    mill = north_with_short_days()
    mill.set_limit(mill.bo, 0, onward(8))
    skip_to(june(9), 0s)
    expect refusal(() => mill.set_limit_for("Bo", 60, onward(8), "Back at work"))
      == "That day has already passed."
    mill.set_limit_for("Bo", 60, onward(9), "Back at work")
    expect mill.bins_on(june(9)) == [24, 60, 36]

    for step in 0..3 {
      if step == 1 { mill.set_disabled("Bo", true) }
      if step == 2 {
        kill()
        start([])
      }

      sheet = mill.sheet_tab(june(8))
      expect column(sheet, 3) == ["", "0", ""] and column(sheet, 4) == ["86", "0", "34"]
      sheet.close()
    }
  })
}

test "a grower can still read why an officer limited a day that has passed" with test_tabs {
  play(() => {
    mill = north_with_short_days()
    mill.set_limit_for("Bo", 0, between(7, 7), "Siding washed out")
    skip_to(june(8), 9h)
    farm = mill.tab(mill.bo)
    farm.click("1 earlier day")
    expect farm.is_visible("From the traffic office: “Siding washed out”")
  })
}

test "the total need, the forecasts and the rules for posting all ignore limits" with test_tabs {
  play(() => {
    mill = north_with_short_days()
    outlook = Server.needs.outlook(mill.id)
    comparison = Server.roll.taking_part(mill.id)
    before = (mill.seen_by(mill.bo), mill.bo.send(outlook), mill.officer.send(comparison))
    mill.set_limit(mill.bo, 0, between(8, 8))
    expect (mill.seen_by(mill.bo), mill.bo.send(outlook), mill.officer.send(comparison)) == before
    expect before.0.total_need == 200

    posted = Shortage { cause: "Derailment", available: 120 }
    (eased, enough) = (Shortage { ..posted, available: 150 }, Shortage { ..posted, available: 200 })
    _ = mill.officer.send(Server.short_days.change(mill.id, june(8), Edit.of(posted, eased)))
    expect mill.bins_on(june(8)) == [40, 100, 0]
    expect totals(mill.sheet_tab(june(8)))[4..] == ["Spare", "10 bins"]
    to_enough = Server.short_days.change(mill.id, june(8), Edit.of(eased, enough))
    expect refusal(() => { _ = mill.officer.send(to_enough) }).contains("isn't a shortage")
  })
}

test "a limit belongs to one ballot, and frees no date in another" {
  play(() => {
    mill = north_with_short_days()
    rerun = mill.decided_ballot("Rerun", [(copy mill.bo, 60), (joined("Di"), 40)])
    for day in [8, 10] { mill.set_limit(mill.bo, 0, between(day, day)) }
    expect refusal(() => rerun.post_short_day(june(8), 50)).contains("already posted in “North”")
    rerun.post_short_day(june(10), 50)
    expect rerun.bins_on(june(10)) == [30, 20]
    expect mill.bo.send(Server.limits.mine(rerun.id)).is_empty()
  })
}

test "when a grower and an officer set limits at once, neither loses the other's days" {
  play(() => {
    mill = north_with_short_days()
    bo_id = id_of(mill.officer, "Bo")
    replies = simulate(only: [], () => tasks.map_index(2, i => if i == 0 {
      mill.bo.post_call(Server.limits.set_own(mill.id, 20, between(8, 9)))
    } else {
      mill.officer.post_call(Server.limits.set_for(mill.id, bo_id, 0, between(7, 8), "Wet"))
    }))

    expect replies.all(reply => reply.status() == 200)
    expect mill.bins_on(june(7)) == [34, 86, 0] and mill.bins_on(june(9)) == [29, 71, 20]
    expect mill.bins_on(june(8)) == [34, 86, 0] or mill.bins_on(june(8)) == [29, 71, 20]
  })
}
