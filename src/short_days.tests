import test_tabs { css }
import server/scenarios { wait }
import ../share/methods { Need }
import ./account
import ./helpers/accounts { joined, signed_in }
import ./helpers/checks { column, totals }
import ./helpers/dates { june, march, september, skip_to }
import ./helpers/scenes {
  crush_with_needs, crush_without_needs, decided_crush, decided_north, river_with_needs,
  voting_crush,
}
import ./main { play }
import ./needs

with scenarios

test "a short day is shared by the recorded method, on the run sheet and the grower's screen"
    with test_tabs {
  play(() => {
    mill = decided_crush()
    office = mill.tab(mill.officer)
    office.click("Post a short day")
    office.type("Cause", "Derailment")
    office.type("Bins available", "111")
    office.click("Share the bins")
    office.click("Run sheet for Tuesday 2 March")
    expect column(office, 1) == ["Ann", "Bo", "Cy"] and column(office, 3) == ["20", "45", "46"]
    expect office.texts(css(".stats dd")) == ["111 bins", "89 bins"]
    expect office.is_visible("Derailment · Equal bins")

    farm = mill.tab(mill.cy)
    expect farm.texts(css(".short-days .share")) == ["Your share 46 bins 74 short"]
    expect farm.is_visible("Derailment: 111 of 200 bins")

    office.click("Change")
    office.type("Bins available", "150")
    office.click("Save")
    expect column(office, 3) == ["20", "60", "70"]

    office.click("Remove")
    office.click("Remove it")
    expect office.is_visible("No short days are coming up.")
  })
}

test "an open run sheet fills in when its day is posted, even with no bins" with test_tabs {
  play(() => {
    mill = decided_north()
    sheet = mill.sheet_tab(june(8))
    expect sheet.is_visible("No shortage is posted for that day.")
    mill.post_short_day(june(8), 0)
    wait(5s)
    expect totals(sheet) == ["To send out", "0 bins", "Short by", "200 bins"]
  })
}

test "coming days are listed soonest first, and past ones are set aside" with test_tabs {
  play(() => {
    mill = decided_crush()
    for day in [9, 1, 2] { mill.post_short_day(march(day), 100) }
    wait(6h)
    farm = mill.tab(mill.ann)
    expect farm.texts(css(".short-days > ul h3")) == ["Tuesday 2 March", "Tuesday 9 March"]
    expect farm.is_visible("1 earlier day")
  })
}

test "a short day takes a recorded method" {
  play(() => {
    expect voting_crush().post_short_day(march(2), 100) fails e
      and e.message.contains("no recorded method")
  })
}

test "a day isn't posted twice or with enough bins, or touched once it has passed" {
  play(() => {
    mill = decided_crush()
    expect mill.post_short_day(march(1), 200) fails e and e.message.contains("isn't a shortage")
    mill.post_short_day(march(1), 199)
    expect mill.post_short_day(march(1), 50) fails e and e.message.contains("already posted")
    expect mill.ann.send(Server.short_days.run_sheet(mill.id, march(1))) fails e
      and e.kind is :forbidden

    posting = copy mill.officer.send(Server.short_days.list(mill.id))[0].posting
    wait(30h)
    worse = Shortage { cause: "Flood", available: 5 }
    replies = [
      mill.officer.post_call(Server.short_days.post(mill.id, march(2), worse)),
      mill.officer.post_call(
        Server.short_days.change(mill.id, march(1), Edit.of(posting.shortage, worse))
      ),
      mill.officer.post_call(Server.short_days.remove(mill.id, Seen.of(posting))),
    ]

    expect replies.all(reply => reply.contains("That day has already passed."))
  })
}

test "a short day with a mistyped year is refused" {
  play(() => {
    expect decided_crush().post_short_day(Date.of(2072, 3, 2) else never, 100) fails e
      and e.message == "Choose a day in the next 90 days."
  })
}

test "a short day can be 90 days ahead, but not 91" {
  play(() => {
    mill = decided_crush()
    mill.post_short_day(Date.of(2027, 5, 30) else never, 100)
    expect mill.post_short_day(Date.of(2027, 5, 31) else never, 100) fails e
      and e.message == "Choose a day in the next 90 days."
  })
}

test "a short day that's wrong in several ways is refused for its date first" {
  play(() => {
    mill = decided_north()
    mill.post_short_day(june(7), 120)
    skip_to(june(8), 9h)
    wrong: List<(Date, Text, Text?)> = [
      (september(7), "Choose a day in the next 90 days.", "date"),
      (june(7), "That day is already posted. Open its run sheet to change it.", "date"),
      (june(6), "That day has already passed.", none),
    ]

    for (date, why, field) in wrong {
      expect mill.post_short_day(date, 200) fails e and e.message == why and e.field == field
    }
  })
}

test "a short day isn't changed to have enough bins, or removed from a stale screen" {
  play(() => {
    mill = decided_crush()
    mill.post_short_day(march(9), 100)
    posting = copy mill.officer.send(Server.short_days.list(mill.id))[0].posting
    enough = Edit.of(posting.shortage, Shortage { ..posting.shortage, available: 200 })
    expect mill.officer.send(Server.short_days.change(mill.id, march(9), enough)) fails e
      and e.message.contains("isn't a shortage")

    worse = Edit.of(posting.shortage, Shortage { ..posting.shortage, available: 5 })
    _ = mill.officer.send(Server.short_days.change(mill.id, march(9), worse))
    expect mill.officer.send(Server.short_days.remove(mill.id, Seen.of(posting))) fails e
      and e.code == "changed_elsewhere"
  })
}

test "a second ballot has its own count, method and short days" with test_tabs {
  play(() => {
    first = decided_crush()
    first.post_short_day(march(2), 100)

    second = river_with_needs(first.officer, first.ann, first.bo)
    second.open_voting()
    second.vote(second.ann, [:proportional])
    second.vote(second.bo, [])
    second.count_votes()
    second.record(:proportional)
    second.post_short_day(march(3), 40)

    farm = second.tab(second.ann)
    expect farm.texts(css(".approvals"))
      == ["1 of 2 approved", "0 of 2 approved", "0 of 2 approved"]
    expect farm.texts(css(".short-days .share")) == ["Your share 10 bins 10 short"]
    expect second.tab(first.cy).count(css(".share")) == 0

    office = second.tab(second.officer)
    office.click("Run sheet for Wednesday 3 March")
    expect column(office, 3) == ["10", "30"]
  })
}

test "a run sheet has every grower, even when they'd fill more than a page of a table"
    with test_tabs {
  set_time_limit(2m)
  play(() => {
    var mill = crush_without_needs()
    mill.enter_need(mill.ann, 10)
    for number in 0..29 { mill.enter_need(joined("farm-{number}"), 10) }

    // Each invitation signed the admin in again, which has pushed out their first session.
    mill.officer = signed_in("admin")
    mill.open_voting()
    mill.vote(mill.ann, [:equal_cuts])
    wait(30h)
    mill.count_votes()
    mill.record(:equal_cuts)
    mill.post_short_day(march(9), 211)
    sheet = mill.sheet_tab(march(9))
    expect column(sheet, 3) == List.filled_by(30, i => if i == 0 { Text("8") } else { "7" })
  })
}

test "a grower with no need is told that a short day has no bins for them" with test_tabs {
  play(() => {
    mill = decided_crush()
    mill.post_short_day(march(9), 100)
    expect mill.tab(joined("di")).screen().contains("you get none of these bins")
  })
}

test "every grower's screen says what the run sheet sends them, whether or not they're on it"
    with test_tabs {
  play(() => {
    (mill, di, ed) = (crush_with_needs(), joined("di"), joined("ed"))
    mill.enter_need(di, 30)
    di.send(Server.needs.withdraw(mill.id, Seen<Need?>.of(30)))
    bo = copy mill.officer.send(Server.roll.taking_part(mill.id)).growers[0]
    mill.officer.send(Server.roll.send_back(mill.id, Seen.of(bo), "Too high"))
    wait(96h)
    mill.go_on_to(:decided)
    mill.post_short_day(march(9), each(0, 100))
    sheet = mill.sheet_on(march(9))
    for grower in [copy mill.ann, copy mill.bo, copy mill.cy, di, ed] {
      name = grower.send(Server.account.my_name())
      told = match sheet.deliveries.first_where(it => it.name == name) {
        some(delivery) => "Your share {delivery.bins} bins"
        none => "You have no need in this ballot, so you get none of these bins."
      }

      expect mill.tab(grower).texts(css(".short-days li"))[0].contains(told)
    }
  })
}
