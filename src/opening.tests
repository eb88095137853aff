import calls { Edit }
import tasks
import test_tabs { wait }
import server/scenarios
import ../share/methods { Need }
import ./ballot { Shortage }
import ./helpers/accounts { joined }
import ./helpers/dates { march }
import ./helpers/scenes { crush_with_needs, crush_without_needs, voting_crush }
import ./main { play }
import ./needs
import ./shortages

with scenarios

test "the officer opens voting and extends it, and the figures can't be edited" with test_tabs {
  play(() => {
    mill = crush_with_needs()
    _ = joined("di")
    office = mill.tab(mill.officer)
    office.click("Open voting")
    expect office.is_visible("1 grower with no need will have no vote and no share.")
    office.click("Lock and open")
    expect mill.seen_by(mill.ann).stage == :voting(march(8))
    expect not office.is_visible("Add a shortage") and not office.is_visible("Edit Flood")

    office.click("Allow more time")
    office.click("Extend voting")
    farm = mill.tab(mill.ann)
    expect farm.is_visible("Voting is open until the end of Monday 15 March")
    expect not farm.is_visible("Save my need")
  })
}

test "once voting opens, the server refuses every change to a need or a shortage" {
  play(() => {
    mill = voting_crush()
    before = mill.seen_by(mill.ann)
    (id, scenario, drought) =
      (copy mill.id, copy before.scenarios[0], Shortage { cause: "Dry", available: 1 })
    replies = [
      mill.ann.post_call(Server.needs.enter(id, Edit<Need?>.of(20, 99))),
      mill.ann.post_call(Server.needs.withdraw(id, Seen<Need?>.of(20))),
      joined("di").post_call(Server.needs.enter(id, Edit<Need?>.of(none, 5))),
      mill.officer.post_call(Server.shortages.add(id, drought)),
      mill.officer.post_call(
        Server.shortages.change(id, scenario.id, Edit.of(scenario.shortage, drought))
      ),
      mill.officer.post_call(Server.shortages.remove(id, Seen.of(scenario))),
    ]

    expect replies.all(reply => reply.contains("locked"))
    expect mill.seen_by(mill.ann) == before
  })
}

test "a need that arrives just after voting opens is refused, and the grower is told"
    with test_tabs {
  play(() => {
    mill = crush_with_needs()
    farm = mill.tab(mill.ann)
    farm.type("Your daily need", "90")
    farm.set_network(:late_request(3s))
    farm.click("Save my need")
    mill.open_voting()
    wait(5s)
    expect farm.screen().contains("That wasn't saved")
    expect mill.seen_by(mill.ann).my_need == 20
  })
}

test "when a new need races the opening, only one of them goes through" {
  play(() => {
    mill = crush_with_needs()
    (figures, officers_turn) = (mill.figures(), each(0, 1))
    simulate(only: [], () => {
      replies = tasks.map_index(2, i => if i == officers_turn {
        mill.officer.post_call(Server.opening.open_voting(mill.id, figures, march(2)))
      } else {
        mill.ann.post_call(Server.needs.enter(mill.id, Edit<Need?>.of(20, 99)))
      })

      expect replies.count(reply => reply.status() == 200) == 1
      after = mill.seen_by(mill.ann)
      expect after.my_need == if after.stage is :collecting { 99 } else { 20 }
    })
  })
}

test "voting doesn't open on a need or a shortage that the officer hasn't seen" {
  play(() => {
    mill = crush_with_needs()
    request = Server.opening.open_voting(mill.id, mill.figures(), march(2))
    match each(0..3) {
      0 => mill.enter_need(mill.ann, 99)
      1 => mill.ann.send(Server.needs.withdraw(mill.id, Seen<Need?>.of(20)))
      else =>
        mill.officer.send(Server.shortages.add(mill.id, Shortage { cause: "Dry", available: 1 }))
    }

    expect mill.officer.send(request) fails e and e.code == "changed_elsewhere"
  })
}

// The access test can't try this call as a grower, since its set-up has to go on to their vote.
test "only a serving officer opens voting, even with the right figures" {
  play(() => {
    (mill, clerk) = (crush_with_needs(), joined("clerk", :officer))
    request = Server.opening.open_voting(mill.id, mill.figures(), march(2))
    mill.set_role("clerk", :grower)
    for grower in [copy mill.ann, joined("di"), copy clerk] {
      expect grower.send(request) fails e and e.kind is :forbidden
    }

    expect scenarios.anonymous().send(request) fails e and e.kind is :signed_out
    mill.set_role("clerk", :officer)
    clerk.send(request)
    expect mill.seen_by(mill.ann).stage == :voting(march(2))
  })
}

test "voting takes two growers and a real shortage" {
  play(() => {
    mill = crush_without_needs()
    mill.enter_need(mill.ann, 20)
    expect mill.open_voting() fails e and e.message.contains("two growers")
    mill.enter_need(mill.bo, 30)
    expect mill.open_voting() fails e and e.message.contains("fewer than the 50 bins")
    mill.enter_need(mill.bo, 31)
    mill.open_voting()
  })
}

test "the last day is from tomorrow to 90 days ahead, and is never brought forward" {
  play(() => {
    mill = crush_with_needs()
    for days_ahead in [-1, 0, 91] {
      day = march(1).plus_days(days_ahead) else never
      expect mill.officer.send(Server.opening.open_voting(mill.id, mill.figures(), day)) fails e
        and e.message == "Choose a day from tomorrow to 90 days ahead."
    }

    mill.officer.send(Server.opening.open_voting(mill.id, mill.figures(), march(9)))
    expect mill.officer.send(Server.opening.extend(mill.id, march(8))) fails e
      and e.kind is :invalid
  })
}

test "voting can be extended to 90 days ahead, but not 91" {
  play(() => {
    mill = voting_crush()
    (latest, too_late) =
      (time.Date.of(2027, 5, 30) else never, time.Date.of(2027, 5, 31) else never)
    expect mill.officer.send(Server.opening.extend(mill.id, too_late)) fails e
      and e.message == "Choose a day from tomorrow to 90 days ahead."
    mill.officer.send(Server.opening.extend(mill.id, latest))
    expect mill.seen_by(mill.ann).stage == :voting(latest)
  })
}

test "an officer who comes back long after the last day can take the extension that's offered"
    with test_tabs {
  play(() => {
    mill = voting_crush()
    scenarios.wait(240h)
    office = mill.tab(mill.officer)
    office.click("Allow more time")
    office.click("Extend voting")
    expect mill.seen_by(mill.ann).stage == :voting(march(18))
  })
}

// A scene starts at 7 pm, so six hours take an open screen past midnight.
test "the last day that's offered gives a week more, within 90 days, however old the screen is"
    with test_tabs {
  play(() => {
    mill = crush_with_needs()
    last_day = each(none, some(march(2)), march(1).plus_days(88))
    if last_day is some(day) {
      mill.officer.send(Server.opening.open_voting(mill.id, mill.figures(), day))
    }

    days_later = each(0, 5)
    scenarios.wait(24h * days_later)
    office = mill.tab(mill.officer)
    office.hide()
    wait(6h)
    office.show()
    wait(5s)
    office.click(if last_day is none { "Open voting" } else { "Allow more time" })
    office.click(if last_day is none { "Lock and open" } else { "Extend voting" })

    today = march(2 + days_later)
    :voting(offered) = mill.seen_by(mill.ann).stage else panic("voting isn't open")
    gained = offered.day_number() - max(today, last_day else today).day_number()
    expect gained == 7 or (0 < gained < 7 and offered == today.plus_days(90))
  })
}
