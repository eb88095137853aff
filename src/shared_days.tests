// A day's bins go out once, however many ballots a grower is in.
import calls
import tasks
import test_tabs
import time { Date }
import server/scenarios
import ./ballot { Bins, Shortage }
import ./helpers/accounts { joined }
import ./helpers/checks { refusal }
import ./helpers/dates { march }
import ./helpers/mill { Mill }
import ./helpers/scenes { north_with_needs, river_alone }
import ./main { play }
import ./short_days

with scenarios

fn deliveries(mill: Mill, date: Date) -> List<Text> {
  mill.sheet_on(date).deliveries.map(it => "{it.name} {it.bins}")
}

test "ballots share a date only if they have no grower in common" {
  play(() => {
    (north, di, ed) = (north_with_needs(), joined("Di"), joined("Ed"))
    north.decide(:proportional, [copy north.ann, copy north.bo, copy north.cy])
    south = north.decided_ballot("South", [(copy di, 50), (ed, 30)])
    for day in [2, 4] { north.post_short_day(march(day), 60) }
    expect deliveries(north, march(2)) == ["Cy 12", "Ann 30", "Bo 18"]
    south.post_short_day(march(2), 40)
    expect deliveries(south, march(2)) == ["Di 25", "Ed 15"]

    rerun = north.decided_ballot("Rerun", [(copy north.bo, 60), (copy di, 50)])
    expect refusal(() => rerun.post_short_day(march(4), 60))
      == "That day is already posted in “North”, and a grower can't be on two run sheets for one day."
    north.remove_short_day(march(2))
    why = refusal(() => rerun.post_short_day(march(2), 60))
    expect why.contains("“South”") and not why.contains("North")
    rerun.post_short_day(march(3), 60)
  })
}

test "the officer is told of every ballot that's in the way, and keeps what they typed"
    with test_tabs {
  play(() => {
    (north, di) = (north_with_needs(), joined("Di"))
    north.decide(:proportional, [copy north.ann, copy north.bo, copy north.cy])
    south = north.decided_ballot("South", [(copy di, 50), (joined("Ed"), 30)])
    for mill in [copy north, south] { mill.post_short_day(march(2), 40) }
    rerun = north.decided_ballot("Rerun", [(copy north.bo, 60), (di, 50)])

    office = rerun.tab(rerun.officer)
    office.click("Post a short day")
    office.type("Cause", "Derailment")
    office.type("Bins available", "60")
    office.click("Share the bins")
    expect office.screen().contains("That day is already posted in “North” and “South”")
    expect office.value("Bins available") == "60"
  })
}

test "when one day is posted in two ballots of the same growers at once, only one is saved" {
  play(() => {
    first = river_alone()
    first.decide(:proportional, [copy first.ann, copy first.bo])
    both = [copy first, first.decided_ballot("Rerun", [(copy first.ann, 20), (copy first.bo, 60)])]
    flood = Shortage { cause: "Flood", available: 60 }
    scenarios.wait(1s)
    replies = simulate(only: [], () => tasks.map_index(2, i => {
      first.officer.post_call(Server.short_days.post(both[i].id, march(2), flood))
    }))

    expect replies.map(reply => reply.status()).sorted() == [200, 400]
    for i, mill in both {
      expect first.ann.send(Server.short_days.list(mill.id)).is_empty()
        == (replies[i].status() == 400)
    }
  })
}
