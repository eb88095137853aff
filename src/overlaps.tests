// Ballots that have a grower in common.
import calls { Edit }
import tasks
import test_tabs
import time { Date }
import server/scenarios { TestClient, kill, start }
import ../share/methods { Need }
import ./ballot { Bins, Shortage }
import ./ballots
import ./helpers/accounts { joined }
import ./helpers/checks { refusal }
import ./helpers/dates { between, june, march }
import ./helpers/mill { Mill }
import ./helpers/scenes { decided_north, north_with_needs, river_alone }
import ./main { play }
import ./results
import ./short_days

with scenarios

// ## A day's bins go out once

fn deliveries(mill: Mill, date: Date) -> List<Text> {
  mill.sheet_on(date).deliveries.map(it => "{it.name} {it.bins}")
}

test "ballots share a date only if they have no grower in common" {
  play(() => {
    (north, di, ed) = (north_with_needs(), joined("Di"), joined("Ed"))
    north.decide(:proportional, [copy north.ann, copy north.bo, copy north.cy])
    south = north.decided_ballot("South", [(copy di, 50), (ed, 30)])
    for day in [2, 4] { north.post_short_day(march(day), 60) }
    expect deliveries(north, march(2)) == ["Cy 12", "Ann 30", "Bo 18"]
    south.post_short_day(march(2), 40)
    expect deliveries(south, march(2)) == ["Di 25", "Ed 15"]

    rerun = north.decided_ballot("Rerun", [(copy north.bo, 60), (copy di, 50)])
    expect refusal(() => rerun.post_short_day(march(4), 60))
      == "That day is already posted in “North”, and a grower can't be on two run sheets for one day."
    north.remove_short_day(march(2))
    why = refusal(() => rerun.post_short_day(march(2), 60))
    expect why.contains("“South”") and not why.contains("North")
    rerun.post_short_day(march(3), 60)
  })
}

test "the officer is told of every ballot that's in the way, and keeps what they typed"
    with test_tabs {
  play(() => {
    (north, di) = (north_with_needs(), joined("Di"))
    north.decide(:proportional, [copy north.ann, copy north.bo, copy north.cy])
    south = north.decided_ballot("South", [(copy di, 50), (joined("Ed"), 30)])
    for mill in [copy north, south] { mill.post_short_day(march(2), 40) }
    rerun = north.decided_ballot("Rerun", [(copy north.bo, 60), (di, 50)])

    office = rerun.tab(rerun.officer)
    office.click("Post a short day")
    office.type("Cause", "Derailment")
    office.type("Bins available", "60")
    office.click("Share the bins")
    expect office.screen().contains("That day is already posted in “North” and “South”")
    expect office.value("Bins available") == "60"
  })
}

test "when one day is posted in two ballots of the same growers at once, only one is saved" {
  play(() => {
    first = river_alone()
    first.decide(:proportional, [copy first.ann, copy first.bo])
    both = [copy first, first.decided_ballot("Rerun", [(copy first.ann, 20), (copy first.bo, 60)])]
    flood = Shortage { cause: "Flood", available: 60 }
    scenarios.wait(1s)
    replies = simulate(only: [], () => tasks.map_index(2, i => {
      first.officer.post_call(Server.short_days.post(both[i].id, march(2), flood))
    }))

    expect replies.map(reply => reply.status()).sorted() == [200, 400]
    for i, mill in both {
      expect first.ann.send(Server.short_days.list(mill.id)).is_empty()
        == (replies[i].status() == 400)
    }
  })
}

// ## A newer result replaces an older one

fn new_season(north: Mill) -> Mill {
  north.start_ballot("New season", [(copy north.ann, 50), (copy north.bo, 110)])
}

fn replaced_by(titles: Str) -> Text {
  "This ballot has been replaced by {titles}, so it takes no new short days."
}

test "a ballot takes short days until a newer one of its growers is decided" with test_tabs {
  play(() => {
    north = decided_north()
    newer = new_season(north)
    north.post_short_day(june(10), 120)
    newer.open_voting()
    north.post_short_day(june(11), 120)
    for grower in [copy north.ann, copy north.bo] { newer.vote(grower, [:equal_bins]) }
    newer.count_votes()
    north.post_short_day(june(12), 120)
    expect not north.tab(north.ann).screen().contains("replaced")

    newer.record(:equal_bins)
    why = replaced_by("“New season”")
    expect refusal(() => north.post_short_day(june(20), 120)) == why
    kill()
    start([])
    expect refusal(() => north.post_short_day(june(20), 120)) == why
    for person in [copy north.officer, copy north.ann, copy north.cy, joined("Di")] {
      tab = north.tab(person)
      expect tab.is_visible(why) and not tab.is_visible("Post a short day")
    }

    expect not newer.tab(newer.officer).screen().contains("replaced")
    newer.post_short_day(june(20), 120)
    expect newer.bins_on(june(20)) == [50, 70]
  })
}

test "a replaced ballot's days keep their bins and their date, and can be changed or removed" {
  play(() => {
    north = decided_north()
    north.post_short_day(june(8), 120)
    expect north.bins_on(june(8)) == [24, 60, 36]
    newer = new_season(north)
    newer.decide(:equal_bins, [copy north.ann, copy north.bo])
    expect north.bins_on(june(8)) == [24, 60, 36]
    expect refusal(() => newer.post_short_day(june(8), 120)).contains("already posted in “North”")

    north.set_limit(north.bo, 20, between(8, 8))
    expect north.bins_on(june(8)) == [29, 71, 20]
    posted = Shortage { cause: "Derailment", available: 120 }
    worse = Edit.of(posted, Shortage { ..posted, available: 100 })
    _ = north.officer.send(Server.short_days.change(north.id, june(8), worse))
    expect north.bins_on(june(8)) == [23, 57, 20]

    north.remove_short_day(june(8))
    expect refusal(() => north.post_short_day(june(8), 120)) == replaced_by("“New season”")
    newer.post_short_day(june(8), 120)
  })
}

test "ballots replace those that were started before them, whichever was decided first"
    with test_tabs {
  play(() => {
    (north, di, ed) = (decided_north(), joined("Di"), joined("Ed"))
    needs: List<(TestClient, Need)> = [(copy di, 50), (copy ed, 30)]
    south = north.decided_ballot("South", needs)
    north.officer.send(Server.results.call_off(new_season(north).id, "A slip"))
    north.post_short_day(june(8), 120)

    early = north.start_ballot("Early", needs)
    late = north.decided_ballot("Late", needs)
    early.decide(:proportional, [di, ed])
    late.post_short_day(june(8), 40)
    expect refusal(() => early.post_short_day(june(9), 40)) == replaced_by("“Late”")
    why = replaced_by("“Early” and “Late”")
    expect refusal(() => south.post_short_day(june(9), 40)) == why
    expect south.tab(north.ann).is_visible(why)
  })
}

test "a ballot is replaced only by those with one of its own growers, under their current names"
    with test_tabs {
  play(() => {
    (north, di, ed) = (decided_north(), joined("Di"), joined("Ed"))
    middle = north.decided_ballot("Middle", [(north.bo, 60), (di, 50)])
    last = north.decided_ballot("Last", [(di, 50), (ed, 30)])
    farm = north.tab(north.cy)
    expect farm.is_visible(replaced_by("“Middle”"))
    _ = north.officer.send(Server.ballots.rename(middle.id, Edit.of("Middle", "River")))
    scenarios.wait(5s)
    expect farm.is_visible(replaced_by("“River”"))

    expect refusal(() => middle.post_short_day(june(8), 40)) == replaced_by("“Last”")
    last.post_short_day(june(8), 40)
    expect last.bins_on(june(8)) == [25, 15]
  })
}

test "a day that's posted while its ballot is being replaced is either saved or refused whole" {
  play(() => {
    older = river_alone()
    older.decide(:proportional, [copy older.ann, copy older.bo])
    newer = new_season(older)
    newer.open_voting()
    for grower in [copy older.ann, copy older.bo] { newer.vote(grower, [:equal_bins]) }
    newer.count_votes()
    scenarios.wait(1s)
    calls_made = [
      Server.short_days.post(older.id, march(2), Shortage { cause: "Flood", available: 60 }),
      Server.results.record(newer.id, :equal_bins, none),
    ]

    turn = each(0, 1)
    replies = simulate(only: [], () => tasks.map_index(2, i => {
      older.officer.post_call(calls_made[(i + turn) % 2])
    }))

    expect replies[1 - turn].status() == 200
    if replies[turn].status() == 200 {
      expect older.bins_on(march(2)) == [15, 45]
      expect refusal(() => newer.post_short_day(march(2), 60)).contains("already posted")
    } else {
      expect replies[turn].status() == 400 and replies[turn].contains("replaced by “New season”")
      newer.post_short_day(march(2), 60)
    }
  })
}
