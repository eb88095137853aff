// A newer result replaces an older one.
import calls { Edit }
import tasks
import test_tabs
import server/scenarios { TestClient, kill, start }
import ../share/methods { Need }
import ./ballot { Shortage }
import ./helpers/accounts { joined }
import ./helpers/checks { refusal }
import ./helpers/dates { between, june, march }
import ./helpers/mill { Mill }
import ./helpers/scenes { decided_north, river_alone }
import ./main { play }
import ./results
import ./short_days

with scenarios

fn new_season(north: Mill) -> Mill {
  north.start_ballot("New season", [(copy north.ann, 50), (copy north.bo, 110)])
}

fn replaced_by(titles: Str) -> Text {
  "This ballot has been replaced by {titles}, so it takes no new short days."
}

test "a ballot takes short days until a newer one of its growers is decided" with test_tabs {
  play(() => {
    north = decided_north()
    newer = new_season(north)
    north.post_short_day(june(10), 120)
    newer.open_voting()
    north.post_short_day(june(11), 120)
    for grower in [copy north.ann, copy north.bo] { newer.vote(grower, [:equal_bins]) }
    newer.count_votes()
    north.post_short_day(june(12), 120)
    expect not north.tab(north.ann).screen().contains("replaced")

    newer.record(:equal_bins)
    why = replaced_by("“New season”")
    expect refusal(() => north.post_short_day(june(20), 120)) == why
    kill()
    start([])
    expect refusal(() => north.post_short_day(june(20), 120)) == why
    for person in [copy north.officer, copy north.ann, copy north.cy, joined("Di")] {
      tab = north.tab(person)
      expect tab.is_visible(why) and not tab.is_visible("Post a short day")
    }

    expect not newer.tab(newer.officer).screen().contains("replaced")
    newer.post_short_day(june(20), 120)
    expect newer.bins_on(june(20)) == [50, 70]
  })
}

test "a replaced ballot's days keep their bins and their date, and can be changed or removed" {
  play(() => {
    north = decided_north()
    north.post_short_day(june(8), 120)
    expect north.bins_on(june(8)) == [24, 60, 36]
    newer = new_season(north)
    newer.decide(:equal_bins, [copy north.ann, copy north.bo])
    expect north.bins_on(june(8)) == [24, 60, 36]
    expect refusal(() => newer.post_short_day(june(8), 120)).contains("already posted in “North”")

    north.set_limit(north.bo, 20, between(8, 8))
    expect north.bins_on(june(8)) == [29, 71, 20]
    posted = Shortage { cause: "Derailment", available: 120 }
    worse = Edit.of(posted, Shortage { ..posted, available: 100 })
    _ = north.officer.send(Server.short_days.change(north.id, june(8), worse))
    expect north.bins_on(june(8)) == [23, 57, 20]

    north.remove_short_day(june(8))
    expect refusal(() => north.post_short_day(june(8), 120)) == replaced_by("“New season”")
    newer.post_short_day(june(8), 120)
  })
}

test "ballots replace those that were started before them, whichever was decided first"
    with test_tabs {
  play(() => {
    (north, di, ed) = (decided_north(), joined("Di"), joined("Ed"))
    needs: List<(TestClient, Need)> = [(copy di, 50), (copy ed, 30)]
    south = north.decided_ballot("South", needs)
    north.officer.send(Server.results.call_off(new_season(north).id, "A slip"))
    north.post_short_day(june(8), 120)

    early = north.start_ballot("Early", needs)
    late = north.decided_ballot("Late", needs)
    early.decide(:proportional, [di, ed])
    late.post_short_day(june(8), 40)
    expect refusal(() => early.post_short_day(june(9), 40)) == replaced_by("“Late”")
    why = replaced_by("“Early” and “Late”")
    expect refusal(() => south.post_short_day(june(9), 40)) == why
    expect south.tab(north.ann).is_visible(why)
  })
}

test "a day that's posted while its ballot is being replaced is either saved or refused whole" {
  play(() => {
    older = river_alone()
    older.decide(:proportional, [copy older.ann, copy older.bo])
    newer = new_season(older)
    newer.open_voting()
    for grower in [copy older.ann, copy older.bo] { newer.vote(grower, [:equal_bins]) }
    newer.count_votes()
    scenarios.wait(1s)
    calls_made = [
      Server.short_days.post(older.id, march(2), Shortage { cause: "Flood", available: 60 }),
      Server.results.record(newer.id, :equal_bins, none),
    ]

    turn = each(0, 1)
    replies = simulate(only: [], () => tasks.map_index(2, i => {
      older.officer.post_call(calls_made[(i + turn) % 2])
    }))

    expect replies[1 - turn].status() == 200
    if replies[turn].status() == 200 {
      expect older.bins_on(march(2)) == [15, 45]
      expect refusal(() => newer.post_short_day(march(2), 60)).contains("already posted")
    } else {
      expect replies[turn].status() == 400 and replies[turn].contains("replaced by “New season”")
      newer.post_short_day(march(2), 60)
    }
  })
}
