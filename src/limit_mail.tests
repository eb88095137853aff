// Who is emailed about a limit. Each scene begins at 9 am on Monday 7 June 2027.
import server/scenarios { checkpoint, set_peer, wait }
import ../share/methods { Need }
import ./helpers/accounts { joined }
import ./helpers/checks { headlines, mail_for }
import ./helpers/dates { between, june, onward }
import ./helpers/mill { Mill }
import ./helpers/scenes { north_with_short_days }
import ./main { play }

with scenarios

const moved = "North: your bins on a short day have changed."
const by_officer = "North: the traffic office has changed your limit."

test "each other grower gets one email, however many of their days have changed" {
  play(() => {
    (mill, since) = (north_with_short_days(), checkpoint())
    for bins in [0, 60] {
      expect mail_for(() => mill.set_limit(mill.bo, bins, between(8, 9)))
        == ["Cy, {moved}", "Ann, {moved}"]
    }

    // It says nothing more.
    expect since.outgoing_calls("MAIL ann@example.com")
      .all(call => call.body.utf8_lossy() == "{moved}\n\nhttps://app.example/ballots/{mill.id}\n")
  })
}

test "nobody is emailed about a limit that moves no bins on a posted day" {
  play(() => {
    mill = north_with_short_days()
    expect mail_for(() => mill.set_limit(mill.ann, 70, between(8, 8))).is_empty()
    expect mail_for(() => mill.set_limit(mill.bo, 0, onward(10))).is_empty()
  })
}

test "a grower is emailed if only the first or the last of the days has changed" {
  play(() => {
    mill = north_with_short_days()
    mill.set_limit(mill.bo, 0, each(between(8, 8), between(9, 9)))
    expect mail_for(() => mill.set_limit(mill.bo, 0, between(8, 9)))
      == ["Cy, {moved}", "Ann, {moved}"]
  })
}

test "only those whose bins change are emailed" {
  play(() => {
    names: [Str] = ["Di", "Ed", "Flo", "Gus"]
    needs: [Need] = [1, 3, 3, 2]
    north = north_with_short_days()
    growers = List.filled_by(4, i => (joined(names[i]), needs[i]))
    south = north.decided_ballot("South", growers)
    south.post_short_day(june(8), 4)
    expect south.bins_on(june(8)) == [1, 1, 1, 1]
    expect mail_for(() => south.set_limit(growers[3].0, 0, between(8, 8)), names: names)
      == ["Ed, South: your bins on a short day have changed."]
    expect south.bins_on(june(8)) == [1, 2, 1, 0]
  })
}

test "a grower gets one email when an officer sets or clears their limit" {
  play(() => {
    mill = north_with_short_days()
    for bins in [0, 60] {
      expect mail_for(() => mill.set_limit_for("Bo", bins, onward(7), "Sold the farm"))
        == ["Cy, {moved}", "Ann, {moved}", "Bo, {by_officer}"]
    }

    // No day is posted that late, and the second call has nothing left to change.
    expect mail_for(() => mill.set_limit_for("Bo", 0, onward(20), "Wet")) == ["Bo, {by_officer}"]
    expect mail_for(() => mill.set_limit_for("Bo", 0, onward(20), "Wet")).is_empty()
  })
}

test "a grower who has become an officer isn't emailed about their own change" {
  play(() => {
    mill = north_with_short_days()
    mill.set_role("Bo", :officer)
    as_bo = Mill { ..mill, officer: mill.bo }
    expect mail_for(() => as_bo.set_limit_for("Bo", 0, onward(7), "Working at the mill"))
      == ["Cy, {moved}", "Ann, {moved}"]
  })
}

test "in an outage, news of a limit replaces only the same news" {
  play(() => {
    (mill, since) = (north_with_short_days(), checkpoint())
    set_peer("smtp", :down)
    mill.post_short_day(june(10), 120)
    mill.set_limit_for("Ann", 70, onward(8), "One harvester is down")
    for bins in [20, 0] {
      mill.set_limit(mill.bo, bins, between(10, 10))
      wait(1m)
    }

    set_peer("smtp", :ok)
    wait(1h)
    expect headlines(since, "ann")
      == ["North: bins will be short on Thursday 10 June.", by_officer, moved]
  })
}
