// Which limits are accepted, and how they're listed. Each scene begins at 9 am on Monday 7 June
// 2027.
import tasks
import server/scenarios { TestClient }
import ./account
import ./helpers/accounts { id_of, joined }
import ./helpers/checks { refusal }
import ./helpers/dates { between, june, onward, september, skip_to }
import ./helpers/mill { Mill }
import ./helpers/scenes { decided_north, north_with_short_days, river_with_needs }
import ./main { play }

with scenarios

fn run_of(days: Days, limit: Limit?, reason: Reason? = none) -> Run {
  Run { days, setting: Setting { limit, reason } }
}

// Returns the grower's own list, having checked that the officer's agrees.
fn runs_of(mill: Mill, grower: TestClient) -> List<Run> {
  (own, name) = (grower.send(Server.limits.mine(mill.id)), grower.send(Server.account.my_name()))
  listed = mill.officer.send(Server.limits.everyone(mill.id))
  expect listed.first_where(it => it.name == name).map(it => as_runs(it.runs)) == as_runs(own)
  as_runs(own)
}

fn as_runs(listed: [ListedRun]) -> List<Run> {
  listed.map(it => Run { days: it.days, setting: it.setting })
}

test "a later limit replaces earlier ones on just its own days, and the locked need clears them" {
  play(() => {
    mill = north_with_short_days()
    mill.set_limit(mill.bo, 0, between(8, 12))
    mill.set_limit(mill.bo, 20, between(9, 9))
    mill.set_limit(mill.bo, 60, between(10, 10))
    expect runs_of(mill, mill.bo)
      == [run_of(between(8, 8), 0), run_of(between(9, 9), 20), run_of(between(11, 12), 0)]
    expect runs_of(mill, mill.ann).is_empty()

    skip_to(june(12), 0s)
    expect runs_of(mill, mill.bo) == [run_of(between(12, 12), 0)]
  })
}

test "an officer's limit starts today and has a reason, and its grower can replace it" {
  play(() => {
    mill = north_with_short_days()
    mill.set_limit_for("Bo", 0, onward(7), "Sold the farm")
    expect runs_of(mill, mill.bo) == [run_of(onward(7), 0, "Sold the farm")]
    mill.set_limit(mill.bo, 60, between(8, 8))
    mill.set_limit_for("Bo", 60, onward(20), "Bought it back")
    expect runs_of(mill, mill.bo) == [
      run_of(between(7, 7), 0, "Sold the farm"),
      run_of(between(9, 19), 0, "Sold the farm"),
      run_of(onward(20), none, "Bought it back"),
    ]
  })
}

test "a limit is refused if it's over the need, or its days are wrong" {
  play(() => {
    mill = north_with_short_days()
    (too_long, too_late) =
      (Days { first: june(8), last: september(6) }, Days { first: september(6), last: none })
    wrong: List<(Limit, Days, Text)> = [
      (61, between(8, 8), "A limit can't be over the daily need of 60."),
      (0, between(9, 8), "The last day can't be before the first."),
      (0, too_long, "Choose a day in the next 90 days."),
      (0, too_late, "Choose a day in the next 90 days."),
    ]

    for (bins, days, why) in wrong {
      expect refusal(() => mill.set_limit(mill.bo, bins, days)) == why
      expect refusal(() => mill.set_limit_for("Bo", bins, days, "Wet")) == why
    }

    expect refusal(() => mill.set_limit(mill.bo, 0, between(7, 8)))
      == "Start tomorrow or later, as today's trains are out."
    expect refusal(() => mill.set_limit_for("Bo", 0, between(6, 8), "Wet"))
      == "That day has already passed."

    longest = Days { first: june(8), last: september(5) }
    mill.set_limit(mill.bo, 0, longest)
    expect runs_of(mill, mill.bo) == [run_of(longest, 0)]
  })
}

test "a limit is refused for its first day, then its last, and then its bins" {
  play(() => {
    mill = decided_north()
    from_the_6th = Days { first: june(6), last: september(6) }
    expect mill.set_limit_for("Bo", 61, from_the_6th, "Wet") fails e
      and e.message == "That day has already passed."
      and e.field == "first"

    wrong: List<(Days, Text, Text)> = [
      (from_the_6th, "Start tomorrow or later, as today's trains are out.", "first"),
      (Days { first: september(6), last: june(8) }, "Choose a day in the next 90 days.", "first"),
      (between(9, 8), "The last day can't be before the first.", "last"),
      (Days { first: june(8), last: september(6) }, "Choose a day in the next 90 days.", "last"),
      (between(8, 8), "A limit can't be over the daily need of 60.", "bins"),
    ]

    for (days, why, field) in wrong {
      expect mill.set_limit(mill.bo, 61, days) fails e and e.message == why and e.field == field
    }
  })
}

// Sends a call with one of its values swapped for one that its type doesn't allow.
fn send_altered(person: TestClient, call: calls.ExportCall<()>, valid: Str, invalid: Str) {
  request = person.new_call(call)
  reply = person.post(request.path, request.body.replace(valid, invalid))
  if reply.status() == 400 { fail calls.invalid(reply.body.utf8_lossy()) }
}

test "a limit of -1 or 2.5 is refused, and so is an officer's with no reason" {
  play(() => {
    mill = north_with_short_days()
    own = Server.limits.set_own(mill.id, 17, between(8, 8))
    for bins in ["-1", "2.5"] {
      expect refusal(() => send_altered(mill.bo, own, `"bins":17`, "\"bins\":{bins}"))
        .contains("whole number")
    }

    for bins in [Limit(0), Limit(60)] {
      for_bo = Server.limits.set_for(mill.id, id_of(mill.officer, "Bo"), bins, onward(7), "Wet")
      expect refusal(() => send_altered(mill.officer, for_bo, "Wet", " ")).contains("Give a reason")
    }
  })
}

test "only a grower with a need in a decided ballot has a limit, and no other grower sets it" {
  play(() => {
    (mill, di) = (north_with_short_days(), joined("Di"))
    expect refusal(() => mill.set_limit(di, 0, onward(8))).contains("You have no need")
    expect refusal(() => mill.set_limit_for("Di", 0, onward(8), "Wet")).contains("have no need")
    for_bo = Server.limits.set_for(mill.id, id_of(mill.officer, "Bo"), 0, onward(8), "Wet")
    _ = refusal(() => mill.ann.send(for_bo), kind: :forbidden)
    expect mill.ann.send(Server.limits.everyone(mill.id)) fails e and e.kind is :forbidden

    counted = river_with_needs(mill.officer, mill.ann, mill.bo)
    counted.open_voting()
    for grower in [copy mill.ann, copy mill.bo] { counted.vote(grower, [:equal_bins]) }
    counted.count_votes()
    expect refusal(() => counted.set_limit(mill.bo, 0, onward(20))).contains("no recorded method")
    expect refusal(() => counted.set_limit_for("Bo", 0, onward(20), "Wet"))
      .contains("no recorded method")
  })
}

test "disabling, enabling or promoting a grower changes no limit" {
  play(() => {
    mill = north_with_short_days()
    mill.set_limit(mill.bo, 20, onward(8))
    before = mill.officer.send(Server.limits.everyone(mill.id))
    for is_disabled in [true, false] {
      mill.set_disabled("Bo", is_disabled)
      expect mill.officer.send(Server.limits.everyone(mill.id)) == before
    }

    mill.set_role("Bo", :officer)
    expect mill.officer.send(Server.limits.everyone(mill.id)) == before
  })
}

test "when a grower and an officer set limits at once, neither loses the other's days" {
  play(() => {
    mill = north_with_short_days()
    bo_id = id_of(mill.officer, "Bo")
    replies = simulate(only: [], () => tasks.map_index(2, i => if i == 0 {
      mill.bo.post_call(Server.limits.set_own(mill.id, 20, between(8, 9)))
    } else {
      mill.officer.post_call(Server.limits.set_for(mill.id, bo_id, 0, between(7, 8), "Wet"))
    }))

    expect replies.all(reply => reply.status() == 200)
    expect mill.bins_on(june(7)) == [34, 86, 0] and mill.bins_on(june(9)) == [29, 71, 20]
    expect mill.bins_on(june(8)) == [34, 86, 0] or mill.bins_on(june(8)) == [29, 71, 20]
  })
}
