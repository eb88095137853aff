// What earlier builds saved has to go on working.
import system
import test_tabs
import server/backend
import server/http
import server/members
import server/rules as callers
import server/saved_state { Tx }
import server/scenarios { checkpoint, kill, start }
import ./helpers/accounts { signed_in }
import ./helpers/checks { refusal, shares }
import ./helpers/dates { between, june, onward, skip_to }
import ./helpers/scenes { north_with_needs, north_with_short_days }
import ./main { play_with }
import ./people
import ./roles { Role }
import ./routes
import ./short_days
import ./state { database }

with scenarios

// ## A voter who was disabled or promoted

fn main_after_old_edits() -> u8 {
  if Env.get("OLD_EDITS") is not none {
    _ = promote_ann_and_disable_cy() catch _ { panic("the edits weren't saved") }
  }

  main.main()
}

fn promote_ann_and_disable_cy() {
  with saved_state.Store = database.open(state.store_options) {
    database.change(callers.no_caller(), (_, tx) => {
      (ann, cy) = (account_id(tx, "ann"), account_id(tx, "cy"))
      members.set_role(edit tx, ann, Role.officer.rank(), members.allowed_by_app(), database)
      members.disable(edit tx, cy, members.allowed_by_app(), database)
    })
  }
}

fn account_id(tx: Tx, name: Str) -> Text {
  tx.members.by_name("{name}@example.com")?.id else panic("they have no account")
}

test "an open ballot carries on with a disabled grower, and an officer who keeps their vote" {
  play_with(main_after_old_edits, () => {
    mill = north_with_needs()
    mill.open_voting()
    kill()
    start(["OLD_EDITS=yes"])
    mill.vote(mill.ann, [:equal_bins])
    mill.vote(mill.bo, [])
    expect mill.vote(mill.cy, []) fails e and e.kind is :signed_out
    seen = mill.seen_by(mill.bo)
    expect seen.total_need == 200 and seen.vote_count == 2 and not seen.is_ready_to_count

    if each(false, true) {
      expect refusal(() => mill.set_role("Ann", :admin)).contains("North")
      mill.set_role("Ann", :grower)
      mill.set_disabled("Cy", false)
      mill.vote(signed_in("cy"), [])
    } else {
      scenarios.wait(30h)
    }

    mill.count_votes()
    mill.record(:equal_bins)
  })
}

// ## Limits from before the changeover

// Until the upgrade this saves no changeover, so it shares and saves as the earlier build did.
fn main_with_upgrade() -> u8 {
  if Env.get("UPGRADED") is not none { return main.main() }
  _ = serve_without_changeover() catch _ { panic("the server didn't start") }
  0
}

fn serve_without_changeover() {
  with saved_state.Store = database.open(state.store_options) {
    people.add_first_admin()
    http.serve(
      "127.0.0.1",
      scenarios.port,
      routes.config(),
      routes.identify,
      backend.error_response,
      store: database.upkeep(),
      router => routes.add(edit router),
    )
  }
}

fn restart_upgraded(day: Int, time_of_day: Duration) {
  scenarios.wait(1m)
  kill()
  skip_to(june(day), time_of_day)
  start(["UPGRADED=yes"])
}

test "a day that's already posted is shared the new way, and nobody is emailed" with test_tabs {
  play_with(main_with_upgrade, () => {
    mill = north_with_short_days()
    mill.set_limit(mill.ann, 70, between(8, 8))
    mill.set_limit(mill.bo, 20, between(8, 8))
    expect mill.bins_on(june(8)) == [34, 66, 20]
    scenarios.wait(1m)

    since = checkpoint()
    restart_upgraded(7, 10h)
    expect mill.bins_on(june(8)) == [30, 70, 20]
    expect shares(mill.tab(mill.cy))[1] == "Your share 30 bins 10 short"
    expect shares(mill.tab(mill.ann))[1] == "Your share 70 bins need met"
    expect shares(mill.tab(mill.bo))[1] == "Your share 20 bins need met"
    scenarios.wait(1h)
    expect since.outgoing_calls("MAIL").is_empty()
  })
}

test "days that had passed keep their bins, at the upgrade and at every later start" {
  play_with(main_with_upgrade, () => {
    mill = north_with_short_days()
    mill.set_limit_for("Ann", 70, onward(7), "One harvester is down")
    mill.set_limit_for("Bo", 20, onward(7), "Short of drivers")

    // The upgrade is just before or at the midnight that ends 8 June.
    is_late = each(false, true)
    if is_late { restart_upgraded(9, 0s) } else { restart_upgraded(8, 23h + 59m) }
    sheets: List<List<Int>> = [
      [34, 66, 20],
      if is_late { [34, 66, 20] } else { [30, 70, 20] },
      [30, 70, 20],
    ]
    for is_later in [false, true] {
      if is_later { restart_upgraded(10, 9h) }
      expect [7, 8, 9].map(day => mill.bins_on(june(day))) == sheets
      listed = mill.ann.send(Server.short_days.list(mill.id))
      expect listed.reversed().map(it => it.my_bins) == sheets.map(bins => some(bins[1]))
    }
  })
}
