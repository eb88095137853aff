import calls { Edit, Seen }
import server/access_test { Customer }
import server/scenarios { Reply, TestClient, anonymous }
import server/two_worlds
import ./account { joined, signed_in }
import ./main { play }
import ./opening { Figures }
import ./people { id_of, invited }
import ./scenes { Mill, ballot_for_two, first_vote, march, new_mill, voting_mill }
import ./needs
import ./results

// This fails if a user can see or change what's another's, or use what's only for staff. It finds
// each export by itself. What the app is meant to share is listed here.
test "each route keeps users apart" with scenarios {
  set_time_limit(5m)
  access_test.run(play, set_up_users, [
    :shared("/_calls/account/join"),
    :shared("/_calls/reset/*"),
    :shared("/_calls/ballots/list /_calls/ballots/one"),
    :shared_input("/_calls/needs/* /_calls/votes/* /_calls/short_days/list", "id"),
  ])
}

// The test above lets a `:shared` route send anything. This one plays a scene twice, changing only
// a secret, and fails if any route then sends an outsider something different.
test "only staff can tell what a member's email address is" with scenarios {
  set_time_limit(5m)
  two_worlds.run(play, worlds => {
    (admin, (bo, _)) = (signed_in("admin"), invited("bo"))
    _ = worlds.secretly_either(
      owner: admin,
      outsiders: [bo, anonymous()],
      () => admin.post_call(Server.people.invite("Ann", "ann@example.com", :grower)),
      () => admin.post_call(Server.people.invite("Ann", "amy@example.com", :grower)),
    )
  })
}

test "a grower can't tell which of two others has which need" with scenarios {
  set_time_limit(5m)
  two_worlds.run(play, worlds => {
    mill = new_mill()
    mill.enter_need(mill.ann, 20)
    _ = worlds.secretly_either(
      owner: mill.bo,
      outsiders: [copy mill.ann, anonymous()],
      () => enter_both(mill, 60, 120),
      () => enter_both(mill, 120, 60),
    )

    // If this compared her guess before it refused her, she could find the figures by trying.
    guess =
      Server.opening.open_voting(mill.id, Seen.of(Figures { growers: [], scenarios: [] }), march(2))
    expect mill.ann.send(guess) fails e and e.kind is :forbidden
  })
}

fn enter_both(mill: Mill, for_bo: Need, for_cy: Need) -> Reply {
  mill.enter_need(mill.cy, for_cy)
  mill.bo.post_call(Server.needs.enter(mill.id, Edit<Need?>.of(none, for_bo)))
}

test "nobody can tell how a grower has voted, not even an officer" with scenarios {
  set_time_limit(5m)
  two_worlds.run(play, worlds => {
    mill = voting_mill()
    _ = worlds.secretly_either(
      owner: mill.ann,
      outsiders: [copy mill.officer, copy mill.bo],
      () => mill.ann.post_call(first_vote(mill.id, [:equal_bins])),
      () => mill.ann.post_call(first_vote(mill.id, [:proportional, :equal_cuts])),
    )

    // Nor do the officer's own steps give anything away.
    _ = mill.officer.post_call(Server.results.count_votes(mill.id))
    _ = mill.officer.post_call(Server.results.record(mill.id, :equal_bins, none))
    _ = mill.officer.post_call(Server.opening.extend(mill.id, march(9)))
  })
}

const only_for_officers = """
  /_calls/people/* /_calls/shortages/* /_calls/opening/* /_calls/roll/* /_calls/results/*
  /_calls/ballots/start /_calls/ballots/rename /_calls/short_days/run_sheet /_calls/short_days/post
  /_calls/short_days/change /_calls/short_days/remove
  """

// List what a lower role may use after `except`, so that a route that's added later is refused too.
const only_for_admins = """
  /_calls/people/* except /_calls/people/list /_calls/people/invite /_calls/people/withdraw
  /_calls/people/set_disabled
  """

// This is called for each of two users, on one server. If the test can't make an export work, it
// prints a line to add here, and a release waits for that.
fn set_up_users(name: Str) -> Customer {
  (user, signed_out, admin) = (joined(name), joined("old-{name}"), signed_in("admin"))
  expect signed_out.post("/_calls/sign_out", "").status() == 204
  ((clerk, _), (leaver, leaver_id)) =
    (invited("clerk-{name}", :officer), invited("left-{name}", :officer))
  admin.send(Server.people.invite(name, "typo-{name}@example.com", :grower))
  admin.send(Server.people.withdraw(id_of(admin, "typo-{name}")))
  set_up_ballots(admin, user, joined("neighbour-{name}"))
  Customer {
    people: [user],
    staff: [copy admin, copy clerk],  // They may see every user's data.
    staff_only: [only_for_officers],
    refused: [(signed_out, "/_calls/account/my_name"), (clerk, only_for_admins)],
    leavers: [(leaver, admin.new_call(Server.people.set_disabled(leaver_id, true)))],
  }
}

// Leaves a ballot at each stage, so that every export has one to work on.
fn set_up_ballots(officer: TestClient, grower: TestClient, neighbour: TestClient) {
  _ = ballot_for_two(officer, grower, neighbour)

  voting = ballot_for_two(officer, grower, neighbour)
  voting.open_voting()
  voting.vote(grower, [:equal_bins])

  decided = ballot_for_two(officer, grower, neighbour)
  decided.open_voting()
  decided.vote(grower, [:equal_bins])
  decided.vote(neighbour, [])
  decided.count_votes()
  decided.record(:equal_bins)
  decided.post_short_day(march(9), 50)
}
