import server/access_test { Customer }
import server/scenarios { TestClient }
import ./helpers/accounts { id_of, joined, signed_in }
import ./helpers/scenes { river_with_needs, use_every_call }
import ./main { play }
import ./people
import ./roles { Role }

// This fails if a user can see or change what's another's, or use what's only for staff. It finds
// each export by itself. What the app is meant to share is listed here.
test "each route keeps users apart" with scenarios {
  set_time_limit(5m)
  access_test.run(play, set_up_users, [
    :shared("/_calls/account/join"),
    :shared("/_calls/reset/*"),
    :shared("/_calls/ballots/list /_calls/ballots/one /_calls/ballots/voters"),
    :shared("/_calls/short_days/replacement"),
    :shared_input("/_calls/limits/mine /_calls/limits/set_own", "id"),
    :shared_input("/_calls/needs/* /_calls/votes/* /_calls/short_days/list", "id"),
  ])
}

const only_for_officers = """
  /_calls/people/* /_calls/shortages/* /_calls/opening/* /_calls/roll/* /_calls/results/*
  /_calls/ballots/start /_calls/ballots/rename /_calls/short_days/run_sheet /_calls/short_days/post
  /_calls/short_days/change /_calls/short_days/remove /_calls/limits/everyone
  /_calls/limits/set_for
  """

// List what a lower role may use after `except`, so that a route that's added later is refused too.
const only_for_admins = """
  /_calls/people/* except /_calls/people/list /_calls/people/invite /_calls/people/withdraw
  /_calls/people/set_disabled
  """

// This is called for each of two users, on one server. If the test can't make an export work, it
// prints a line to add here, and a release waits for that.
fn set_up_users(name: Str) -> Customer {
  (user, signed_out, admin) = (joined(name), joined("old-{name}"), signed_in("admin"))
  expect signed_out.post("/_calls/sign_out", "").status() == 204
  (clerk, leaver) = (joined("clerk-{name}", :officer), joined("left-{name}", :officer))
  leaver_id = id_of(admin, "left-{name}")
  admin.send(Server.people.invite("typo-{name}", "typo-{name}@example.com", :grower))
  (typo_id, neighbour) = (id_of(admin, "typo-{name}"), joined("neighbour-{name}"))
  set_up_ballots(admin, user, neighbour)

  // Those with a need in an open ballot can't be promoted, so this shows the test someone who can.
  for role in Role.all.reversed() { _ = admin.send(Server.people.set_role(typo_id, role)) }

  // This only works once, so it comes last, where the test can have others try it first.
  admin.send(Server.people.withdraw(typo_id))
  Customer {
    people: [user],
    staff: [copy admin, copy clerk],  // They may see every user's data.
    staff_only: [only_for_officers],
    refused: [(signed_out, "/_calls/account/my_name"), (clerk, only_for_admins)],
    leavers: [(leaver, admin.new_call(Server.people.set_disabled(leaver_id, true)))],
  }
}

// Leaves a ballot at each stage, so that every export has one to work on.
fn set_up_ballots(officer: TestClient, grower: TestClient, neighbour: TestClient) {
  _ = river_with_needs(officer, grower, neighbour)

  voting = river_with_needs(officer, grower, neighbour)
  voting.open_voting()
  voting.vote(grower, [:equal_bins])

  _ = use_every_call(officer, grower, neighbour)
}
