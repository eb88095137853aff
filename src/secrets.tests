// The access test lets a `:shared` route send anything. Each of these plays a scene twice, changing
// only a secret, and fails if any route then sends an outsider something different.
import calls { Edit, Seen }
import server/scenarios { Reply, TestClient, anonymous }
import server/two_worlds
import ../share/methods { Method, Need }
import ../share/outcomes { by_method }
import ./ballot { Shortage }
import ./helpers/accounts { id_of }
import ./helpers/dates { march }
import ./helpers/mill { Mill, first_vote }
import ./helpers/scenes { crush_with_needs, crush_without_needs, use_every_call, voting_crush }
import ./limits
import ./main { play }
import ./needs
import ./opening { Figures }
import ./people
import ./results
import ./roll { Grower }
import ./schedule { Days }
import ./short_days
import ./votes

with scenarios

test "only staff can tell what a member's email address is" {
  set_time_limit(5m)
  two_worlds.run(play, worlds => {
    mill = crush_without_needs()
    _ = worlds.secretly_either(
      owner: mill.officer,
      outsiders: [copy mill.bo, anonymous()],
      () => mill.officer.post_call(Server.people.invite("Di", "di@example.com", :grower)),
      () => mill.officer.post_call(Server.people.invite("Di", "dy@example.com", :grower)),
    )
    pry(mill, [copy mill.bo, anonymous()])
    _ = use_every_call(mill.officer, mill.bo, mill.cy)
  })
}

// ## Needs

test "a grower can't tell which of two others has which need, while needs are collected" {
  set_time_limit(5m)
  needs_stay_secret(_ => {})
}

test "a grower can't tell who has which need, while voting is open" {
  set_time_limit(5m)
  needs_stay_secret(mill => mill.open_voting())
}

test "a grower can't tell who has which need, once the votes are counted" {
  set_time_limit(5m)
  needs_stay_secret(mill => vote_and_count(mill))
}

test "a grower can't tell who has which need, once the ballot is called off" {
  set_time_limit(5m)
  needs_stay_secret(mill => {
    mill.open_voting()
    call_off(mill)
  })
}

test "a grower can't tell who has which need, on a short day" {
  set_time_limit(5m)
  needs_stay_secret(mill => {
    vote_and_count(mill)
    decide_and_post(mill)
  })
}

// Bo and Cy swap their needs, which leaves the total as it was.
fn needs_stay_secret(go_on: concurrent fn(Mill)) {
  two_worlds.run(play, worlds => {
    mill = crush_without_needs()
    mill.enter_need(mill.ann, 20)
    outsiders = [copy mill.ann, anonymous()]
    _ = worlds.secretly_either(
      owner: mill.bo,
      outsiders: outsiders,
      () => enter_both(mill, 60, 120),
      () => enter_both(mill, 120, 60),
    )
    go_on(mill)
    pry(mill, outsiders)
    _ = use_every_call(mill.officer, mill.ann, mill.bo)
  })
}

fn enter_both(mill: Mill, for_bo: Need, for_cy: Need) -> Reply {
  mill.enter_need(mill.cy, for_cy)
  mill.bo.post_call(Server.needs.enter(mill.id, Edit<Need?>.of(none, for_bo)))
}

test "a grower can't tell why another's need was sent back" {
  set_time_limit(5m)
  two_worlds.run(play, worlds => {
    mill = crush_with_needs()
    bo = Seen.of(mill.officer.send(Server.roll.taking_part(mill.id)).growers[0])
    _ = worlds.secretly_either(
      owner: mill.bo,
      outsiders: [copy mill.ann],
      () => mill.officer.post_call(Server.roll.send_back(mill.id, bo, "You filled 40 last year.")),
      () => mill.officer.post_call(Server.roll.send_back(mill.id, bo, "You've sold a block.")),
    )
    pry(mill, [copy mill.ann])
    _ = use_every_call(mill.officer, mill.ann, mill.bo)
  })
}

// ## Limits

// Ann's need of 20 is met in both worlds, so her own bins have nothing to give away. The other
// bins, and the spare ones, are different.
test "a grower can't tell who has a limit, what it is, or why" {
  set_time_limit(5m)
  two_worlds.run(play, worlds => {
    mill = crush_with_needs()
    vote_and_count(mill)
    decide_and_post(mill)
    (bo, cy) = (id_of(mill.officer, "Bo"), id_of(mill.officer, "Cy"))
    (one_day, for_good) =
      (Days { first: march(9), last: march(9) }, Days { first: march(1), last: none })
    outsiders = [copy mill.ann, anonymous()]
    _ = worlds.secretly_either(
      owner: mill.bo,
      outsiders: outsiders,
      () => mill.officer.post_call(Server.limits.set_for(mill.id, bo, 30, one_day, "Too wet")),
      () => mill.officer.post_call(Server.limits.set_for(mill.id, cy, 0, for_good, "Sold up")),
    )
    pry(mill, outsiders)
    _ = use_every_call(mill.officer, mill.ann, mill.bo)
  })
}

// ## Votes

test "not even an officer can tell how a grower has voted, while voting is open" {
  set_time_limit(5m)
  vote_stays_secret(mill => mill.officer.send(Server.opening.extend(mill.id, march(9))))
}

test "not even an officer can tell how a grower voted, once the ballot is called off" {
  set_time_limit(5m)
  vote_stays_secret(mill => {
    mill.vote(mill.bo, [])
    mill.vote(mill.cy, [])
    call_off(mill)
  })
}

// Until there's a count, it's a secret which methods have any approval at all.
fn vote_stays_secret(go_on: concurrent fn(Mill)) {
  two_worlds.run(play, worlds => {
    mill = voting_crush()
    outsiders = [copy mill.officer, copy mill.bo]
    _ = worlds.secretly_either(
      owner: mill.ann,
      outsiders: outsiders,
      () => mill.ann.post_call(first_vote(mill.id, [:equal_bins])),
      () => mill.ann.post_call(first_vote(mill.id, [:proportional, :equal_cuts])),
    )
    go_on(mill)
    pry(mill, outsiders)
    other = use_every_call(mill.officer, mill.bo, mill.ann)
    _ = mill.officer.send(Server.short_days.run_sheet(other.id, march(10)))
    other.set_limit(mill.bo, 5, Days { first: march(10), last: none })
  })
}

test "not even an officer can tell who cast which vote, once they're counted" {
  set_time_limit(5m)
  counted_votes_stay_secret(_ => {})
}

test "not even an officer can tell who cast which vote, on a short day" {
  set_time_limit(5m)
  counted_votes_stay_secret(mill => decide_and_post(mill))
}

// Ann and Cy swap their votes, which leaves the count as it was: a tie, with equal bins in it.
fn counted_votes_stay_secret(go_on: concurrent fn(Mill)) {
  two_worlds.run(play, worlds => {
    mill = voting_crush()
    mill.vote(mill.bo, [])
    outsiders = [copy mill.officer, copy mill.bo]
    _ = worlds.secretly_either(
      owner: mill.ann,
      outsiders: outsiders,
      () => cast_both(mill, :equal_bins, :equal_cuts),
      () => cast_both(mill, :equal_cuts, :equal_bins),
    )
    mill.count_votes()
    go_on(mill)
    expect call_off(mill) fails _
    pry(mill, outsiders)
    other = use_every_call(mill.officer, mill.bo, mill.ann)
    _ = mill.officer.send(Server.short_days.run_sheet(other.id, march(10)))
    other.set_limit(mill.bo, 5, Days { first: march(10), last: none })
  })
}

fn cast_both(mill: Mill, for_ann: Method, for_cy: Method) -> Reply {
  mill.vote(mill.cy, [for_cy])
  mill.ann.post_call(first_vote(mill.id, [for_ann]))
}

// ## Steps

fn vote_and_count(mill: Mill) {
  mill.open_voting()
  for grower in [copy mill.ann, copy mill.bo, copy mill.cy] { mill.vote(grower, [:equal_bins]) }
  mill.count_votes()
}

fn call_off(mill: Mill) {
  mill.officer.send(Server.results.call_off(mill.id, "A slip"))
}

fn decide_and_post(mill: Mill) {
  mill.officer.send(Server.results.record(mill.id, :equal_bins, "A coin toss"))
  mill.post_short_day(march(9), 111)
}

// two_worlds can't make up these calls. Their guesses are right in the first world alone, so a call
// that compared one before refusing it would give the secret away. None moves the ballot on.
fn pry(mill: Mill, outsiders: [TestClient]) {
  (id, shown) = (copy mill.id, mill.seen_by(mill.officer))
  guesses: List<(Text, Need)> = [("Ann", 20), ("Cy", 120), ("Bo", 60)]
  growers = guesses.map(((name, need)) => Grower {
    id: id_of(mill.officer, name),
    name,
    need,
    has_voted: shown.vote_count == 3,
  })

  figures = Seen.of(Figures { growers, scenarios: shown.scenarios.reversed() })
  vote = by_method(method => method is :equal_bins)
  for outsider in outsiders {
    _ = outsider.post_call(Server.needs.withdraw(id, Seen<Need?>.of(60)))
    _ = outsider.post_call(Server.roll.send_back(id, Seen.of(growers[2]), "Too high"))
    _ = outsider.post_call(Server.opening.open_voting(id, figures, march(2)))
    _ = outsider.post_call(Server.opening.extend(id, march(2)))
    _ = outsider.post_call(Server.votes.cast(id, Edit.of(vote, vote)))
    _ = outsider.post_call(Server.results.count_votes(id))
    _ = outsider.post_call(Server.results.record(id, :equal_bins, none))
    _ = outsider.post_call(Server.short_days.post(id, march(8), Shortage {
      cause: "Flood",
      available: 70,
    }))

    _ = outsider.post_call(Server.short_days.run_sheet(id, march(9)))
    ninth = Days { first: march(9), last: march(9) }
    _ = outsider.post_call(Server.limits.set_own(id, 15, ninth))
    _ = outsider.post_call(Server.limits.set_for(id, growers[2].id, 30, ninth, "Too wet"))
    _ = outsider.post_call(Server.people.withdraw(growers[0].id))
  }

  expect mill.seen_by(mill.officer).stage == shown.stage
}
