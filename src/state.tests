// These tests break each rule in `State.rules` on purpose. The mutations never do, so nothing else
// would notice if a rule were weakened or removed.
import ../share/handing_back { Limit }
import ../share/methods { Method, Need }
import ../share/outcomes { by_method }
import ./ballot { Bins, Scenario, Shortage }
import ./helpers/dates { march }
import ./schedule { Days, Setting, Step }
import ./stage { Decision, Stage }

// Returns whether the rules let `user_id` make this edit on 5 March. Only "officer" is one.
fn is_allowed(before: State, user_id: Str, make_edit: fn(edit State)) -> Bool {
  role = if user_id == "officer" { Role.officer } else { Role.grower }
  var after = copy before, tx = saved_state.fake_tx(user_id, march(5).start_of_day(), role.rank())
  make_edit(edit after)
  saved_state.run_rules(before, after, edit tx)
  tx.broken_rule is none
}

test "only an officer can set someone else's name" {
  expect is_allowed(State {}, each("ann", "officer"), db => db.names.put("ann", "Ann"))
  expect not is_allowed(State {}, "bo", db => db.names.put("ann", "Ann"))
}

test "nobody is given another person's name, but one that was already shared stays" {
  var db = State {}
  db.names.put("ann", "Ann")
  db.names.put("bo", "Bo")
  (id, name): (Str, UserName) = (each("bo", "cy"), each("Ann", " ANN "))
  expect not is_allowed(db, "officer", after => after.names.put(id, name))
  expect is_allowed(db, "officer", after => after.names.put("cy", "Ann Rossi"))

  db.names.put(id, "Ann")
  expect is_allowed(db, "officer", after => after.names.put(id, name))
}

test "an account never passes to another name, though it can be respelled or removed" {
  var db = State {}
  db.names.put("rossi", "Rossi North")
  expect not is_allowed(
    db,
    each("officer", "rossi"),
    after => after.names.put("rossi", "Rossi South"),
  )
  expect is_allowed(db, "officer", after => after.names.put("rossi", " rossi north "))
  expect is_allowed(db, "officer", after => after.names.remove("rossi"))
}

test "only an officer starts or changes a ballot" {
  expect is_allowed(State {}, "officer", db => db.ballots.put("b", Ballot { title: "2027" }))
  expect not is_allowed(State {}, "ann", db => db.ballots.put("b", Ballot { title: "2027" }))
}

// A State with the one ballot "b", in which Ann and Bo have needs.
fn state_at(take stage: Stage) -> State {
  var db = State {}
  set_stage(edit db, stage)
  put_need(edit db, "ann", 20)
  put_need(edit db, "bo", 60)
  db
}

fn set_stage(edit db: State, take stage: Stage) {
  db.ballots.put("b", Ballot { title: "2027", stage })
}

fn put_need(edit db: State, grower_id: Str, need: Need) {
  db.needs.put(("b", grower_id), Private(grower_id, Entry { need, turn: grower_id }))
}

test "nobody but the grower sets their need" {
  before = state_at(:collecting)
  expect is_allowed(before, "ann", db => put_need(edit db, "ann", 25))
  expect not is_allowed(before, each("bo", "officer"), db => put_need(edit db, "ann", 25))
  expect not is_allowed(before, "bo", db => db.needs.remove(("b", "ann")))
}

test "an officer can't enter a need" {
  expect not is_allowed(state_at(:collecting), "officer", db => put_need(edit db, "officer", 25))
}

fn send_back(edit db: State, grower_id: Str) {
  db.needs.remove(("b", grower_id))
  db.send_backs.put(("b", grower_id), Private<Reason>(grower_id, "Too high"))
  db.waits.put(("b", grower_id), march(8))
}

test "only an officer sends a need back, and never without a reason" {
  before = state_at(:collecting)
  expect is_allowed(before, "officer", db => send_back(edit db, "ann"))
  expect not is_allowed(before, "bo", db => send_back(edit db, each("ann", "cy")))
  expect not is_allowed(before, "officer", db => {
    send_back(edit db, "ann")
    db.send_backs.remove(("b", "ann"))
  })
}

test "a reason is for its grower to read, and is cleared only by their next need" {
  var db = state_at(:collecting)
  expect not is_allowed(db, "officer", after => {
    send_back(edit after, "ann")
    after.send_backs.put(("b", "ann"), Private<Reason>("officer", "Too high"))
  })

  send_back(edit db, "ann")
  expect not is_allowed(db, each("ann", "officer"), after => after.send_backs.remove(("b", "ann")))
  expect is_allowed(db, "ann", after => {
    put_need(edit after, "ann", 15)
    after.send_backs.remove(("b", "ann"))
  })
}

test "a send-back on 5 March starts a wait until the 8th" {
  last_day = each(none, some(march(7)), some(march(8)), some(march(9)))
  is_saved = is_allowed(state_at(:collecting), "officer", db => {
    send_back(edit db, "ann")
    db.waits.remove(("b", "ann"))
    if last_day is some(day) { db.waits.put(("b", "ann"), day) }
  })

  expect is_saved == (last_day == march(8))
}

test "a wait is cut short only by its grower's next need" {
  var db = state_at(:collecting)
  send_back(edit db, "ann")
  expect not is_allowed(db, each("ann", "officer"), after => after.waits.remove(("b", "ann")))
  expect not is_allowed(db, "officer", after => after.waits.put(("b", "ann"), march(4)))
  expect is_allowed(db, "ann", after => {
    put_need(edit after, "ann", 15)
    after.waits.remove(("b", "ann"))
  })
}

test "voting opens only once each of that ballot's waits has ended" {
  var before = State {}
  set_stage(edit before, :collecting)
  (id, last_day) = (each("b", "b2"), march(each(4, 5)))
  before.waits.put((id, "cy"), last_day)
  expect is_allowed(before, "officer", db => set_stage(edit db, :voting(march(9))))
    == (id == "b2" or last_day == march(4))
}

test "a need that was sent back before there were waits holds nothing up" {
  var before = State {}
  set_stage(edit before, :collecting)
  before.send_backs.put(("b", "cy"), Private<Reason>("cy", "Too high"))
  expect is_allowed(before, "officer", db => set_stage(edit db, :voting(march(9))))
}

test "voting opens only if everyone with a need is a grower who can sign in" {
  (role, is_disabled) = (each(Role.all), each(false, true))
  var tx = saved_state.fake_tx("officer", march(5).start_of_day(), Role.officer.rank())
  id = copy members.add_account(edit tx, "ann@example.com", members.no_password(), database).id
  members.set_role(edit tx, id, role.rank(), members.allowed_by_app(), database)
  if is_disabled {
    members.disable(edit tx, id, members.allowed_by_app(), database)
  }

  var before = State {}
  set_stage(edit before, :collecting)
  put_need(edit before, id, 20)
  var after = copy before
  set_stage(edit after, :voting(march(9)))
  saved_state.run_rules(before, after, edit tx)
  expect (tx.broken_rule is none) == (role is :grower and not is_disabled)
}

test "needs are locked once voting opens" {
  before = state_at(:voting(march(9)))
  expect not is_allowed(before, "ann", db => put_need(edit db, "ann", 25))
  expect not is_allowed(before, "ann", db => db.needs.remove(("b", "ann")))
  expect not is_allowed(before, "cy", db => put_need(edit db, "cy", 25))
  expect not is_allowed(before, "officer", db => send_back(edit db, "ann"))
}

test "shortages are locked once voting opens" {
  stage: Stage = each(Stage.collecting, Stage.voting(march(9)))
  flood = Scenario { id: "1", shortage: Shortage { cause: "Flood", available: 5 } }
  edited = Ballot { title: "2027", stage, scenarios: [flood] }
  expect is_allowed(state_at(stage), "officer", db => db.ballots.put("b", edited))
    == (stage is :collecting)
}

test "a ballot never goes back a stage, and isn't removed" {
  before = state_at(:voting(march(9)))
  expect is_allowed(before, "officer", db => set_stage(edit db, :voting(march(10))))
  expect not is_allowed(before, "officer", db => set_stage(edit db, :voting(march(8))))
  expect not is_allowed(before, "officer", db => set_stage(edit db, :collecting))
  expect not is_allowed(before, "officer", db => db.ballots.remove("b"))
}

test "a ballot begins by collecting needs" {
  expect not is_allowed(State {}, "officer", db => set_stage(edit db, :voting(march(9))))
}

test "a ballot that's called off is never revived, and keeps its reason" {
  before = state_at(:called_off("A need was mistyped"))
  next = each(Stage.collecting, Stage.voting(march(9)), Stage.called_off("Another reason"))
  expect not is_allowed(before, "officer", db => set_stage(edit db, next))
}

test "a count is called off only if it has no winner" {
  approvals = each(0, 1)
  before =
    state_at(:counted(by_method(method => if method is :equal_cuts { approvals } else { 0 })))
  expect is_allowed(before, "officer", db => set_stage(edit db, :called_off("Try again")))
    == (approvals == 0)
}

fn put_vote(edit db: State, grower_id: Str, approved: Method) {
  db.votes.put(("b", grower_id), Private(grower_id, Paper {
    vote: by_method(method => method == approved),
  }))
}

test "only a grower with a need votes, and only for themselves" {
  before = state_at(:voting(march(5)))
  expect is_allowed(before, "ann", db => put_vote(edit db, "ann", :equal_bins))
  expect not is_allowed(before, each("bo", "officer"), db => put_vote(edit db, "ann", :equal_bins))
  expect not is_allowed(before, "cy", db => put_vote(edit db, "cy", :equal_bins))
}

test "a vote can be changed, but nobody removes one" {
  var before = state_at(:voting(march(5)))
  put_vote(edit before, "ann", :equal_bins)
  expect is_allowed(before, "ann", db => put_vote(edit db, "ann", :equal_cuts))
  expect not is_allowed(before, each("ann", "officer"), db => db.votes.remove(("b", "ann")))
}

test "a vote changes only while voting is open" {
  before = state_at(each(Stage.collecting, Stage.voting(march(4))))
  expect not is_allowed(before, "ann", db => put_vote(edit db, "ann", :equal_bins))
}

test "the count is of every vote, once voting is over" {
  last_day = march(each(4, 5))
  var before = state_at(:voting(last_day))
  put_vote(edit before, "ann", :equal_bins)
  right = by_method(method => if method is :equal_bins { 1 } else { 0 })
  expect is_allowed(before, "officer", db => set_stage(edit db, :counted(right)))
    == (last_day == march(4))
  expect not is_allowed(before, "officer", db => set_stage(edit db, :counted(by_method(_ => 1))))
}

test "voting ends early only when each grower has voted, however many votes there are" {
  var db = state_at(:voting(march(9)))
  second = each("bo", "stranger")
  put_vote(edit db, "ann", :equal_bins)
  put_vote(edit db, second, :equal_bins)
  expect db.is_ready_to_count("b", march(5).start_of_day()) == (second == "bo")
}

test "the count leaves out another ballot's votes, even if its id begins the same way" {
  var before = state_at(:voting(march(4)))
  put_vote(edit before, "ann", :equal_bins)
  before.ballots.put("b2", Ballot { title: "2028", stage: :voting(march(4)) })
  before.needs.put(("b2", "bo"), Private("bo", Entry { need: 5, turn: "bo" }))
  before.votes.put(("b2", "bo"), Private("bo", Paper { vote: by_method(_ => true) }))
  own = by_method(method => if method is :equal_bins { 1 } else { 0 })
  both = by_method(method => own.get(method) + 1)
  expect is_allowed(before, "officer", db => set_stage(edit db, :counted(own)))
  expect not is_allowed(before, "officer", db => set_stage(edit db, :counted(both)))
}

test "a result comes from the count, and is never changed" {
  tally = by_method(_ => 1)
  decision = Decision { tally, method: :equal_bins, tie_reason: "A coin toss" }
  expect is_allowed(
    state_at(:counted(tally)),
    "officer",
    db => set_stage(edit db, :decided(decision)),
  )

  stage = each(
    Stage.voting(march(4)),
    Stage.counted(by_method(_ => 2)),
    Stage.decided(Decision { ..decision, method: :equal_cuts }),
  )
  expect not is_allowed(state_at(stage), "officer", db => set_stage(edit db, :decided(decision)))
}

test "a method that tied is never recorded without a reason" {
  tally = by_method(method => if method is :equal_cuts { 0 } else { 1 })
  (method, tie_reason): (Method, Reason?) =
    (each(:proportional, :equal_bins), each(none, "Tossed a coin"))
  decided = Stage.decided(Decision { tally, method, tie_reason })
  expect is_allowed(state_at(:counted(tally)), "officer", db => set_stage(edit db, decided))
    == (tie_reason is not none)
}

test "only an officer posts a short day, under a result, and never in the past" {
  decided = state_at(:decided(Decision {
    tally: by_method(_ => 1),
    method: :equal_bins,
    tie_reason: "A toss",
  }))

  day = ShortDay { shortage: Shortage { cause: "Flood", available: 5 } }
  expect is_allowed(decided, "officer", db => db.short_days.put(("b", march(5)), day))
  expect not is_allowed(decided, "officer", db => db.short_days.put(("b", march(4)), day))
  expect not is_allowed(decided, "ann", db => db.short_days.put(("b", march(5)), day))
  expect not is_allowed(
    state_at(:collecting),
    "officer",
    db => db.short_days.put(("b", march(5)), day),
  )
}

test "a short day has fewer bins than the 80 that are needed" {
  decision = Decision { tally: by_method(_ => 1), method: :equal_bins, tie_reason: "A toss" }
  day = ShortDay { shortage: Shortage { cause: "Flood", available: each(79, 80) } }
  is_saved = is_allowed(
    state_at(:decided(decision)),
    "officer",
    db => db.short_days.put(("b", march(5)), day),
  )
  expect is_saved == (day.shortage.available == 79)
}

// Ann and Bo's ballot "b" is decided, and so is another, whose one grower is short on 6 March. That
// one is older if its id sorts first.
fn state_beside(other_grower: Str, other: Str = "a") -> State {
  decision = Decision { tally: by_method(_ => 1), method: :equal_bins, tie_reason: "A toss" }
  var db = state_at(:decided(decision))
  db.ballots.put(other, Ballot { title: "Rerun", stage: :decided(decision) })
  db.needs.put((other, other_grower), Private(other_grower, Entry { need: 50, turn: "1" }))
  db.short_days.put((other, march(6)), flood_with(5))
  db
}

fn flood_with(available: Bins) -> ShortDay {
  ShortDay { shortage: Shortage { cause: "Flood", available } }
}

test "no new short day puts a grower on two run sheets" {
  (grower, date) = (each("ann", "bo", "cy"), march(each(6, 7)))
  expect is_allowed(
    state_beside(grower),
    "officer",
    db => db.short_days.put(("b", date), flood_with(5)),
  ) == (grower == "cy" or date == march(7))
}

test "no new short day is posted once a newer ballot of any of its growers is decided" {
  (grower, other, is_decided) = (each("ann", "bo", "cy"), each("a", "b2"), each(false, true))
  var before = state_beside(grower, other: other)
  if not is_decided {
    before.ballots.put(other, Ballot { title: "Rerun", stage: :counted(by_method(_ => 1)) })
  }

  expect is_allowed(before, "officer", db => db.short_days.put(("b", march(7)), flood_with(5)))
    == (grower == "cy" or other == "a" or not is_decided)
}

test "a day that was posted before those two rules can still be changed or removed" {
  var before = state_beside("bo", other: each("a", "b2"))
  before.short_days.put(("b", march(6)), flood_with(5))
  expect is_allowed(before, "officer", db => db.short_days.put(("b", march(6)), flood_with(9)))
  expect is_allowed(before, "officer", db => db.short_days.remove(("b", march(6))))
}

// The ballot is decided, and Ann has had a limit of 5 since 2 March.
fn state_with_limit() -> State {
  decision = Decision { tally: by_method(_ => 1), method: :equal_bins, tie_reason: "A toss" }
  var db = state_at(:decided(decision))
  put_steps(edit db, "ann", [since_the_second])
  db
}

const since_the_second = Step { from: march(2), setting: Setting { limit: 5 } }

fn put_steps(edit db: State, grower_id: Str, take steps: List<Step>) {
  db.limits.put(("b", grower_id), Private(grower_id, Schedule { steps }))
}

// Gives Ann this limit from that day of March on.
fn put_limit(edit db: State, first: Int, limit: Limit?, reason: Reason? = "Wet") {
  limits = Schedule { steps: [since_the_second] }.replacing(
    Days { first: march(first), last: none },
    Setting { limit, reason },
  )
  put_steps(edit db, "ann", limits.steps)
}

test "only its grower or an officer sets a limit, and it stays that grower's to read" {
  before = state_with_limit()
  expect is_allowed(before, each("ann", "officer"), db => put_limit(edit db, 6, 0))
  expect not is_allowed(before, "bo", db => put_limit(edit db, 6, 0))
  expect not is_allowed(
    before,
    "officer",
    db => db.limits.put(("b", "bo"), Private("ann", Schedule {})),
  )
}

test "a limit takes a need in a decided ballot" {
  steps = [Step { from: march(6), setting: Setting { limit: 0 } }]
  expect is_allowed(state_with_limit(), "bo", db => put_steps(edit db, "bo", steps))
  expect not is_allowed(state_with_limit(), "cy", db => put_steps(edit db, "cy", steps))
  counted = state_at(:counted(by_method(_ => 1)))
  expect not is_allowed(counted, "bo", db => put_steps(edit db, "bo", steps))
}

test "on 5 March, a grower's limit changes from the 6th, and by an officer from the 5th" {
  (first, limit): (Int, Limit?) = (each(1, 4, 5, 6), each(none, 0))
  before = state_with_limit()
  expect is_allowed(before, "ann", db => put_limit(edit db, first, limit)) == (first >= 6)
  expect is_allowed(before, "officer", db => put_limit(edit db, first, limit)) == (first >= 5)
}

test "the limits of days that have passed aren't dropped" {
  (before, user_id) = (state_with_limit(), each("ann", "officer"))
  later = Step { from: march(6), setting: Setting { limit: 5, reason: "Wet" } }
  expect not is_allowed(before, user_id, db => put_steps(edit db, "ann", [later]))
  expect not is_allowed(before, user_id, db => db.limits.remove(("b", "ann")))
}

test "a limit is below the 20 bins that its grower needs" {
  limit: Limit = each(19, 20, 21)
  expect is_allowed(state_with_limit(), "ann", db => put_limit(edit db, 6, limit)) == (limit == 19)
}

test "an officer neither sets nor clears another's limit without a reason" {
  (before, limit): (State, Limit?) = (state_with_limit(), each(none, 0))
  expect is_allowed(before, "ann", db => put_limit(edit db, 6, limit, reason: none))
  expect not is_allowed(before, "officer", db => put_limit(edit db, 6, limit, reason: none))
}

test "the changeover is saved on its own day, and is never moved or removed" {
  (day, user_id) = (march(each(4, 5, 6)), each("", "officer"))
  expect is_allowed(State {}, user_id, db => { db.changeover = day }) == (day == march(5))

  before = State { changeover: march(2) }
  expect not is_allowed(before, user_id, db => { db.changeover = day })
  expect not is_allowed(before, user_id, db => { db.changeover = none })
}
