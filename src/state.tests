// These tests break each rule in `State.rules` on purpose. The mutations never do, so nothing else
// would notice if a rule were weakened or removed.
import ../share/methods { Need }

// Returns whether the rules let `user_id` make this edit. Only "officer" is one.
fn is_allowed(before: State, user_id: Str, make_edit: fn(edit State)) -> Bool {
  role = if user_id == "officer" { Role.officer } else { Role.grower }
  var after = copy before, tx = saved_state.fake_tx(user_id, Moment.epoch(), role.rank())
  make_edit(edit after)
  saved_state.run_rules(before, after, edit tx)
  tx.broken_rule is none
}

test "only an officer can set someone else's name" {
  expect is_allowed(State {}, each("ann", "officer"), db => db.names.put("ann", "Ann"))
  expect not is_allowed(State {}, "bo", db => db.names.put("ann", "Ann"))
}

test "only an officer starts or changes a ballot" {
  expect is_allowed(State {}, "officer", db => db.ballots.put("b", Ballot { title: "2027" }))
  expect not is_allowed(State {}, "ann", db => db.ballots.put("b", Ballot { title: "2027" }))
}

fn put_need(edit db: State, grower_id: Str, need: Need) {
  db.needs.put(("b", grower_id), Private(grower_id, Entry { need, turn: grower_id }))
}

test "nobody but the grower sets their need" {
  var before = State {}
  put_need(edit before, "ann", 20)
  expect is_allowed(before, "ann", db => put_need(edit db, "ann", 25))
  expect not is_allowed(before, each("bo", "officer"), db => put_need(edit db, "ann", 25))
  expect not is_allowed(before, "bo", db => db.needs.remove(("b", "ann")))
}
