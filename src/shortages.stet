// The possible shortages that an officer enters. `id` is always the ballot's.
import calls { Edit, Seen }
import server/backend { Staff, Tx }
import ./access
import ./ballot { Ballot, Scenario, Shortage }
import ./state { State }

// A grower compares three figures for each, on one screen.
const max_scenarios = 8

export mutation add(_: Staff, edit db: State, edit tx: Tx, id: Text, shortage: Shortage) {
  var saved = access.unlocked_ballot(db, id)
  if saved.scenarios.size >= max_scenarios {
    fail calls.invalid("A ballot can compare {max_scenarios} shortages. Remove one first.")
  }

  saved.scenarios.push(Scenario { id: tx.new_id(), shortage })
  db.ballots.put(id, saved)
}

export mutation change(
  _: Staff,
  edit db: State,
  id: Text,
  scenario_id: Text,
  shortage: Edit<Shortage>,
) -> Shortage {
  var saved = access.unlocked_ballot(db, id)
  at = position_of(saved, scenario_id)
  saved.scenarios[at].shortage = shortage.over(saved.scenarios[at].shortage)
  db.ballots.put(id, saved)
  saved.scenarios[at].shortage
}

export mutation remove(_: Staff, edit db: State, id: Text, seen: Seen<Scenario>) {
  var saved = access.unlocked_ballot(db, id)
  removed = saved.scenarios.remove(position_of(saved, seen.value.id))
  seen.check_unchanged(removed)
  db.ballots.put(id, saved)
}

fn position_of(saved: Ballot, scenario_id: Str) -> Size {
  saved.scenarios.find_where(scenario => scenario.id == scenario_id)
    else fail calls.not_found("That shortage has been removed.")
}
