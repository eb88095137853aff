// A grower's own need, and what it would get them. `id` is always the ballot's.
import calls { Edit, Seen }
import server/backend { Tx, User }
import server/private_rows { Private }
import ../share/methods { Need }
import ../share/outcomes { Outcome }
import ./access
import ./ballot { Entry }
import ./facts
import ./roles { Role }
import ./state { State }

// The Edit begins from none for a grower's first figure. Changing it later keeps their turn.
export mutation enter(
  user: User,
  edit db: State,
  edit tx: Tx,
  id: Text,
  change: Edit<Need?>,
) -> Need? {
  // Unless their screen is stale, a grower's need is taken until the lock, as they gave it.
  claim if change.over(access.own_entry(old db, user, id)?.need) returns some(given) {
    succeeds == (facts.stage_of(old db, id) == :collecting and user.role < Role.officer.rank())
      and (fails or facts.need_of(db, id, tx.user_id) == given)
  }

  _ = access.unlocked_ballot(db, id)
  access.check_is_grower(user)
  earlier = access.own_entry(db, user, id)
  need = change.over(earlier?.need) else fail calls.invalid("Enter the bins that you need.")
  entry = Entry { need, turn: earlier?.turn else tx.new_id() }
  db.needs.put((id, tx.user_id), Private(tx.user_id, entry))
  db.send_backs.remove((id, tx.user_id))
  db.waits.remove((id, tx.user_id))
  need
}

export mutation withdraw(user: User, edit db: State, edit tx: Tx, id: Text, seen: Seen<Need?>) {
  _ = access.unlocked_ballot(db, id)
  seen.check_unchanged(access.own_entry(db, user, id)?.need)
  db.needs.remove((id, tx.user_id))
}

pub data Forecast { key id: Text, cause: Text, outcome: Outcome }
pub data Outlook { need: Need, forecasts: List<Forecast>, curve: List<Outcome> }

// What each method would give this grower, or none if they have no need in the ballot.
export query outlook(user: User, db: State, id: Text) -> Outlook? {
  claim succeeds == (db.ballots.row(id) is not none)
  claim if succeeds { result?.need == facts.need_of(db, id, user.id) }

  // There's a forecast for each of the ballot's shortages.
  claim if succeeds and result is some(mine) and db.ballots.row(id) is some(listed) {
    scenarios = listed.mildest_first()
    mine.forecasts.size == scenarios.size and every i, it in mine.forecasts {
      it.cause == scenarios[i].shortage.cause
        and it.outcome.available == scenarios[i].shortage.available
    }
  }

  // The chart runs from no bins at all up to enough for everyone.
  claim if succeeds and result is some(mine) {
    mine.curve.first()?.available == 0 and mine.curve.last()?.available == facts.total_need(db, id)
  }

  // Every figure is this grower's own.
  claim if succeeds and result is some(mine) {
    every it in mine.forecasts {
      facts.are_shares_of(it.outcome.bins, db, id, user.id, it.outcome.available)
    }
  }

  claim if succeeds and result is some(mine) {
    every it in mine.curve { facts.are_shares_of(it.bins, db, id, user.id, it.available) }
  }

  saved = access.find_ballot(db, id)
  standing = try access.standing(db, user, id)
  forecasts = saved.mildest_first().map(scenario => Forecast {
    id: scenario.id,
    cause: scenario.shortage.cause,
    outcome: standing.outcome(scenario.shortage.available),
  })

  Outlook { need: standing.need(), forecasts, curve: standing.curve() }
}
