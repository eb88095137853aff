// Opening a ballot's voting, which locks its figures, and giving growers longer to vote.
import calls { Seen }
import time
import server/backend { Staff, Tx }
import ../share/queensland { max_days_ahead }
import ./access
import ./ballot { Scenario }
import ./notices
import ./roll { Grower }
import ./state { State }

// What's about to be locked.
pub data Figures { growers: List<Grower>, scenarios: List<Scenario> }

// `obstacle` says why voting can't open yet.
pub data Readiness { figures: Figures, obstacle: Text? }

export query readiness(officer: Staff, db: State, id: Text) -> Readiness {
  figures = figures_of(db, officer, id)
  Readiness { figures, obstacle: obstacle(figures) }
}

fn figures_of(db: State, officer: Staff, id: Str) -> Figures {
  Figures {
    growers: roll.growers_in(db, officer, id),
    scenarios: access.find_ballot(db, id).scenarios,
  }
}

fn obstacle(figures: Figures) -> Text? {
  total_need = figures.growers.sum(grower => grower.need)
  if figures.growers.size < 2 { return "At least two growers have to enter a need first." }
  if figures.scenarios.all(scenario => scenario.shortage.available >= total_need) {
    return "Add a shortage with fewer than the {total_need.with_commas()} bins that growers need."
  }

  none
}

export mutation open_voting(
  officer: Staff,
  edit db: State,
  edit tx: Tx,
  id: Text,
  seen: Seen<Figures>,
  last_day: time.Date,
) {
  var saved = access.unlocked_ballot(db, id)
  figures = figures_of(db, officer, id)
  seen.check_unchanged(figures, "A need or a shortage has just changed. Check it, and try again.")
  if obstacle(figures) is some(reason) { fail calls.invalid(reason) }
  check_last_day(last_day, tx.now)
  saved.stage = :voting(last_day)
  db.ballots.put(id, saved)
  notices.tell_those_in(
    db,
    edit tx,
    id,
    :progress,
    "please vote by {queensland.day_name(last_day)}",
  )
}

export mutation extend(_: Staff, edit db: State, edit tx: Tx, id: Text, last_day: time.Date) {
  var saved = access.find_ballot(db, id)
  :voting(current) = saved.stage else fail calls.invalid("This ballot isn't being voted on.")
  if last_day <= current {
    fail calls.invalid("Choose a day after the current last day.", field: "last_day")
  }

  check_last_day(last_day, tx.now)
  saved.stage = :voting(last_day)
  db.ballots.put(id, saved)
  notices.tell_those_in(
    db,
    edit tx,
    id,
    :progress,
    "voting now ends on {queensland.day_name(last_day)}",
  )
}

// Growers always get at least one whole day.
fn check_last_day(last_day: time.Date, now: Moment) {
  if not (1 <= queensland.days_until(last_day, now) <= max_days_ahead) {
    fail calls.invalid(
      "Choose a day from tomorrow to {max_days_ahead} days ahead.",
      field: "last_day",
    )
  }
}
