// Opening a ballot's voting, which locks its figures, and giving growers longer to vote.
import calls { Seen }
import time
import server/backend { Now, Staff, Tx }
import server/members { Members }
import ../share/queensland { max_days_ahead }
import ./access
import ./account { name_of }
import ./ballot { Scenario }
import ./notices
import ./roles { Role }
import ./roll { Grower }
import ./state { database, State }

// What's about to be locked.
pub data Figures { growers: List<Grower>, scenarios: List<Scenario> }

// Each obstacle is a sentence that says why voting can't open yet.
pub data Readiness { figures: Figures, obstacles: List<Text> }

// A query that takes the State can't read the accounts, so this fetches both.
export query readiness(officer: Staff, now: Now, id: Text) -> Readiness {
  readiness_of(database.state(), database.members(), officer, id, now)
}

pub fn readiness_of(
  db: State,
  accounts: Members,
  officer: Staff,
  id: Str,
  now: Moment,
) -> Readiness {
  claim if succeeds and result.obstacles.is_empty() {
    every grower_id: Text {
      if db.needs.row((id, grower_id)) is not none {
        accounts.get(grower_id) is some(it) and not it.disabled and it.role < Role.officer.rank()
      }
    }
  }

  figures = figures_of(db, officer, id)
  var obstacles = access.awaited(db, officer, id, now).map(wait => {
    (name, day) = (name_of(db, wait.grower_id), queensland.day_name(wait.last_day))
    "{name}'s need was sent back, and they have until the end of {day} to enter another."
  })

  obstacles += figures.growers.filter_map(grower => {
    "{grower.name} has a need in this ballot, but is {try unfit_as(accounts, grower.id)}."
  })

  if flaw_in(figures) is some(flaw) { obstacles.push(flaw) }
  Readiness { figures, obstacles }
}

fn figures_of(db: State, officer: Staff, id: Str) -> Figures {
  Figures {
    growers: roll.growers_in(db, officer, id),
    scenarios: access.find_ballot(db, id).scenarios,
  }
}

// What stops them from voting as a grower, if anything does.
fn unfit_as(accounts: Members, id: Str) -> Literal? {
  member = accounts.get(id) else panic("an account that has been used is never removed")
  if member.disabled { return "disabled" }
  if member.role >= Role.admin.rank() { return "an admin" }
  if member.role >= Role.officer.rank() { return "an officer" }
  none
}

fn flaw_in(figures: Figures) -> Text? {
  total_need = figures.growers.sum(grower => grower.need)
  if figures.growers.size < 2 { return "At least two growers have to enter a need first." }
  if figures.scenarios.all(scenario => scenario.shortage.available >= total_need) {
    return "Add a shortage with fewer than the {total_need.with_commas()} bins that growers need."
  }

  none
}

export mutation open_voting(
  officer: Staff,
  edit db: State,
  edit tx: Tx,
  id: Text,
  seen: Seen<Figures>,
  last_day: time.Date,
) {
  var saved = access.unlocked_ballot(db, id)
  Readiness { figures, obstacles } = readiness_of(db, tx.members, officer, id, tx.now)
  seen.check_unchanged(figures, "A need or a shortage has just changed. Check it, and try again.")
  if not obstacles.is_empty() { fail calls.invalid(obstacles.join(" ")) }
  check_last_day(last_day, tx.now)
  saved.stage = :voting(last_day)
  db.ballots.put(id, saved)
  notices.tell_those_in(
    db,
    edit tx,
    id,
    :progress,
    "please vote by {queensland.day_name(last_day)}",
  )
}

export mutation extend(_: Staff, edit db: State, edit tx: Tx, id: Text, last_day: time.Date) {
  var saved = access.find_ballot(db, id)
  :voting(current) = saved.stage else fail calls.invalid("This ballot isn't being voted on.")
  if last_day <= current {
    fail calls.invalid("Choose a day after the current last day.", field: "last_day")
  }

  check_last_day(last_day, tx.now)
  saved.stage = :voting(last_day)
  db.ballots.put(id, saved)
  notices.tell_those_in(
    db,
    edit tx,
    id,
    :progress,
    "voting now ends on {queensland.day_name(last_day)}",
  )
}

// Growers always get at least one whole day.
fn check_last_day(last_day: time.Date, now: Moment) {
  if not (1 <= queensland.days_until(last_day, now) <= max_days_ahead) {
    fail calls.invalid(
      "Choose a day from tomorrow to {max_days_ahead} days ahead.",
      field: "last_day",
    )
  }
}
