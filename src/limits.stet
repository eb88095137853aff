// The most bins that each grower can fill, in a decided ballot. `id` is always the ballot's.
import calls
import time { Date }
import server/backend { Now, Staff, Tx, User }
import server/private_rows { Private }
import ../share/handing_back { Limit }
import ../share/methods { Need }
import ../share/queensland { max_days_ahead }
import ./access
import ./roll
import ./schedule { Days, Run, Schedule, Setting }
import ./stage { Reason }
import ./state { State }

// The user's own limits, from today on.
export query mine(user: User, now: Now, db: State, id: Text) -> List<Run> {
  _ = access.find_ballot(db, id)
  access.own_schedule(db, user, id).runs_from(queensland.date(now))
}

pub data GrowerLimits { key id: Text, name: Text, need: Need, runs: List<Run> }

// Each of the ballot's growers, with any limits from today on.
export query everyone(officer: Staff, now: Now, db: State, id: Text) -> List<GrowerLimits> {
  _ = access.find_ballot(db, id)
  roll.growers_in(db, officer, id).map(grower => GrowerLimits {
    id: grower.id,
    name: grower.name,
    need: grower.need,
    runs: access.named_schedule(db, officer, id, grower.id).runs_from(queensland.date(now)),
  })
}

// Giving the locked need clears a limit, here and in `set_for`.
export mutation set_own(
  user: User,
  edit db: State,
  edit tx: Tx,
  id: Text,
  bins: Limit,
  days: Days,
) {
  _ = access.recorded_method(db, id)
  need = access.own_entry(db, user, id)?.need
    else fail calls.invalid("You have no need in this ballot, so you can't have a limit.")
  if days.first <= queensland.date(tx.now) {
    fail calls.invalid("Start tomorrow or later, as today's trains are out.", field: "first")
  }

  check_days(days, tx.now)
  setting = Setting { limit: as_limit(bins, need) }
  save(edit db, id, tx.user_id, access.own_schedule(db, user, id).replacing(days, setting))
}

export mutation set_for(
  officer: Staff,
  edit db: State,
  edit tx: Tx,
  id: Text,
  grower_id: Text,
  bins: Limit,
  days: Days,
  reason: Reason,
) {
  _ = access.recorded_method(db, id)
  need = access.named_need(db, officer, id, grower_id)
    else fail calls.invalid("They have no need in this ballot, so they can't have a limit.")
  if days.first < queensland.date(tx.now) {
    fail calls.invalid("That day has already passed.", field: "first")
  }

  check_days(days, tx.now)
  setting = Setting { limit: as_limit(bins, need), reason }
  earlier = access.named_schedule(db, officer, id, grower_id)
  save(edit db, id, grower_id, earlier.replacing(days, setting))
}

fn check_days(days: Days, now: Moment) {
  check_not_far(days.first, now, field: "first")
  last = days.last else return
  if last < days.first {
    fail calls.invalid("The last day can't be before the first.", field: "last")
  }

  check_not_far(last, now, field: "last")
}

fn check_not_far(day: Date, now: Moment, field: Str) {
  if queensland.days_until(day, now) > max_days_ahead {
    fail calls.invalid("Choose a day in the next {max_days_ahead} days.", field: field)
  }
}

fn as_limit(bins: Limit, need: Need) -> Limit? {
  if bins > need {
    fail calls.invalid(
      "A limit can't be over the daily need of {need.with_commas()}.",
      field: "bins",
    )
  }

  if bins == need { none } else { bins }
}

fn save(edit db: State, id: Str, grower_id: Str, take limits: Schedule) {
  db.limits.put((id, grower_id), Private(grower_id, limits))
}
