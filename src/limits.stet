// The most bins that each grower can fill, in a decided ballot. `id` is always the ballot's.
import calls
import time { Date }
import server/backend { Now, Staff, Tx, User }
import server/private_rows { Private }
import ../share/handing_back { Limit }
import ../share/methods { Need }
import ../share/queensland { max_days_ahead }
import ./access
import ./notices
import ./roll
import ./schedule { Days, Run, Schedule, Setting }
import ./stage { Reason }
import ./state { State }

// The user's own limits, from today on.
export query mine(user: User, now: Now, db: State, id: Text) -> List<Run> {
  _ = access.find_ballot(db, id)
  access.own_schedule(db, user, id).runs_from(queensland.date(now))
}

pub data GrowerLimits { key id: Text, name: Text, need: Need, runs: List<Run> }

// Each of the ballot's growers, with any limits from today on.
export query everyone(officer: Staff, now: Now, db: State, id: Text) -> List<GrowerLimits> {
  _ = access.find_ballot(db, id)
  roll.growers_in(db, officer, id).map(grower => GrowerLimits {
    id: grower.id,
    name: grower.name,
    need: grower.need,
    runs: access.named_schedule(db, officer, id, grower.id).runs_from(queensland.date(now)),
  })
}

// Giving the locked need clears a limit, here and in `set_for`.
export mutation set_own(
  user: User,
  edit db: State,
  edit tx: Tx,
  id: Text,
  bins: Limit,
  days: Days,
) {
  _ = access.recorded_method(db, id)
  need = access.own_entry(db, user, id)?.need
    else fail calls.invalid("You have no need in this ballot, so you can't have a limit.")
  if days.first <= queensland.date(tx.now) {
    fail calls.invalid("Start tomorrow or later, as today's trains are out.", field: "first")
  }

  check_days(days, tx.now)
  setting = Setting { limit: as_limit(bins, need) }
  grower_id = copy tx.user_id
  save(
    edit db,
    edit tx,
    id,
    grower_id,
    days,
    access.own_schedule(db, user, id).replacing(days, setting),
  )
}

export mutation set_for(
  officer: Staff,
  edit db: State,
  edit tx: Tx,
  id: Text,
  grower_id: Text,
  bins: Limit,
  days: Days,
  reason: Reason,
) {
  _ = access.recorded_method(db, id)
  need = access.named_need(db, officer, id, grower_id)
    else fail calls.invalid("They have no need in this ballot, so they can't have a limit.")
  if days.first < queensland.date(tx.now) {
    fail calls.invalid("That day has already passed.", field: "first")
  }

  check_days(days, tx.now)
  setting = Setting { limit: as_limit(bins, need), reason }
  earlier = access.named_schedule(db, officer, id, grower_id)
  later = earlier.replacing(days, setting)
  if later != earlier and grower_id != tx.user_id {
    notices.tell(
      db,
      edit tx,
      id,
      grower_id,
      :own_limit,
      "the traffic office has changed your limit",
    )
  }

  save(edit db, edit tx, id, grower_id, days, later)
}

fn check_days(days: Days, now: Moment) {
  check_not_far(days.first, now, field: "first")
  last = days.last else return
  if last < days.first {
    fail calls.invalid("The last day can't be before the first.", field: "last")
  }

  check_not_far(last, now, field: "last")
}

fn check_not_far(day: Date, now: Moment, field: Str) {
  if queensland.days_until(day, now) > max_days_ahead {
    fail calls.invalid("Choose a day in the next {max_days_ahead} days.", field: field)
  }
}

fn as_limit(bins: Limit, need: Need) -> Limit? {
  if bins > need {
    fail calls.invalid(
      "A limit can't be over the daily need of {need.with_commas()}.",
      field: "bins",
    )
  }

  if bins == need { none } else { bins }
}

// Also tells each other grower whose bins have changed on any of those days that's posted.
fn save(edit db: State, edit tx: Tx, id: Str, grower_id: Str, days: Days, take limits: Schedule) {
  method = access.recorded_method(db, id)
  posted = db.short_days.all()
    .under(id)
    .to_list()
    .filter(((key, _)) => days.has(key.1))
    .map(((key, day)) => (key.1, day.shortage.available))
  earlier = access.roster(db, id)
  db.limits.put((id, grower_id), Private(grower_id, limits))
  for other_id in earlier.changed_in(access.roster(db, id), method, posted) {
    if other_id == grower_id { continue }
    notices.tell(db, edit tx, id, other_id, :moved_bins, "your bins on a short day have changed")
  }
}
