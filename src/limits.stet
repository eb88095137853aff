// The most bins that each grower can fill, in a decided ballot. `id` is always the ballot's.
import calls
import time { Date }
import server/backend { Now, Staff, Tx, User }
import server/private_rows { Private }
import ../share/handing_back { Limit }
import ../share/methods { Need }
import ../share/queensland
import ./access
import ./changeable { Caller }
import ./facts
import ./notices
import ./roll
import ./schedule { Days, Run, Schedule, Setting }
import ./stage { Reason }
import ./state { State }

// `clearable` is the part of a run that the caller may clear now. A query that takes `now` is run
// again every few seconds, so an open page follows it past midnight, by the server's clock.
pub data ListedRun { days: Days, setting: Setting, clearable: Days? }

// The user's own limits, from today on.
export query mine(user: User, now: Now, db: State, id: Text) -> List<ListedRun> {
  claim succeeds == (db.ballots.row(id) is not none)
  claim if succeeds {
    is_listing(result, facts.schedule_of(db, id, user.id), now, :grower)
  }

  _ = access.find_ballot(db, id)
  listing(access.own_schedule(db, user, id), now, :grower)
}

pub data GrowerLimits { key id: Text, name: Text, need: Need, runs: List<ListedRun> }

// Each of the ballot's growers, with any limits from today on.
export query everyone(officer: Staff, now: Now, db: State, id: Text) -> List<GrowerLimits> {
  claim succeeds == (db.ballots.row(id) is not none)
  claim if succeeds {
    result.map(it => it.id) == access.roll(db, id).map(it => it.grower_id)
  }

  claim if succeeds {
    every it in result {
      it.name == (db.names.row(it.id) else "")
        and is_listing(it.runs, facts.schedule_of(db, id, it.id), now, :officer)
    }
  }

  _ = access.find_ballot(db, id)
  roll.growers_in(db, officer, id).map(grower => GrowerLimits {
    id: grower.id,
    name: grower.name,
    need: grower.need,
    runs: listing(access.named_schedule(db, officer, id, grower.id), now, :officer),
  })
}

fn listing(limits: Schedule, now: Moment, caller: Caller) -> List<ListedRun> {
  claim is_listing(result, limits, now, caller)

  limits.runs_from(queensland.date(now)).map(run => ListedRun {
    days: run.days,
    setting: run.setting,
    clearable: if run.setting.limit is not none {
      changeable.part_of(run.days, now, caller)
    } else {
      none
    },
  })
}

spec fn is_listing(listed: [ListedRun], limits: Schedule, now: Moment, caller: Caller) -> Bool {
  runs = listed.map(it => Run { days: it.days, setting: it.setting })
  limits.has_runs(runs, queensland.date(now)) and every it in listed {
    if it.setting.limit is none {
      it.clearable is none
    } else {
      changeable.is_part_of(it.clearable, it.days, now, caller)
    }
  }
}

// Giving the locked need clears a limit, here and in `set_for`.
export mutation set_own(
  user: User,
  edit db: State,
  edit tx: Tx,
  id: Text,
  bins: Limit,
  days: Days,
) {
  claim if user.id == tx.user_id {
    succeeds == may_set(old db, id, user.id, bins, days, tx.now, :grower)
      and (fails or is_set(old db, db, id, user.id, bins, days, reason: none))
  }

  _ = access.recorded_method(db, id)
  need = access.standing(db, user, id)?.need()
    else fail calls.invalid("You have no need in this ballot, so you can't have a limit.")
  holder = Holder { id: tx.user_id, need, limits: access.own_schedule(db, user, id) }
  set(edit db, edit tx, id, holder, bins, days, reason: none, caller: :grower)
}

export mutation set_for(
  officer: Staff,
  edit db: State,
  edit tx: Tx,
  id: Text,
  grower_id: Text,
  bins: Limit,
  days: Days,
  reason: Reason,
) {
  claim succeeds == may_set(old db, id, grower_id, bins, days, tx.now, :officer)
  claim if succeeds { is_set(old db, db, id, grower_id, bins, days, reason) }

  _ = access.recorded_method(db, id)
  need = access.named_need(db, officer, id, grower_id)
    else fail calls.invalid("They have no need in this ballot, so they can't have a limit.")
  holder = Holder { id: grower_id, need, limits: access.named_schedule(db, officer, id, grower_id) }
  set(edit db, edit tx, id, holder, bins, days, reason: reason, caller: :officer)
}

// The grower whose limit is being set, with the limits that they have so far.
data Holder { id: Text, need: Need, limits: Schedule }

fn set(
  edit db: State,
  edit tx: Tx,
  id: Str,
  holder: Holder,
  bins: Limit,
  days: Days,
  reason: Reason?,
  caller: Caller,
) {
  changeable.check_days(days, tx.now, caller)
  later = holder.limits.replacing(days, Setting { limit: as_limit(bins, holder.need), reason })
  if holder.id != tx.user_id and later != holder.limits {
    news = "the traffic office has changed your limit"
    notices.tell(db, edit tx, id, holder.id, :own_limit, news)
  }

  save(edit db, edit tx, id, holder.id, days, later)
}

spec fn may_set(
  db: State,
  id: Str,
  grower_id: Str,
  bins: Limit,
  days: Days,
  now: Moment,
  caller: Caller,
) -> Bool {
  facts.recorded_method(db, id) is not none
    and facts.need_of(db, id, grower_id) is some(need)
    and bins <= need
    and changeable.may_change(days, now, caller)
}

// Those days have the new limit, and no other day, grower or ballot has changed.
spec fn is_set(
  before: State,
  after: State,
  id: Str,
  grower_id: Str,
  bins: Limit,
  days: Days,
  reason: Reason?,
) -> Bool {
  limit = if facts.need_of(before, id, grower_id) is some(need) and bins < need {
    some(bins)
  } else {
    none
  }

  after.limits.differs_only_at(before.limits, (id, grower_id)) and every day: Date {
    facts.setting_of(after, id, grower_id, day)
      == if days.has(day) {
        Setting { limit, reason }
      } else {
        facts.setting_of(before, id, grower_id, day)
      }
  }
}

fn as_limit(bins: Limit, need: Need) -> Limit? {
  if bins > need {
    fail calls.invalid(
      "A limit can't be over the daily need of {need.with_commas()}.",
      field: "bins",
    )
  }

  if bins == need { none } else { bins }
}

// Also tells each other grower whose bins have changed on any of those days that's posted.
fn save(edit db: State, edit tx: Tx, id: Str, grower_id: Str, days: Days, take limits: Schedule) {
  claim succeeds == (facts.recorded_method(old db, id) is not none)
  claim if succeeds { identical(facts.schedule_of(db, id, grower_id), old limits) }
  claim db.limits.differs_only_at((old db).limits, (id, grower_id))

  method = access.recorded_method(db, id)
  posted = db.short_days.all()
    .under(id)
    .to_list()
    .filter(((key, _)) => days.has(key.1))
    .map(((key, day)) => (key.1, day.shortage.available))
  earlier = access.roster(db, id)
  db.limits.put((id, grower_id), Private(grower_id, limits))
  for other_id in earlier.changed_in(access.roster(db, id), method, posted) {
    if other_id == grower_id { continue }
    notices.tell(db, edit tx, id, other_id, :moved_bins, "your bins on a short day have changed")
  }
}
