// The rules that every change has to follow. Each compares the State before a change with the one
// after it, and `State.rules` enforces them all.
import unicode
import server/private_rows { Private }
import server/saved_state { Tx }
import ../share/methods { Method }
import ../share/queensland
import ./access
import ./ballot { Ballot }
import ./roles { Role }
import ./rows
import ./schedule { Schedule, Step }
import ./stage { Decision }
import ./state { State }

fn is_officer(tx: Tx) -> Bool { tx.role >= Role.officer.rank() }

fn is_own<T>(key: (Text, Text), row: Private<T>?, tx: Tx) -> Bool {
  key.1 == tx.user_id and (row is none or row?.owner == tx.user_id)
}

fn is_collecting(db: State, id: Str) -> Bool { db.ballots.get(id)?.stage == :collecting }

pub fn own_names(before: State, after: State, tx: Tx) -> Bool {
  after.names.all_changes(before.names, (id, _, _) => id == tx.user_id or is_officer(tx))
}

// Names that were already shared stay. An admin who's added at a start names themselves "Admin",
// and has to get in even if there's another.
pub fn distinct_names(before: State, after: State, tx: Tx) -> Bool {
  after.names.all_changes(before.names, (id, was, now) => {
    key = unicode.name_key(now else return true)
    if id == tx.user_id or (was is some(earlier) and unicode.name_key(earlier) == key) {
      return true
    }

    after.names.all().to_list().all(((other, name)) => other == id or unicode.name_key(name) != key)
  })
}

// An account is one farm's, so giving it another name would leave that farm with none.
pub fn lasting_names(before: State, after: State) -> Bool {
  after.names.all_changes(before.names, (_, was, now) => {
    (some(earlier), some(later)) = (was, now) else return true
    unicode.name_key(earlier) == unicode.name_key(later)
  })
}

// ## Ballots

pub fn officers_run_ballots(before: State, after: State, tx: Tx) -> Bool {
  after.ballots.all_changes(before.ballots, (_, _, _) => is_officer(tx))
}

pub fn stages_in_order(before: State, after: State) -> Bool {
  after.ballots.all_changes(before.ballots, (_, was, now) => {
    changed = now else return false
    if was is some(earlier) {
      earlier.stage.leads_to(changed.stage)
    } else {
      changed.stage is :collecting
    }
  })
}

pub fn locked_shortages(before: State, after: State) -> Bool {
  after.ballots.all_changes(before.ballots, (id, was, now) => {
    was?.scenarios == now?.scenarios or is_collecting(after, id)
  })
}

// ## Needs

pub fn own_needs(before: State, after: State, tx: Tx) -> Bool {
  after.needs.all_changes(before.needs, (key, _, row) => {
    is_sent_back = is_officer(tx) and row is none and after.send_backs.has(key)
    is_own(key, row, tx) or is_sent_back
  })
}

pub fn only_growers_need(before: State, after: State, tx: Tx) -> Bool {
  after.needs.all_changes(before.needs, (_, _, row) => row is none or not is_officer(tx))
}

pub fn locked_needs(before: State, after: State) -> Bool {
  after.needs.all_changes(before.needs, (key, _, _) => {
    is_collecting(before, key.0) and is_collecting(after, key.0)
  })
}

// The reason is for its grower to read, and stays until they clear it by entering another need.
pub fn officers_send_back(before: State, after: State, tx: Tx) -> Bool {
  after.send_backs.all_changes(before.send_backs, (key, _, row) => {
    match row {
      some(reason) => is_officer(tx) and reason.owner == key.1
      none => key.1 == tx.user_id and after.needs.has(key)
    }
  })
}

// Each send-back starts a wait, which only its grower can cut short, by entering another need.
pub fn full_waits(before: State, after: State, tx: Tx) -> Bool {
  third_day = queensland.date(tx.now).plus_days(3)
  are_started = after.needs.all_changes(before.needs, (key, _, _) => {
    key.1 == tx.user_id or (after.waits.has(key) and after.waits.get(key) == third_day)
  })

  are_started and after.waits.all_changes(before.waits, (key, _, row) => {
    match row {
      some(last_day) => is_officer(tx) and last_day == third_day
      none => key.1 == tx.user_id and after.needs.has(key)
    }
  })
}

// ## Opening

pub fn opens_after_waits(before: State, after: State, tx: Tx) -> Bool {
  after.ballots.all_changes(before.ballots, (id, was, now) => {
    if not is_opening(was, now) { return true }
    rows.under(after.waits, id).all(((_, last_day)) => last_day < queensland.date(tx.now))
  })
}

pub fn opens_with_growers(before: State, after: State, tx: Tx) -> Bool {
  after.ballots.all_changes(before.ballots, (id, was, now) => {
    if not is_opening(was, now) { return true }
    rows.under(after.needs, id).all(((key, _)) => {
      tx.members.get(key.1) is some(member)
        and not member.disabled
        and member.role < Role.officer.rank()
    })
  })
}

fn is_opening(was: Ballot?, now: Ballot?) -> Bool {
  was?.stage == :collecting and now?.stage is some(:voting(_))
}

// ## Votes

pub fn own_votes(before: State, after: State, tx: Tx) -> Bool {
  after.votes.all_changes(before.votes, (key, _, row) => {
    row is not none and is_own(key, row, tx) and after.needs.has(key)
  })
}

pub fn votes_in_time(before: State, after: State, tx: Tx) -> Bool {
  after.votes.all_changes(before.votes, (key, _, _) => {
    after.ballots.get(key.0) is some(saved) and saved.stage.takes_votes(tx.now)
  })
}

pub fn fair_count(before: State, after: State, tx: Tx) -> Bool {
  after.ballots.all_changes(before.ballots, (id, was, now) => {
    some(:counted(tally)) = now?.stage else return true
    was?.stage == now?.stage or access.final_tally(before, id, tx.now) == tally
  })
}

pub fn explained_ties(before: State, after: State) -> Bool {
  after.ballots.all_changes(before.ballots, (_, was, now) => {
    some(:decided(Decision { tally, method, tie_reason })) = now?.stage else return true
    won_outright = Method.all.all(other => other == method or tally.get(other) < tally.get(method))
    was?.stage == now?.stage or won_outright or tie_reason is not none
  })
}

// ## Short days

pub fn posted_ahead(before: State, after: State, tx: Tx) -> Bool {
  after.short_days.all_changes(before.short_days, (key, _, _) => {
    is_decided = after.ballots.get(key.0)?.stage is some(:decided(_))
    is_officer(tx) and is_decided and key.1 >= queensland.date(tx.now)
  })
}

pub fn really_short(before: State, after: State) -> Bool {
  after.short_days.all_changes(before.short_days, (key, _, row) => {
    day = row else return true
    day.shortage.available < access.total_need(before, key.0)
  })
}

// A day that's already posted can still be changed, even if it was posted before this rule.
pub fn one_run_sheet_each(before: State, after: State) -> Bool {
  after.short_days.all_changes(before.short_days, (key, was, now) => {
    if was is not none or now is none { return true }
    (id, date) = key
    after.ballots.all().keys().all(other => {
      other == id
        or not after.short_days.has((other, date))
        or rows.under(after.needs, id)
          .all(((entered, _)) => not after.needs.has((other, entered.1)))
    })
  })
}

// A ballot's id sorts after those of the ballots that were started before it.
pub fn newest_result(before: State, after: State) -> Bool {
  after.short_days.all_changes(before.short_days, (key, was, now) => {
    if was is not none or now is none { return true }
    id = key.0
    after.ballots.all().to_list().all(((other, saved)) => {
      other <= id
        or saved.stage is not :decided(_)
        or rows.under(after.needs, id)
          .all(((entered, _)) => not after.needs.has((other, entered.1)))
    })
  })
}

// ## Limits

pub fn own_limits(before: State, after: State, tx: Tx) -> Bool {
  after.limits.all_changes(before.limits, (key, _, row) => {
    is_decided = after.ballots.get(key.0)?.stage is some(:decided(_))
    row?.owner == key.1
      and (key.1 == tx.user_id or is_officer(tx))
      and is_decided
      and after.needs.has(key)
  })
}

pub fn limits_ahead(before: State, after: State, tx: Tx) -> Bool {
  today = queensland.date(tx.now)
  after.limits.all_changes(before.limits, (_, was, now) => {
    all_new_settings(was, now, it => it.from > today or (it.from == today and is_officer(tx)))
  })
}

pub fn limits_within_needs(before: State, after: State) -> Bool {
  after.limits.all_changes(before.limits, (key, was, now) => {
    need = inside(after.needs.get(key))?.need else return false
    all_new_settings(was, now, it => it.setting.limit is not some(limit) or limit < need)
  })
}

pub fn explained_limits(before: State, after: State, tx: Tx) -> Bool {
  after.limits.all_changes(before.limits, (key, was, now) => {
    key.1 == tx.user_id or all_new_settings(was, now, it => it.setting.reason is not none)
  })
}

// Moving it either way would change the bins of the days in between, which have passed.
pub fn fixed_changeover(before: State, after: State, tx: Tx) -> Bool {
  after.changeover == before.changeover
    or (before.changeover is none and after.changeover == queensland.date(tx.now))
}

// Tests the first day of each stretch whose setting has changed. Neither schedule changes between
// its steps, so those are the only days to look at.
fn all_new_settings(
  was: Private<Schedule>?,
  now: Private<Schedule>?,
  rule: fn(Step) -> Bool,
) -> Bool {
  (earlier, later) = (inside(was) else Schedule {}, inside(now) else Schedule {})
  (earlier.steps + later.steps).all(step => {
    setting = later.on(step.from)
    setting == earlier.on(step.from) or rule(Step { from: step.from, setting })
  })
}

// A rule sends nobody what it reads.
fn inside<T: Copy + Owned>(row: Private<T>?) -> T? {
  stored = try row
  copy try stored.read(private_rows.read_as(stored.owner))
}
