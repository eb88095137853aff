// Real shortages during the harvest, whose bins are shared by the recorded method. `id` is always
// the ballot's.
import calls { Edit, Seen }
import time { Date }
import server/backend { Now, Staff, Tx, User }
import ../share/methods { Method }
import ../share/queensland { day_name }
import ./access
import ./ballot { Shortage, ShortDay }
import ./changeable
import ./facts
import ./notices
import ./overlaps
import ./roll
import ./schedule { Setting }
import ./state { State }

pub data Posting { key date: Date, shortage: Shortage, is_past: Bool }
pub data ListedDay { posting: Posting, my_bins: Int?, my_setting: Setting }

pub data Delivery { id: Text, name: Text, need: Int, limit: Int?, bins: Int }
pub data RunSheet { title: Text, method: Method, posting: Posting, deliveries: List<Delivery> }

// These have the latest first.
export query list(user: User, now: Now, db: State, id: Text) -> List<ListedDay> {
  // Each is as it was posted, with the user's own limit, and their bins by the recorded method.
  claim if succeeds and facts.recorded_method(db, id) is some(method) {
    every it in result {
      db.short_days.row((id, it.posting.date))?.shortage == it.posting.shortage
        and it.my_setting == facts.setting_of(db, id, user.id, it.posting.date)
        and it.my_bins == facts.final_bins(
          db, id, user.id, method, it.posting.date, it.posting.shortage.available,
        )
    }
  }

  // None is left out.
  claim if facts.recorded_method(db, id) is not none {
    succeeds and every date: Date {
      if db.short_days.row((id, date)) is not none {
        any it in result { it.posting.date == date }
      }
    }
  }

  :decided(decision) = access.find_ballot(db, id).stage else return []
  (roster, my_limits) = (access.roster(db, id), access.own_schedule(db, user, id))
  db.short_days.all().under(id).reversed().to_list().map(((key, day)) => ListedDay {
    posting: as_posting(key.1, day, now),
    my_bins: roster.own_bins(user, decision.method, key.1, day.shortage.available),
    my_setting: my_limits.on(key.1),
  })
}

// This is none if the day isn't posted. A refusal would take the screen away, with any open form.
export query run_sheet(officer: Staff, now: Now, db: State, id: Text, date: Date) -> RunSheet? {
  claim succeeds == (facts.recorded_method(db, id) is not none)
  claim if succeeds { (result is none) == (db.short_days.row((id, date)) is none) }
  claim if succeeds and result is some(sheet) {
    is_as_posted(sheet, db, id, date)
      and lists_each_grower(sheet, db, id, date)
      and adds_up_within_needs(sheet, db, id, date)
      and honours_limits(sheet, db, id)
  }

  method = access.recorded_method(db, id)
  posting = as_posting(date, try db.short_days.get((id, date)), now)
  growers = roll.growers_in(db, officer, id)
  shares = access.named_bins(db, officer, id, method, date, posting.shortage.available)
  var deliveries = List<Delivery>()
  for i, grower in growers {
    deliveries.push(Delivery {
      id: grower.id,
      name: grower.name,
      need: grower.need,
      limit: access.named_schedule(db, officer, id, grower.id).on(date).limit.map(it => Int(it)),
      bins: shares[i],
    })
  }

  RunSheet { title: access.find_ballot(db, id).title, method, posting, deliveries }
}

spec fn is_as_posted(sheet: RunSheet, db: State, id: Str, date: Date) -> Bool {
  facts.recorded_method(db, id) == sheet.method
    and db.short_days.row((id, date))?.shortage == sheet.posting.shortage
}

// Each of the ballot's growers has one line, with their name, their limit and the bins that they're
// shown.
spec fn lists_each_grower(sheet: RunSheet, db: State, id: Str, date: Date) -> Bool {
  sheet.deliveries.map(it => it.id) == access.roll(db, id).map(it => it.grower_id)
    and every it in sheet.deliveries {
      it.name == (db.names.row(it.id) else "")
        and it.limit == facts.setting_of(db, id, it.id, date).limit
        and facts.final_bins(db, id, it.id, sheet.method, date, sheet.posting.shortage.available)
          == it.bins
    }
}

// No bin is made up, or left at the mill if someone can fill it, and nobody is sent more than they
// need.
spec fn adds_up_within_needs(sheet: RunSheet, db: State, id: Str, date: Date) -> Bool {
  sheet.deliveries.sum(it => it.bins)
      == min(sheet.posting.shortage.available, facts.fillable(db, id, date).sum(it => it))
    and every it in sheet.deliveries {
      facts.need_of(db, id, it.id) is some(need) and it.need == need and 0 <= it.bins <= need
    }
}

// Limits never cost a grower a bin that they can fill, and nobody is sent more than their own.
spec fn honours_limits(sheet: RunSheet, db: State, id: Str) -> Bool {
  every it in sheet.deliveries {
    most = it.limit else it.need
    unlimited = facts.share_of(db, id, it.id, sheet.method, sheet.posting.shortage.available)
    it.bins <= most and if unlimited is some(share) { min(share, most) <= it.bins }
  }
}

// Says which ballots have replaced this one, or is none if it hasn't been replaced. This is apart
// from the overview, so that the list of ballots doesn't compare every pair of them.
export query replacement(_: User, db: State, id: Text) -> Text? {
  claim succeeds == (db.ballots.row(id) is not none)
  claim if succeeds { (result is not none) == facts.is_replaced(db, id) }

  if access.find_ballot(db, id).stage is not :decided(_) { return none }
  overlaps.replaced_notice(db, id)
}

export mutation post(
  _: Staff,
  edit db: State,
  edit tx: Tx,
  id: Text,
  date: Date,
  shortage: Shortage,
) {
  _ = access.recorded_method(db, id)
  if overlaps.replaced_notice(db, id) is some(why) { fail calls.invalid(why) }
  changeable.check_not_too_far(date, tx.now, field: "date")
  if db.short_days.has((id, date)) {
    fail calls.invalid(
      "That day is already posted. Open its run sheet to change it.",
      field: "date",
    )
  }

  if overlaps.clash_notice(db, id, date) is some(why) { fail calls.invalid(why, field: "date") }
  save(edit db, tx.now, id, date, shortage)
  notices.tell_those_in(db, edit tx, id, :short_day(date), "bins will be short on {day_name(date)}")
}

export mutation change(
  _: Staff,
  edit db: State,
  edit tx: Tx,
  id: Text,
  date: Date,
  shortage: Edit<Shortage>,
) -> Shortage {
  posted = find_posting(db, id, date, tx.now).shortage
  changed = shortage.over(posted)
  save(edit db, tx.now, id, date, changed)
  if changed == posted { return changed }
  notices.tell_those_in(
    db,
    edit tx,
    id,
    :short_day(date),
    "the shortage on {day_name(date)} has changed",
  )
  changed
}

export mutation remove(_: Staff, edit db: State, edit tx: Tx, id: Text, seen: Seen<Posting>) {
  date = seen.value.date
  changeable.check_not_too_soon(date, tx.now, :officer)
  seen.check_unchanged(find_posting(db, id, date, tx.now))
  db.short_days.remove((id, date))
  notices.tell_those_in(
    db,
    edit tx,
    id,
    :short_day(date),
    "bins are no longer short on {day_name(date)}",
  )
}

fn save(edit db: State, now: Moment, id: Str, date: Date, shortage: Shortage) {
  changeable.check_not_too_soon(date, now, :officer)
  total_need = access.total_need(db, id)
  if shortage.available >= total_need {
    fail calls.invalid("That isn't a shortage, since growers need {total_need.with_commas()} bins.")
  }

  db.short_days.put((id, date), ShortDay { shortage })
}

fn find_posting(db: State, id: Str, date: Date, now: Moment) -> Posting {
  day = db.short_days.get((id, date))
    else fail calls.not_found("No shortage is posted for that day.")
  _ = access.recorded_method(db, id)  // Only a decided ballot has short days.
  as_posting(date, day, now)
}

fn as_posting(date: Date, day: ShortDay, now: Moment) -> Posting {
  Posting { date, shortage: day.shortage, is_past: date < queensland.date(now) }
}
