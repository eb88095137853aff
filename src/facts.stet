// What the saved rows say, in the words that claims use. None of this is built. Don't merge it with
// the code that it judges, or call code from it that has no claims. `id` is always the ballot's.
import time { Date }
import server/private_rows { Private }
import ../share/approval { Vote }
import ../share/handing_back { Basis, Limit }
import ../share/methods { Method, Need }
import ../share/outcomes { ByMethod }
import ./access { GrowerNeed }
import ./ballot { Entry }
import ./schedule { Schedule, Setting }
import ./stage { Stage }
import ./state { State }

spec fn inside<T: Copy + Owned>(row: Private<T>) -> T? { row.read(private_rows.read_as(row.owner)) }

// ## Ballots

pub spec fn stage_of(db: State, id: Str) -> Stage? { db.ballots.row(id)?.stage }

pub spec fn recorded_method(db: State, id: Str) -> Method? {
  if stage_of(db, id) is some(:decided(decision)) { decision.method } else { none }
}

// Whether it's decided, and so is a ballot that was started after it and has one of its growers.
pub spec fn is_replaced(db: State, id: Str) -> Bool {
  recorded_method(db, id) is not none and any newer: Text, grower_id: Text {
    id < newer
      and recorded_method(db, newer) is not none
      and db.needs.row((id, grower_id)) is not none
      and db.needs.row((newer, grower_id)) is not none
  }
}

// ## Needs

spec fn entry_of(db: State, id: Str, grower_id: Str) -> Entry? {
  inside(try db.needs.row((id, grower_id)))
}

pub spec fn need_of(db: State, id: Str, grower_id: Str) -> Need? {
  entry_of(db, id, grower_id)?.need
}

spec fn turn_of(db: State, id: Str, grower_id: Str) -> Text {
  entry_of(db, id, grower_id)?.turn else ""
}

// Whether `roll` has each of the ballot's growers once, with the need that they saved, in turn.
pub spec fn is_roll(roll: [GrowerNeed], db: State, id: Str) -> Bool {
  roll.all_distinct(it => it.grower_id)
    and every it in roll { need_of(db, id, it.grower_id) == it.need }
    and every grower_id: Text {
      if db.needs.row((id, grower_id)) is not none {
        any it in roll { it.grower_id == grower_id }
      }
    }
    and every i in 1..roll.size {
      turn_of(db, id, roll[i - 1].grower_id) <= turn_of(db, id, roll[i].grower_id)
    }
}

pub spec fn total_need(db: State, id: Str) -> Int {
  db.needs.entries()
    .filter(((key, _)) => key.0 == id)
    .sum(((_, row)) => if inside(row) is some(entry) { Int(entry.need) } else { 0 })
}

// The name of each grower who has a need in the ballot.
pub spec fn names_in(db: State, id: Str) -> [Text] {
  db.needs.entries()
    .filter(((key, _)) => key.0 == id)
    .map(((key, _)) => db.names.row(key.1) else "")
}

// What the method gives this grower, among all the ballot's needs. It's none if they have no need.
pub spec fn share_of(db: State, id: Str, grower_id: Str, method: Method, available: Size) -> Int? {
  roll = access.roll(db, id)
  position = try roll.find_where(it => it.grower_id == grower_id)
  if roll.size > methods.max_growers { return none }
  methods.allocate(method, roll.map(it => it.need), available).get(position)
}

// Whether `bins` has this grower's three shares, each under its own method's name.
pub spec fn are_shares_of(
  bins: ByMethod<Int>,
  db: State,
  id: Str,
  grower_id: Str,
  available: Size,
) -> Bool {
  share_of(db, id, grower_id, :proportional, available) == bins.proportional
    and share_of(db, id, grower_id, :equal_bins, available) == bins.equal_bins
    and share_of(db, id, grower_id, :equal_cuts, available) == bins.equal_cuts
}

// ## Limits

pub spec fn schedule_of(db: State, id: Str, grower_id: Str) -> Schedule {
  row = db.limits.row((id, grower_id)) else return Schedule {}
  inside(row) else Schedule {}
}

pub spec fn setting_of(db: State, id: Str, grower_id: Str, date: Date) -> Setting {
  schedule_of(db, id, grower_id).on(date)
}

// What each of the ballot's growers can fill on that day, in turn.
pub spec fn fillable(db: State, id: Str, date: Date) -> [Limit] {
  access.roll(db, id).map(it => setting_of(db, id, it.grower_id, date).limit else Limit(it.need))
}

// Whether the day had passed when a build that shares by locked needs first opened the data.
pub spec fn is_before_changeover(db: State, date: Date) -> Bool {
  db.changeover is not some(first) or date < first
}

spec fn basis_of(db: State, date: Date) -> Basis {
  if is_before_changeover(db, date) { :limit } else { :locked_need }
}

// What this grower gets once bins have been handed back. It's none if they have no need.
pub spec fn final_bins(
  db: State,
  id: Str,
  grower_id: Str,
  method: Method,
  date: Date,
  available: Size,
) -> Int? {
  roll = access.roll(db, id)
  position = try roll.find_where(it => it.grower_id == grower_id)
  (needs, most) = (roll.map(it => it.need), fillable(db, id, date))
  if roll.size > methods.max_growers or any i in 0..roll.size { most[i] > needs[i] } { return none }
  handing_back.share_day(method, needs, most, available, basis: basis_of(db, date)).get(position)
}

// From the changeover on, a grower's final bins are the smaller of their limit and what they'd get
// in `cleared`, where they have none and everything else about the day is the same.
pub proof fn a_limit_only_caps(
  db: State,
  cleared: State,
  id: Str,
  grower_id: Str,
  method: Method,
  date: Date,
  available: Size,
) {
  require not is_before_changeover(db, date), cleared.changeover == db.changeover
  require identical(access.roll(cleared, id), access.roll(db, id))
  require every other: Text {
    setting_of(cleared, id, other, date).limit
      == if other == grower_id { none } else { setting_of(db, id, other, date).limit }
  }

  claim if setting_of(db, id, grower_id, date).limit is some(limit)
      and final_bins(db, id, grower_id, method, date, available) is some(bins) {
    final_bins(cleared, id, grower_id, method, date, available) is some(unlimited)
      and bins == min(limit, unlimited)
  }

  roll = access.roll(db, id)
  (needs, most, lifted) =
    (roll.map(it => it.need), fillable(db, id, date), fillable(cleared, id, date))
  if roll.find_where(it => it.grower_id == grower_id) is some(position)
      and roll.size <= methods.max_growers
      and every i in 0..roll.size { most[i] <= needs[i] } {
    handing_back.a_limit_only_caps(method, needs, most, lifted, available, position)
  }
}

// Whether `bins` has each grower's final bins, in turn.
pub spec fn is_run_sheet(
  bins: [Int],
  db: State,
  id: Str,
  method: Method,
  date: Date,
  available: Size,
) -> Bool {
  roll = access.roll(db, id)
  (needs, most) = (roll.map(it => it.need), fillable(db, id, date))
  roll.size <= methods.max_growers
    and every i in 0..roll.size { most[i] <= needs[i] }
    and bins == handing_back.share_day(method, needs, most, available, basis: basis_of(db, date))
}

// ## Votes

// Whether they have a need in any ballot that has opened, and has no result and isn't called off.
pub spec fn is_voter(db: State, member_id: Str) -> Bool {
  any id: Text {
    stage_of(db, id) is some(:voting(_) | :counted(_)) and db.needs.row((id, member_id)) is not none
  }
}

pub spec fn vote_of(db: State, id: Str, grower_id: Str) -> Vote? {
  inside(try db.votes.row((id, grower_id)))?.vote
}

// How many of the votes that are saved under this ballot approve the method.
pub spec fn approvals(db: State, id: Str, method: Method) -> Int {
  papers = db.votes.entries().filter(((key, _)) => key.0 == id)
  papers.count(((_, paper)) => inside(paper) is some(it) and it.vote.get(method))
}

pub spec fn has_everyone_voted(db: State, id: Str) -> Bool {
  every grower_id: Text {
    if db.needs.row((id, grower_id)) is not none { db.votes.row((id, grower_id)) is not none }
  }
}
