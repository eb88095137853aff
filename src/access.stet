// Who may see and do what. Queries and mutations get their rows from these functions, and don't
// test the user themselves. An export that's only for officers takes `Staff`.
import calls
import time { Date }
import server/backend { Staff, User }
import server/private_rows { Private }
import ../share/approval { Tally, Vote }
import ../share/handing_back { Limit }
import ../share/methods { Method, Need }
import ../share/outcomes { Outcome }
import ../share/queensland
import ./account { name_of }
import ./ballot { Ballot, Bins, Entry }
import ./changeover { basis_on }
import ./facts
import ./roles { Role }
import ./rows
import ./schedule { Schedule }
import ./stage { Reason }
import ./state { State }

// Everyone who is signed in may read every ballot. These are by id, with the newest first.
pub fn ballots(db: State, _user: User) -> List<(Text, Ballot)> {
  claim result.size == db.ballots.size() and result.strictly_sorted((a, b) => b.0 < a.0)
  claim every (id, saved) in result { identical(db.ballots.row(id), some(saved)) }

  db.ballots.all().reversed().to_list()
}

pub fn find_ballot(db: State, id: Str) -> Ballot {
  db.ballots.get(id) else fail calls.not_found("There's no such ballot.")
}

// Returns a ballot whose needs and shortages can still be changed.
pub fn unlocked_ballot(db: State, id: Str) -> Ballot {
  saved = find_ballot(db, id)
  if saved.stage is not :collecting {
    fail calls.invalid(
      "That wasn't saved, because this ballot's needs and shortages are now locked."
    )
  }

  saved
}

pub fn recorded_method(db: State, id: Str) -> Method {
  :decided(decision) = find_ballot(db, id).stage
    else fail calls.invalid("This ballot has no recorded method to share bins by.")
  decision.method
}

// ## Needs

pub fn is_officer(user: User) -> Bool { user.role >= Role.officer.rank() }

// An officer sees everyone's figures, so they can't also bid for bins.
pub fn check_is_grower(user: User) {
  if is_officer(user) {
    fail calls.forbidden("A traffic officer can't enter a need.")
  }
}

pub fn own_entry(db: State, user: User, id: Str) -> Entry? {
  own(user, try db.needs.get((id, user.id)))
}

pub fn own_send_back(db: State, user: User, id: Str) -> Reason? {
  own(user, try db.send_backs.get((id, user.id)))
}

// The last day that the opening will wait for this grower, or none if it isn't waiting for them.
pub fn own_wait(db: State, user: User, id: Str, now: Moment) -> Date? {
  last_day = try db.waits.get((id, user.id))
  is_collecting = db.ballots.get(id)?.stage == :collecting
  if is_collecting and queensland.date(now) <= last_day { last_day } else { none }
}

pub data Wait { grower_id: Text, last_day: Date }

// Only an officer may see whose needs are still awaited.
pub fn awaited(db: State, _officer: Staff, id: Str, now: Moment) -> List<Wait> {
  rows.under(db.waits, id)
    .map(((key, last_day)) => Wait { grower_id: key.1, last_day })
    .filter(wait => queensland.date(now) <= wait.last_day)
}

// Returns none if the row is someone else's.
pub fn own<T: Copy + Owned>(user: User, stored: Private<T>) -> T? {
  claim if result is not none { stored.owner == user.id }

  copy try stored.read(private_rows.read_as(user.id))
}

pub data GrowerNeed { grower_id: Text, need: Need }

// A ballot's needs, in the order that they were entered. That's the order for odd bins.
fn all_needs(db: State, id: Str) -> List<GrowerNeed> {
  claim facts.is_roll(result, db, id)
  claim result.sum(it => it.need) == facts.total_need(db, id)

  var entries: List<(Text, Entry)> = rows.under(db.needs, id).map(((key, stored)) => {
    (key.1, stored.read(private_rows.read_as(stored.owner)) else never)
  })

  // Each grower is there just once, and sorting doesn't change that.
  prove entries.all_distinct(it => it.0)
  prove every grower_id: Text {
    if db.needs.row((id, grower_id)) is not none {
      any it in entries { it.0 == grower_id }
    }
  }

  entries.sort_by(((_, entry)) => entry.turn[..])
  prove entries.all_distinct(it => it.0)
  prove every grower_id: Text {
    if db.needs.row((id, grower_id)) is not none {
      any it in entries { it.0 == grower_id }
    }
  }

  entries.map(((grower_id, entry)) => GrowerNeed { grower_id, need: entry.need })
}

// This lets claims speak of a ballot's needs, without giving other code a way to them.
pub spec fn roll(db: State, id: Str) -> [GrowerNeed] { all_needs(db, id) }

// Only an officer may see who needs what.
pub fn named_needs(db: State, _officer: Staff, id: Str) -> List<GrowerNeed> { all_needs(db, id) }

pub fn named_need(db: State, _officer: Staff, id: Str, grower_id: Str) -> Need? {
  all_needs(db, id).first_where(it => it.grower_id == grower_id)?.need
}

// Anyone who may see a ballot may see this.
pub fn total_need(db: State, id: Str) -> Int {
  claim result == facts.total_need(db, id)

  all_needs(db, id).sum(it => it.need)
}

// A grower's place among a ballot's needs. Its fields are private, so a query can get that grower's
// outcomes from it, and nobody else's.
pub type Standing { needs: List<Need>, position: Size }

// This is none if the user has no need in the ballot.
pub fn standing(db: State, user: User, id: Str) -> Standing? {
  named = all_needs(db, id)
  position = try named.find_where(it => it.grower_id == user.id)
  Standing { needs: named.map(it => it.need), position }
}

pub fn Standing.need(self) -> Need { @needs[@position] }

pub fn Standing.outcome(self, available: Size) -> Outcome {
  outcomes.outcome(@needs, @position, available)
}

pub fn Standing.curve(self) -> List<Outcome> { outcomes.curve(@needs, @position) }

// ## Limits

fn schedule_of(db: State, id: Str, grower_id: Str) -> Schedule {
  claim identical(result, facts.schedule_of(db, id, grower_id))

  stored = db.limits.get((id, grower_id)) else return Schedule {}
  stored.read(private_rows.read_as(stored.owner)) else never
}

pub fn own_schedule(db: State, user: User, id: Str) -> Schedule { schedule_of(db, id, user.id) }

// Only an officer may see another's limits.
pub fn named_schedule(db: State, _officer: Staff, id: Str, grower_id: Str) -> Schedule {
  schedule_of(db, id, grower_id)
}

// A ballot's needs and limits, in turn. Its fields are private, so a grower's query can get their
// own bins from it, and nobody else's.
pub type Roster { growers: List<GrowerNeed>, schedules: List<Schedule>, changeover: Date? }

pub spec fn Roster.is_of(self, db: State, id: Str) -> Bool {
  identical(@growers[..], roll(db, id))
    and @changeover == db.changeover
    and @schedules.size == @growers.size
    and every i, it in @growers {
      identical(@schedules[i], facts.schedule_of(db, id, it.grower_id))
    }
}

pub fn roster(db: State, id: Str) -> Roster {
  claim result.is_of(db, id)

  growers = all_needs(db, id)
  schedules = growers.map(it => schedule_of(db, id, it.grower_id))
  Roster { growers, schedules, changeover: db.changeover }
}

fn Roster.fillable(self, date: Date) -> List<Limit> {
  claim every db: State, id: Text {
    if @is_of(db, id) { result == facts.fillable(db, id, date) }
  }

  List.filled_by(@growers.size, i => @schedules[i].on(date).limit else Limit(@growers[i].need))
}

fn Roster.share_day(self, method: Method, date: Date, available: Size) -> List<Int> {
  claim every db: State, id: Text {
    if @is_of(db, id) { facts.is_run_sheet(result, db, id, method, date, available) }
  }

  (needs, basis) = (@growers.map(it => it.need), basis_on(date, @changeover))
  handing_back.share_day(method, needs, @fillable(date), available, basis: basis)
}

// This is none if the user has no need in the ballot.
pub fn Roster.own_bins(self, user: User, method: Method, date: Date, available: Size) -> Int? {
  claim every db: State, id: Text {
    if @is_of(db, id) {
      result == facts.final_bins(db, id, user.id, method, date, available)
    }
  }

  position = try @growers.find_where(it => it.grower_id == user.id)
  @share_day(method, date, available)[position]
}

// Only an officer may see everyone's final bins. These are in turn.
pub fn named_bins(
  db: State,
  _officer: Staff,
  id: Str,
  method: Method,
  date: Date,
  available: Size,
) -> List<Int> {
  claim result.size == roll(db, id).size
  claim result.sum() == min(available, facts.fillable(db, id, date).sum(it => it))
  claim every i, it in roll(db, id) {
    facts.final_bins(db, id, it.grower_id, method, date, available) == result[i]
  }

  claim every i, it in roll(db, id) {
    most = facts.setting_of(db, id, it.grower_id, date).limit else Limit(it.need)
    0 <= result[i] <= most <= it.need
      and if facts.share_of(db, id, it.grower_id, method, available) is some(share) {
        min(share, most) <= result[i]
      }
  }

  everyone = roster(db, id)

  // No grower is listed twice, so looking one up by their id finds the same place.
  prove every i, grower in roll(db, id) {
    roll(db, id).find_where(it => it.grower_id == grower.grower_id) == i
  }

  everyone.share_day(method, date, available)
}

// The ids of the growers whose bins on any of these days are different in `later`.
pub fn Roster.changed_in(self, later: Roster, method: Method, days: [(Date, Bins)]) -> List<Text> {
  var changed = Set<Text>()
  for (date, available) in days {
    (was, now) = (@share_day(method, date, available), later.share_day(method, date, available))
    for i, grower in @growers {
      if was[i] != now[i] { changed.add(grower.grower_id) }
    }
  }

  @growers.map(it => copy it.grower_id).filter(id => changed.has(id))
}

// ## Votes

pub fn check_may_vote(db: State, user_id: Str, id: Str, now: Moment) {
  saved = find_ballot(db, id)
  if saved.stage is :collecting { fail calls.invalid("Voting hasn't opened yet.") }
  if not saved.stage.takes_votes(now) {
    fail calls.invalid("That vote wasn't saved, because voting has ended.")
  }

  if not db.needs.has((id, user_id)) {
    fail calls.forbidden("Only growers who entered a need in this ballot can vote in it.")
  }
}

// Disabling someone would take their vote, and promoting them would let them break their own tie.
pub fn check_is_not_voter(db: State, _officer: Staff, member_id: Str) {
  claim fails == facts.is_voter(db, member_id)

  for (id, saved) in db.ballots.all().to_list() {
    if saved.stage is :voting(_) | :counted(_) and db.needs.has((id, member_id)) {
      fail calls.invalid(
        "{name_of(db, member_id)} has a need in “{saved.title}”, and stays an active grower until its result is recorded or it's called off."
      )
    }
  }
}

pub fn own_vote(db: State, user: User, id: Str) -> Vote? {
  own(user, try db.votes.get((id, user.id)))?.vote
}

// This is the only way to the count. A running one would give away each vote as it came in.
pub fn final_tally(db: State, id: Str, now: Moment) -> Tally? {
  claim (result is not none) == db.is_ready_to_count(id, now)
  claim if result is some(tally) {
    every method: Method { tally.get(method) == facts.approvals(db, id, method) }
  }

  if not db.is_ready_to_count(id, now) { return none }
  papers = rows.under(db.votes, id)
  approval.count_approvals(
    papers.map(((_, stored)) => (stored.read(private_rows.read_as(stored.owner)) else never).vote)
  )
}
