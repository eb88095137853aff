// Proves that changing a saved vote makes no difference to any query about a ballot, at any stage,
// for anyone but its voter. Nothing calls this code. Add each new query here. `roll.missing` is
// left to secrets.tests, since it takes no State.
import time { Date }
import server/backend { Now, Staff, User }
import server/members { Members }
import server/private_rows { Private }
import ../share/approval { Vote }
import ../share/queensland
import ./ballot { Paper }
import ./ballots
import ./facts
import ./limits
import ./needs
import ./opening
import ./roll
import ./short_days
import ./state { State }

// Another way in which someone might have voted.
pub data Revote { ballot_id: Text, voter_id: Text, vote: Vote }

// Whether they've voted is no secret, so this doesn't add a vote.
fn Revote.applied_to(self, db: State) -> State {
  var other = copy db
  key = (@ballot_id, @voter_id)
  if db.votes.has(key) {
    other.votes.put(key, Private(@voter_id, Paper { vote: @vote }))
  }

  other
}

// A refusal could give a vote away too.
type Answer<T, E> = replied(T) | refused(E)

fn answer<T, E>(db: State, ask: fn(State) -> T fails E) -> Answer<T, E> {
  :replied(ask(db) catch refusal { return :refused(refusal) })
}

fn Revote.is_hidden_from<T, E>(self, db: State, ask: fn(State) -> T fails E) -> ProofOnly<Bool> {
  (before, after) = (answer(db, ask), answer(@applied_to(db), ask))
  proof_only(identical(before, after))
}

// This covers `ballots.list` too, which claims to be just these.
pub fn in_overview(db: State, revote: Revote, user: User, now: Now, id: Text) -> ProofOnly<Bool>
    fails nothing {
  claim result

  if user.id == revote.voter_id { return proof_only(true) }
  is_hidden = revote.is_hidden_from(db, it => ballots.one(user, now, it, id))
  proof turnout_is_unchanged(db, revote)
  proof_only(is_hidden or not queensland.is_dated(now))
}

// This list doesn't even tell who has voted, so it's the same whatever votes are saved.
pub fn in_voters(db: State, other: State, user: User, id: Text) -> ProofOnly<Bool> fails nothing {
  claim result

  revoted = State { ..copy db, votes: copy other.votes }
  before = answer(db, it => ballots.voters(user, it, id))
  after = answer(revoted, it => ballots.voters(user, it, id))
  proof_only(identical(before, after))
}

pub fn in_outlook(db: State, revote: Revote, user: User, id: Text) -> ProofOnly<Bool>
    fails nothing {
  claim result

  revote.is_hidden_from(db, it => needs.outlook(user, it, id))
}

pub fn in_short_days(db: State, revote: Revote, user: User, now: Now, id: Text) -> ProofOnly<Bool>
    fails nothing {
  claim result

  revote.is_hidden_from(db, it => short_days.list(user, now, it, id))
}

pub fn in_replacement(db: State, revote: Revote, user: User, id: Text) -> ProofOnly<Bool>
    fails nothing {
  claim result

  revote.is_hidden_from(db, it => short_days.replacement(user, it, id))
}

pub fn in_own_limits(db: State, revote: Revote, user: User, now: Now, id: Text) -> ProofOnly<Bool>
    fails nothing {
  claim result

  revote.is_hidden_from(db, it => limits.mine(user, now, it, id))
}

pub fn in_all_limits(
  db: State,
  revote: Revote,
  officer: Staff,
  now: Now,
  id: Text,
) -> ProofOnly<Bool> fails nothing {
  claim result

  revote.is_hidden_from(db, it => limits.everyone(officer, now, it, id))
}

pub fn in_roll(db: State, revote: Revote, officer: Staff, id: Text) -> ProofOnly<Bool>
    fails nothing {
  claim result

  revote.is_hidden_from(db, it => roll.taking_part(officer, it, id))
}

// `opening.readiness` takes no State, and only passes the saved one to this function.
pub fn in_readiness(
  db: State,
  accounts: Members,
  revote: Revote,
  officer: Staff,
  now: Now,
  id: Text,
) -> ProofOnly<Bool> fails nothing {
  claim result

  revote.is_hidden_from(db, it => opening.readiness_of(it, accounts, officer, id, now))
}

pub fn in_run_sheet(
  db: State,
  revote: Revote,
  officer: Staff,
  now: Now,
  id: Text,
  date: Date,
) -> ProofOnly<Bool> fails nothing {
  claim result

  revote.is_hidden_from(db, it => short_days.run_sheet(officer, now, it, id, date))
}

proof fn turnout_is_unchanged(db: State, revote: Revote) {
  claim if revote.applied_to(db) returns other {
    every id: Text {
      facts.has_everyone_voted(db, id) == facts.has_everyone_voted(other, id)
        and db.votes.count_in(:under(id)) == other.votes.count_in(:under(id))
    }
  }
}
