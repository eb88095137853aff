// Ballots that have a grower in common. They can't both be short on one date, and a newer one's
// result replaces an older one's. `id` is always the ballot's.
import time { Date }
import ./ballot { Ballot }
import ./rows
import ./state { State }

// The sentence that says which ballots have replaced this decided one, if any has.
pub fn replaced_notice(db: State, id: Str) -> Text? {
  newer = replacing_ballots(db, id)
  if newer.is_empty() { return none }
  "This ballot has been replaced by {titles(newer)}, so it takes no new short days."
}

// The sentence that says which ballots keep this one from being short on that date, if any does.
pub fn clash_notice(db: State, id: Str, date: Date) -> Text? {
  clashes = clashing_ballots(db, id, date)
  if clashes.is_empty() { return none }
  "That day is already posted in {titles(clashes)}, and a grower can't be on two run sheets for one day."
}

// A ballot's id sorts before those of the ballots that were started after it.
fn replacing_ballots(db: State, id: Str) -> List<Ballot> {
  db.ballots.all()
    .to_list()
    .filter(((other, saved)) => {
      id < other and saved.stage is :decided(_) and share_a_grower(db, id, other)
    })
    .map(((_, saved)) => saved)
}

// The ballots that have any of this one's growers on a run sheet for that date.
fn clashing_ballots(db: State, id: Str, date: Date) -> List<Ballot> {
  claim result.is_empty() == every other: Text, grower_id: Text {
    db.ballots.row(other) is none
      or db.short_days.row((other, date)) is none
      or db.needs.row((other, grower_id)) is none
      or db.needs.row((id, grower_id)) is none
  }

  db.ballots.all()
    .to_list()
    .filter(((other, _)) => db.short_days.has((other, date)) and share_a_grower(db, id, other))
    .map(((_, saved)) => saved)
}

fn share_a_grower(db: State, id: Str, other: Str) -> Bool {
  claim result == any grower_id: Text {
    db.needs.row((id, grower_id)) is not none and db.needs.row((other, grower_id)) is not none
  }

  rows.under(db.needs, id).any(((key, _)) => db.needs.has((other, key.1)))
}

fn titles(named: [Ballot]) -> Text { named.map(it => "“{it.title}”").join(" and ") }
