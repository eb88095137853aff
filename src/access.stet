// Who may see and do what. Queries and mutations get their rows from these functions, and don't
// test the user themselves. An export that's only for officers takes `Staff`.
import calls
import server/backend { User }
import ./ballot { Ballot }
import ./state { State }

// Everyone who is signed in may read every ballot. These are by id, with the newest first.
pub fn ballots(db: State, _user: User) -> List<(Text, Ballot)> {
  db.ballots.all().reversed().to_list()
}

pub fn find_ballot(db: State, id: Str) -> Ballot {
  db.ballots.get(id) else fail calls.not_found("There's no such ballot.")
}
