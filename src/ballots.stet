// Listing ballots and starting one.
import server/backend { Staff, Tx, User }
import ./access
import ./ballot { Ballot, Title }
import ./state { State }

pub data Overview { key id: Text, title: Title }

export query list(user: User, db: State) -> List<Overview> {
  access.ballots(db, user).map(((id, ballot)) => Overview { id, title: ballot.title })
}

export mutation start(_: Staff, edit db: State, edit tx: Tx, title: Title) -> Text {
  id = tx.new_id()
  db.ballots.insert(id, Ballot { title })
  id
}
