// What everyone may read about a ballot, and starting one.
import calls { Edit }
import server/backend { Staff, Tx, User }
import ./access
import ./ballot { Ballot, Scenario, Title }
import ./state { State }

pub data Overview { key id: Text, title: Title, scenarios: List<Scenario> }

fn overview(id: Str, saved: Ballot) -> Overview {
  Overview { id, title: saved.title, scenarios: saved.mildest_first() }
}

export query list(user: User, db: State) -> List<Overview> {
  access.ballots(db, user).map(((id, saved)) => overview(id, saved))
}

export query one(_user: User, db: State, id: Text) -> Overview {
  overview(id, access.find_ballot(db, id))
}

export mutation start(_: Staff, edit db: State, edit tx: Tx, title: Title) -> Text {
  id = tx.new_id()
  db.ballots.insert(id, Ballot { title })
  id
}

export mutation rename(_: Staff, edit db: State, id: Text, title: Edit<Title>) -> Title {
  var saved = access.find_ballot(db, id)
  saved.title = title.over(saved.title)
  db.ballots.put(id, saved)
  saved.title
}
