// What everyone may read about a ballot, and starting one.
import calls { Edit }
import server/backend { Staff, Tx, User }
import ../share/methods { Need }
import ./access
import ./ballot { Ballot, Scenario, Title }
import ./stage { Reason, Stage }
import ./state { State }

pub data Overview {
  key id: Text,
  title: Title,
  stage: Stage,
  scenarios: List<Scenario>,
  grower_count: Int,
  total_need: Int,
  my_need: Need?,
  my_send_back: Reason?,
}

fn overview(db: State, user: User, id: Str, saved: Ballot) -> Overview {
  Overview {
    id,
    title: saved.title,
    stage: saved.stage,
    scenarios: saved.mildest_first(),
    grower_count: db.needs.count_under(id),
    total_need: access.total_need(db, id),
    my_need: access.own_entry(db, user, id)?.need,
    my_send_back: access.own_send_back(db, user, id),
  }
}

export query list(user: User, db: State) -> List<Overview> {
  access.ballots(db, user).map(((id, saved)) => overview(db, user, id, saved))
}

export query one(user: User, db: State, id: Text) -> Overview {
  overview(db, user, id, access.find_ballot(db, id))
}

export mutation start(_: Staff, edit db: State, edit tx: Tx, title: Title) -> Text {
  id = tx.new_id()
  db.ballots.insert(id, Ballot { title })
  id
}

export mutation rename(_: Staff, edit db: State, id: Text, title: Edit<Title>) -> Title {
  var saved = access.find_ballot(db, id)
  saved.title = title.over(saved.title)
  db.ballots.put(id, saved)
  saved.title
}
