// What everyone may read about a ballot, and starting one.
import calls { Edit }
import time
import unicode
import extra/text_order
import server/backend { Now, Staff, Tx, User }
import ../share/approval { Vote }
import ../share/methods { Need }
import ./access
import ./account { name_of }
import ./ballot { Ballot, Scenario, Title }
import ./facts
import ./notices
import ./rows
import ./stage { Reason, Stage }
import ./state { State }

pub data Overview {
  key id: Text,
  title: Title,
  stage: Stage,
  can_be_called_off: Bool,
  takes_votes: Bool,
  is_ready_to_count: Bool,
  scenarios: List<Scenario>,
  grower_count: Int,
  total_need: Int,
  vote_count: Int,
  my_need: Need?,
  my_send_back: Reason?,
  my_wait: time.Date?,
  my_vote: Vote?,
}

fn overview(db: State, user: User, now: Moment, id: Str, saved: Ballot) -> Overview {
  claim result.id == id and result.total_need == facts.total_need(db, id)
  claim if result.my_need is some(need) { facts.need_of(db, id, user.id) == need }
  claim if result.my_vote is some(vote) { facts.vote_of(db, id, user.id) == vote }

  Overview {
    id,
    title: saved.title,
    stage: saved.stage,
    can_be_called_off: saved.stage.can_be_called_off(),
    takes_votes: saved.stage.takes_votes(now),
    is_ready_to_count: db.is_ready_to_count(id, now),
    scenarios: saved.mildest_first(),
    grower_count: db.needs.count_under(id),
    total_need: access.total_need(db, id),
    vote_count: db.votes.count_under(id),
    my_need: access.own_entry(db, user, id)?.need,
    my_send_back: access.own_send_back(db, user, id),
    my_wait: access.own_wait(db, user, id, now),
    my_vote: access.own_vote(db, user, id),
  }
}

export query list(user: User, now: Now, db: State) -> List<Overview> {
  // This has every ballot, the newest first, and tells no more about one than its own overview
  // does.
  claim succeeds and result.size == db.ballots.size()
  claim succeeds and result.strictly_sorted((a, b) => b.id < a.id)
  claim succeeds and every it in result {
    if one(user, now, db, it.id) returns alone { identical(it, alone) }
  }

  access.ballots(db, user).map(((id, saved)) => overview(db, user, now, id, saved))
}

export query one(user: User, now: Now, db: State, id: Text) -> Overview {
  // Everyone is sent the stage as it's saved, which has any count and any result.
  claim succeeds == (db.ballots.row(id) is not none)
  claim if succeeds { facts.stage_of(db, id) == result.stage }

  overview(db, user, now, id, access.find_ballot(db, id))
}

// The names of those with a need in the ballot, or none at a stage when they aren't shown. This is
// apart from the overview, so that the list of ballots doesn't sort and send every ballot's names.
export query voters(_: User, db: State, id: Text) -> List<Text>? {
  claim succeeds == (db.ballots.row(id) is not none)
  claim if succeeds {
    (result is not none) == (facts.stage_of(db, id) is some(:voting(_) | :counted(_) | :decided(_)))
  }

  // Each grower is there once, and their order depends on nothing but their names.
  claim if succeeds and result is some(names) {
    is_permutation(names, facts.names_in(db, id))
      and every i in 1..names.size { alphabetical(names[i - 1]) <= alphabetical(names[i]) }
  }

  if access.find_ballot(db, id).stage is :collecting | :called_off(_) { return none }
  rows.under(db.needs, id).map(((key, _)) => name_of(db, key.1)).sorted_by(alphabetical)
}

fn alphabetical(name: Text) -> (Text, Text) { (text_order.sort_key(unicode.trim(name)), name) }

export mutation start(_: Staff, edit db: State, edit tx: Tx, title: Title) -> Text {
  id = tx.new_id()
  db.ballots.insert(id, Ballot { title })
  notices.tell_all_growers(db, edit tx, id, "please enter your daily need")
  id
}

export mutation rename(_: Staff, edit db: State, id: Text, title: Edit<Title>) -> Title {
  var saved = access.find_ballot(db, id)
  saved.title = title.over(saved.title)
  db.ballots.put(id, saved)
  saved.title
}
