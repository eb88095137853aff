// Casting a vote.
import calls { Edit }
import server/backend { Tx, User }
import server/private_rows { Private }
import ../share/approval { Vote, approves_nothing }
import ./access
import ./ballot { Paper }
import ./facts
import ./state { State }

// This replaces any earlier vote of theirs. One that approves nothing still counts as having voted.
export mutation cast(
  user: User,
  edit db: State,
  edit tx: Tx,
  id: Text,
  change: Edit<Vote>,
) -> Vote {
  // Unless their screen is stale, a grower's vote is taken while voting is open, as they gave it.
  claim if change.over(access.own_vote(old db, user, id) else approves_nothing) returns given {
    is_open = facts.stage_of(old db, id) is some(stage) and stage.takes_votes(tx.now)
    succeeds == (is_open and facts.need_of(old db, id, tx.user_id) is not none)
      and (fails or facts.vote_of(db, id, tx.user_id) == given)
  }

  access.check_may_vote(db, tx.user_id, id, tx.now)
  vote = change.over(access.own_vote(db, user, id) else approves_nothing)
  db.votes.put((id, tx.user_id), Private(tx.user_id, Paper { vote }))
  vote
}
