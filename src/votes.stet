// Casting a vote.
import calls { Edit }
import server/backend { Tx, User }
import server/private_rows { Private }
import ../share/approval { Vote, approves_nothing }
import ./access
import ./ballot { Paper }
import ./state { State }

// This replaces any earlier vote of theirs. One that approves nothing still counts as having voted.
export mutation cast(
  user: User,
  edit db: State,
  edit tx: Tx,
  id: Text,
  change: Edit<Vote>,
) -> Vote {
  access.check_may_vote(db, tx.user_id, id, tx.now)
  vote = change.over(access.own_vote(db, user, id) else approves_nothing)
  db.votes.put((id, tx.user_id), Private(tx.user_id, Paper { vote }))
  vote
}
