// A grower's own need. `id` is always the ballot's.
import calls { Edit, Seen }
import server/backend { Tx, User }
import server/private_rows { Private }
import ../share/methods { Need }
import ./access
import ./ballot { Entry }
import ./state { State }

// The Edit begins from none for a grower's first figure. Changing it later keeps their turn.
export mutation enter(
  user: User,
  edit db: State,
  edit tx: Tx,
  id: Text,
  change: Edit<Need?>,
) -> Need? {
  _ = access.find_ballot(db, id)
  access.check_is_grower(user)
  earlier = access.own_entry(db, user, id)
  need = change.over(earlier?.need) else fail calls.invalid("Enter the bins that you need.")
  entry = Entry { need, turn: earlier?.turn else tx.new_id() }
  db.needs.put((id, tx.user_id), Private(tx.user_id, entry))
  need
}

export mutation withdraw(user: User, edit db: State, edit tx: Tx, id: Text, seen: Seen<Need?>) {
  _ = access.find_ballot(db, id)
  seen.check_unchanged(access.own_entry(db, user, id)?.need)
  db.needs.remove((id, tx.user_id))
}
