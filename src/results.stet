// Counting a ballot's votes, and recording its result.
import calls
import server/backend { Staff, Tx }
import ../share/approval
import ../share/methods { Method }
import ./access
import ./facts
import ./notices
import ./stage { Decision, Reason }
import ./state { State }

export mutation count_votes(_: Staff, edit db: State, edit tx: Tx, id: Text) {
  claim succeeds == (old db).is_ready_to_count(id, tx.now)
  claim if succeeds {
    facts.stage_of(db, id) is some(:counted(counts))
      and every method: Method { counts.get(method) == facts.approvals(old db, id, method) }
  }

  var saved = access.find_ballot(db, id)
  if saved.stage is not :voting(_) { fail calls.invalid("This ballot isn't being voted on.") }
  tally = access.final_tally(db, id, tx.now)
    else fail calls.invalid("Some growers haven't voted, and they still have time to.")
  saved.stage = :counted(tally)
  db.ballots.put(id, saved)
}

export mutation record(
  _: Staff,
  edit db: State,
  edit tx: Tx,
  id: Text,
  method: Method,
  tie_reason: Reason?,
) {
  // Any winner of the count can be recorded, but one that tied takes a reason, which is kept.
  spec counted = facts.stage_of(old db, id)
  spec is_tied = counted is some(:counted(counts)) and approval.ties_with_another(counts, method)
  spec has_won = counted is some(:counted(counts)) and approval.is_most_approved(counts, method)
  claim succeeds == (has_won and (not is_tied or tie_reason is not none))
  claim if succeeds {
    facts.stage_of(db, id) is some(:decided(decision))
      and decision.method == method
      and decision.tie_reason == if is_tied { tie_reason } else { none }
  }

  // It may replace an older ballot, but changes nothing that any posted day's bins come from.
  claim identical(db, State { ..old db, ballots: db.ballots })
  claim db.ballots.differs_only_at((old db).ballots, id)

  var saved = access.find_ballot(db, id)
  if saved.stage is :decided(_) { fail calls.invalid("The result has already been recorded.") }
  :counted(tally) = saved.stage else fail calls.invalid("This ballot has no count to record.")
  if not approval.is_most_approved(tally, method) {
    fail calls.invalid("That method wasn't the most approved.")
  }

  is_tie = approval.most_approved(tally).size > 1
  if is_tie and tie_reason is none {
    fail calls.invalid("Tell the growers how you broke the tie.", field: "tie_reason")
  }

  saved.stage =
    :decided(Decision { tally, method, tie_reason: if is_tie { tie_reason } else { none } })
  db.ballots.put(id, saved)
  notices.tell_those_in(db, edit tx, id, :progress, "the result is in")
}

// This is the way out if a wrong figure has been locked. The ballot stays on record, with its
// reason.
export mutation call_off(_: Staff, edit db: State, edit tx: Tx, id: Text, reason: Reason) {
  var saved = access.find_ballot(db, id)
  if not saved.stage.can_be_called_off() {
    fail calls.invalid("This ballot is over, so it can't be called off.")
  }

  saved.stage = :called_off(reason)
  db.ballots.put(id, saved)
  notices.tell_those_in(db, edit tx, id, :progress, "this ballot has been called off")
}
