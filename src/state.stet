// What the server saves, and the rules that it follows. Rows are held in memory, and each change is
// synced to a log on disk before the reply is sent.
import time
import server/members
import server/private_rows { Private }
import server/saved_state
import server/store
import ../share/queensland
import ./access
import ./ballot { Ballot, Entry, Paper, ShortDay }
import ./roles { Role }
import ./stage { Reason }

// A form shows the message that follows each `where`.
pub type UserName = Text
  where not it.is_blank() and it.char_count() <= 100, "Enter a name of up to 100 characters."

pub type State {
  // By user id. Show these to others, and not email addresses.
  pub names: store.Table<Text, UserName> = store.Table(),
  pub ballots: store.Table<Text, Ballot> = store.Table(),  // by id

  // These are by the ballot's id and then the grower's, who is the row's owner.
  pub needs: store.Table<(Text, Text), Private<Entry>> = store.Table(),
  pub send_backs: store.Table<(Text, Text), Private<Reason>> = store.Table(),
  pub votes: store.Table<(Text, Text), Private<Paper>> = store.Table(),

  // By the ballot's id and then the day.
  pub short_days: store.Table<(Text, time.Date), ShortDay> = store.Table(),
}

pub State is store.Tables

pub const database = saved_state.Database<State>.new()

// Users sign in with an email address that they've shown is theirs. Their session is in a cookie.
pub const store_options: saved_state.Options = saved_state.Options {
  members: members.Options {
    token_transport: :cookie,
    names: :confirmed_emails,
    // So that an admin who leaves can be removed by another.
    top_role: Role.admin.rank(),
  },
}

pub State is saved_state.Stored {
  keeps_members = true
  keeps_jobs = true
  staff_role = Role.officer.rank()  // The lowest rank for an export that takes `Staff`.

  // This runs after every change, whichever mutation, job or sign-up made it. If a rule is broken,
  // nothing is saved.
  fn rules(before: State, after: State, edit tx: saved_state.Tx) {
    State { names, ballots, needs, send_backs, votes, short_days } = after
    is_officer = tx.role >= Role.officer.rank()

    only_own_name = names.all_changes(before.names, (id, _, _) => id == tx.user_id)
    tx.guard_rule("only an officer can set someone else's name", only_own_name or is_officer)

    officers_run_ballots = ballots.all_changes(before.ballots, (_, _, _) => is_officer)
    kept_officers =
      tx.keeps_rule("only an officer starts or changes a ballot", officers_run_ballots)
    proved require kept_officers

    only_own_needs = needs.all_changes(
      before.needs,
      (key, _, row) => is_own(key, row, tx.user_id)
        or (is_officer and row is none and send_backs.has(key)),
    )
    kept_own_needs = tx.keeps_rule("nobody but the grower sets their need", only_own_needs)
    proved require kept_own_needs

    officers_send_back = send_backs.all_changes(before.send_backs, (key, _, row) => {
      if row is none { key.1 == tx.user_id } else { is_officer }
    })

    tx.guard_rule(
      "only an officer sends a need back, and only its grower clears that",
      officers_send_back,
    )

    needs_are_locked = needs.all_changes(before.needs, (key, _, _) => {
      before.is_collecting(key.0) and after.is_collecting(key.0)
    })

    kept_needs = tx.keeps_rule("needs are locked once voting opens", needs_are_locked)
    proved require kept_needs

    shortages_are_locked = ballots.all_changes(before.ballots, (id, was, now) => {
      was?.scenarios == now?.scenarios or after.is_collecting(id)
    })

    kept_shortages = tx.keeps_rule("shortages are locked once voting opens", shortages_are_locked)
    proved require kept_shortages

    only_forward = ballots.all_changes(before.ballots, (_, was, now) => {
      now is some(changed) and (was?.stage else :collecting).leads_to(changed.stage)
    })

    kept_order = tx.keeps_rule("a ballot never goes back a stage, and isn't removed", only_forward)
    proved require kept_order

    only_own_votes = votes.all_changes(before.votes, (key, _, row) => {
      is_own(key, row, tx.user_id) and needs.has(key)
    })

    kept_own_votes =
      tx.keeps_rule("only a grower with a need votes, and only for themselves", only_own_votes)
    proved require kept_own_votes

    in_time = votes.all_changes(before.votes, (key, _, _) => {
      ballots.get(key.0) is some(saved) and saved.stage.takes_votes(tx.now)
    })

    kept_in_time = tx.keeps_rule("a vote changes only while voting is open", in_time)
    proved require kept_in_time

    counted_fairly = ballots.all_changes(before.ballots, (id, was, now) => {
      some(:counted(tally)) = now?.stage else return true
      was?.stage == now?.stage or access.final_tally(before, id, tx.now) == tally
    })

    kept_count = tx.keeps_rule("the count is of every vote, once voting is over", counted_fairly)
    proved require kept_count

    posted_ahead = short_days.all_changes(before.short_days, (key, _, _) => {
      is_officer
        and key.1 >= queensland.date(tx.now)
        and ballots.get(key.0)?.stage is some(:decided(_))
    })

    tx.guard_rule(
      "only an officer posts a short day, under a result, and never in the past",
      posted_ahead,
    )
  }
}

fn State.is_collecting(self, id: Str) -> Bool { @ballots.get(id)?.stage == :collecting }

// Voting is over once its last day has passed, or everyone has voted.
pub fn State.is_ready_to_count(self, id: Str, now: Moment) -> Bool {
  saved = @ballots.get(id) else return false
  everyone_has_voted = @votes.count_under(id) == @needs.count_under(id)
  saved.stage is :voting(_) and (everyone_has_voted or not saved.stage.takes_votes(now))
}

fn is_own<T>(key: (Text, Text), row: Private<T>?, user_id: Str) -> Bool {
  key.1 == user_id and (row is none or row?.owner == user_id)
}
