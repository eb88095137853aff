// What the server saves, and the rules that it follows. Rows are held in memory, and each change is
// synced to a log on disk before the reply is sent.
import time
import server/members
import server/private_rows { Private }
import server/saved_state
import server/store
import ../share/queensland
import ./ballot { Ballot, Entry, Paper, ShortDay }
import ./facts
import ./roles { Role }
import ./rules
import ./schedule { Schedule }
import ./stage { Reason }

// A form shows the message that follows each `where`.
pub type UserName = Text
  where not it.is_blank() and it.char_count() <= 100, "Enter a name of up to 100 characters."

pub type State {
  // By user id. Show these to others, and not email addresses.
  pub names: store.Table<Text, UserName> = store.Table(),
  pub ballots: store.Table<Text, Ballot> = store.Table(),  // by id

  // These are by the ballot's id and then the grower's, who is the row's owner.
  pub needs: store.Table<(Text, Text), Private<Entry>> = store.Table(),
  pub send_backs: store.Table<(Text, Text), Private<Reason>> = store.Table(),
  pub votes: store.Table<(Text, Text), Private<Paper>> = store.Table(),
  pub limits: store.Table<(Text, Text), Private<Schedule>> = store.Table(),

  // The last day that the opening waits for a need that was sent back, by the same key. A send-back
  // that was made before there were waits has none.
  pub waits: store.Table<(Text, Text), time.Date> = store.Table(),

  // By the ballot's id and then the day.
  pub short_days: store.Table<(Text, time.Date), ShortDay> = store.Table(),

  // The first day whose handed-back bins go by locked needs. It's none in an earlier build's data.
  pub changeover: time.Date? = none,
}

pub State is store.Tables

pub const database = saved_state.Database<State>.new()

// Users sign in with an email address that they've shown is theirs. Their session is in a cookie.
pub const store_options: saved_state.Options = saved_state.Options {
  members: members.Options {
    token_transport: :cookie,
    names: :confirmed_emails,
    // So that an admin who leaves can be removed by another.
    top_role: Role.admin.rank(),
  },
}

pub State is saved_state.Stored {
  keeps_members = true
  keeps_jobs = true
  staff_role = Role.officer.rank()  // The lowest rank for an export that takes `Staff`.

  // This runs after every change, whichever mutation or job made it. If a rule is broken,
  // nothing is saved.
  fn rules(before: State, after: State, edit tx: saved_state.Tx) {
    // A new table won't compile until it's listed here, as a reminder to give it a rule.
    State {
      names: _,
      ballots: _,
      needs: _,
      send_backs: _,
      votes: _,
      limits: _,
      waits: _,
      short_days: _,
      changeover: _,
    } = after

    // `stet prove` also shows that no mutation ever breaks these.
    officers_run_ballots = rules.officers_run_ballots(before, after, tx)
    kept_officers = tx.keeps_rule("only an officer changes a ballot", officers_run_ballots)
    proved require kept_officers

    stages_in_order = rules.stages_in_order(before, after)
    kept_order = tx.keeps_rule("a ballot never goes back a stage", stages_in_order)
    proved require kept_order

    locked_shortages = rules.locked_shortages(before, after)
    kept_shortages = tx.keeps_rule("shortages are locked once voting opens", locked_shortages)
    proved require kept_shortages

    locked_needs = rules.locked_needs(before, after)
    kept_needs = tx.keeps_rule("needs are locked once voting opens", locked_needs)
    proved require kept_needs

    own_needs = rules.own_needs(before, after, tx)
    kept_own_needs = tx.keeps_rule("nobody but the grower sets their need", own_needs)
    proved require kept_own_needs

    own_votes = rules.own_votes(before, after, tx)
    kept_own_votes = tx.keeps_rule("only a grower with a need votes, for themselves", own_votes)
    proved require kept_own_votes

    votes_in_time = rules.votes_in_time(before, after, tx)
    kept_in_time = tx.keeps_rule("a vote changes only while voting is open", votes_in_time)
    proved require kept_in_time

    fair_count = rules.fair_count(before, after, tx)
    kept_count = tx.keeps_rule("the count is of every vote, once voting is over", fair_count)
    proved require kept_count

    explained_ties = rules.explained_ties(before, after)
    kept_ties = tx.keeps_rule("a tie is recorded only with a reason", explained_ties)
    proved require kept_ties

    only_growers_need = rules.only_growers_need(before, after, tx)
    kept_growers = tx.keeps_rule("an officer can't enter a need", only_growers_need)
    proved require kept_growers

    officers_send_back = rules.officers_send_back(before, after, tx)
    kept_send_backs = tx.keeps_rule("only an officer sends a need back", officers_send_back)
    proved require kept_send_backs

    full_waits = rules.full_waits(before, after, tx)
    kept_waits = tx.keeps_rule("a need that's sent back is awaited for three days", full_waits)
    proved require kept_waits

    opens_after_waits = rules.opens_after_waits(before, after, tx)
    kept_waiting = tx.keeps_rule("voting doesn't open while a need is awaited", opens_after_waits)
    proved require kept_waiting

    opens_with_growers = rules.opens_with_growers(before, after, tx)
    kept_fit = tx.keeps_rule("voting opens only if each need's grower can vote", opens_with_growers)
    proved require kept_fit

    posted_ahead = rules.posted_ahead(before, after, tx)
    kept_ahead =
      tx.keeps_rule("only an officer posts a short day, under a result, in time", posted_ahead)
    proved require kept_ahead

    really_short = rules.really_short(before, after)
    kept_short = tx.keeps_rule("a short day has fewer bins than are needed", really_short)
    proved require kept_short

    one_run_sheet_each = rules.one_run_sheet_each(before, after)
    kept_apart =
      tx.keeps_rule("no new short day puts a grower on two run sheets", one_run_sheet_each)
    proved require kept_apart

    newest_result = rules.newest_result(before, after)
    kept_newest =
      tx.keeps_rule("a new short day goes by each grower's newest result", newest_result)
    proved require kept_newest

    own_limits = rules.own_limits(before, after, tx)
    kept_own_limits =
      tx.keeps_rule("only its grower or an officer sets a limit, under a result", own_limits)
    proved require kept_own_limits

    limits_ahead = rules.limits_ahead(before, after, tx)
    kept_past =
      tx.keeps_rule("a limit changes from tomorrow, or by an officer from today", limits_ahead)
    proved require kept_past

    limits_within_needs = rules.limits_within_needs(before, after)
    kept_within = tx.keeps_rule("a limit is below its grower's need", limits_within_needs)
    proved require kept_within

    explained_limits = rules.explained_limits(before, after, tx)
    kept_reasons = tx.keeps_rule("changing another's limit takes a reason", explained_limits)
    proved require kept_reasons

    fixed_changeover = rules.fixed_changeover(before, after, tx)
    kept_changeover = tx.keeps_rule("the changeover is saved once, on its day", fixed_changeover)
    proved require kept_changeover

    own_names = rules.own_names(before, after, tx)
    kept_names = tx.keeps_rule("only an officer can set someone else's name", own_names)
    proved require kept_names

    distinct_names = rules.distinct_names(before, after, tx)
    kept_distinct = tx.keeps_rule("nobody is given another person's name", distinct_names)
    proved require kept_distinct

    lasting_names = rules.lasting_names(before, after)
    kept_lasting = tx.keeps_rule("an account never passes to another name", lasting_names)
    proved require kept_lasting
  }
}

pub fn State.is_ready_to_count(self, id: Str, now: Moment) -> Bool {
  claim if result { facts.stage_of(self, id) is some(:voting(_)) }

  // Voting is over once its last day has passed, or everyone has voted.
  claim if queensland.is_dated(now) {
    result
      == (facts.stage_of(self, id) is some(:voting(last_day))
        and (queensland.is_over(last_day, now) or facts.has_everyone_voted(self, id)))
  }

  saved = @ballots.get(id) else return false
  if saved.stage is not :voting(_) { return false }
  not saved.stage.takes_votes(now) or @needs.all().under(id).keys().all(key => @votes.has(key))
}
