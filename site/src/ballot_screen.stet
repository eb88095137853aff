// One ballot. What's on it depends on its stage, and on who is looking.
import ../../src/account
import ../../src/ballots { Overview }
import ../../src/needs
import ../../src/short_days { ListedDay }
import ./ballot_heading { Heading }
import ./layout { Shell }
import ./limit_table { EveryonesLimits }
import ./next_step { NextStep }
import ./outlook { AnyShortage, Forecasts }
import ./own_limits { OwnLimits }
import ./roll_section { RollSection }
import ./short_day_list { ShortDayList }
import ./shortage_list { ShortageList }
import ./vote_form { VoteForm }
import ./words

view BallotScreen(id: Text) at "/ballots/{id}" in Shell {
  live ballot = await Server.ballots.one(id)
  live voters = await Server.ballots.voters(id)
  live my_outlook = await Server.needs.outlook(id)
  live days = await Server.short_days.list(id)
  live replacement = await Server.short_days.replacement(id)
  live is_officer = await Server.account.is_officer()
  live is_shortage_coming = @days.any(day => not day.posting.is_past)
  live may_post = @is_officer and @replacement is none
  live is_locked = @ballot.stage is not :collecting

  <title>{@ballot.title}</title>
  <Heading ballot={@ballot} is_officer={@is_officer}/>
  if @replacement is some(notice) { <p class="alert warning">{notice}</p> }

  // During the harvest, a coming short day matters more than how the vote went. It's the summary
  // that moves, since it has no forms by then, and drawing Harvest afresh would close its own.
  if not @is_shortage_coming {
    <Summary ballot={@ballot} voters={@voters} is_officer={@is_officer}/>
  }
  <Harvest ballot={@ballot} days={@days} is_officer={@is_officer} may_post={@may_post}/>
  if @is_shortage_coming {
    <Summary ballot={@ballot} voters={@voters} is_officer={@is_officer}/>
  }
  <ShortageList ballot={@ballot} may_edit={@is_officer and not @is_locked}/>
  if @my_outlook is some(mine) and @ballot.stage is not :called_off(_) {
    if @ballot.takes_votes {
      <VoteForm id={id} mine={mine} my_vote={@ballot.my_vote}/>
    } else if not mine.forecasts.is_empty() {
      <Forecasts outlook={mine} stage={@ballot.stage}/>
    }
    <AnyShortage outlook={mine} stage={@ballot.stage}/>
  }
  if @is_officer { <RollSection ballot={@ballot}/> }
}

view Summary(ballot: Overview, voters: List<Text>?, is_officer: Bool) {
  <NextStep ballot={ballot} is_officer={is_officer}/>
  <Totals ballot={ballot}/>
  if voters is some(names) { <Voters names={names}/> }
}

view Harvest(ballot: Overview, days: List<ListedDay>, is_officer: Bool, may_post: Bool) {
  if ballot.stage is not :decided(_) { return }
  <ShortDayList ballot={ballot} days={days} is_officer={is_officer} may_post={may_post}/>
  if ballot.my_need is some(need) { <OwnLimits id={ballot.id} need={need}/> }
  if is_officer { <EveryonesLimits id={ballot.id}/> }
}

view Totals(ballot: Overview) {
  <dl class="stats">
    if ballot.my_need is some(need) {
      <div><dt>"You need each day"</dt><dd>{words.bins(need)}</dd></div>
    }
    <div><dt>"Growers taking part"</dt><dd>"{ballot.grower_count}"</dd></div>
    <div><dt>"Total daily need"</dt><dd>{words.bins(ballot.total_need)}</dd></div>
    if ballot.stage is not :collecting {
      <div><dt>"Votes cast"</dt><dd>"{ballot.vote_count} of {ballot.grower_count}"</dd></div>
    }
  </dl>
}

view Voters(names: List<Text>) {
  <section class="voters">
    <hgroup>
      <h2>"Growers in this ballot"</h2>
      <p>{names.map(name => name.trim()).join(", ")}</p>
    </hgroup>
  </section>
}
