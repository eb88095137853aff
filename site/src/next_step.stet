// The panel at the top of a ballot, which says where it's up to and what this person can do.
import ../../src/ballots { Overview }
import ./need_form { NeedForm }
import ./opening_panel { OpeningPanel }
import ./result_panel { CountedPanel, DecidedPanel }
import ./voting_panel { VotingPanel }
import ./words

pub view NextStep(ballot: Overview, is_officer: Bool) {
  if ballot.my_send_back is some(reason) {
    <p class="alert warning">"The traffic office sent your need back: “{reason}”"</p>
  }
  if ballot.my_wait is some(last_day) {
    <p class="alert">
      "Voting will wait for you to enter another until the end of {words.day(last_day)}."
    </p>
  }
  match ballot.stage {
    :collecting => if is_officer {
      <OpeningPanel id={ballot.id}/>
    } else {
      <NeedForm ballot={ballot}/>
    }
    :voting(last_day) => <VotingPanel ballot={ballot} last_day={last_day} is_officer={is_officer}/>
    :counted(tally) => <CountedPanel ballot={ballot} tally={tally} is_officer={is_officer}/>
    :decided(decision) => <DecidedPanel decision={decision} vote_count={ballot.vote_count}/>
    :called_off(reason) => <hgroup class="card">
      <h2>"This ballot was called off"</h2><p>{reason}</p>
    </hgroup>
  }
}
