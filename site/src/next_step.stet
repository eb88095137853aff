// The panel at the top of a ballot, which says where it's up to and what this person can do.
import ../../src/ballots { Overview }
import ./need_form { NeedForm }
import ./opening_panel { ExtendButton, OpeningPanel }
import ./words

pub view NextStep(ballot: Overview, is_officer: Bool) {
  match ballot.stage {
    :collecting => if is_officer {
      <OpeningPanel id={ballot.id}/>
    } else {
      <NeedForm ballot={ballot}/>
    }
    :voting(last_day) => {
      <div class="card next-step">
        <hgroup>
          <h2>"Voting is open until the end of {words.day(last_day)}"</h2>
          <p>"Needs and shortages are locked."</p>
        </hgroup>
        if is_officer { <ExtendButton id={ballot.id} last_day={last_day}/> }
      </div>
    }
  }
}
