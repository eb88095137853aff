// Where a ballot's voting is up to.
import time
import widgets/dialog
import ../../share/approval { Vote }
import ../../share/methods { Method }
import ../../src/ballots { Overview }
import ../../src/results
import ./opening_panel { ExtendButton }
import ./words

pub view VotingPanel(ballot: Overview, last_day: time.Date, is_officer: Bool) {
  fn count() {
    detail = "Nobody can change their vote after this, and everyone will see the count."
    if await dialog.confirm("Count the votes now?", detail, accept: "End voting and count") {
      await Server.results.count_votes(ballot.id)
    }
  }

  <div class="card next-step">
    <hgroup>
      if ballot.takes_votes {
        <h2>"Voting is open until the end of {words.day(last_day)}"</h2>
      } else {
        <h2>"Voting ended on {words.day(last_day)}"</h2>
      }
      <p>{advice(ballot, is_officer)}</p>
    </hgroup>
    if is_officer {
      <ExtendButton id={ballot.id} last_day={last_day}/>
      <button class="primary" disabled={not ballot.is_ready_to_count} on.click={await count()}>
        "Count the votes"
      </button>
    } else if ballot.takes_votes and ballot.my_need is not none and ballot.my_vote is none {
      <a class="button primary" href="#vote">"Compare and vote"</a>
    }
  </div>
}

fn advice(ballot: Overview, is_officer: Bool) -> Text {
  if is_officer {
    return "You can count the votes after the last day, or once everyone has voted."
  }

  if ballot.my_vote is some(vote) { return "You approved {approved(vote)}." }
  if ballot.my_need is none {
    return "You had no need entered when voting opened, so you have no vote."
  }

  if ballot.takes_votes {
    "Needs are locked, so the figures below are final."
  } else {
    "You didn't vote."
  }
}

fn approved(vote: Vote) -> Text {
  names = Method.all.filter(method => vote.get(method)).map(method => words.in_sentence(method))
  match names.size {
    0 => "none of the methods"
    3 => "all three methods"
    else => names.join(" and ")
  }
}
