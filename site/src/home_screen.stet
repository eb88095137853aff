// The first screen, which lists the ballots.
import icons { Icon }
import router
import ../../share/approval
import ../../src/account
import ../../src/ballots { Overview }
import ./ballot_heading { Progress }
import ./layout { Field, FormButtons, Modal, Shell }
import ./words

view HomeScreen() at "/" in Shell {
  live all_ballots = await Server.ballots.list()
  live is_officer = await Server.account.is_officer()
  var is_starting = false

  <header>
    <hgroup>
      <h1>"Ballots"</h1>
      <p>"Agree before harvest how bins will be shared when there aren't enough."</p>
    </hgroup>
    if @is_officer {
      <button class="primary" on.click={@is_starting = true}>
        <Icon name={icons.plus}/>"New ballot"
      </button>
    }
  </header>
  if @all_ballots.is_empty() {
    <div class="empty">
      <Icon name={icons.vote}/>
      <h2>"No ballots yet"</h2>
      if @is_officer {
        <p>"Invite your growers under People, and then start this season's ballot."</p>
      } else {
        <p>"The traffic officer will start one before harvest."</p>
      }
    </div>
  }
  <ul class="ballots stack">
    for ballot in @all_ballots { <BallotCard ballot={ballot} is_officer={@is_officer}/> }
  </ul>
  if @is_starting { <StartDialog on.close={@is_starting = false}/> }
}

view BallotCard(ballot: Overview, is_officer: Bool) {
  live to_do = if is_officer { officers_task(ballot) } else { growers_task(ballot) }

  <li class="card columns">
    <div class="stack">
      <h2><a href="/ballots/{ballot.id}">{ballot.title}</a></h2>
      <p class="muted">
        "{ballot.grower_count.with_noun("grower", "growers")}, {words.bins(ballot.total_need)} a day"
      </p>
      <span class="badge" class.warning={@to_do is not none}>{@to_do else status(ballot)}</span>
    </div>
    <Progress stage={ballot.stage}/>
  </li>
}

fn growers_task(ballot: Overview) -> Text? {
  has_to_vote = ballot.takes_votes and ballot.my_need is not none and ballot.my_vote is none
  match ballot.stage {
    :collecting if ballot.my_need is none => "Enter your need"
    :voting(last_day) if has_to_vote => "Vote by {words.day(last_day)}"
    else => none
  }
}

fn officers_task(ballot: Overview) -> Text? {
  match ballot.stage {
    :voting(_) if ballot.is_ready_to_count => "Ready to count"
    :counted(tally) if not approval.most_approved(tally).is_empty() => "Record the result"
    else => none
  }
}

fn status(ballot: Overview) -> Text {
  match ballot.stage {
    :collecting => "Collecting needs"
    :voting(last_day) if ballot.takes_votes => "Voting until {words.day(last_day)}"
    :voting(_) => "Voting has ended"
    :counted(_) => "Votes counted"
    :decided(decision) => "Decided: {words.in_sentence(decision.method)}"
    :called_off(_) => "Called off"
  }
}

view StartDialog(on.close) {
  <Modal title="Start a ballot" on.close={on.close()}>
    <form
      on.submit={
        id = await Server.ballots.start(form)
        router.push("/ballots/{id}")
      }
    >
      <Field label="Name" name="title" placeholder="2027 crush, northern line" required autofocus/>
      <FormButtons label="Start ballot" on.cancel={on.close()}/>
    </form>
  </Modal>
}
