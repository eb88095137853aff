// The first screen, which lists the ballots.
import icons { Icon }
import router
import ../../src/account
import ../../src/ballots { Overview }
import ./layout { Field, FormButtons, Modal, Shell }

view HomeScreen() at "/" in Shell {
  live all_ballots = await Server.ballots.list()
  live is_officer = await Server.account.is_officer()
  var is_starting = false

  <header>
    <hgroup>
      <h1>"Ballots"</h1>
      <p>"Agree before harvest how bins will be shared when there aren't enough."</p>
    </hgroup>
    if @is_officer {
      <button class="primary" on.click={@is_starting = true}>
        <Icon name={icons.plus}/>"New ballot"
      </button>
    }
  </header>
  if @all_ballots.is_empty() {
    <div class="empty">
      <Icon name={icons.vote}/>
      <h2>"No ballots yet"</h2>
      if @is_officer {
        <p>"Invite your growers under People, and then start this season's ballot."</p>
      } else {
        <p>"The traffic officer will start one before harvest."</p>
      }
    </div>
  }
  <ul class="ballots stack">
    for ballot in @all_ballots { <BallotCard ballot={ballot}/> }
  </ul>
  if @is_starting { <StartDialog on.close={@is_starting = false}/> }
}

view BallotCard(ballot: Overview) {
  <li class="card"><h2><a href="/ballots/{ballot.id}">{ballot.title}</a></h2></li>
}

view StartDialog(on.close) {
  <Modal title="Start a ballot" on.close={on.close()}>
    <form
      on.submit={
        id = await Server.ballots.start(form)
        router.push("/ballots/{id}")
      }
    >
      <Field label="Name" name="title" placeholder="2027 crush, northern line" required autofocus/>
      <FormButtons label="Start ballot" on.cancel={on.close()}/>
    </form>
  </Modal>
}
