// A ballot's name and progress, with an officer's menu for renaming it or calling it off.
import editing { Draft }
import icons { Icon }
import widgets/menus
import ../../src/ballots { Overview }
import ../../src/results
import ../../src/stage { Stage }
import ./layout { Field, FormButtons, Modal }

pub view Heading(ballot: Overview, is_officer: Bool) {
  var is_renaming = false
  var is_calling_off = false

  <header>
    <h1>{ballot.title}</h1>
    if is_officer {
      <menus.Menu class="ghost icon" aria-label="Manage this ballot">
        view label() { <Icon name={icons.ellipsis}/> }
        <menus.MenuItem on.click={@is_renaming = true}>"Rename"</menus.MenuItem>
        if ballot.can_be_called_off {
          <menus.MenuItem on.click={@is_calling_off = true}>"Call off"</menus.MenuItem>
        }
      </menus.Menu>
    }
  </header>
  <Progress stage={ballot.stage}/>
  if @is_renaming {
    <RenameDialog ballot={ballot} on.close={@is_renaming = false}/>
  }
  if @is_calling_off {
    <CallOffDialog id={ballot.id} on.close={@is_calling_off = false}/>
  }
}

const steps: List<Text> = ["Needs", "Vote", "Result"]

table steps_done(stage: Stage) -> Int? {
  :collecting    => 0
  :voting(_)     => 1
  :counted(_)    => 2
  :decided(_)    => 3
  :called_off(_) => none
}

// The steps are drawn as stations on a line.
pub view Progress(stage: Stage) {
  done = steps_done(stage) else return

  <ol class="stations" aria-label="Progress">
    for i, step in steps key i {
      <li class.done={i < done} aria-current={if i == done { "step" }}>
        {step}
      </li>
    }
  </ol>
}

view RenameDialog(ballot: Overview, on.close) {
  var draft = Draft.of(ballot.title)

  <Modal title="Rename this ballot" on.close={on.close()}>
    <form
      edits={edit @draft}
      key={ballot.id}
      on.submit={
        await Server.ballots.rename(ballot.id, form)
        on.close()
      }
    >
      <Field label="Name" value={edit @draft} required autofocus/>
      <FormButtons label="Save" on.cancel={on.close()}/>
    </form>
  </Modal>
}

view CallOffDialog(id: Text, on.close) {
  <Modal title="Call off this ballot?" on.close={on.close()}>
    <form
      on.submit={
        await Server.results.call_off(id, form)
        on.close()
      }
    >
      <p>
        "This can't be undone, and the ballot will have no result. Every grower will see your reason."
      </p>
      <Field label="Reason" name="reason" required autofocus/>
      <FormButtons label="Call it off" on.cancel={on.close()}/>
    </form>
  </Modal>
}
