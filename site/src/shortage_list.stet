// A ballot's possible shortages, which an officer can edit until voting opens.
import calls
import editing { Draft }
import icons { Icon }
import widgets/dialog
import ../../src/ballot { Scenario, Shortage }
import ../../src/ballots { Overview }
import ../../src/shortages
import ./layout { Field, FormButtons, Modal }
import ./words

pub view ShortageList(ballot: Overview, may_edit: Bool) {
  var is_adding = false
  var changing: Scenario? = none

  <section class="stack">
    <header>
      <hgroup>
        <h2>"Possible shortages"</h2>
        <p>"The bins that the mill could send out each day of a bad week."</p>
      </hgroup>
      if may_edit {
        <button on.click={@is_adding = true}><Icon name={icons.plus}/>"Add a shortage"</button>
      }
    </header>
    if ballot.scenarios.is_empty() {
      <p class="empty">"No shortages have been entered."</p>
    }
    <ul class="tiles shortages">
      for scenario in ballot.scenarios {
        <ShortageTile
          ballot={ballot}
          scenario={scenario}
          may_edit={may_edit}
          on.change={@changing = scenario}
        />
      }
    </ul>
    if @is_adding {
      <AddDialog id={ballot.id} on.close={@is_adding = false}/>
    }

    // This outlasts its tile. If the shortage goes, it stays open, and the server explains a press.
    if @changing is some(opened) {
      scenario = ballot.scenarios.first_where(it => it.id == opened.id) else opened
      <EditDialog id={ballot.id} scenario={scenario} on.close={@changing = none}/>
    }
  </section>
}

view ShortageTile(ballot: Overview, scenario: Scenario, may_edit: Bool, on.change) {
  live shortage = scenario.shortage
  live decision = calls.deciding_on(scenario)

  fn remove() {
    if await dialog.confirm("Remove “{@shortage.cause}”?", accept: "Remove", is_destructive: true) {
      await Server.shortages.remove(ballot.id, @decision.seen)
    }
  }

  <li class="card">
    <h3>{@shortage.cause}</h3>
    <p class="figure">{words.bins(@shortage.available)}</p>
    if ballot.total_need > 0 {
      <p class="muted">{words.severity(@shortage.available, ballot.total_need)}</p>
    }
    if may_edit {
      <div class="row">
        <button class="link" aria-label="Edit {@shortage.cause}" on.click={on.change()}>
          "Edit"
        </button>
        <button class="link" aria-label="Remove {@shortage.cause}" on.click={await remove()}>
          "Remove"
        </button>
      </div>
    }
  </li>
}

view AddDialog(id: Text, on.close) {
  var draft = Draft<Shortage>.blank()

  <Modal title="A possible shortage" on.close={on.close()}>
    <form
      edits={edit @draft}
      key={id}
      on.submit={
        await Server.shortages.add(id, form)
        on.close()
      }
    >
      <ShortageFields shortage={edit @draft}/>
      <FormButtons label="Add" on.cancel={on.close()}/>
    </form>
  </Modal>
}

view EditDialog(id: Text, scenario: Scenario, on.close) {
  var draft = Draft.of(scenario.shortage)

  <Modal title="Edit this shortage" on.close={on.close()}>
    <form
      edits={edit @draft}
      key={scenario.id}
      on.submit={
        await Server.shortages.change(id, scenario.id, form)
        on.close()
      }
    >
      <ShortageFields shortage={edit @draft}/>
      <FormButtons label="Save" on.cancel={on.close()}/>
    </form>
  </Modal>
}

pub view ShortageFields(edit shortage: Draft<Shortage>) {
  <Field
    label="Cause"
    value={edit @shortage.cause}
    placeholder="A loco breaks down"
    required
    autofocus
  />
  <Field label="Bins available" inputmode="numeric" value={edit @shortage.available} required/>
}
