// Where an officer opens voting, or extends it.
import calls
import icons { Icon }
import time
import ../../share/queensland
import ../../src/opening { Readiness }
import ../../src/roll
import ./layout { Field, FormButtons, Modal }

pub view OpeningPanel(id: Text) {
  live readiness = Server.opening.readiness(id)

  <div class="card next-step">
    <hgroup>
      <h2>"Growers are entering their needs"</h2>
      if @readiness is some(loaded) and not loaded.obstacles.is_empty() {
        for i, obstacle in loaded.obstacles key i { <p>{obstacle}</p> }
      } else {
        <p>"Open voting when the needs and shortages below look right."</p>
      }
    </hgroup>
    if @readiness is some(loaded) { <OpenButton id={id} readiness={loaded}/> }
  </div>
}

view OpenButton(id: Text, readiness: Readiness) {
  live decision = calls.deciding_on(readiness.figures)
  live missing = Server.roll.missing(id)
  var is_asking = false

  <button
    class="primary"
    disabled={not readiness.obstacles.is_empty()}
    on.click={@is_asking = true}
  >
    <Icon name={icons.lock}/>"Open voting"
  </button>
  if @is_asking {
    <Modal title="Lock the figures and open voting?" on.close={@is_asking = false}>
      <form on.submit={await Server.opening.open_voting(id, @decision.seen, form)}>
        <p>"After this nobody can change a need or a shortage, including you."</p>
        if @missing is some(names) and not names.is_empty() {
          <p class="alert warning">
            "{names.size.with_noun("grower", "growers")} with no need will have no vote and no share."
          </p>
        }
        <LastDayField current={none}/>
        <FormButtons label="Lock and open" on.cancel={@is_asking = false}/>
      </form>
    </Modal>
  }
}

pub view ExtendButton(id: Text, last_day: time.Date) {
  var is_asking = false

  <button on.click={@is_asking = true}>"Allow more time"</button>
  if @is_asking {
    <Modal title="Give growers longer to vote" on.close={@is_asking = false}>
      <form
        on.submit={
          // allow(unchecked-edit): the day only moves later, so this can't undo an extension.
          await Server.opening.extend(id, form)
          @is_asking = false
        }
      >
        <LastDayField current={last_day}/>
        <FormButtons label="Extend voting" on.cancel={@is_asking = false}/>
      </form>
    </Modal>
  }
}

// This offers a week more than growers have now, as far as the server allows.
view LastDayField(current: time.Date?) {
  var now = Clock.now()
  live days_left = if current is some(day) { max(queensland.days_until(day, @now), 0) } else { 0 }
  live offered = queensland.date(@now + 24h * min(@days_left + 7, queensland.max_days_ahead))

  <Field label="Last day to vote" name="last_day" type="date" value="{@offered}" required/>
}
