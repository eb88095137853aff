// Where an officer returns a need that looks wrong to its grower.
import calls
import ../../src/roll { Grower }
import ./layout { Field, FormButtons, Modal }
import ./words

pub view SendBackDialog(id: Text, grower: Grower, on.close) {
  live decision = calls.deciding_on(grower)

  <Modal title="Send back {grower.name}'s need?" on.close={on.close()}>
    <form
      on.submit={
        await Server.roll.send_back(id, @decision.seen, form)
        await on.close()
      }
    >
      <p>
        "Their {words.bins(grower.need)} will come out of the ballot. They'll see your reason, and voting can't open until they enter another, or three more days have ended."
      </p>
      <Field label="Reason" name="reason" required autofocus/>
      <FormButtons label="Send it back" on.cancel={on.close()}/>
    </form>
  </Modal>
}
