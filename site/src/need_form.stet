// Where a grower enters their need.
import calls
import editing { Draft }
import widgets/dialog
import widgets/toasts
import ../../src/ballots { Overview }
import ../../src/needs

pub view NeedForm(ballot: Overview) {
  var draft = Draft.of(ballot.my_need)
  live decision = calls.deciding_on(ballot.my_need)

  fn withdraw() {
    detail = "Without a need, you'll have no vote and no share of the bins on a short day."
    if await dialog.confirm(
      "Withdraw your need?",
      detail,
      accept: "Withdraw",
      is_destructive: true,
    ) {
      await Server.needs.withdraw(ballot.id, @decision.seen)
    }
  }

  <div class="card next-step">
    <hgroup>
      if ballot.my_need is none {
        <h2>"How many bins do you fill on a usual day?"</h2>
        <p>
          "Enter this before voting opens, or you'll have no vote and no bins on a short day. Only you and the traffic office are shown it."
        </p>
      } else {
        <h2>"Your need is in"</h2>
        <p>"You can change it until voting opens, when everyone's is locked."</p>
      }
    </hgroup>
    <form
      edits={edit @draft}
      key={ballot.id}
      on.submit={
        await Server.needs.enter(ballot.id, form)
        toasts.show("Your need is saved.", kind: :success)
      }
    >
      <div class="row">
        <span class="input need-field">
          <input aria-label="Your daily need" inputmode="numeric" value={edit @draft} required/>
          <span class="muted">"bins a day"</span>
        </span>
        <button class="primary">"Save my need"</button>
      </div>
    </form>
    if ballot.my_need is not none {
      <button class="link" on.click={await withdraw()}>"Withdraw it"</button>
    }
  </div>
}
