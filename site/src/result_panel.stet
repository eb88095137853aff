// A ballot's count, and the method that's recorded from it.
import icons { Icon }
import ../../share/approval { Tally }
import ../../share/methods { Method }
import ../../src/ballots { Overview }
import ../../src/results
import ../../src/stage { Decision }
import ./drawings { MethodName }
import ./layout { Field, FormButtons, Modal }
import ./words

pub view CountedPanel(ballot: Overview, tally: Tally, is_officer: Bool) {
  live leaders = approval.most_approved(tally)
  var is_breaking_tie = false

  <div class="card next-step">
    <div class="stack verdict">
      match @leaders {
        [] => <h2>"No method was approved"</h2>
        [method] => <h2>"The most approved method is {words.in_sentence(method)}"</h2>
        [first, second] => <h2>
          "It's a tie between {words.in_sentence(first)} and {words.in_sentence(second)}"
        </h2>
        else => <h2>"It's a tie between all three methods"</h2>
      }
      if @leaders.is_empty() {
        <p>"There's nothing to record, so this will take a new ballot."</p>
      } else if not is_officer {
        <p>"The traffic officer has yet to record the result."</p>
      } else if @leaders is [method] {
        <button class="primary" on.click={await Server.results.record(ballot.id, method, none)}>
          "Record {words.in_sentence(method)}"
        </button>
      } else {
        <button class="primary" on.click={@is_breaking_tie = true}>"Break the tie"</button>
      }
    </div>
    <TallyBars tally={tally} vote_count={ballot.vote_count}/>
    if @is_breaking_tie {
      <TieDialog id={ballot.id} tied={@leaders} on.close={@is_breaking_tie = false}/>
    }
  </div>
}

view TieDialog(id: Text, tied: List<Method>, on.close) {
  <Modal title="Choose one of the tied methods" on.close={on.close()}>
    <form on.submit={await Server.results.record(id, form)}>
      <fieldset aria-label="Method">
        for method in tied {
          <label>
            <input type="radio" name="method" value={method.name} required/>{method.label}
          </label>
        }
      </fieldset>
      <Field
        label="How you chose"
        name="tie_reason"
        placeholder="A coin toss at the growers' meeting"
        required
      />
      <p class="muted">"Every grower will see this, and the result can't be changed."</p>
      <FormButtons label="Record the result" on.cancel={on.close()}/>
    </form>
  </Modal>
}

pub view DecidedPanel(decision: Decision, vote_count: Int) {
  <div class="card next-step">
    <div class="stack verdict">
      <Icon name={icons.handshake} class="emblem"/>
      <h2>"The growers chose {words.in_sentence(decision.method)}"</h2>
      <p>{words.how_it_works(decision.method)}</p>
      if decision.tie_reason is some(reason) {
        <p class="muted">"The traffic officer broke a tie: “{reason}”"</p>
      }
    </div>
    <TallyBars tally={decision.tally} vote_count={vote_count}/>
  </div>
}

view TallyBars(tally: Tally, vote_count: Int) {
  <ul class="stack tally" aria-label="Approvals">
    for method in Method.all {
      <li class="method-{method.name}">
        <MethodName method={method}/>
        <span class="approvals">"{tally.get(method)} of {vote_count} approved"</span>
        <div class="bar">
          <div style.width="{100 * tally.get(method) / max(vote_count, 1)}%"></div>
        </div>
      </li>
    }
  </ul>
}
