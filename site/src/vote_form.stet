// The ballot paper: a grower's outcomes under each method, with a box to approve it.
import editing { Draft }
import widgets/toasts
import ../../share/approval { Vote, approves_nothing }
import ../../src/needs { Outlook }
import ../../src/votes
import ./outlook { MethodCards }
import ./words

pub view VoteForm(id: Text, mine: Outlook, my_vote: Vote?) {
  var draft = Draft.of(my_vote else approves_nothing)
  live is_blank = @draft.value() == approves_nothing

  <section id="vote" class="stack">
    <hgroup>
      <h2>"Which methods could you live with?"</h2>
      <p>
        "Tick as many as you like. Each shows what you'd get a day, and a whole train stands for your {words.bins(mine.need)}."
      </p>
    </hgroup>
    <form
      edits={edit @draft}
      key={id}
      data-never-store=""
      on.submit={
        await Server.votes.cast(id, form)
        toasts.show("Your vote is saved.", kind: :success)
      }
    >
      <MethodCards outlook={mine}>
        view footer(method) {
          <label class="approve">
            match method {
              :proportional => <input type="checkbox" checked={edit @draft.proportional}/>
              :equal_bins => <input type="checkbox" checked={edit @draft.equal_bins}/>
              :equal_cuts => <input type="checkbox" checked={edit @draft.equal_cuts}/>
            }
            "Approve {words.in_sentence(method)}"
          </label>
        }
      </MethodCards>
      <div class="row">
        <button class.primary={not @is_blank}>
          if @is_blank { "Vote for none of them" } else { "Save my vote" }
        </button>
        <p class="muted" role="status">
          if my_vote is none {
            "You haven't voted yet. Nobody is shown how you vote."
          } else if my_vote == @draft.value() {
            "This is your saved vote. You can change it until voting ends."
          } else {
            "This change isn't saved yet."
          }
        </p>
      </div>
    </form>
  </section>
}
