// Where a grower says how many bins they can fill.
import icons { Icon }
import ../../share/methods { Need }
import ../../share/queensland
import ../../src/limits { ListedRun }
import ../../src/schedule { Days }
import ./layout { FormButtons, Modal }
import ./limit_fields { BinsField, DaysFields, only }
import ./words

pub view OwnLimits(id: Text, need: Need) {
  live runs = Server.limits.mine(id)
  var setting: Days? = none
  var clearing: Days? = none

  <section class="stack limits">
    <header>
      <hgroup>
        <h2>"Your limits"</h2>
        <p>"If you can't fill all your bins, say so, and the rest go to growers who can."</p>
      </hgroup>
      <button on.click={@setting = only(queensland.date(Clock.now() + 24h))}>
        <Icon name={icons.plus}/>"Set a limit"
      </button>
    </header>
    if @runs is some(loaded) {
      if loaded.is_empty() { <p class="empty">"You have no limits from today on."</p> }
      <ul class="list">
        for run in loaded key run.days.first {
          <RunItem run={run} on.clear={@clearing = value}/>
        }
      </ul>
    }
    if @setting is some(days) {
      <SetDialog id={id} need={need} offered={days} on.close={@setting = none}/>
    }
    if @clearing is some(days) {
      <ClearDialog id={id} need={need} offered={days} on.close={@clearing = none}/>
    }
  </section>
}

view RunItem(run: ListedRun, on.clear: Days) {
  <li>
    <div>
      {words.limit(run.setting.limit)}
      <small>{words.days(run.days)}</small>
      if run.setting.reason is some(reason) { <small>{words.from_the_office(reason)}</small> }
    </div>
    if run.clearable is some(days) {
      <button aria-label="Clear {words.days(run.days)}" on.click={on.clear(days)}>"Clear"</button>
    }
  </li>
}

view SetDialog(id: Text, need: Need, offered: Days, on.close) {
  <Modal title="How many bins can you fill?" on.close={on.close()}>
    <form
      on.submit={
        // allow(unchecked-edit): a later limit is meant to replace earlier ones, whoever set them.
        await Server.limits.set_own(id, form)
        await on.close()
      }
    >
      <p>
        "Enter 0 if you aren't cutting, or your usual {need.with_commas()} to clear a limit. On a short day, you keep as much of your share as you can fill."
      </p>
      <BinsField/>
      <DaysFields offered={offered}/>
      <FormButtons label="Save the limit" on.cancel={on.close()}/>
    </form>
  </Modal>
}

view ClearDialog(id: Text, need: Need, offered: Days, on.close) {
  <Modal title="Clear this limit?" on.close={on.close()}>
    <form
      on.submit={
        // allow(unchecked-edit): a later limit is meant to replace earlier ones, whoever set them.
        await Server.limits.set_own(id, need, form)
        await on.close()
      }
    >
      <p>"On these days you'll be able to fill your usual {words.bins(need)}."</p>
      <DaysFields offered={offered}/>
      <FormButtons label="Clear the limit" on.cancel={on.close()}/>
    </form>
  </Modal>
}
