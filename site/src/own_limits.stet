// Where a grower says how many bins they can fill.
import icons { Icon }
import ../../share/methods { Need }
import ../../share/queensland
import ../../src/limits { ListedRun }
import ../../src/schedule { Days }
import ./limit_dialog { LimitDialog, only }
import ./words

pub view OwnLimits(id: Text, need: Need) {
  live runs = Server.limits.mine(id)
  var days_to_set: Days? = none
  var days_to_clear: Days? = none

  <section class="stack limits">
    <header>
      <hgroup>
        <h2>"Your limits"</h2>
        <p>"If you can't fill all your bins, say so, and the rest go to growers who can."</p>
      </hgroup>
      <button on.click={@days_to_set = only(queensland.tomorrow(Clock.now()))}>
        <Icon name={icons.plus}/>"Set a limit"
      </button>
    </header>
    if @runs is some(loaded) {
      if loaded.is_empty() { <p class="empty">"You have no limits from today on."</p> }
      <ul class="list">
        for run in loaded key run.days.first {
          <RunItem run={run} on.clear={@days_to_clear = value}/>
        }
      </ul>
    }
    if @days_to_set is some(days) {
      <LimitDialog
        id={id}
        title="How many bins can you fill?"
        purpose={:set_own}
        offered={days}
        on.close={@days_to_set = none}
      >
        <p>
          "Enter 0 if you aren't cutting, or your usual {need.with_commas()} to clear a limit. On a short day, you keep as much of your share as you can fill."
        </p>
      </LimitDialog>
    }
    if @days_to_clear is some(days) {
      <LimitDialog
        id={id}
        title="Clear this limit?"
        purpose={:clear_own(need)}
        offered={days}
        on.close={@days_to_clear = none}
      >
        <p>"On these days you'll be able to fill your usual {words.bins(need)}."</p>
      </LimitDialog>
    }
  </section>
}

view RunItem(run: ListedRun, on.clear: Days) {
  <li>
    <div>
      {words.limit(run.setting.limit)}
      <small>{words.days(run.days)}</small>
      if run.setting.reason is some(reason) { <small>{words.from_the_office(reason)}</small> }
    </div>
    if run.clearable is some(days) {
      <button aria-label="Clear {words.days(run.days)}" on.click={on.clear(days)}>"Clear"</button>
    }
  </li>
}
