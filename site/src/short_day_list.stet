// The real shortages that have been posted under a decided ballot.
import editing { Draft }
import icons { Icon }
import ../../share/queensland
import ../../src/ballot { Shortage }
import ../../src/ballots { Overview }
import ../../src/short_days { ListedDay }
import ./drawings { Share }
import ./layout { Field, FormButtons, Modal }
import ./shortage_list { ShortageFields }
import ./words

pub view ShortDayList(ballot: Overview, days: List<ListedDay>, is_officer: Bool, may_post: Bool) {
  live coming = days.filter(day => not day.posting.is_past).reversed()
  live past = days.filter(day => day.posting.is_past)
  var is_posting = false

  :decided(decision) = ballot.stage else return

  <section class="stack short-days method-{decision.method.name}">
    <header>
      <hgroup>
        <h2>"Short days"</h2>
        <p>"When bins really do run short, the traffic office posts the day here."</p>
      </hgroup>
      if may_post {
        <button class="primary" on.click={@is_posting = true}>
          <Icon name={icons.plus}/>"Post a short day"
        </button>
      }
    </header>
    if @coming.is_empty() { <p class="empty">"No short days are coming up."</p> }
    <DayTiles ballot={ballot} days={@coming} is_officer={is_officer}/>
    if not @past.is_empty() {
      <details>
        <summary>{@past.size.with_noun("earlier day", "earlier days")}</summary>
        <DayTiles ballot={ballot} days={@past} is_officer={is_officer}/>
      </details>
    }
    if @is_posting {
      <PostDialog id={ballot.id} on.close={@is_posting = false}/>
    }
  </section>
}

view DayTiles(ballot: Overview, days: List<ListedDay>, is_officer: Bool) {
  <ul class="tiles roomy">
    for day in days key day.posting.date {
      (date, shortage) = (day.posting.date, day.posting.shortage)
      <li class="card">
        <h3>{words.day(date)}</h3>
        <p class="muted">
          "{shortage.cause}: {shortage.available.with_commas()} of {words.bins(ballot.total_need)}"
        </p>
        if day.my_bins is some(got) and ballot.my_need is some(need) {
          if day.my_setting.limit == 0 {
            <p class="figure">"Not cutting"</p>
          } else {
            <Share label="Your share" got={got} need={day.my_setting.limit else need}/>
            if day.my_setting.limit is some(limit) {
              <p class="muted">"Your limit is {words.bins(limit)}."</p>
            }
          }

          // By now it has left the list of limits, perhaps before they read their mail.
          if day.posting.is_past and day.my_setting.reason is some(reason) {
            <p class="muted">{words.from_the_office(reason)}</p>
          }
        } else if not is_officer {
          <p>"You have no need in this ballot, so you get none of these bins."</p>
        }
        if is_officer {
          <a href="/ballots/{ballot.id}/days/{date}" aria-label="Run sheet for {words.day(date)}">
            "Run sheet"
          </a>
        }
      </li>
    }
  </ul>
}

view PostDialog(id: Text, on.close) {
  var draft = Draft<Shortage>.blank()
  var tomorrow = queensland.tomorrow(Clock.now())

  <Modal title="A short day" on.close={on.close()}>
    <form
      edits={edit @draft}
      key={id}
      on.submit={
        await Server.short_days.post(id, form)
        on.close()
      }
    >
      <Field label="Day" name="date" type="date" value="{@tomorrow}" required/>
      <ShortageFields shortage={edit @draft}/>
      <FormButtons label="Share the bins" on.cancel={on.close()}/>
    </form>
  </Modal>
}
