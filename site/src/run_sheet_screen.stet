// How many bins go to each grower on one short day, for the officer to print for the loco crews.
import browser
import calls
import editing { Draft }
import fields
import icons { Icon }
import router
import time { Date }
import extra/data_table
import widgets/dialog
import ../../src/short_days { Delivery, Posting, RunSheet }
import ./layout { FormButtons, Modal, Shell }
import ./shortage_list { ShortageFields }
import ./words

view RunSheetScreen(id: Text, date: Date) at "/ballots/{id}/days/{date}" in Shell {
  live sheet = await Server.short_days.run_sheet(id, date)
  var changing: Posting? = none

  <title>"Run sheet for {words.day(date)}"</title>
  if @sheet is some(posted) {
    <Sheet id={id} sheet={posted} on.change={@changing = posted.posting}/>
  } else {
    <nav><a href="/ballots/{id}">"← Back to the ballot"</a></nav>
    <h1>"No shortage is posted for that day."</h1>
  }

  // If the day is removed or passes, this stays open, and the server explains a press.
  if @changing is some(opened) {
    <ChangeDialog id={id} posting={@sheet?.posting else opened} on.close={@changing = none}/>
  }
}

view Sheet(id: Text, sheet: RunSheet, on.change) {
  live sent = sheet.deliveries.sum(it => it.bins)
  live fillable = sheet.deliveries.sum(it => it.limit else it.need)
  live spare = sheet.posting.shortage.available - @sent

  <nav><a href="/ballots/{id}">"← {sheet.title}"</a></nav>
  <header>
    <hgroup>
      <h1>"Run sheet for {words.day(sheet.posting.date)}"</h1>
      <p>"{sheet.posting.shortage.cause} · {sheet.method.label}"</p>
    </hgroup>
    <div class="row screen-only">
      if not sheet.posting.is_past {
        <ChangeButtons id={id} posting={sheet.posting} on.change={on.change()}/>
      }
      <button class="primary" on.click={window.print()}><Icon name={icons.printer}/>"Print"</button>
    </div>
  </header>
  <dl class="stats">
    <div><dt>"To send out"</dt><dd>{words.bins(@sent)}</dd></div>
    <div><dt>"Short by"</dt><dd>{words.bins(@fillable - @sent)}</dd></div>
    if @spare > 0 {
      <div><dt>"Spare"</dt><dd>{words.bins(@spare)}</dd></div>
    }
  </dl>
  <DeliveryTable deliveries={sheet.deliveries}/>
}

pub data Line { id: Text, name: Text, need: Int, limit: Int?, bins: Int }
pub Line is fields.Fields

view DeliveryTable(deliveries: List<Delivery>) {
  // One page holds every grower, so that none is left off the printout.
  var query = data_table.Query { page_size: deliveries.size }
  live lines = deliveries.map(it => Line {
    id: it.id,
    name: it.name,
    need: it.need,
    limit: it.limit,
    bins: it.bins,
  })

  live has_limits = deliveries.any(it => it.limit is not none)
  live columns = [
    data_table.column("name", "Grower", cell_class: "wrap"),
    data_table.column("need", "Need"),
    data_table.column("limit", "Limit", hidden: not @has_limits),
    data_table.column("bins", "Send", cell_class: "key-figure"),
  ]
  live table = data_table.table(
    @lines,
    it => it.id,
    @columns,
    @query,
    default_sort: "name",
    on.query: @query = value,
  )

  <data_table.Table table={@table} label="Bins to send" cards={false}/>
}

view ChangeButtons(id: Text, posting: Posting, on.change) {
  live decision = calls.deciding_on(posting)

  fn remove() {
    detail = "Growers will expect their usual bins that day."
    if await dialog.confirm(
      "Remove this short day?",
      detail,
      accept: "Remove it",
      is_destructive: true,
    ) {
      await Server.short_days.remove(id, @decision.seen)
      router.replace("/ballots/{id}")
    }
  }

  <button class="ghost" on.click={on.change()}>"Change"</button>
  <button class="ghost" on.click={await remove()}>"Remove"</button>
}

view ChangeDialog(id: Text, posting: Posting, on.close) {
  var draft = Draft.of(posting.shortage)

  <Modal title="Change this short day" on.close={on.close()}>
    <form
      edits={edit @draft}
      key={posting.date}
      on.submit={
        await Server.short_days.change(id, posting.date, form)
        on.close()
      }
    >
      <ShortageFields shortage={edit @draft}/>
      <FormButtons label="Save" on.cancel={on.close()}/>
    </form>
  </Modal>
}
