// The officer's list of everyone's limits.
import fields
import icons { Icon }
import text_search
import extra/data_table { DataTable }
import widgets/combobox
import ../../share/methods { Need }
import ../../share/queensland
import ../../src/limits { GrowerLimits }
import ../../src/schedule { Days }
import ./layout { Field, FormButtons, Modal }
import ./limit_fields { BinsField, DaysFields, only }
import ./words

pub view EveryonesLimits(id: Text) {
  live everyone = Server.limits.everyone(id)
  var setting: Days? = none

  <section class="stack limits">
    <header>
      <hgroup>
        <h2>"Growers' limits"</h2>
        <p>"The most bins that they can fill. The rest go to growers who can fill more."</p>
      </hgroup>
      <button on.click={@setting = only(queensland.date(Clock.now()))}>
        <Icon name={icons.plus}/>"Set a grower's limit"
      </button>
    </header>
    if @everyone is some(growers) {
      <LimitTable id={id} growers={growers}/>
      if @setting is some(days) {
        <SetDialog id={id} growers={growers} offered={days} on.close={@setting = none}/>
      }
    }
  </section>
}

pub data Line {
  grower_id: Text,
  name: Text,
  need: Need,
  limit: Int,
  days: Days,
  reason: Text,
  clearable: Days?,
}

pub Line is fields.Fields

// A limit that an officer has cleared is left out. It's only kept for its grower to read why.
fn lines_of(grower: GrowerLimits) -> List<Line> {
  grower.runs.filter_map(run => Line {
    grower_id: grower.id,
    name: grower.name,
    need: grower.need,
    limit: try run.setting.limit,
    days: run.days,
    reason: run.setting.reason else "",
    clearable: run.clearable,
  })
}

view LimitTable(id: Text, growers: List<GrowerLimits>) {
  var clearing: (Line, Days)? = none
  live lines = growers.flat_map(lines_of)
  live columns = [
    data_table.column("name", "Grower", cell_class: "wrap"),
    data_table.column("need", "Daily need"),
    data_table.column("limit", "Limit"),
    data_table.column("days.first", "Days", cell_class: "wrap", searchable: false),
    data_table.column("reason", "Officer's reason", cell_class: "wrap"),
    data_table.actions_column("Actions", width: 90),
  ]
  live table =
    data_table.table(@lines, it => "{it.grower_id} {it.days.first}", @columns, default_sort: "name")

  if @lines.is_empty() {
    <p class="empty">"Nobody has a limit from today on."</p>
  } else {
    <DataTable table={@table} label="Growers' limits">
      view cell(row, field) {
        match field {
          "days.first" => "{words.days(row.days)}"
          "actions" => if row.clearable is some(days) {
            <button
              class="link"
              aria-label="Clear {row.name}'s limit, {words.days(row.days)}"
              on.click={@clearing = (row, days)}
            >
              "Clear"
            </button>
          }
          else => "{@table.cell_text(row, field)}"
        }
      }
    </DataTable>
  }
  if @clearing is some((line, days)) {
    <ClearDialog id={id} line={line} offered={days} on.close={@clearing = none}/>
  }
}

view SetDialog(id: Text, growers: List<GrowerLimits>, offered: Days, on.close) {
  var typed = ""
  live options = growers
    .filter(it => text_search.contains(label_of(it), @typed))
    .sorted_by(it => text_search.fold(it.name))
    .map(it => combobox.Option { value: it.id, label: label_of(it) })

  <Modal title="Set a grower's limit" on.close={on.close()}>
    <form
      on.submit={
        // allow(unchecked-edit): a later limit is meant to replace earlier ones, whoever set them.
        await Server.limits.set_for(id, form)
        await on.close()
      }
    >
      <p>"If they've left, enter 0 with no last day. Entering their need clears a limit."</p>
      <div>
        <label>
          "Grower"
          <combobox.SearchableSelect
            name="grower_id"
            style.width="100%"
            options={@options}
            on.search={@typed = value}
            required
          />
        </label>
      </div>
      <BinsField/>
      <DaysFields offered={offered}/>
      <ReasonField/>
      <FormButtons label="Save the limit" on.cancel={on.close()}/>
    </form>
  </Modal>
}

fn label_of(grower: GrowerLimits) -> Text {
  "{grower.name.trim()} (needs {grower.need.with_commas()})"
}

view ClearDialog(id: Text, line: Line, offered: Days, on.close) {
  <Modal title="Clear {line.name}'s limit?" on.close={on.close()}>
    <form
      on.submit={
        // allow(unchecked-edit): a later limit is meant to replace earlier ones, whoever set them.
        await Server.limits.set_for(id, line.grower_id, line.need, form)
        await on.close()
      }
    >
      <p>"On these days they'll be able to fill their usual {words.bins(line.need)}."</p>
      <DaysFields offered={offered}/>
      <ReasonField/>
      <FormButtons label="Clear the limit" on.cancel={on.close()}/>
    </form>
  </Modal>
}

view ReasonField() {
  <Field label="Reason, which they'll see" name="reason" required/>
}
