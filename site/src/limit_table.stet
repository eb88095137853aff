// The officer's list of everyone's limits.
import fields
import icons { Icon }
import text_search
import extra/data_table { DataTable }
import widgets/combobox
import ../../share/methods { Need }
import ../../share/queensland
import ../../src/limits { GrowerLimits }
import ../../src/schedule { Days }
import ./limit_dialog { LimitDialog, only }
import ./words

pub view EveryonesLimits(id: Text) {
  live everyone = Server.limits.everyone(id)
  var days_to_set: Days? = none

  <section class="stack limits">
    <header>
      <hgroup>
        <h2>"Growers' limits"</h2>
        <p>"The most bins that they can fill. The rest go to growers who can fill more."</p>
      </hgroup>
      <button on.click={@days_to_set = only(queensland.date(Clock.now()))}>
        <Icon name={icons.plus}/>"Set a grower's limit"
      </button>
    </header>
    if @everyone is some(growers) {
      <LimitTable id={id} growers={growers}/>
      if @days_to_set is some(days) {
        <LimitDialog
          id={id}
          title="Set a grower's limit"
          purpose={:set_for}
          offered={days}
          on.close={@days_to_set = none}
        >
          <p>"If they've left, enter 0 with no last day. Entering their need clears a limit."</p>
          <GrowerField growers={growers}/>
        </LimitDialog>
      }
    }
  </section>
}

pub data Line {
  grower_id: Text,
  name: Text,
  need: Need,
  limit: Int,
  days: Days,
  reason: Text,
  clearable: Days?,
}

pub Line is fields.Fields

// A limit that an officer has cleared is left out. It's only kept for its grower to read why.
fn lines_of(grower: GrowerLimits) -> List<Line> {
  grower.runs.filter_map(run => Line {
    grower_id: grower.id,
    name: grower.name,
    need: grower.need,
    limit: try run.setting.limit,
    days: run.days,
    reason: run.setting.reason else "",
    clearable: run.clearable,
  })
}

view LimitTable(id: Text, growers: List<GrowerLimits>) {
  var run_to_clear: (Line, Days)? = none
  live lines = growers.flat_map(lines_of)
  live columns = [
    data_table.column("name", "Grower", cell_class: "wrap"),
    data_table.column("need", "Daily need"),
    data_table.column("limit", "Limit"),
    data_table.column("days.first", "Days", cell_class: "wrap", searchable: false),
    data_table.column("reason", "Officer's reason", cell_class: "wrap"),
    data_table.actions_column("Actions", width: 90),
  ]
  live table =
    data_table.table(@lines, it => "{it.grower_id} {it.days.first}", @columns, default_sort: "name")

  if @lines.is_empty() {
    <p class="empty">"Nobody has a limit from today on."</p>
  } else {
    <DataTable table={@table} label="Growers' limits">
      view cell(row, field) {
        match field {
          "days.first" => "{words.days(row.days)}"
          "actions" => if row.clearable is some(days) {
            <button
              class="link"
              aria-label="Clear {row.name}'s limit, {words.days(row.days)}"
              on.click={@run_to_clear = (row, days)}
            >
              "Clear"
            </button>
          }
          else => "{@table.cell_text(row, field)}"
        }
      }
    </DataTable>
  }
  if @run_to_clear is some((line, days)) {
    <LimitDialog
      id={id}
      title="Clear {line.name}'s limit?"
      purpose={:clear_for(line.grower_id, line.need)}
      offered={days}
      on.close={@run_to_clear = none}
    >
      <p>"On these days they'll be able to fill their usual {words.bins(line.need)}."</p>
    </LimitDialog>
  }
}

view GrowerField(growers: List<GrowerLimits>) {
  var typed = ""
  live options = growers
    .filter(it => text_search.contains(label_of(it), @typed))
    .sorted_by(it => text_search.fold(it.name))
    .map(it => combobox.Option { value: it.id, label: label_of(it) })

  <div>
    <label>
      "Grower"
      <combobox.SearchableSelect
        name="grower_id"
        style.width="100%"
        options={@options}
        on.search={@typed = value}
        required
      />
    </label>
  </div>
}

fn label_of(grower: GrowerLimits) -> Text {
  "{grower.name.trim()} (needs {grower.need.with_commas()})"
}
