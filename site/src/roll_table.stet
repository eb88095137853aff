// The table of a ballot's growers.
import fields
import extra/data_table { Column, DataTable }
import ../../share/methods { Method }
import ../../share/outcomes { ByMethod, by_method }
import ../../src/ballots { Overview }
import ../../src/roll { Grower }
import ../../src/stage { Stage }

pub data Line { id: Text, name: Text, need: Int, bins: ByMethod<Int>, vote: Text }
pub Line is fields.Fields

// `shares` is in the order of `growers`, or is empty if there's no shortage to show.
pub view RollTable(
  ballot: Overview,
  growers: List<Grower>,
  shares: List<ByMethod<Int>>,
  on.send_back: Grower,
) {
  live lines = List.filled_by(growers.size, i => line(growers[i], shares.get(i)))
  live shown_columns = columns(ballot.stage, has_shares: not shares.is_empty())
  live table = data_table.table(@lines, it => it.id, @shown_columns, default_sort: "name")

  <DataTable table={@table} label="Growers in {ballot.title}" empty="Nobody has entered a need.">
    view cell(row, field) {
      if field == "actions" {
        <button
          class="link"
          aria-label="Send back {row.name}'s need"
          on.click={
            if growers.first_where(it => it.id == row.id) is some(grower) { on.send_back(grower) }
          }
        >
          "Send back"
        </button>
      } else {
        {@table.cell_text(row, field)}
      }
    }
  </DataTable>
}

fn line(grower: Grower, bins: ByMethod<Int>?) -> Line {
  Line {
    id: grower.id,
    name: grower.name,
    need: grower.need,
    bins: bins else by_method(_ => 0),
    vote: if grower.has_voted { "Voted" } else { "Not voted" },
  }
}

fn columns(stage: Stage, has_shares: Bool) -> List<Column> {
  var all: List<Column> = [
    data_table.column("name", "Grower"), data_table.column("need", "Daily need"),
  ]
  if has_shares {
    for method in Method.all {
      all.push(data_table.column("bins.{method.name}", method.label))
    }
  }

  if stage is :collecting {
    all.push(data_table.actions_column("Actions", width: 110))
  } else {
    all.push(data_table.column("vote", "Vote", filter: true))
  }

  all
}
