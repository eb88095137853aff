// Finding one ballot's rows, in a table that has a row for each ballot and grower.
import server/store

// The ballot's id and then the grower's.
pub type Key = (Text, Text)

pub fn under<V: Copy + Owned>(table: store.Table<Key, V>, id: Str) -> List<(Key, V)> {
  // None is missed, none is repeated, and none is another ballot's.
  claim identical(result, table.entries().filter(((key, _)) => key.0 == id))
  claim result.all_distinct(((key, _)) => key.1)
  claim every grower_id: Text {
    if table.row((id, grower_id)) is not none {
      any (key, _) in result { key.1 == grower_id }
    }
  }

  found = table.all().under(id).to_list()

  // The two lists have the same rows, and both are in the order of their keys.
  spec saved = table.entries().filter(((key, _)) => key.0 == id)
  prove table.entries().strictly_sorted((a, b) => a.0 < b.0)
  prove every row in found {
    any other in table.entries() { identical(row, other) }
  }

  proof same_members_sorted(found, saved, (a, b) => a.0 < b.0)
  found
}
