// One award's rows, in a table whose keys begin with an award's id. Claims use `rows_of`, which
// filters the whole table, and code uses `walk`, which goes straight to them.
import server/store

pub type AwardTable<K: store.SavedKey, V: Copy + Owned> = store.Table<(Text, K), V>

pub spec fn rows_of<K: store.SavedKey, V: Copy + Owned>(
  table: AwardTable<K, V>,
  id: Str,
) -> [((Text, K), V)] {
  table.entries().filter(row => row.0.0 == id)
}

pub fn walk<K: store.SavedKey + Ordered + Equal, V: Copy + Owned + Equal>(
  table: AwardTable<K, V>,
  id: Str,
) -> List<((Text, K), V)> {
  claim result == rows_of(table, id)

  found = table.all().under(id).to_list()
  proof are_all_rows(found, table, id)
  found
}

// A list that has just the award's rows, in the order of their keys, is `rows_of`.
pub proof fn are_all_rows<K: store.SavedKey + Ordered + Equal, V: Copy + Owned + Equal>(
  found: [((Text, K), V)],
  table: AwardTable<K, V>,
  id: Str,
) {
  require every row in found { row.0.0 == id and table.row(row.0) == row.1 }
  require every key: (Text, K) {
    if key.0 == id and table.row(key) is some(value) { found.has((key, value)) }
  }

  require found.strictly_sorted((a, b) => a.0 < b.0)
  claim found == rows_of(table, id)

  rows = rows_of(table, id)
  prove every row in rows { row.0.0 == id and table.row(row.0) == row.1 }
  prove every row in found { rows.has(row) }
  prove every row in rows { found.has(row) }
  prove rows.strictly_sorted((a, b) => a.0 < b.0)
  same_members_sorted(found, rows, (a, b) => a.0 < b.0)
}

pub proof fn same_rows<K: store.SavedKey + Ordered + Equal, V: Copy + Owned + Equal>(
  a: AwardTable<K, V>,
  b: AwardTable<K, V>,
  id: Str,
) {
  claim if every part: K { identical(a.row((id, part)), b.row((id, part))) } {
    identical(rows_of(a, id), rows_of(b, id))
  }

  if every part: K { identical(a.row((id, part)), b.row((id, part))) } {
    are_all_rows(rows_of(a, id), b, id)
  }
}
