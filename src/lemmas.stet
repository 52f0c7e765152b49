// Facts about lists that proofs rely on, and that have nothing to do with this app.

// Rows that are in order of their ids stay so through a `filter_map` that keeps each id.
pub proof fn keeps_order<Row, Found>(
  rows: [Row],
  find: fn(Row) -> Found?,
  row_id: fn(Row) -> Text,
  found_id: fn(Found) -> Text,
) {
  require rows.strictly_sorted((a, b) => row_id(a) < row_id(b))
  require every row in rows {
    if find(row) is some(found) { found_id(found) == row_id(row) }
  }

  claim rows.filter_map(find).strictly_sorted((a, b) => found_id(a) < found_id(b))

  if rows.size > 0 { keeps_order(rows[..rows.size - 1], find, row_id, found_id) }
}
