fn rows_of(keys: [Int]) -> Deque<Row<Int>> {
  var rows = Deque<Row<Int>>()
  for at, key in keys { rows.push_back(Row { key, cells: ["row {at + 1}"] }) }
  rows
}

fn started(side: Side, column_count: Size, edit rows: Deque<Row<Int>>) -> Cursor<Int> {
  var cursor = Cursor<Int> { side, column_count }
  cursor.read_head(_ => rows.pop_front())
  cursor
}

fn take_from(
  edit cursor: Cursor<Int>,
  key: Int,
  max_kept: Size,
  edit rows: Deque<Row<Int>>,
) -> Group<Int> {
  var own = KeyRows<Int> { max_kept }, handover = Handover<Int> { wanted: :nothing }
  gather(key, edit own, edit cursor, _ => rows.pop_front(), edit handover, _ => {})
  if cursor.side == :left { own.left } else { own.right }
}

test "a group counts all of a key's rows, and keeps the first few" {
  var rows = rows_of([1, 1, 1, 4])
  var cursor = started(:left, 1, edit rows)

  ones = take_from(edit cursor, 1, 2, edit rows)
  expect ones.count == 3
  expect ones.first_rows.map(row => row.cells[0] else "null") == ["row 1", "row 2"]

  expect take_from(edit cursor, 2, 2, edit rows).count == 0
  expect take_from(edit cursor, 4, 2, edit rows).count == 1
  expect cursor.head is none and cursor.rows_read == 4
}

test "a key that's less than the one before it is named" {
  var rows = rows_of([5, 5, 3, 9])
  var cursor = started(:right, 1, edit rows)
  expect take_from(edit cursor, 5, 1, edit rows) fails OutOfOrder {
    side: :right,
    row_number: 3,
    key: 3,
    previous_key: 5,
  }
}

test "a row needs one cell for each column" {
  var rows = rows_of([7])
  column_count = each(0, 2)
  expect started(:left, column_count, edit rows) fails WrongWidth {
    side: :left,
    row_number: 1,
    key: 7,
    cell_count: 1,
    ..,
  }
}

test "a refusal's message names the key and the row" {
  disorder = OutOfOrder { side: :right, row_number: 3, key: 3, previous_key: 5 }
  expect "{disorder}" == "key 3 is out of order: it follows 5, in row 3 of the right source"

  width = WrongWidth { side: :left, row_number: 1, key: 7, cell_count: 1, column_count: 2 }
  expect "{width}" == "key 7 has 1 cell for 2 columns, in row 1 of the left source"
}
