// Reads one source of rows a key at a time, and refuses a row that can't be compared.

part of tablediff

// A cell is none if it's null, which isn't the same as an empty text.
pub type Cell = Text?

// There's one cell for each column, in the same order. The key doesn't need a column.
pub data Row<K> { key: K, cells: List<Cell> }

pub type Side = left | right

// A row's key was less than the one before it. Rows are numbered from 1.
pub data OutOfOrder<K> { side: Side, row_number: Size, key: K, previous_key: K }

OutOfOrder<K: Shown + Copy> is Shown {
  fn text(self) -> Text {
    "key {literal(@key)} is out of order: it follows {literal(@previous_key)}, "
      + "in row {@row_number} of the {@side.name} source"
  }
}

// A row didn't have one cell for each column, so there's no telling which rule a cell is under.
pub data WrongWidth<K> {
  side: Side,
  row_number: Size,
  key: K,
  cell_count: Size,
  column_count: Size,
}

WrongWidth<K: Shown + Copy> is Shown {
  fn text(self) -> Text {
    "key {literal(@key)} has {@cell_count.with_noun("cell", "cells")} "
      + "for {@column_count.with_noun("column", "columns")}, "
      + "in row {@row_number} of the {@side.name} source"
  }
}

// The rows of one source that have the same key. Only the first few are kept, since there may be
// millions.
pub data Group<K> { count: Size = 0, first_rows: List<Row<K>> = [] }

// A position in a source. It reads one row ahead, to find where a group ends.
type Cursor<K: Owned> {
  side: Side,
  column_count: Size,
  rows_read: Size = 0,
  // The first row that isn't in a group yet, or none if the source has ended.
  head: Row<K>? = none,
}

// Reads a source's first row.
fn Cursor.start<K: Owned + Copy, E>(
  side: Side,
  column_count: Size,
  next_row: fn() -> Row<K>? fails E,
) -> Cursor<K> {
  var cursor = Cursor<K> { side, column_count }
  cursor.read_head(next_row)
  cursor
}

// Takes the rows at the cursor that have this key, of which there may be none.
fn Cursor.take_group<K: Owned + Copy + Ordered, E>(
  edit self,
  key: K,
  max_kept: Size,
  next_row: fn() -> Row<K>? fails E,
) -> Group<K> {
  var group = Group<K> {}
  while @head is some(head) and head.key == key {
    row = @head.take() else panic("the loop has just seen this row")
    group.count += 1
    if group.first_rows.size < max_kept { group.first_rows.push(row) }

    @read_head(next_row)
    if @head is some(next) and next.key < key {
      fail OutOfOrder { side: @side, row_number: @rows_read, key: next.key, previous_key: key }
    }
  }

  group
}

fn Cursor.read_head<K: Owned + Copy, E>(edit self, next_row: fn() -> Row<K>? fails E) {
  row = next_row() else return
  @rows_read += 1
  if row.cells.size != @column_count {
    fail WrongWidth {
      side: @side,
      row_number: @rows_read,
      key: row.key,
      cell_count: row.cells.size,
      column_count: @column_count,
    }
  }

  @head = row
}
