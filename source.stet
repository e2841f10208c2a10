// Reads one source a row at a time, and refuses a row that can't be compared.

part of tablediff

// A cell is none if it's null, which isn't the same as an empty text.
pub type Cell = Text?

// There's one cell for each column, in the same order. The key doesn't need a column.
pub data Row<K> { key: K, cells: List<Cell> }

pub type Side = left | right

// A row's key was less than the one before it. Rows are numbered from 1.
pub data OutOfOrder<K> { side: Side, row_number: Size, key: K, previous_key: K }

OutOfOrder<K: Shown + Copy> is Shown {
  fn text(self) -> Text {
    "key {literal(@key)} is out of order: it follows {literal(@previous_key)}, "
      + "in row {@row_number} of the {@side.name} source"
  }
}

// A row didn't have one cell for each column, so there's no telling which rule a cell is under.
pub data WrongWidth<K> {
  side: Side,
  row_number: Size,
  key: K,
  cell_count: Size,
  column_count: Size,
}

WrongWidth<K: Shown + Copy> is Shown {
  fn text(self) -> Text {
    "key {literal(@key)} has {@cell_count.with_noun("cell", "cells")} "
      + "for {@column_count.with_noun("column", "columns")}, "
      + "in row {@row_number} of the {@side.name} source"
  }
}

// A position in a source. It reads one row ahead, to find where a key's rows end.
type Cursor<K: Owned> {
  side: Side,
  column_count: Size,
  rows_read: Size = 0,
  // The first row that hasn't been taken yet, or none if the source has ended.
  head: Row<K>? = none,
  // Every row that the source has returned, and whether it has returned none.
  given: ProofOnly<List<Row<K>>> = proof_only([]),
  has_ended: ProofOnly<Bool> = proof_only(false),
  // The rows that have been taken.
  taken: ProofOnly<List<Row<K>>> = proof_only([]),
}

// The rows so far are fit to compare, and none has been lost before it was taken.
spec fn Cursor.is_sound<K: Owned + Ordered>(self) -> Bool {
  @rows_read == @given.size
    and is_ascending(@given)
    and have_width(@column_count, @given)
    and @has_ended == (@head is none)
    and if @head is some(row) {
      identical(@given, @taken + [row]) and row.cells.size == @column_count
    } else {
      identical(@given, @taken)
    }
}

// None of these rows can share a key with a row that's still to come, if the source is in order.
spec fn Cursor.is_beyond<K: Owned + Ordered>(self, rows: [Row<K>]) -> Bool {
  if @head is some(head) {
    every row in rows { row.key < head.key }
  }
}

spec fn is_ascending<K: Owned + Ordered>(rows: [Row<K>]) -> Bool {
  every at in 1..rows.size { rows[at - 1].key <= rows[at].key }
}

spec fn have_width<K: Owned>(width: Size, rows: [Row<K>]) -> Bool {
  every row in rows { row.cells.size == width }
}

// The refusal names the last row that was read, which is the first that's out of order.
spec fn Cursor.stopped_at_disorder<K: Owned + Ordered>(self, refusal: OutOfOrder<K>) -> Bool {
  refusal.side == @side
    and 2 <= refusal.row_number == @given.size
    and refusal.key == @given[@given.size - 1].key
    and refusal.previous_key == @given[@given.size - 2].key
    and refusal.key < refusal.previous_key
    and is_ascending(@given[..@given.size - 1])
}

// The refusal names the last row that was read, which is the first of the wrong width, and gives
// both widths.
spec fn Cursor.stopped_at_width<K: Owned + Ordered>(self, refusal: WrongWidth<K>) -> Bool {
  refusal.side == @side
    and 1 <= refusal.row_number == @given.size
    and refusal.key == @given[@given.size - 1].key
    and refusal.cell_count == @given[@given.size - 1].cells.size
    and refusal.column_count == @column_count
    and refusal.cell_count != refusal.column_count
    and have_width(@column_count, @given[..@given.size - 1])
}

// Takes the row at the cursor, if it has this key. `read_after` then has to replace it.
fn Cursor.take_row<K: Owned + Copy + Ordered>(edit self, key: K) -> Row<K>? {
  if not (@head is some(head) and head.key == key) { return none }

  row = try @head.take()
  @taken = proof_only(@taken + [row])
  row
}

// Reads the row that follows one with this key.
fn Cursor.read_after<K: Owned + Copy + Ordered, E>(
  edit self,
  key: K,
  next_row: fn(Size) -> Row<K>? fails E,
) {
  @read_head(next_row)
  if @head is some(next) and next.key < key {
    fail OutOfOrder { side: @side, row_number: @rows_read, key: next.key, previous_key: key }
  }
}

fn Cursor.read_head<K: Owned + Copy, E>(edit self, next_row: fn(Size) -> Row<K>? fails E) {
  row = ask_source(@side, @rows_read, next_row) else {
    @has_ended = proof_only(true)
    return
  }

  @given = proof_only(@given + [row])
  @rows_read += 1
  if row.cells.size != @column_count {
    fail WrongWidth {
      side: @side,
      row_number: @rows_read,
      key: row.key,
      cell_count: row.cells.size,
      column_count: @column_count,
    }
  }

  @head = row
}

// This is the only place where a source is called. `at` is how many rows it has returned so far.
// Claims can name this function's calls, and not a closure's, which is why it's told the side.
fn ask_source<K: Owned, E>(
  _side: Side,
  at: Size,
  next_row: fn(Size) -> Row<K>? fails E,
) -> Row<K>? {
  next_row(at)
}
