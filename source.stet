// Reads one source of rows a key at a time, and refuses a row that can't be compared.

part of tablediff

// A cell is none if it's null, which isn't the same as an empty text.
pub type Cell = Text?

// There's one cell for each column, in the same order. The key doesn't need a column.
pub data Row<K> { key: K, cells: List<Cell> }

pub type Side = left | right

// A row's key was less than the one before it. Rows are numbered from 1.
pub data OutOfOrder<K> { side: Side, row_number: Size, key: K, previous_key: K }

OutOfOrder<K: Shown + Copy> is Shown {
  fn text(self) -> Text {
    "key {literal(@key)} is out of order: it follows {literal(@previous_key)}, "
      + "in row {@row_number} of the {@side.name} source"
  }
}

// A row didn't have one cell for each column, so there's no telling which rule a cell is under.
pub data WrongWidth<K> {
  side: Side,
  row_number: Size,
  key: K,
  cell_count: Size,
  column_count: Size,
}

WrongWidth<K: Shown + Copy> is Shown {
  fn text(self) -> Text {
    "key {literal(@key)} has {@cell_count.with_noun("cell", "cells")} "
      + "for {@column_count.with_noun("column", "columns")}, "
      + "in row {@row_number} of the {@side.name} source"
  }
}

// The rows of one source that have the same key. Only the first few are kept, since there may be
// millions.
pub data Group<K> { count: Size = 0, first_rows: List<Row<K>> = [] }

// A group, and for proofs, all the rows that it stands for.
type KeyRows<K: Owned> {
  group: Group<K> = Group {},
  rows: ProofOnly<List<Row<K>>> = proof_only([]),
}

spec fn KeyRows.is_sound(self, max_kept: Size) -> Bool {
  @group.count == @rows.size and identical(@group.first_rows, @rows[..min(@rows.size, max_kept)])
}

// A position in a source. It reads one row ahead, to find where a key's rows end.
type Cursor<K: Owned> {
  side: Side,
  column_count: Size,
  rows_read: Size = 0,
  // The first row that isn't in a group yet, or none if the source has ended.
  head: Row<K>? = none,
  // Every row that the source has returned, and whether it has returned none.
  given: ProofOnly<List<Row<K>>> = proof_only([]),
  has_ended: ProofOnly<Bool> = proof_only(false),
  // The rows that are in groups.
  taken: ProofOnly<List<Row<K>>> = proof_only([]),
}

// The rows so far are fit to compare, and none has been lost on its way into a group.
spec fn Cursor.is_sound<K: Owned + Ordered>(self) -> Bool {
  @rows_read == @given.size
    and is_ascending(@given)
    and have_width(@column_count, @given)
    and @has_ended == (@head is none)
    and if @head is some(row) {
      identical(@given, @taken + [row]) and row.cells.size == @column_count
    } else {
      identical(@given, @taken)
    }
}

// None of these rows can share a key with a row that's still to come, if the source is in order.
spec fn Cursor.is_beyond<K: Owned + Ordered>(self, rows: [Row<K>]) -> Bool {
  if @head is some(head) {
    every row in rows { row.key < head.key }
  }
}

spec fn is_ascending<K: Owned + Ordered>(rows: [Row<K>]) -> Bool {
  every at in 1..rows.size { rows[at - 1].key <= rows[at].key }
}

spec fn have_width<K: Owned>(width: Size, rows: [Row<K>]) -> Bool {
  every row in rows { row.cells.size == width }
}

// The refusal names the last row that was read, which is the first that's out of order.
spec fn Cursor.stopped_at_disorder<K: Owned + Ordered>(self, refusal: OutOfOrder<K>) -> Bool {
  refusal.side == @side
    and 2 <= refusal.row_number == @given.size
    and refusal.key == @given[@given.size - 1].key
    and refusal.previous_key == @given[@given.size - 2].key
    and refusal.key < refusal.previous_key
    and is_ascending(@given[..@given.size - 1])
}

// The refusal names the last row that was read, which is the first of the wrong width, and gives
// both widths.
spec fn Cursor.stopped_at_width<K: Owned + Ordered>(self, refusal: WrongWidth<K>) -> Bool {
  refusal.side == @side
    and 1 <= refusal.row_number == @given.size
    and refusal.key == @given[@given.size - 1].key
    and refusal.cell_count == @given[@given.size - 1].cells.size
    and refusal.column_count == @column_count
    and refusal.cell_count != refusal.column_count
    and have_width(@column_count, @given[..@given.size - 1])
}

// Takes the rows at the cursor that have this key, of which there may be none. Duplicates are
// handed over as they pass, since few are kept. On the right, `earlier` has the left's rows for
// this key.
fn Cursor.take_key<K: Owned + Copy + Ordered, E>(
  edit self,
  key: K,
  max_kept: Size,
  next_row: fn(Size) -> Row<K>? fails E,
  earlier: KeyRows<K>,
  edit handover: Handover<K>,
  receive: fn(Difference<K>) fails E,
) -> KeyRows<K> {
  proved require @is_sound() and max_kept >= 1
  proved require if @head is some(head) { key <= head.key }
  proved require handover.count == handover.handed.size
  proved require earlier.has_first_row()
  claim @side == old @side and @column_count == old @column_count

  // It reads on from where it was in its own source.
  claim before ask_source<K>(side, at, _) {
    side == old @side and not old @has_ended and is_next_request<K>(side, at - old @rows_read)
  }

  claim is_only_one_asked<K>(@side)
  claim @has_followed_since(old self)
  claim if (old self).has_read(next_row) { @has_read(next_row) }
  claim if succeeds { @has_asked_since(old self) }

  // The result has the rows that have left the cursor, which are all that have the key.
  claim if succeeds { @is_sound() and result.is_sound(max_kept) }
  claim if succeeds { identical(@taken, old @taken + result.rows) }
  claim if succeeds {
    every row in result.rows { row.key == key and row.cells.size == @column_count }
  }

  claim if succeeds {
    (result.rows.size > 0) == (old @head is some(head) and head.key == key)
  }

  claim if succeeds and @head is some(head) { key < head.key }
  claim if succeeds and result.rows.size == 0 { identical(@head, old @head) }
  claim if fails OutOfOrder(refusal) { @stopped_at_disorder(refusal) }
  claim if fails WrongWidth(refusal) { @stopped_at_width(refusal) }

  // The key's duplicates so far have all been handed over, and nothing else has.
  spec start = old handover
  claim before call_receiver<K>(at, _, _) { is_next_difference<K>(at - start.count) }
  claim before ask_source<K>(_, _, _) { call_receiver<K> never failed }
  claim if succeeds { handover.has_noted_since(start) and nothing_has_failed<K>() }
  claim if succeeds { handover.has_seen(start, @side, result.rows, earlier.rows) }

  var own = KeyRows<K> {}
  while @head is some(head) and head.key == key {
    invariant @has_asked_since(old self)
    invariant @is_sound() and own.is_sound(max_kept) and @column_count == old @column_count

    row = @head.take() else panic("the loop has just seen this row")
    handover.see_row(@side, row, own, earlier, receive)
    @taken = proof_only(@taken + [row])
    own.rows = proof_only(own.rows + [row])
    own.group.count += 1
    if own.group.first_rows.size < max_kept { own.group.first_rows.push(row) }

    @read_head(next_row)
    if @head is some(next) and next.key < key {
      fail OutOfOrder { side: @side, row_number: @rows_read, key: next.key, previous_key: key }
    }
  }

  own
}

fn Cursor.read_head<K: Owned + Copy, E>(edit self, next_row: fn(Size) -> Row<K>? fails E) {
  row = ask_source(@side, @rows_read, next_row) else {
    @has_ended = proof_only(true)
    return
  }

  @given = proof_only(@given + [row])
  @rows_read += 1
  if row.cells.size != @column_count {
    fail WrongWidth {
      side: @side,
      row_number: @rows_read,
      key: row.key,
      cell_count: row.cells.size,
      column_count: @column_count,
    }
  }

  @head = row
}

// This is the only place where a source is called. `at` is how many rows it has returned so far.
// Claims can name this function's calls, and not a closure's, which is why it's told the side.
fn ask_source<K: Owned, E>(
  _side: Side,
  at: Size,
  next_row: fn(Size) -> Row<K>? fails E,
) -> Row<K>? {
  next_row(at)
}
