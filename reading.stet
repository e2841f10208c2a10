// What it means to have read a source. These definitions are only for claims. Those that ask about
// calls of `ask_source` see the ones that were made by the function whose claim it is.

part of tablediff

// Whatever that source has returned agrees with its holding these rows, and then ending.
spec fn source_holds<K: Owned>(side: Side, rows: [Row<K>]) -> Bool {
  every ask_source<K>(asked, at, _) returned row {
    if asked == side {
      if at < rows.size { identical(row, some(rows[at])) } else { row is none }
    }
  }
}

// A source is being asked for the row after its last, and hasn't ended.
spec fn is_next_request<K: Owned>(side: Side, at: Int) -> Bool {
  at == ask_source<K>(side).calls.size and ask_source<K>(side) never returned none
}

spec fn is_only_one_asked<K: Owned>(side: Side) -> Bool {
  every other: Side { other == side or ask_source<K>(other) never called }
}

// The cursor has moved on by just the calls that were made to its source.
spec fn Cursor.has_asked_since<K: Owned>(self, start: Cursor<K>) -> Bool {
  has_just_ended = @has_ended and not start.has_ended
  @side == start.side
    and @rows_read + Int(has_just_ended) == start.rows_read + ask_source<K>(@side).calls.size
    and (ask_source<K>(@side) returned none) == has_just_ended
    and if start.has_ended { @has_ended }
}

// The cursor has read the first of these rows, and all of them if its source has ended.
spec fn Cursor.follows<K: Owned>(self, rows: [Row<K>]) -> Bool {
  opaque

  @given.size <= rows.size
    and identical(@given, rows[..@given.size])
    and if @has_ended { @given.size == rows.size }
}

// The cursor has kept to whatever rows its source holds.
spec fn Cursor.has_followed_since<K: Owned>(self, start: Cursor<K>) -> Bool {
  every rows: List<Row<K>> {
    if source_holds(@side, rows) and start.follows(rows) { @follows(rows) }
  }
}

// The cursor has read what this function returns for 0, 1, 2 and so on. That can only be said of a
// function with no effects, so it serves `compare_lists`, as `source_holds` serves `compare`.
spec fn Cursor.has_read<K: Owned, E>(self, row_at: fn(Size) -> Row<K>? fails E) -> Bool {
  @rows_read == @given.size
    and (every at in 0..@rows_read { row_at(at) returns some(row) and identical(row, @given[at]) })
    and if @has_ended { row_at(@rows_read) returns none }
}
