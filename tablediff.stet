// Compares two streams of rows sorted by key, with a rule for each column, and summarizes which
// columns tend to change together.

pub module

part column
part combination_lemmas
part combinations
part counting_lemmas
part difference
part example_lemmas
part key_rows
part meaning
part printing
part reading
part receiving
part receiving_lemmas
part report
part run_lemmas
part runs
part source
part tally

pub data Options {
  // The most examples in each of a report's lists, including its lists of runs.
  max_examples: Size = 3,
  // The most combinations of changed columns that a report lists.
  max_combinations: Size = 10,
}

// Compares two sources whose keys are in ascending order. Each is a function that returns its next
// row, or none at the end, after which it isn't called again. If one fails, so does the comparison.
//
// `Key` rules out floats, since a NaN is neither in order nor out of it.
pub fn compare<K: Ordered + Key + Copy + Owned, E>(
  columns: [Column],
  next_left: fn() -> Row<K>? fails E,
  next_right: fn() -> Row<K>? fails E,
  options: Options = Options {},
) -> Report<K> fails OutOfOrder<K> | WrongWidth<K> | E {
  // Each source is asked for one row after another, and never once it has ended.
  claim before ask_source<K>(side, at, _) { is_next_request<K>(side, at) }

  // Whatever rows the sources hold, the claims of `compare_lists` are true of those.
  claim every lefts: List<Row<K>> {
    every rights: List<Row<K>> {
      if source_holds(:left, lefts) and source_holds(:right, rights) {
        (if succeeds { is_ascending(lefts) and is_ascending(rights) })
          and (if succeeds {
            have_width(columns.size, lefts) and have_width(columns.size, rights)
          })
          and (if succeeds { result.is_true_of(columns, lefts, rights, options) })
          and (if succeeds and result.is_intact() { is_faithful_copy(columns, lefts, rights) })
          and (if succeeds { result.shows_real_changes(lefts, rights) })
          and (if succeeds { result.shows_safe_ranges(lefts, rights) })
          and (if fails OutOfOrder(refusal) { refusal.is_true_of(on(refusal.side, lefts, rights)) })
          and (if fails WrongWidth(refusal) {
            refusal.is_true_of(columns, on(refusal.side, lefts, rights))
          })
      }
    }
  }

  var left = Cursor<K> { side: :left, column_count: columns.size }
  var right = Cursor<K> { side: :right, column_count: columns.size }
  var handover = Handover<K> { wanted: :nothing }
  walk(
    columns,
    edit left,
    edit right,
    _ => next_left(),
    _ => next_right(),
    edit handover,
    _ => {},
    options,
  )
}

// Like `compare`, for rows that are already in memory.
pub fn compare_lists<K: Ordered + Key + Copy + Owned>(
  columns: [Column],
  left: [Row<K>],
  right: [Row<K>],
  options: Options = Options {},
) -> Report<K> fails OutOfOrder<K> | WrongWidth<K> {
  // There's only a report on sorted rows of the right width, and all that it says is true.
  claim if succeeds { is_ascending(left) and is_ascending(right) }
  claim if succeeds {
    have_width(columns.size, left) and have_width(columns.size, right)
  }

  claim if succeeds { result.is_true_of(columns, left, right, options) }

  // The harm that must never happen: being told that all is well when it isn't, being sent after a
  // change that isn't there, or being given a range of keys that isn't safe to load again.
  claim if succeeds and result.is_intact() { is_faithful_copy(columns, left, right) }
  claim if succeeds { result.shows_real_changes(left, right) }
  claim if succeeds { result.shows_safe_ranges(left, right) }

  // A refusal names a row that's at fault, so rows that have no fault are never refused.
  claim if fails OutOfOrder(refusal) { refusal.is_true_of(on(refusal.side, left, right)) }
  claim if fails WrongWidth(refusal) { refusal.is_true_of(columns, on(refusal.side, left, right)) }

  var left_cursor = Cursor<K> { side: :left, column_count: columns.size }
  var right_cursor = Cursor<K> { side: :right, column_count: columns.size }
  var handover = Handover<K> { wanted: :nothing }
  walk(
    columns,
    edit left_cursor,
    edit right_cursor,
    at => row_at(left, at),
    at => row_at(right, at),
    edit handover,
    _ => {},
    options,
  )
}

// Like `compare`, and hands `receive` each difference as it's found, in ascending order of key. If
// `receive` fails, so does the comparison. With `with_tolerated`, it's also handed the equal pairs
// that aren't identical.
//
// Act on the differences only once the report has come. Before a refusal, a row that seemed lost
// may only have been out of place.
pub fn compare_with_receiver<K: Ordered + Key + Copy + Owned, E>(
  columns: [Column],
  next_left: fn() -> Row<K>? fails E,
  next_right: fn() -> Row<K>? fails E,
  receive: fn(Difference<K>) fails E,
  options: Options = Options {},
  with_tolerated: Bool = false,
) -> Report<K> fails OutOfOrder<K> | WrongWidth<K> | E {
  // The claims of `compare` hold here too.
  claim before ask_source<K>(side, at, _) { is_next_request<K>(side, at) }
  claim every lefts: List<Row<K>> {
    every rights: List<Row<K>> {
      if source_holds(:left, lefts) and source_holds(:right, rights) {
        (if succeeds { result.is_sound_for(columns, lefts, rights, options) })
          and (if fails OutOfOrder(refusal) { refusal.is_true_of(on(refusal.side, lefts, rights)) })
          and (if fails WrongWidth(refusal) {
            refusal.is_true_of(columns, on(refusal.side, lefts, rights))
          })
          // Every difference has been handed over once, as what it is, and nothing else has.
          and (if succeeds {
            every handed: List<Difference<K>> {
              if was_handed(handed) {
                are_all_differences(handed, columns, lefts, rights, with_tolerated)
                  and result.is_sum_of(handed)
              }
            }
          })
      }
    }
  }

  // The differences are numbered in order. None follows a failure, and the receiver's own stops the
  // comparison.
  claim before call_receiver<K>(at, _, _) { is_next_difference<K>(at) }
  claim before ask_source<K>(_, _, _) { call_receiver<K> never failed }
  claim if succeeds { call_receiver<K> never failed }

  var left = Cursor<K> { side: :left, column_count: columns.size }
  var right = Cursor<K> { side: :right, column_count: columns.size }
  var handover = Handover<K> {
    wanted: if with_tolerated { :differences_and_tolerated } else { :differences },
  }

  walk(
    columns,
    edit left,
    edit right,
    _ => next_left(),
    _ => next_right(),
    edit handover,
    receive,
    options,
  )
}

// Like `compare_with_receiver`, for rows that are already in memory.
pub fn compare_lists_with_receiver<K: Ordered + Key + Copy + Owned, E>(
  columns: [Column],
  left: [Row<K>],
  right: [Row<K>],
  receive: fn(Difference<K>) fails E,
  options: Options = Options {},
  with_tolerated: Bool = false,
) -> Report<K> fails OutOfOrder<K> | WrongWidth<K> | E {
  // The claims of `compare_lists` hold here too.
  claim if succeeds { result.is_sound_for(columns, left, right, options) }
  claim if fails OutOfOrder(refusal) { refusal.is_true_of(on(refusal.side, left, right)) }
  claim if fails WrongWidth(refusal) { refusal.is_true_of(columns, on(refusal.side, left, right)) }

  // Every difference has been handed over once, as what it is, and nothing else has.
  claim if succeeds {
    every handed: List<Difference<K>> {
      if was_handed(handed) {
        are_all_differences(handed, columns, left, right, with_tolerated)
          and result.is_sum_of(handed)
      }
    }
  }

  // The differences are numbered in order. None follows a failure, and the receiver's own stops the
  // comparison.
  claim before call_receiver<K>(at, _, _) { is_next_difference<K>(at) }
  claim before ask_source<K>(_, _, _) { call_receiver<K> never failed }
  claim if succeeds { call_receiver<K> never failed }

  var left_cursor = Cursor<K> { side: :left, column_count: columns.size }
  var right_cursor = Cursor<K> { side: :right, column_count: columns.size }
  var handover = Handover<K> {
    wanted: if with_tolerated { :differences_and_tolerated } else { :differences },
  }

  walk(
    columns,
    edit left_cursor,
    edit right_cursor,
    at => row_at(left, at),
    at => row_at(right, at),
    edit handover,
    receive,
    options,
  )
}

fn row_at<K: Copy + Owned>(rows: [Row<K>], at: Size) -> Row<K>? { try rows.get(at) }

// The body of every comparison. Each source is passed the position of the row that's wanted. The
// cursors are parameters so that its claims can name the rows that the sources gave.
fn walk<K: Ordered + Copy + Owned, E>(
  columns: [Column],
  edit left: Cursor<K>,
  edit right: Cursor<K>,
  next_left: fn(Size) -> Row<K>? fails E,
  next_right: fn(Size) -> Row<K>? fails E,
  edit handover: Handover<K>,
  receive: fn(Difference<K>) fails E,
  options: Options,
) -> Report<K> {
  spec left_start = Cursor<K> { side: :left, column_count: columns.size }
  spec right_start = Cursor<K> { side: :right, column_count: columns.size }
  proved require identical(left, left_start) and identical(right, right_start)
  spec handover_start = old handover
  proved require handover.count == 0 and handover.handed.size == 0

  // The cursors have been given just what the sources hold.
  claim before ask_source<K>(side, at, _) { is_next_request<K>(side, at) }
  claim left.side == :left and left.has_followed_since(left_start)
  claim right.side == :right and right.has_followed_since(right_start)
  claim left.has_read(next_left) and right.has_read(next_right)

  // There's only a report if both sources were read to their ends, and were in order.
  claim if succeeds { left.has_ended and right.has_ended }
  claim if succeeds { is_ascending(left.given) and is_ascending(right.given) }
  claim if succeeds {
    have_width(columns.size, left.given) and have_width(columns.size, right.given)
  }

  claim if succeeds { result.is_true_of(columns, left.given, right.given, options) }
  claim if succeeds and result.is_intact() { is_faithful_copy(columns, left.given, right.given) }
  claim if succeeds { result.shows_real_changes(left.given, right.given) } by {
    true_report_shows_real_changes(result, columns, left.given, right.given, options)
  }

  claim if succeeds { result.shows_safe_ranges(left.given, right.given) } by {
    true_report_shows_safe_ranges(result, columns, left.given, right.given, options)
  }

  // The receiver has been handed every difference, and nothing else.
  claim before call_receiver<K>(at, _, _) { is_next_difference<K>(at) }
  claim before ask_source<K>(_, _, _) { call_receiver<K> never failed }
  claim if succeeds { call_receiver<K> never failed }
  claim if succeeds { handover.has_noted_since(handover_start) }
  claim if succeeds { handover.describes(result, columns, left.given, right.given) }

  // A refusal names the row that's at fault, and nothing more is read from its source.
  claim if fails OutOfOrder(refusal) {
    left.stopped_at_disorder(refusal) or right.stopped_at_disorder(refusal)
  }

  claim if fails WrongWidth(refusal) {
    refusal.column_count == columns.size
      and (left.stopped_at_width(refusal) or right.stopped_at_width(refusal))
  }

  var tally = Tally<K>.new(columns, options), rows = KeyRows<K>.new(options)
  left.read_head(next_left)
  right.read_head(next_right)
  while lowest_key(left.head, right.head) is some(key) {
    invariant left.has_asked_since(left_start) and right.has_asked_since(right_start)
    invariant left.has_followed_since(left_start) and right.has_followed_since(right_start)
    invariant left.is_sound() and right.is_sound()
    invariant tally.describes(columns, left.taken, right.taken, options)
    invariant left.is_beyond(left.taken) and left.is_beyond(right.taken)
    invariant right.is_beyond(left.taken) and right.is_beyond(right.taken)
    invariant handover.has_noted_since(handover_start) and nothing_has_failed<K>()
    invariant handover.describes(tally.report, columns, left.taken, right.taken)

    spec before = (tally, left.taken, right.taken)
    spec start = handover
    rows.clear()
    gather(key, edit rows, edit left, next_left, edit handover, receive)
    gather(key, edit rows, edit right, next_right, edit handover, receive)

    spec after_rows = handover
    spec added = rows
    spec new_key = key
    outcome = tally.add(key, edit rows)
    proof tallies_new_key(before.0, tally, new_key, before.1, before.2, added.lefts, added.rights)
    spec seen = outcome
    handover.see_key(outcome, tally.positions, receive)
    proof handover_describes_new_key(
      start, after_rows, handover, seen, tally.positions, before.0.report, tally.report, columns,
      new_key, before.1, before.2, added.lefts, added.rights,
    )
  }

  spec last = tally
  report = tally.finish()
  proof {
    lists_longest_runs(
      last.left_runs,
      report.left_runs,
      report.left_run_count,
      marks_of(left.taken, left.taken, right.taken),
      options,
    )
    lists_longest_runs(
      last.right_runs,
      report.right_runs,
      report.right_run_count,
      marks_of(right.taken, left.taken, right.taken),
      options,
    )
  }

  report
}

// Moves the cursor's rows that have the key into `rows`. There may be none. The left's have to be
// gathered before the right's.
fn gather<K: Owned + Copy + Ordered, E>(
  key: K,
  edit rows: KeyRows<K>,
  edit cursor: Cursor<K>,
  next_row: fn(Size) -> Row<K>? fails E,
  edit handover: Handover<K>,
  receive: fn(Difference<K>) fails E,
) {
  spec side = (old cursor).side
  proved require cursor.is_sound() and rows.is_sound()
  proved require rows.rights.size == 0 and if cursor.side == :left { rows.lefts.size == 0 }
  proved require if cursor.head is some(head) { key <= head.key }
  proved require handover.count == handover.handed.size
  claim cursor.side == side and cursor.column_count == (old cursor).column_count

  // It reads on from where it was in its own source.
  claim before ask_source<K>(asked, at, _) {
    asked == side
      and not (old cursor).has_ended
      and is_next_request<K>(asked, at - (old cursor).rows_read)
  }

  claim is_only_one_asked<K>(side)
  claim cursor.has_followed_since(old cursor)
  claim if (old cursor).has_read(next_row) { cursor.has_read(next_row) }
  claim if succeeds { cursor.has_asked_since(old cursor) }

  // The rows that have left the cursor, which are all that have the key, are on its side of `rows`.
  claim if succeeds { cursor.is_sound() and rows.is_sound() }
  claim rows.max_kept == (old rows).max_kept
  claim if side == :left { rows.rights.size == 0 } else { identical(rows.lefts, (old rows).lefts) }
  claim if succeeds {
    identical(cursor.taken, (old cursor).taken + rows.all_on(side))
  }

  claim if succeeds {
    all_have(key, rows.all_on(side)) and have_width(cursor.column_count, rows.all_on(side))
  }

  claim if succeeds {
    (rows.all_on(side).size > 0) == ((old cursor).head is some(head) and head.key == key)
  }

  claim if succeeds and cursor.head is some(head) { key < head.key }
  claim if succeeds and rows.all_on(side).size == 0 { identical(cursor.head, (old cursor).head) }
  claim if fails OutOfOrder(refusal) { cursor.stopped_at_disorder(refusal) }
  claim if fails WrongWidth(refusal) { cursor.stopped_at_width(refusal) }

  // The key's duplicates so far have all been handed over, and nothing else has.
  claim before call_receiver<K>(at, _, _) { is_next_difference<K>(at - (old handover).count) }
  claim before ask_source<K>(_, _, _) { call_receiver<K> never failed }
  claim if succeeds {
    handover.has_noted_since(old handover) and nothing_has_failed<K>()
  }

  claim every start: Handover<K> {
    if succeeds and (old handover).has_seen(start, (old rows).lefts, (old rows).rights) {
      handover.has_seen(start, rows.lefts, rows.rights)
    }
  }

  while cursor.take_row(key) is some(row) {
    invariant cursor.has_asked_since(old cursor)
    invariant cursor.is_sound() and rows.is_sound()

    handover.see_row(cursor.side, row, rows, receive)
    rows.add(cursor.side, row)
    cursor.read_after(key, next_row)
  }
}

fn lowest_key<K: Ordered + Copy + Owned>(left: Row<K>?, right: Row<K>?) -> K? {
  match (left, right) {
    (some(a), some(b)) => if b.key < a.key { b.key } else { a.key }
    (some(only), none) | (none, some(only)) => only.key
    (none, none) => none
  }
}
