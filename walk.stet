// Walks both sources once, a key at a time. This is the body of every comparison.

part of tablediff

// It outlasts `run`, so that claims can name the rows that were read and what was handed over.
type Walk<K: Owned> { left: Cursor<K>, right: Cursor<K>, handover: Handover<K> }

fn Walk.new<K: Owned>(columns: [Column], wanted: Wanted) -> Walk<K> {
  Walk {
    left: Cursor { side: :left, column_count: columns.size },
    right: Cursor { side: :right, column_count: columns.size },
    handover: Handover { wanted },
  }
}

// Each source is passed the position of the row that's wanted.
fn Walk.run<K: Ordered + Copy + Owned, E>(
  edit self,
  columns: [Column],
  next_left: fn(Size) -> Row<K>? fails E,
  next_right: fn(Size) -> Row<K>? fails E,
  receive: fn(Difference<K>) fails E,
  options: Options,
) -> Report<K> {
  spec start = old self
  proved require identical(self, Walk<K>.new(columns, @handover.wanted))

  // The cursors have been given just what the sources hold.
  claim before ask_source<K>(side, at, _) { is_next_request<K>(side, at) }
  claim @left.side == :left and @left.has_followed_since(start.left)
  claim @right.side == :right and @right.has_followed_since(start.right)
  claim @left.has_read(next_left) and @right.has_read(next_right)

  // There's only a report if both sources were read to their ends, and it's true of their rows.
  claim if succeeds { @left.has_ended and @right.has_ended }
  claim if succeeds {
    result.is_sound_for(columns, @left.given, @right.given, options)
  } by {
    true_report_shows_real_changes(result, columns, @left.given, @right.given, options)
    true_report_shows_safe_ranges(result, columns, @left.given, @right.given, options)
  }

  // The receiver has been handed every difference, and nothing else.
  claim before call_receiver<K>(at, _, _) { is_next_difference<K>(at) }
  claim before ask_source<K>(_, _, _) { call_receiver<K> never failed }
  claim if succeeds { call_receiver<K> never failed }
  claim if succeeds {
    @handover.has_noted_since(start.handover) and @handover.is_settled()
  }

  claim if succeeds {
    @handover.describes(result, columns, @left.given, @right.given)
  }

  // A refusal names the row that's at fault, and nothing more is read from its source.
  claim if fails OutOfOrder(refusal) {
    @left.stopped_at_disorder(refusal) or @right.stopped_at_disorder(refusal)
  }

  claim if fails WrongWidth(refusal) {
    refusal.column_count == columns.size
      and (@left.stopped_at_width(refusal) or @right.stopped_at_width(refusal))
  }

  var tally = Tally<K>.new(columns, options), rows = KeyRows<K>.new(options)
  @left.read_head(next_left)
  @right.read_head(next_right)
  while lowest_key(@left.head, @right.head) is some(key) {
    invariant @has_noted_calls_since(start)
    invariant @left.is_sound() and @right.is_sound()
    invariant @has_finished_each_key()
    invariant tally.has_counted(self, columns, options)
    invariant @handover.keeps_up_with(tally) and @handover.is_settled()

    rows.clear()
    gather(key, edit rows, edit @left, next_left, edit @handover, receive)
    gather(key, edit rows, edit @right, next_right, edit @handover, receive)
    settle(key, edit rows, edit tally, edit @handover, receive)
  }

  tally.finish()
}

// The cursors and the handover have noted just the calls that were made, and none has failed.
spec fn Walk.has_noted_calls_since<K: Owned>(self, start: Walk<K>) -> Bool {
  @left.has_asked_since(start.left)
    and @right.has_asked_since(start.right)
    and @left.has_followed_since(start.left)
    and @right.has_followed_since(start.right)
    and @handover.has_noted_since(start.handover)
    and nothing_has_failed<K>()
}

// No row that's still to come can share a key with one that has been taken.
spec fn Walk.has_finished_each_key<K: Owned + Ordered>(self) -> Bool {
  @left.is_beyond(@left.taken)
    and @left.is_beyond(@right.taken)
    and @right.is_beyond(@left.taken)
    and @right.is_beyond(@right.taken)
}

// It's true of just the rows that the walk has taken.
spec fn Tally.has_counted<K: Owned + Copy + Ordered>(
  self,
  walk: Walk<K>,
  columns: [Column],
  options: Options,
) -> Bool {
  identical(@columns, columns)
    and @options == options
    and identical(@lefts, walk.left.taken)
    and identical(@rights, walk.right.taken)
    and @is_ready()
    and @is_sound()
}

fn lowest_key<K: Ordered + Copy + Owned>(left: Row<K>?, right: Row<K>?) -> K? {
  match (left, right) {
    (some(a), some(b)) => if b.key < a.key { b.key } else { a.key }
    (some(only), none) | (none, some(only)) => only.key
    (none, none) => none
  }
}

// Moves the cursor's rows that have the key into `rows`. There may be none. The left's have to be
// gathered before the right's.
fn gather<K: Owned + Copy + Ordered, E>(
  key: K,
  edit rows: KeyRows<K>,
  edit cursor: Cursor<K>,
  next_row: fn(Size) -> Row<K>? fails E,
  edit handover: Handover<K>,
  receive: fn(Difference<K>) fails E,
) {
  spec side = (old cursor).side
  proved require cursor.is_sound() and rows.is_sound()
  proved require rows.rights.size == 0 and if cursor.side == :left { rows.lefts.size == 0 }
  proved require if cursor.head is some(head) { key <= head.key }
  proved require handover.count == handover.handed.size
  proved require if cursor.side == :left {
    handover.is_settled()
  } else {
    handover.has_seen(rows.lefts, rows.rights)
  }

  claim cursor.side == side and cursor.column_count == (old cursor).column_count

  // It reads on from where it was in its own source.
  claim before ask_source<K>(asked, at, _) {
    asked == side
      and not (old cursor).has_ended
      and is_next_request<K>(asked, at - (old cursor).rows_read)
  }

  claim is_only_one_asked<K>(side)
  claim cursor.has_followed_since(old cursor)
  claim if (old cursor).has_read(next_row) { cursor.has_read(next_row) }
  claim if succeeds { cursor.has_asked_since(old cursor) }

  // The rows that have left the cursor, which are all that have the key, are on its side of `rows`.
  claim if succeeds { cursor.is_sound() and rows.is_sound() }
  claim rows.max_kept == (old rows).max_kept
  claim if side == :left { rows.rights.size == 0 } else { identical(rows.lefts, (old rows).lefts) }
  claim if succeeds {
    identical(cursor.taken, (old cursor).taken + rows.all_on(side))
  }

  claim if succeeds {
    all_have(key, rows.all_on(side)) and have_width(cursor.column_count, rows.all_on(side))
  }

  claim if succeeds {
    (rows.all_on(side).size > 0) == ((old cursor).head is some(head) and head.key == key)
  }

  claim if succeeds and cursor.head is some(head) { key < head.key }
  claim if succeeds and rows.all_on(side).size == 0 { identical(cursor.head, (old cursor).head) }
  claim if fails OutOfOrder(refusal) { cursor.stopped_at_disorder(refusal) }
  claim if fails WrongWidth(refusal) { cursor.stopped_at_width(refusal) }

  // The key's duplicates so far have all been handed over, and nothing else has.
  claim before call_receiver<K>(at, _, _) { is_next_difference<K>(at - (old handover).count) }
  claim before ask_source<K>(_, _, _) { call_receiver<K> never failed }
  claim if succeeds {
    handover.has_noted_since(old handover) and nothing_has_failed<K>()
  }

  claim if succeeds { handover.has_seen(rows.lefts, rows.rights) }
  claim identical(handover.settled, (old handover).settled)

  while cursor.take_row(key) is some(row) {
    invariant cursor.has_asked_since(old cursor) and cursor.has_followed_since(old cursor)
    invariant cursor.is_sound() and rows.is_sound()
    invariant handover.has_seen(rows.lefts, rows.rights)
    invariant handover.has_noted_since(old handover) and nothing_has_failed<K>()

    handover.see_row(cursor.side, row, rows, receive)
    rows.add(cursor.side, row)
    cursor.read_after(key, next_row)
  }
}

// Counts the rows that were gathered for a key, and hands over the difference that they make.
fn settle<K: Owned + Copy + Ordered, E>(
  take key: K,
  edit rows: KeyRows<K>,
  edit tally: Tally<K>,
  edit handover: Handover<K>,
  receive: fn(Difference<K>) fails E,
) {
  spec lefts = (old rows).lefts
  spec rights = (old rows).rights
  spec earlier = old tally
  proved require tally.can_add(key, rows)
  proved require handover.has_seen(rows.lefts, rows.rights)
  proved require handover.count == handover.handed.size
  claim rows.max_kept == (old rows).max_kept

  // The tally has counted these rows too, and all that it says is still true.
  claim tally.is_ready()
    and tally.options == earlier.options
    and identical(tally.columns, earlier.columns)
  claim identical(tally.lefts, earlier.lefts + lefts)
    and identical(tally.rights, earlier.rights + rights)
  claim if earlier.is_sound() { tally.is_sound() } by {
    tallies_new_key(earlier, tally, old key, lefts, rights)
  }

  // The receiver has been handed all that they make, and nothing else.
  claim before call_receiver<K>(at, _, _) { is_next_difference<K>(at - (old handover).count) }
  claim if succeeds {
    handover.has_noted_since(old handover) and nothing_has_failed<K>()
  }

  claim if succeeds { handover.is_settled() }
  claim if succeeds and (old handover).keeps_up_with(earlier) { handover.keeps_up_with(tally) } by {
    handover_describes_new_key(old handover, handover, earlier, tally, old key, lefts, rights)
  }

  outcome = tally.add(key, edit rows)
  handover.see_key(outcome, tally.positions, receive)
}
