// Why keeping examples a key at a time gives the ones that meaning.stet defines.

part of tablediff

// The list has gained as many of the new items as it had room for.
spec fn was_offered<T: Exact>(after: [T], before: [T], items: [T], options: Options) -> Bool {
  identical(
    after,
    if before.size < options.max_examples { first_few(before + items, options) } else { before },
  )
}

// How a column's summary grows with one pair.
spec fn ColumnSummary.has_added<K: Owned>(
  self,
  before: ColumnSummary<K>,
  at: Int,
  columns: [Column],
  pair: Pair<K>,
  options: Options,
) -> Bool {
  opaque

  is_changed = differs_at(at, columns, pair.left, pair.right)
  @name == before.name
    and @changed == before.changed + Int(is_changed)
    and @tolerated == before.tolerated + Int(is_tolerated_at(at, columns, pair.left, pair.right))
    and was_offered(@examples, before.examples, if is_changed { [pair] } else { [] }, options)
}

// How the summaries grow with the pair of one key, if it has one.
spec fn have_added<K: Owned>(
  after: [ColumnSummary<K>],
  before: [ColumnSummary<K>],
  columns: [Column],
  pairs: [Pair<K>],
  options: Options,
) -> Bool {
  opaque

  if pairs.size == 0 { return identical(after, before) }
  pairs.size == 1 and after.size == before.size and every at in 0..after.size {
    after[at].has_added(before[at], at, columns, pairs[0], options)
  }
}

proof fn summarize_new_pairs<K: Owned>(
  after: [ColumnSummary<K>],
  before: [ColumnSummary<K>],
  columns: [Column],
  earlier: [Pair<K>],
  added: [Pair<K>],
  options: Options,
) {
  require summarize_columns(before, columns, earlier, options),
    have_added(after, before, columns, added, options)
  claim summarize_columns(after, columns, earlier + added, options)
}

// The rows of a new key may add a pair, and change no earlier one.
proof fn pairs_with_new_key<K: Owned + Copy + Ordered>(
  key: K,
  left: [Row<K>],
  right: [Row<K>],
  new_left: [Row<K>],
  new_right: [Row<K>],
) {
  require is_new_key(key, left, right, new_left, new_right)

  spec all_left = left + new_left
  spec all_right = right + new_right
  claim identical(
    all_pairs(all_left, all_right),
    all_pairs(left, right) + as_pair(new_left, new_right),
  )

  earlier_rows_are_found_alike(left, key, left, right, new_left, new_right)
  pairs_are_unchanged(left, left, right, all_left, all_right)

  rows_with_new_key(key, key, left, right, new_left, new_right)
  pairs_of_one_key(new_left, key, all_left, all_right)
}

proof fn pairs_are_unchanged<K: Owned + Copy + Ordered>(
  rows: [Row<K>],
  left: [Row<K>],
  right: [Row<K>],
  all_left: [Row<K>],
  all_right: [Row<K>],
) {
  require are_found_alike(rows, left, right, all_left, all_right)
  claim identical(pairs_of(rows, all_left, all_right), pairs_of(rows, left, right))
}

proof fn pairs_of_one_key<K: Owned + Copy + Ordered>(
  rows: [Row<K>],
  key: K,
  left: [Row<K>],
  right: [Row<K>],
) {
  require all_have(key, rows)

  spec pair = as_pair(rows_with(key, left), rows_with(key, right))
  claim if pair.size == 0 or rows.size == 1 { identical(pairs_of(rows, left, right), pair) }
}

// How the examples of unmatched rows grow with the rows of one key.
spec fn Report.has_added_unmatched<K: Owned>(
  self,
  before: Report<K>,
  left: [Row<K>],
  right: [Row<K>],
  options: Options,
) -> Bool {
  opaque

  is_unmatched = left.size + right.size == 1
  was_offered(
    @unmatched_left_examples,
    before.unmatched_left_examples,
    if is_unmatched { left } else { [] },
    options,
  )
    and was_offered(
      @unmatched_right_examples,
      before.unmatched_right_examples,
      if is_unmatched { right } else { [] },
      options,
    )
}

proof fn shows_new_unmatched<K: Owned + Ordered>(
  after: Report<K>,
  before: Report<K>,
  key: K,
  left: [Row<K>],
  right: [Row<K>],
  new_left: [Row<K>],
  new_right: [Row<K>],
  options: Options,
) {
  require is_new_key(key, left, right, new_left, new_right)
  require before.shows_unmatched(left, right, options),
    after.has_added_unmatched(before, new_left, new_right, options)
  claim after.shows_unmatched(left + new_left, right + new_right, options)

  unmatched_with_new_key(left, new_left, key, left, right, new_left, new_right)
  unmatched_with_new_key(right, new_right, key, left, right, new_left, new_right)
}

proof fn unmatched_with_new_key<K: Owned + Ordered>(
  earlier: [Row<K>],
  added: [Row<K>],
  key: K,
  left: [Row<K>],
  right: [Row<K>],
  new_left: [Row<K>],
  new_right: [Row<K>],
) {
  require is_new_key(key, left, right, new_left, new_right)
  require all_below(key, earlier), all_have(key, added)

  spec all_left = left + new_left
  spec all_right = right + new_right
  claim identical(
    unmatched_in(earlier + added, all_left, all_right),
    unmatched_in(earlier, left, right)
      + if new_left.size + new_right.size == 1 { added } else { [] },
  )

  // Each earlier key has the same rows as before, in both sources.
  earlier_rows_are_found_alike(earlier, key, left, right, new_left, new_right)
  unmatched_are_unchanged(earlier, left, right, all_left, all_right)

  rows_with_new_key(key, key, left, right, new_left, new_right)
  prove identical(
    unmatched_in(added, all_left, all_right),
    if new_left.size + new_right.size == 1 { added } else { [] },
  )
}

proof fn unmatched_are_unchanged<K: Owned + Ordered>(
  rows: [Row<K>],
  left: [Row<K>],
  right: [Row<K>],
  all_left: [Row<K>],
  all_right: [Row<K>],
) {
  require are_found_alike(rows, left, right, all_left, all_right)
  claim identical(unmatched_in(rows, all_left, all_right), unmatched_in(rows, left, right))
}

// How the examples of duplicates grow with the rows of one key.
spec fn have_added_duplicate<K: Owned + Ordered>(
  after: [Duplicate<K>],
  before: [Duplicate<K>],
  key: K,
  left: [Row<K>],
  right: [Row<K>],
  options: Options,
) -> Bool {
  opaque

  if (left.size <= 1 and right.size <= 1) or before.size >= options.max_examples {
    return identical(after, before)
  }

  after.size == before.size + 1
    and identical(after[..before.size], before)
    and after[before.size].key == key
    and after[before.size].left.stands_for(left, options)
    and after[before.size].right.stands_for(right, options)
}

proof fn show_new_duplicate<K: Owned + Ordered>(
  after: [Duplicate<K>],
  before: [Duplicate<K>],
  key: K,
  left: [Row<K>],
  right: [Row<K>],
  new_left: [Row<K>],
  new_right: [Row<K>],
  options: Options,
) {
  require is_new_key(key, left, right, new_left, new_right)
  require show_duplicates(before, left, right, options),
    have_added_duplicate(after, before, key, new_left, new_right, options)

  spec all_left = left + new_left
  spec all_right = right + new_right
  claim show_duplicates(after, all_left, all_right, options)

  prove every duplicate in before {
    duplicate.key < key and duplicate.is_true_of(all_left, all_right, options)
  } by {
    rows_with_new_key(duplicate.key, key, left, right, new_left, new_right)
  }
}

proof fn true_report_shows_real_changes<K: Owned + Copy + Ordered>(
  report: Report<K>,
  columns: [Column],
  left: [Row<K>],
  right: [Row<K>],
  options: Options,
) {
  require report.is_true_of(columns, left, right, options)
  claim report.shows_real_changes(left, right)

  pairs = all_pairs(left, right)
  pairs_are_real(left, left, right)
  changes_are_real(columns, pairs, left, right)
  prove summarize_columns(report.columns, columns, pairs, options)
  prove every at, column in report.columns {
    every pair in column.examples { pair.is_from(left, right) and pair.is_unequal_at(at) }
  } by {
    prove every other in changed_at(at, columns, pairs) {
      other.is_from(left, right) and other.is_unequal_at(at)
    }
  }

  prove every combination in report.combinations {
    every pair in combination.examples {
      is_example_of(combination.positions, pair, changes_in(columns, pairs))
    }
  }
}

proof fn pairs_are_real<K: Owned + Copy + Ordered>(
  rows: [Row<K>],
  left: [Row<K>],
  right: [Row<K>],
) {
  claim every pair in pairs_of(rows, left, right) { pair.is_from(left, right) }

  if rows.last() is some(last) {
    earlier = rows[..rows.size - 1]
    added = as_pair(rows_with(last.key, left), rows_with(last.key, right))
    pairs_are_real(earlier, left, right)
    prove identical(pairs_of(rows, left, right), pairs_of(earlier, left, right) + added)
  }
}

proof fn changes_are_real<K: Owned + Ordered>(
  columns: [Column],
  pairs: [Pair<K>],
  left: [Row<K>],
  right: [Row<K>],
) {
  require every pair in pairs { pair.is_from(left, right) }
  claim every change in changes_in(columns, pairs) {
    change.pair.is_from(left, right)
      and every at in change.positions { change.pair.is_unequal_at(at) }
  }

  if pairs.last() is some(last) {
    earlier = pairs[..pairs.size - 1]
    changes_are_real(columns, earlier, left, right)
  }
}
