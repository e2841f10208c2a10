// Why keeping examples a key at a time gives the ones that meaning.stet defines.

part of tablediff

// The list has gained as many of the new items as it had room for.
spec fn was_offered<T: Exact>(after: [T], before: [T], items: [T], options: Options) -> Bool {
  identical(
    after,
    if before.size < options.max_examples { first_few(before + items, options) } else { before },
  )
}

proof fn offers_keep_first_few<T: Exact>(after: [T], earlier: [T], items: [T], options: Options) {
  require was_offered(after, first_few(earlier, options), items, options)
  claim identical(after, first_few(earlier + items, options))
}

// How a column's summary grows with one pair.
spec fn ColumnSummary.has_added<K: Owned>(
  self,
  before: ColumnSummary<K>,
  at: Int,
  columns: [Column],
  pair: Pair<K>,
  options: Options,
) -> Bool {
  opaque

  is_changed = differs_at(at, columns, pair.left, pair.right)
  @name == before.name
    and @changed == before.changed + Int(is_changed)
    and @tolerated == before.tolerated + Int(is_tolerated_at(at, columns, pair.left, pair.right))
    and was_offered(@examples, before.examples, if is_changed { [pair] } else { [] }, options)
}

// How the summaries grow with the pair of one key, if it has one.
spec fn have_added<K: Owned>(
  after: [ColumnSummary<K>],
  before: [ColumnSummary<K>],
  columns: [Column],
  pairs: [Pair<K>],
  options: Options,
) -> Bool {
  opaque

  if pairs.size == 0 { return identical(after, before) }
  pairs.size == 1 and after.size == before.size and every at in 0..after.size {
    after[at].has_added(before[at], at, columns, pairs[0], options)
  }
}

proof fn summarize_new_pairs<K: Owned>(
  after: [ColumnSummary<K>],
  before: [ColumnSummary<K>],
  columns: [Column],
  earlier: [Pair<K>],
  added: [Pair<K>],
  options: Options,
) {
  require summarize_columns(before, columns, earlier, options),
    have_added(after, before, columns, added, options)
  claim summarize_columns(after, columns, earlier + added, options)

  if added.size == 0 {
    prove identical(earlier + added, earlier)
  } else {
    prove identical(added, [added[0]])
    prove every at in 0..columns.size {
      after[at].name == columns[at].name
        and after[at].tolerated == tolerated_at(at, columns, earlier + added)
        and identical(
          after[at].examples,
          first_few(changed_at(at, columns, earlier + added), options),
        )
    } by {
      prove after[at].has_added(before[at], at, columns, added[0], options)
      prove identical(
        changed_at(at, columns, earlier + added),
        changed_at(at, columns, earlier) + changed_at(at, columns, added),
      )
      offers_keep_first_few(
        after[at].examples,
        changed_at(at, columns, earlier),
        changed_at(at, columns, added),
        options,
      )
    }
  }
}

// The rows of a new key may add a pair, and change no earlier one.
proof fn pairs_with_new_key<K: Owned + Ordered>(
  key: K,
  left: [Row<K>],
  right: [Row<K>],
  new_left: [Row<K>],
  new_right: [Row<K>],
) {
  require none_has(key, left),
    none_has(key, right),
    all_have(key, new_left),
    all_have(key, new_right)

  spec all_left = left + new_left
  spec all_right = right + new_right
  claim identical(
    all_pairs(all_left, all_right),
    all_pairs(left, right) + as_pair(new_left, new_right),
  )

  prove every row in left {
    identical(rows_with(row.key, all_left), rows_with(row.key, left))
      and identical(rows_with(row.key, all_right), rows_with(row.key, right))
  } by {
    rows_with_new_key(row.key, key, left, new_left)
    rows_with_new_key(row.key, key, right, new_right)
  }

  pairs_are_unchanged(left, left, right, all_left, all_right)

  rows_with_new_key(key, key, left, new_left)
  rows_with_new_key(key, key, right, new_right)
  pairs_of_one_key(new_left, key, all_left, all_right)
}

proof fn pairs_are_unchanged<K: Owned + Ordered>(
  rows: [Row<K>],
  left: [Row<K>],
  right: [Row<K>],
  all_left: [Row<K>],
  all_right: [Row<K>],
) {
  require every row in rows {
    identical(rows_with(row.key, all_left), rows_with(row.key, left))
      and identical(rows_with(row.key, all_right), rows_with(row.key, right))
  }

  claim identical(pairs_of(rows, all_left, all_right), pairs_of(rows, left, right))
}

proof fn pairs_of_one_key<K: Owned + Ordered>(
  rows: [Row<K>],
  key: K,
  left: [Row<K>],
  right: [Row<K>],
) {
  require all_have(key, rows)

  spec pair = as_pair(rows_with(key, left), rows_with(key, right))
  claim if pair.size == 0 or rows.size == 1 { identical(pairs_of(rows, left, right), pair) }
}
