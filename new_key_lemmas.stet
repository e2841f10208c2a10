// What the other lemmas share. Each shows that something stays true when the rows of one more key
// are added to `left` and `right`, which are the rows so far.

part of tablediff

// The new rows all have this key, and every row so far has a lower one.
spec fn is_new_key<K: Owned + Ordered>(
  key: K,
  left: [Row<K>],
  right: [Row<K>],
  new_left: [Row<K>],
  new_right: [Row<K>],
) -> Bool {
  all_below(key, left)
    and all_below(key, right)
    and all_have(key, new_left)
    and all_have(key, new_right)
}

spec fn all_below<K: Owned + Ordered>(key: K, rows: [Row<K>]) -> Bool {
  every row in rows { row.key < key }
}

spec fn all_have<K: Owned + Ordered>(key: K, rows: [Row<K>]) -> Bool {
  every row in rows { row.key == key }
}

// The new key has just the new rows, and any other has the rows that it had.
proof fn rows_with_new_key<K: Owned + Ordered>(
  wanted: K,
  key: K,
  left: [Row<K>],
  right: [Row<K>],
  new_left: [Row<K>],
  new_right: [Row<K>],
) {
  require is_new_key(key, left, right, new_left, new_right)
  claim identical(
    rows_with(wanted, left + new_left),
    if wanted == key { new_left } else { rows_with(wanted, left) },
  )
  claim identical(
    rows_with(wanted, right + new_right),
    if wanted == key { new_right } else { rows_with(wanted, right) },
  )

  rows_of_one_source(wanted, key, left, new_left)
  rows_of_one_source(wanted, key, right, new_right)  // Each source by itself is quicker to prove.
}

proof fn rows_of_one_source<K: Owned + Ordered>(
  wanted: K,
  key: K,
  rows: [Row<K>],
  new_rows: [Row<K>],
) {
  require all_below(key, rows), all_have(key, new_rows)
  claim identical(
    rows_with(wanted, rows + new_rows),
    if wanted == key { new_rows } else { rows_with(wanted, rows) },
  )

  // The rest only needs the keys to differ, and not their order.
  prove every row in rows { row.key != key }
}

// Looking up the key of any of `rows` finds the same in the longer sources as in the shorter.
spec fn are_found_alike<K: Owned + Ordered>(
  rows: [Row<K>],
  left: [Row<K>],
  right: [Row<K>],
  all_left: [Row<K>],
  all_right: [Row<K>],
) -> Bool {
  every row in rows {
    identical(rows_with(row.key, all_left), rows_with(row.key, left))
      and identical(rows_with(row.key, all_right), rows_with(row.key, right))
  }
}

proof fn earlier_rows_are_found_alike<K: Owned + Ordered>(
  earlier: [Row<K>],
  key: K,
  left: [Row<K>],
  right: [Row<K>],
  new_left: [Row<K>],
  new_right: [Row<K>],
) {
  require is_new_key(key, left, right, new_left, new_right), all_below(key, earlier)
  claim are_found_alike(earlier, left, right, left + new_left, right + new_right)
}
