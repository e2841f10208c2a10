// Why counting a key at a time gives the counts that meaning.stet defines.

part of tablediff

// The rows of a new key add to a count, and change nothing that was found for earlier keys.
proof fn count_with_new_key<K: Owned + Ordered>(
  side: Side,
  finding: Finding,
  columns: [Column],
  key: K,
  left: [Row<K>],
  right: [Row<K>],
  new_left: [Row<K>],
  new_right: [Row<K>],
) {
  require none_has(key, left),
    none_has(key, right),
    all_have(key, new_left),
    all_have(key, new_right)

  spec all_left = left + new_left
  spec all_right = right + new_right
  claim true_count(on(side, all_left, all_right), finding, columns, all_left, all_right)
    == true_count(on(side, left, right), finding, columns, left, right)
      + if is_found(finding, columns, new_left, new_right) {
        on(side, new_left, new_right).size
      } else {
        0
      }

  earlier = on(side, left, right)
  added = on(side, new_left, new_right)
  prove identical(on(side, all_left, all_right), earlier + added)
  count_of_both(earlier, added, finding, columns, all_left, all_right)

  prove every row in earlier {
    identical(rows_with(row.key, all_left), rows_with(row.key, left))
      and identical(rows_with(row.key, all_right), rows_with(row.key, right))
  } by {
    rows_with_new_key(row.key, key, left, new_left)
    rows_with_new_key(row.key, key, right, new_right)
  }

  count_is_unchanged(earlier, finding, columns, left, right, all_left, all_right)

  rows_with_new_key(key, key, left, new_left)
  rows_with_new_key(key, key, right, new_right)
  count_of_one_key(added, key, finding, columns, all_left, all_right)
}

spec fn all_have<K: Owned + Ordered>(key: K, rows: [Row<K>]) -> Bool {
  every row in rows { row.key == key }
}

spec fn none_has<K: Owned + Ordered>(key: K, rows: [Row<K>]) -> Bool {
  every row in rows { row.key != key }
}

proof fn rows_with_new_key<K: Owned + Ordered>(
  wanted: K,
  key: K,
  rows: [Row<K>],
  new_rows: [Row<K>],
) {
  require none_has(key, rows), all_have(key, new_rows)
  claim identical(
    rows_with(wanted, rows + new_rows),
    if wanted == key { new_rows } else { rows_with(wanted, rows) },
  )
}

proof fn count_of_both<K: Owned + Ordered>(
  first: [Row<K>],
  second: [Row<K>],
  finding: Finding,
  columns: [Column],
  left: [Row<K>],
  right: [Row<K>],
) {
  claim true_count(first + second, finding, columns, left, right)
    == true_count(first, finding, columns, left, right)
      + true_count(second, finding, columns, left, right)
}

proof fn count_is_unchanged<K: Owned + Ordered>(
  rows: [Row<K>],
  finding: Finding,
  columns: [Column],
  left: [Row<K>],
  right: [Row<K>],
  all_left: [Row<K>],
  all_right: [Row<K>],
) {
  require every row in rows {
    identical(rows_with(row.key, all_left), rows_with(row.key, left))
      and identical(rows_with(row.key, all_right), rows_with(row.key, right))
  }

  claim true_count(rows, finding, columns, all_left, all_right)
    == true_count(rows, finding, columns, left, right)
}

proof fn count_of_one_key<K: Owned + Ordered>(
  rows: [Row<K>],
  key: K,
  finding: Finding,
  columns: [Column],
  left: [Row<K>],
  right: [Row<K>],
) {
  require all_have(key, rows)
  claim true_count(rows, finding, columns, left, right)
    == if is_found(finding, columns, rows_with(key, left), rows_with(key, right)) {
      rows.size
    } else {
      0
    }
}
