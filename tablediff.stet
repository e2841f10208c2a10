// Compares two streams of rows sorted by key, with a rule for each column, and summarizes which
// columns tend to change together.

pub module

part column, combinations, printing, report, source, tally

pub data Options {
  // The most examples in each of a report's lists.
  max_examples: Size = 3,
  // The most combinations of changed columns that a report lists.
  max_combinations: Size = 10,
}

// Compares two sources whose keys are in ascending order. Each is a function that returns its next
// row, or none at the end, after which it isn't called again. If one fails, so does the comparison.
//
// `Key` rules out floats, since a NaN is neither in order nor out of it.
pub fn compare<K: Ordered + Key + Copy + Owned, E>(
  columns: [Column],
  next_left: fn() -> Row<K>? fails E,
  next_right: fn() -> Row<K>? fails E,
  options: Options = Options {},
) -> Report<K> fails OutOfOrder<K> | WrongWidth<K> | E {
  var left = Cursor<K>.start(:left, columns.size, next_left)
  var right = Cursor<K>.start(:right, columns.size, next_right)
  var tally = Tally<K>.new(columns, options)
  max_kept = max(options.max_examples, 1)  // Pairing needs a row, even if examples don't.

  while lowest_key(left.head, right.head) is some(key) {
    left_group = left.take_group(key, max_kept, next_left)
    right_group = right.take_group(key, max_kept, next_right)
    tally.add(key, left_group, right_group)
  }

  tally.finish()
}

// Like `compare`, for rows that are already in memory.
pub fn compare_lists<K: Ordered + Key + Copy + Owned>(
  columns: [Column],
  left: [Row<K>],
  right: [Row<K>],
  options: Options = Options {},
) -> Report<K> fails OutOfOrder<K> | WrongWidth<K> {
  var left_at = 0, right_at = 0
  compare(columns, () => next_in(left, edit left_at), () => next_in(right, edit right_at), options)
}

fn next_in<K: Copy + Owned>(rows: [Row<K>], edit at: Int) -> Row<K>? {
  row = try rows.get(at)
  at += 1
  row
}

fn lowest_key<K: Ordered + Copy + Owned>(left: Row<K>?, right: Row<K>?) -> K? {
  match (left, right) {
    (some(a), some(b)) => if b.key < a.key { b.key } else { a.key }
    (some(only), none) | (none, some(only)) => only.key
    (none, none) => none
  }
}
