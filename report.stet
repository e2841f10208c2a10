// What a comparison found.

part of tablediff

// Each list of examples is in the order of its keys.
pub data Report<K: Owned> {
  left: Counts,
  right: Counts,
  // One for each column, in the order that they were given.
  columns: List<ColumnSummary<K>>,
  // The commonest first. A tie goes to the one whose first row has the lower key.
  combinations: List<Combination<K>>,
  // How many different combinations there were, including those that aren't listed.
  combination_count: Size,
  unmatched_left_examples: List<Row<K>>,
  unmatched_right_examples: List<Row<K>>,
  // The longest first. A tie goes to the one with the lower keys.
  left_runs: List<Run<K>>,
  right_runs: List<Run<K>>,
  // How many runs each source has, including those that aren't listed.
  left_run_count: Size,
  right_run_count: Size,
  duplicate_examples: List<Duplicate<K>>,
  // How many different keys are repeated in one source or both, including those that aren't listed.
  duplicate_key_count: Size,
}

// What became of one source's rows. Each is in exactly one of the last four counts.
pub data Counts {
  rows: Size = 0,
  // Paired with a row of the other source, and every column matches.
  equal: Size = 0,
  // Paired, but some column doesn't match.
  changed: Size = 0,
  // No other row of either source has its key.
  unmatched: Size = 0,
  // Its key is repeated in one source or both, so it wasn't paired.
  duplicate: Size = 0,
}

// What became of one column, in the rows that were paired.
pub data ColumnSummary<K: Owned> {
  name: Text,
  changed: Size = 0,
  // The cells weren't identical, but the column's rule allowed it.
  tolerated: Size = 0,
  // The first few pairs in which it changed.
  examples: List<Pair<K>> = [],
}

// The pairs in which these columns changed, and no others did. The examples are the first few, or
// later ones if it was rare at first among thousands of other combinations.
pub data Combination<K: Owned> {
  columns: List<Text>,
  // Where those columns are in a row's cells.
  positions: List<Size>,
  count: Size,
  examples: List<Pair<K>>,
}

// Two rows that were paired, read as `pair.key`, `pair.left` and `pair.right`. They may be an
// example for every column at once, so the lists share them. Copies would take the square of a
// table's width.
pub type Pair<K: Owned> = Frozen<PairedRows<K>>

pub data PairedRows<K> { key: K, left: List<Cell>, right: List<Cell> }

// Two or more rows that follow one another in their source and are all unmatched, taken as far as
// that goes in both directions. Rows that only the other source has may lie between its keys.
pub data Run<K> { first_key: K, last_key: K, row_count: Size }

// A key that's repeated in one source or both, and the rows that each has for it.
pub data Duplicate<K> { key: K, left: Group<K>, right: Group<K> }

// Whether every row of both sources is equal to its counterpart.
pub fn Report.is_intact(self) -> Bool { @left.equal == @left.rows and @right.equal == @right.rows }
