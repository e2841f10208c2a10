// What a report's numbers mean, in terms of all the rows of both sources. These definitions are
// only for claims. They look each key up, and know nothing of order or of merging.

part of tablediff

// All that a report says is true of these two sources.
spec fn Report.is_true_of<K: Owned + Copy + Ordered>(
  self,
  columns: [Column],
  left: [Row<K>],
  right: [Row<K>],
  options: Options,
) -> Bool {
  opaque

  pairs = all_pairs(left, right)
  changes = changes_in(columns, pairs)

  // Every row is counted exactly once.
  @left.rows == left.size
    and @left.add_up()
    and @right.rows == right.size
    and @right.add_up()
    // Each is counted as what it is, and so is each change in a column.
    and @has_true_counts(columns, left, right)
    // It's intact exactly when nothing else was found.
    and @is_intact() == (@left.faults() + @right.faults() == 0)
    // Each example is a real row, and is among the first few of its kind.
    and summarize_columns(@columns, columns, pairs, options)
    and @shows_unmatched(left, right, options)
    and show_duplicates(@duplicate_examples, left, right, options)
    // The runs that are listed are real and are the longest, and the number of runs is exact.
    and are_longest_runs(@left_runs, @left_run_count, marks_of(left, left, right), options)
    and are_longest_runs(@right_runs, @right_run_count, marks_of(right, left, right), options)
    // The number of duplicate keys is exact, and as many of them are listed as the limit allows.
    and @counts_duplicate_keys(left, right, options)
    // The combinations that are listed are the commonest, with exact counts and real examples.
    and are_commonest(@combinations, columns, changes, options)
    and @combination_count == number_of_combinations(changes)
}

// All that each of the four comparisons claims of its report.
spec fn Report.is_sound_for<K: Owned + Copy + Ordered>(
  self,
  columns: [Column],
  left: [Row<K>],
  right: [Row<K>],
  options: Options,
) -> Bool {
  is_ascending(left)
    and is_ascending(right)
    and have_width(columns.size, left)
    and have_width(columns.size, right)
    and @is_true_of(columns, left, right, options)
    // The harm that must never happen: being told that all is well when it isn't, being sent after
    // a change that isn't there, or being given a range of keys that isn't safe to load again.
    and (if @is_intact() { is_faithful_copy(columns, left, right) })
    and @shows_real_changes(left, right)
    and @shows_safe_ranges(left, right)
}

// The row that it names is the first in this source to have a lower key than the one before it.
spec fn OutOfOrder.is_true_of<K: Owned + Ordered>(self, rows: [Row<K>]) -> Bool {
  2 <= @row_number <= rows.size
    and @key == rows[@row_number - 1].key
    and @previous_key == rows[@row_number - 2].key
    and @key < @previous_key
    and is_ascending(rows[..@row_number - 1])
}

// The row that it names has that many cells, and is the first in this source not to have one for
// each column.
spec fn WrongWidth.is_true_of<K: Owned + Ordered>(self, columns: [Column], rows: [Row<K>]) -> Bool {
  1 <= @row_number <= rows.size
    and @key == rows[@row_number - 1].key
    and @cell_count == rows[@row_number - 1].cells.size
    and @column_count == columns.size
    and @cell_count != @column_count
    and have_width(columns.size, rows[..@row_number - 1])
}

spec fn rows_with<K: Owned + Ordered>(key: K, rows: [Row<K>]) -> [Row<K>] {
  rows.filter(row => row.key == key)
}

// Something that a report counts the rows of.
type Finding = equal | changed | unmatched | duplicate | changed_in(Size)

// Whether it's true of a key for which the two sources have these rows.
spec fn is_found<K: Owned>(
  finding: Finding,
  columns: [Column],
  left: [Row<K>],
  right: [Row<K>],
) -> Bool {
  is_pair = left.size == 1 and right.size == 1
  match finding {
    :equal => is_pair and not differs(columns, left[0].cells, right[0].cells)
    :changed => is_pair and differs(columns, left[0].cells, right[0].cells)
    :unmatched => left.size + right.size == 1
    :duplicate => left.size > 1 or right.size > 1
    :changed_in(at) => is_pair and differs_at(at, columns, left[0].cells, right[0].cells)
  }
}

spec fn differs(columns: [Column], left: [Cell], right: [Cell]) -> Bool {
  any at in 0..columns.size { differs_at(at, columns, left, right) }
}

spec fn differs_at(at: Int, columns: [Column], left: [Cell], right: [Cell]) -> Bool {
  0 <= at < min(columns.size, min(left.size, right.size))
    and left[at] != right[at]
    and not columns[at].accepts(left[at], right[at])
}

// The same as `matches`, which a proof can't count with, since a custom rule may never return.
spec fn Column.accepts(self, left: Cell, right: Cell) -> Bool {
  opaque

  @matches(left, right) returns _ and @matches(left, right)
}

// How many of `rows` it's true of.
spec fn true_count<K: Owned + Ordered>(
  rows: [Row<K>],
  finding: Finding,
  columns: [Column],
  left: [Row<K>],
  right: [Row<K>],
) -> Int {
  rows.count(row => is_found(finding, columns, rows_with(row.key, left), rows_with(row.key, right)))
}

spec fn on<K: Owned>(side: Side, left: [Row<K>], right: [Row<K>]) -> [Row<K>] {
  if side == :left { left } else { right }
}

// How many of them the report says there are.
spec fn Report.stated_count(self, side: Side, finding: Finding) -> Int {
  counts = if side == :left { @left } else { @right }
  match finding {
    :equal => counts.equal
    :changed => counts.changed
    :unmatched => counts.unmatched
    :duplicate => counts.duplicate
    :changed_in(at) => if at < @columns.size { @columns[at].changed } else { 0 }
  }
}

spec fn Report.has_true_counts<K: Owned + Ordered>(
  self,
  columns: [Column],
  left: [Row<K>],
  right: [Row<K>],
) -> Bool {
  every side: Side {
    every finding: Finding {
      @stated_count(side, finding)
        == true_count(on(side, left, right), finding, columns, left, right)
    }
  }
}

spec fn Counts.faults(self) -> Int { @changed + @unmatched + @duplicate }

spec fn Counts.add_up(self) -> Bool { @equal + @changed + @unmatched + @duplicate == @rows }

// The pair that a key's rows make, if each source has just one.
spec fn as_pair<K: Owned + Copy>(left: [Row<K>], right: [Row<K>]) -> [Pair<K>] {
  if left.size != 1 or right.size != 1 { return [] }
  [Frozen.of(PairedRows { key: left[0].key, left: left[0].cells, right: right[0].cells })]
}

// The pairs that `rows` are in.
spec fn pairs_of<K: Owned + Copy + Ordered>(
  rows: [Row<K>],
  left: [Row<K>],
  right: [Row<K>],
) -> [Pair<K>] {
  rows.flat_map(row => as_pair(rows_with(row.key, left), rows_with(row.key, right)))
}

spec fn all_pairs<K: Owned + Copy + Ordered>(left: [Row<K>], right: [Row<K>]) -> [Pair<K>] {
  pairs_of(left, left, right)
}

spec fn first_few<T: Exact>(items: [T], options: Options) -> [T] {
  items[..min(items.size, options.max_examples)]
}

spec fn changed_at<K: Owned>(at: Int, columns: [Column], pairs: [Pair<K>]) -> [Pair<K>] {
  pairs.filter(pair => differs_at(at, columns, pair.left, pair.right))
}

spec fn is_tolerated_at(at: Int, columns: [Column], left: [Cell], right: [Cell]) -> Bool {
  0 <= at < min(left.size, right.size)
    and left[at] != right[at]
    and not differs_at(at, columns, left, right)
}

spec fn tolerated_at<K: Owned>(at: Int, columns: [Column], pairs: [Pair<K>]) -> Int {
  pairs.count(pair => is_tolerated_at(at, columns, pair.left, pair.right))
}

// Each column has its own name, the number of cells that its rule let pass, and the first few pairs
// in which it changed.
spec fn summarize_columns<K: Owned>(
  summaries: [ColumnSummary<K>],
  columns: [Column],
  pairs: [Pair<K>],
  options: Options,
) -> Bool {
  opaque

  summaries.size == columns.size and every at in 0..columns.size {
    summaries[at].name == columns[at].name
      and summaries[at].tolerated == tolerated_at(at, columns, pairs)
      and identical(summaries[at].examples, first_few(changed_at(at, columns, pairs), options))
  }
}

// Those of `rows` whose key no other row has.
spec fn unmatched_in<K: Owned + Ordered>(
  rows: [Row<K>],
  left: [Row<K>],
  right: [Row<K>],
) -> [Row<K>] {
  rows.filter(row => is_only_one(row.key, left, right))
}

spec fn is_only_one<K: Owned + Ordered>(key: K, left: [Row<K>], right: [Row<K>]) -> Bool {
  rows_with(key, left).size + rows_with(key, right).size == 1
}

spec fn Report.shows_unmatched<K: Owned + Ordered>(
  self,
  left: [Row<K>],
  right: [Row<K>],
  options: Options,
) -> Bool {
  opaque

  identical(@unmatched_left_examples, first_few(unmatched_in(left, left, right), options))
    and identical(@unmatched_right_examples, first_few(unmatched_in(right, left, right), options))
}

// All that runs depend on, of one row.
spec data Mark<K: Owned> { key: K, is_unmatched: Bool }

spec fn marks_of<K: Owned + Ordered>(rows: [Row<K>], left: [Row<K>], right: [Row<K>]) -> [Mark<K>] {
  rows.map(row => Mark { key: row.key, is_unmatched: is_only_one(row.key, left, right) })
}

spec fn is_unmatched_at<K: Owned>(at: Int, marks: [Mark<K>]) -> Bool {
  0 <= at < marks.size and marks[at].is_unmatched
}

// Its rows start at that position and are all unmatched, and their two neighbors aren't.
spec fn Run.is_at<K: Owned + Ordered>(self, start: Int, marks: [Mark<K>]) -> Bool {
  end = start + @row_count
  0 <= start < end <= marks.size
    and @first_key == marks[start].key
    and @last_key == marks[end - 1].key
    and (every at in start..end { marks[at].is_unmatched })
    and not is_unmatched_at(start - 1, marks)
    and not is_unmatched_at(end, marks)
}

spec fn Run.is_in<K: Owned + Ordered>(self, marks: [Mark<K>]) -> Bool {
  opaque

  @row_count >= 2 and any start in 0..marks.size { @is_at(start, marks) }
}

// Each run is counted at its second row.
spec fn number_of_runs<K: Owned>(marks: [Mark<K>]) -> Int {
  if marks.size == 0 { return 0 }
  last = marks.size - 1
  is_second = is_unmatched_at(last, marks)
    and is_unmatched_at(last - 1, marks)
    and not is_unmatched_at(last - 2, marks)
  number_of_runs(marks[..last]) + Int(is_second)
}

spec fn Run.ranks_as_high_as<K: Owned + Ordered>(self, other: Run<K>) -> Bool {
  @row_count > other.row_count or (@row_count == other.row_count and @first_key <= other.first_key)
}

spec fn are_in_rank<K: Owned + Ordered>(runs: [Run<K>]) -> Bool {
  every later in 0..runs.size {
    every earlier in 0..later { runs[earlier].ranks_as_high_as(runs[later]) }
  }
}

spec fn start_apart<K: Owned + Ordered>(runs: [Run<K>]) -> Bool {
  runs.all_distinct(run => run.first_key)
}

// Each is a run and is listed once, in order, and none that's left out would come before any.
spec fn are_longest_runs<K: Owned + Ordered>(
  listed: [Run<K>],
  count: Int,
  marks: [Mark<K>],
  options: Options,
) -> Bool {
  opaque

  count == number_of_runs(marks)
    and listed.size == min(count, options.max_examples)
    and (every run in listed { run.is_in(marks) })
    and start_apart(listed)
    and are_in_rank(listed)
    and every run: Run<K> {
      if run.is_in(marks) { is_listed_or_no_longer(run, listed, options) }
    }
}

spec fn is_listed_or_no_longer<K: Owned + Ordered>(
  run: Run<K>,
  listed: [Run<K>],
  options: Options,
) -> Bool {
  listed.has(run)
    or (listed.size == options.max_examples
      and every other in listed { other.ranks_as_high_as(run) })
}

spec fn is_repeated<K: Owned + Ordered>(key: K, left: [Row<K>], right: [Row<K>]) -> Bool {
  rows_with(key, left).size > 1 or rows_with(key, right).size > 1
}

// Any number of keys. An `any` over a bare list would only cover those that fit in memory.
spec data KeyList<K: Owned> { keys: List<K> }

// It has each repeated key once, and no other key.
spec fn KeyList.is_just_the_repeated<K: Owned + Ordered>(
  self,
  left: [Row<K>],
  right: [Row<K>],
) -> Bool {
  opaque

  @keys.all_distinct(key => key)
    and every key: K { @keys.has(key) == is_repeated(key, left, right) }
}

spec fn Report.counts_duplicate_keys<K: Owned + Ordered>(
  self,
  left: [Row<K>],
  right: [Row<K>],
  options: Options,
) -> Bool {
  opaque

  @duplicate_examples.size == min(@duplicate_key_count, options.max_examples)
    and any list: KeyList<K> {
      list.is_just_the_repeated(left, right) and list.keys.size == @duplicate_key_count
    }
}

spec fn Group.stands_for<K: Owned>(self, rows: [Row<K>], options: Options) -> Bool {
  @count == rows.size and identical(@first_rows, first_few(rows, options))
}

spec fn Duplicate.is_true_of<K: Owned + Ordered>(
  self,
  left: [Row<K>],
  right: [Row<K>],
  options: Options,
) -> Bool {
  is_repeated(@key, left, right)
    and @left.stands_for(rows_with(@key, left), options)
    and @right.stands_for(rows_with(@key, right), options)
}

// They're the lowest few keys that are repeated, each with its rows.
spec fn show_duplicates<K: Owned + Ordered>(
  shown: [Duplicate<K>],
  left: [Row<K>],
  right: [Row<K>],
  options: Options,
) -> Bool {
  opaque

  shown.size <= options.max_examples
    and (every duplicate in shown { duplicate.is_true_of(left, right, options) })
    and (every at in 1..shown.size { shown[at - 1].key < shown[at].key })
    and every key: K {
      if is_repeated(key, left, right) { is_shown_or_later(key, shown, options) }
    }
}

spec fn is_shown_or_later<K: Owned + Ordered>(
  key: K,
  shown: [Duplicate<K>],
  options: Options,
) -> Bool {
  (any duplicate in shown { duplicate.key == key })
    or (shown.size == options.max_examples and every duplicate in shown { duplicate.key < key })
}

// A pair, and the positions of the columns in which it differs.
spec data Change<K: Owned> { positions: List<Size>, pair: Pair<K> }

// The positions below `end` in which a pair differs, in ascending order.
spec fn positions_changed<K: Owned>(end: Int, columns: [Column], pair: Pair<K>) -> [Size] {
  claim every at in result { differs_at(at, columns, pair.left, pair.right) }
  claim (result.size == 0)
    == every at in 0..end { not differs_at(at, columns, pair.left, pair.right) }

  if end <= 0 { return [] }
  last = end - 1
  positions_changed(last, columns, pair)
    + if differs_at(last, columns, pair.left, pair.right) { [Size(last)] } else { [] }
}

spec fn changes_in<K: Owned>(columns: [Column], pairs: [Pair<K>]) -> [Change<K>] {
  pairs.flat_map(pair => as_change(columns, pair))
}

spec fn as_change<K: Owned>(columns: [Column], pair: Pair<K>) -> [Change<K>] {
  positions = positions_changed(columns.size, columns, pair)
  if positions.size == 0 { [] } else { [Change { positions, pair }] }
}

spec fn occurrences<K: Owned>(positions: [Size], changes: [Change<K>]) -> Int {
  changes.count(change => change.positions == positions)
}

// Each combination is counted where it first occurs.
spec fn number_of_combinations<K: Owned>(changes: [Change<K>]) -> Int {
  latest = changes.last() else return 0
  earlier = changes[..changes.size - 1]
  number_of_combinations(earlier) + Int(occurrences(latest.positions, earlier) == 0)
}

// They're pairs that differ in just those positions, and there's at least one if any is allowed.
spec fn are_examples_of<K: Owned>(
  positions: [Size],
  examples: [Pair<K>],
  changes: [Change<K>],
  options: Options,
) -> Bool {
  min(1, options.max_examples) <= examples.size <= options.max_examples
    and every pair in examples { is_example_of(positions, pair, changes) }
}

spec fn is_example_of<K: Owned>(positions: [Size], pair: Pair<K>, changes: [Change<K>]) -> Bool {
  any change in changes {
    change.positions == positions and identical(change.pair, pair)
  }
}

spec fn Combination.has_names_from(self, columns: [Column]) -> Bool {
  @columns.size == @positions.size
    and every n, at in @positions { at < columns.size and @columns[n] == columns[at].name }
}

spec fn Combination.is_true_of<K: Owned>(
  self,
  columns: [Column],
  changes: [Change<K>],
  options: Options,
) -> Bool {
  @has_names_from(columns)
    and @count == occurrences(@positions, changes) > 0
    and are_examples_of(@positions, @examples, changes, options)
}

// Each is true and is listed once, the commonest first, and none that's left out is commoner.
spec fn are_commonest<K: Owned>(
  listed: [Combination<K>],
  columns: [Column],
  changes: [Change<K>],
  options: Options,
) -> Bool {
  opaque

  listed.size <= options.max_combinations
    and (every combination in listed { combination.is_true_of(columns, changes, options) })
    and (every later in 0..listed.size {
      every earlier in 0..later {
        listed[earlier].positions != listed[later].positions
          and listed[earlier].count >= listed[later].count
      }
    })
    and every change in changes {
      is_listed_or_no_commoner(change.positions, listed, changes, options)
    }
}

spec fn is_listed_or_no_commoner<K: Owned>(
  positions: [Size],
  listed: [Combination<K>],
  changes: [Change<K>],
  options: Options,
) -> Bool {
  (any combination in listed { combination.positions == positions })
    or (listed.size == options.max_combinations
      and every combination in listed { combination.count >= occurrences(positions, changes) })
}

// The sources line up row for row, with no key repeated, and every cell passes its column's rule.
// This doesn't use the definitions above, so that it can't share a mistake with them.
spec fn is_faithful_copy<K: Owned + Ordered>(
  columns: [Column],
  left: [Row<K>],
  right: [Row<K>],
) -> Bool {
  left.size == right.size
    and (every n in 1..left.size { left[n - 1].key < left[n].key })
    and every n in 0..left.size { is_faithful_row(columns, left[n], right[n]) }
}

spec fn is_faithful_row<K: Owned + Ordered>(
  columns: [Column],
  left: Row<K>,
  right: Row<K>,
) -> Bool {
  left.key == right.key
    and left.cells.size == columns.size
    and right.cells.size == columns.size
    and every at in 0..columns.size {
      left.cells[at] == right.cells[at] or columns[at].accepts(left.cells[at], right.cells[at])
    }
}

// No example of a change is made up. Like `is_faithful_copy`, this uses none of the definitions of
// what's counted.
spec fn Report.shows_real_changes<K: Owned + Ordered>(
  self,
  left: [Row<K>],
  right: [Row<K>],
) -> Bool {
  opaque

  (every at, column in @columns {
    every pair in column.examples { pair.is_from(left, right) and pair.is_unequal_at(at) }
  })
    and every combination in @combinations {
      every pair in combination.examples {
        pair.is_from(left, right) and every at in combination.positions { pair.is_unequal_at(at) }
      }
    }
}

spec fn PairedRows.is_from<K: Owned + Ordered>(self, left: [Row<K>], right: [Row<K>]) -> Bool {
  (any row in left { row.key == @key and row.cells == @left })
    and any row in right { row.key == @key and row.cells == @right }
}

spec fn PairedRows.is_unequal_at(self, at: Int) -> Bool {
  0 <= at < min(@left.size, @right.size) and @left[at] != @right[at]
}

// Each run's range of keys can be loaded again, without repeating a row or stopping short. This
// too uses none of the definitions of what's counted.
spec fn Report.shows_safe_ranges<K: Owned + Ordered>(
  self,
  left: [Row<K>],
  right: [Row<K>],
) -> Bool {
  opaque

  (every run in @left_runs { run.is_safe_range(left, right) })
    and every run in @right_runs { run.is_safe_range(right, left) }
}

// Its source has just that many rows in the range. They're all strays, and no row next to them is.
spec fn Run.is_safe_range<K: Owned + Ordered>(self, rows: [Row<K>], others: [Row<K>]) -> Bool {
  opaque

  rows.count(row => @covers(row.key)) == @row_count and every at in 0..rows.size {
    if @covers_row(at, rows) {
      is_stray(rows[at].key, rows, others)
    } else if @covers_row(at - 1, rows) or @covers_row(at + 1, rows) {
      not is_stray(rows[at].key, rows, others)
    }
  }
}

spec fn Run.covers<K: Owned + Ordered>(self, key: K) -> Bool { @first_key <= key <= @last_key }

spec fn Run.covers_row<K: Owned + Ordered>(self, at: Int, rows: [Row<K>]) -> Bool {
  0 <= at < rows.size and @covers(rows[at].key)
}

spec fn is_stray<K: Owned + Ordered>(key: K, rows: [Row<K>], others: [Row<K>]) -> Bool {
  rows.count(row => row.key == key) == 1 and others.count(row => row.key == key) == 0
}
