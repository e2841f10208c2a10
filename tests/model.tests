// Checks whole reports, and the differences that are handed over, against a slow model. That's
// written from the spec and shares no code with the package. It looks every key up in both lists,
// and doesn't merge them.

import tablediff {
  Cell, Column, ColumnSummary, Combination, Counts, Difference, Duplicate, Group, Options,
  OutOfOrder, Pair, PairedRows, Report, Row, Run,
}

// There are few keys and values, so that they often coincide.
type SmallKey = Int where 0 <= it <= 15
type Value = null | lower | upper | one | one_and_a_half | two
type Limit = Int where 0 <= it <= 4

data Draft { key: SmallKey, values: [Value; 5] }

table cell_of(value: Value) -> Cell {
  :null           => none
  :lower          => "a"
  :upper          => "A"
  :one            => "1"
  :one_and_a_half => "1.5"
  :two            => "2"
}

const names: List<Text> = ["exact", "blind", "near", "fraction", "filled"]

fn columns() -> List<Column> {
  [
    Column.exact("exact"),
    Column.case_blind("blind"),
    Column.within("near", 0.5),
    Column.within_fraction("fraction", 0.25),
    Column.custom("filled", was_null),
  ]
}

// This tells left from right, so it shows if the two are ever swapped.
fn was_null(left: Cell, _right: Cell) -> Bool { left is none }

const all_positions: List<Size> = [0, 1, 2, 3, 4]

// Each rule is spelled out as the unequal cells that it accepts.
fn is_changed(pair: Pair<Int>, at: Int) -> Bool {
  both = [pair.left[at] else "null", pair.right[at] else "null"].sorted().join(" ")
  pair.left[at] != pair.right[at] and match names[at] {
    "blind" => both != "A a"
    "near" => both != "1 1.5" and both != "1.5 2"
    "fraction" => both != "1.5 2"
    "filled" => pair.left[at] is not none
    else => true
  }
}

fn changed_names(pair: Pair<Int>) -> List<Text> {
  all_positions.filter(at => is_changed(pair, at)).map(at => names[at])
}

fn with_key(rows: [Row<Int>], key: Int) -> List<Row<Int>> { rows.filter(row => row.key == key) }

fn pairs_of(left: [Row<Int>], right: [Row<Int>]) -> List<Pair<Int>> {
  left.filter_map(row => {
    [other] = with_key(right, row.key) else return none
    if with_key(left, row.key).size > 1 { return none }
    Frozen.of(PairedRows { key: row.key, left: row.cells, right: other.cells })
  })
}

fn unmatched_in(rows: [Row<Int>], others: [Row<Int>]) -> List<Row<Int>> {
  rows.filter(row => with_key(rows + others, row.key).size == 1)
}

fn is_repeated(key: Int, left: [Row<Int>], right: [Row<Int>]) -> Bool {
  with_key(left, key).size > 1 or with_key(right, key).size > 1
}

fn counts_of(rows: [Row<Int>], others: [Row<Int>], pairs: [Pair<Int>]) -> Counts {
  Counts {
    rows: rows.size,
    equal: pairs.count(pair => changed_names(pair).is_empty()),
    changed: pairs.count(pair => not changed_names(pair).is_empty()),
    unmatched: unmatched_in(rows, others).size,
    duplicate: rows.count(row => is_repeated(row.key, rows, others)),
  }
}

fn group_of(rows: [Row<Int>], key: Int, few: Size) -> Group<Int> {
  Group { count: with_key(rows, key).size, first_rows: with_key(rows, key).first_items(few) }
}

// Tries every stretch of two or more rows. The sort is stable, so a tie keeps the lower keys first.
fn runs_in(rows: [Row<Int>], others: [Row<Int>]) -> List<Run<Int>> {
  unmatched = unmatched_in(rows, others)
  is_unmatched = rows.map(row => unmatched.has(row))

  var runs = List<Run<Int>>()
  for first in 0..rows.size {
    for last in first + 1..rows.size {
      goes_further = is_unmatched.get(first - 1) == true or is_unmatched.get(last + 1) == true
      if goes_further or is_unmatched[first..last + 1].has(false) { continue }
      runs.push(Run {
        first_key: rows[first].key,
        last_key: rows[last].key,
        row_count: last + 1 - first,
      })
    }
  }

  runs.sorted_by(run => -run.row_count)
}

fn model(left: [Row<Int>], right: [Row<Int>], options: Options) -> Report<Int> {
  few = options.max_examples
  pairs = pairs_of(left, right)

  var combinations = List<Combination<Int>>()
  for pair in pairs {
    changed = changed_names(pair)
    if changed.is_empty() or combinations.any(seen => seen.columns == changed) { continue }
    alike = pairs.filter(other => changed_names(other) == changed)
    combinations.push(Combination {
      columns: changed,
      positions: all_positions.filter(at => is_changed(pair, at)),
      count: alike.size,
      examples: alike.first_items(few),
    })
  }

  combinations.sort_by(combination => -combination.count)
  repeated_keys = Set.of((left + right).map(row => row.key))
    .keys()
    .sorted()
    .filter(key => is_repeated(key, left, right))

  Report {
    left: counts_of(left, right, pairs),
    right: counts_of(right, left, pairs),
    columns: all_positions.map(at => ColumnSummary {
      name: names[at],
      changed: pairs.count(pair => is_changed(pair, at)),
      tolerated: pairs.count(pair => pair.left[at] != pair.right[at] and not is_changed(pair, at)),
      examples: pairs.filter(pair => is_changed(pair, at)).first_items(few),
    }),
    combinations: combinations.first_items(options.max_combinations),
    combination_count: combinations.size,
    unmatched_left_examples: unmatched_in(left, right).first_items(few),
    unmatched_right_examples: unmatched_in(right, left).first_items(few),
    left_runs: runs_in(left, right).first_items(few),
    right_runs: runs_in(right, left).first_items(few),
    left_run_count: runs_in(left, right).size,
    right_run_count: runs_in(right, left).size,
    duplicate_examples: repeated_keys.first_items(few).map(key => Duplicate {
      key,
      left: group_of(left, key, few),
      right: group_of(right, key, few),
    }),
    duplicate_key_count: repeated_keys.size,
  }
}

fn model_differences(
  left: [Row<Int>],
  right: [Row<Int>],
  with_tolerated: Bool,
) -> List<Difference<Int>> {
  var found = List<(Int, Difference<Int>)>()
  for row in left {
    if is_repeated(row.key, left, right) { found.push((row.key, :duplicate(:left, row))) }
  }

  for row in right {
    if is_repeated(row.key, left, right) { found.push((row.key, :duplicate(:right, row))) }
  }

  for row in unmatched_in(left, right) { found.push((row.key, :unmatched(:left, row))) }
  for row in unmatched_in(right, left) { found.push((row.key, :unmatched(:right, row))) }

  for pair in pairs_of(left, right) {
    changed = all_positions.filter(at => is_changed(pair, at))
    tolerated = all_positions.filter(at => pair.left[at] != pair.right[at] and not changed.has(at))
    if not changed.is_empty() {
      found.push((pair.key, :changed(pair, changed, tolerated)))
    } else if with_tolerated and pair.left != pair.right {
      found.push((pair.key, :tolerated(pair, tolerated)))
    }
  }

  // The sort is stable, so a key's left rows stay first, and each side's stay in order.
  found.sorted_by(it => it.0).map(it => it.1)
}

fn rows_of(drafts: [Draft]) -> List<Row<Int>> {
  drafts.map(draft => Row { key: Int(draft.key), cells: draft.values.map(value => cell_of(value)) })
}

fn expect_agreement(left: [Row<Int>], right: [Row<Int>], options: Options) {
  expected = model(left, right, options)
  expect tablediff.compare_lists(columns(), left, right, options) == expected

  var lefts = left.reversed(), rights = right.reversed()
  expect tablediff.compare(columns(), () => lefts.pop(), () => rights.pop(), options) == expected

  for with_tolerated in [false, true] {
    differences = model_differences(left, right, with_tolerated)
    var handed = List<Difference<Int>>()
    expect tablediff.compare_lists_with_receiver(
      columns(),
      left,
      right,
      it => handed.push(it),
      options,
      with_tolerated,
    ) == expected
    expect handed == differences

    (lefts, rights, handed) = (left.reversed(), right.reversed(), [])
    expect tablediff.compare_with_receiver(
      columns(),
      () => lefts.pop(),
      () => rights.pop(),
      it => handed.push(it),
      options,
      with_tolerated,
    ) == expected
    expect handed == differences
  }
}

test "a comparison agrees with the model on any sorted rows" (
  left: [Draft],
  right: [Draft],
  max_examples: Limit,
  max_combinations: Limit,
) {
  expect_agreement(
    rows_of(left).sorted_by(row => row.key),
    rows_of(right).sorted_by(row => row.key),
    Options { max_examples, max_combinations },
  )
}

// Unrelated sources have few pairs, so this one gives both the same keys.
test "a comparison agrees with the model when every row is paired" (
  versions: [(Draft, Draft)],
  max_examples: Limit,
  max_combinations: Limit,
) {
  var left = rows_of(versions.map(both => both.0)), right = rows_of(versions.map(both => both.1))
  for at in 0..versions.size {
    left[at].key = at
    right[at].key = at
  }

  expect_agreement(left, right, Options { max_examples, max_combinations })
}

// Rows that are unrelated differ nearly everywhere. These are copies with a few cells overwritten,
// so some stay equal, and small combinations recur.
test "a comparison agrees with the model on a copy with a few changes" (
  drafts: [Draft],
  changes: [(u8, u8, Value)],
  max_examples: Limit,
  max_combinations: Limit,
) {
  var left = rows_of(drafts)
  for at in 0..left.size { left[at].key = at }

  var right = copy left
  for (row, column, value) in changes.first_items(2 * right.size) {
    right[Int(row) % right.size].cells[Int(column) % names.size] = cell_of(value)
  }

  expect_agreement(left, right, Options { max_examples, max_combinations })
}

type Copies = Int where 0 <= it <= 2

// A few keys in a row that are only on one side, and then one with any number of rows on each.
data Stretch { is_left: Bool, length: Limit, left_copies: Copies, right_copies: Copies }

fn null_row(key: Int) -> Row<Int> { Row { key, cells: List.filled(names.size, none) } }

// The other tests have too few keys for a source to have more runs than are kept.
test "a comparison agrees with the model on sources with many runs" (
  stretches: [Stretch],
  max_examples: Limit,
) {
  var left = List<Row<Int>>(), right = List<Row<Int>>(), key = 0
  for stretch in stretches {
    edit own = if stretch.is_left { left } else { right }
    for _ in 0..stretch.length {
      own.push(null_row(key))
      key += 1
    }

    left.grow_by(stretch.left_copies, null_row(key))
    right.grow_by(stretch.right_copies, null_row(key))
    key += 1
  }

  expect_agreement(left, right, Options { max_examples })
}

test "unsorted rows are refused, and the first key that's out of order is named" (
  drafts: [Draft],
  others: [Draft],
  is_left: Bool,
) {
  rows = rows_of(drafts)
  sorted = rows_of(others).sorted_by(row => row.key)
  (left, right) = if is_left { (rows, sorted) } else { (sorted, rows) }

  for at in 1..rows.size {
    if rows[at].key >= rows[at - 1].key { continue }

    _ = tablediff.compare_lists(columns(), left, right) catch OutOfOrder(found) {
      expect found == OutOfOrder {
        side: if is_left { :left } else { :right },
        row_number: at + 1,
        key: rows[at].key,
        previous_key: rows[at - 1].key,
      }

      return
    }

    panic("unsorted rows were accepted")
  }

  expect_agreement(left, right, Options {})
}
