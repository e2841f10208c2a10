import tablediff { Column, Options, PairedRows }
import ./helpers { exact_columns, row, rows }

test "each column counts its own changes, and what its rule let pass" {
  report = tablediff.compare_lists(
    [Column.exact("name"), Column.case_blind("city"), Column.within("balance", 0.01)],
    rows(["1 Ann Oslo 5.00", "2 Bob Rome 7.00", "3 Cy Bern 1.00"]),
    rows(["1 ANN OSLO 5.01", "2 Bob ROME 7.0", "3 Si Bern 1.02"]),
  )

  expect report.columns.map(column => "{column.name} {column.changed} {column.tolerated}")
    == ["name 2 0", "city 0 2", "balance 1 2"]
  expect report.left.equal == 1 and report.left.changed == 2
  expect report.columns[2].examples == [
    Frozen.of(PairedRows {
      key: 3,
      left: row("3 Cy Bern 1.00").cells,
      right: row("3 Si Bern 1.02").cells,
    }),
  ]
}

test "unmatched and duplicate rows count toward no column" {
  report = tablediff.compare_lists(
    exact_columns(["name"]),
    rows(["1 Ann", "2 Bob", "2 Rob"]),
    rows(["2 Bert", "3 Cy"]),
  )

  expect report.columns[0].changed == 0 and report.columns[0].examples.is_empty()
  expect report.unmatched_left_examples == rows(["1 Ann"])
  expect report.unmatched_right_examples == rows(["3 Cy"])

  [duplicate] = report.duplicate_examples else panic("one key is repeated")
  expect duplicate.key == 2 and duplicate.left.count == 2 and duplicate.right.count == 1
  expect duplicate.left.first_rows == rows(["2 Bob", "2 Rob"])
  expect duplicate.right.first_rows == rows(["2 Bert"])
}

test "the first few examples are kept, and the counts don't depend on how many" {
  max_examples = each(0, 1, 2, 9)
  report = tablediff.compare_lists(
    exact_columns(["name"]),
    rows(["1 a", "2 a", "3 a", "4 a", "5 a", "6 a", "7 a", "7 b", "7 c"]),
    rows(["1 b", "2 b", "3 b"]),
    Options { max_examples },
  )

  expect report.columns[0].changed == 3 and report.left.unmatched == 3
  expect report.columns[0].examples.map(pair => pair.key) == [1, 2, 3].first_items(max_examples)
  expect report.unmatched_left_examples == rows(["4 a", "5 a", "6 a"]).first_items(max_examples)
  expect report.duplicate_examples.flat_map(duplicate => duplicate.left.first_rows)
    == rows(["7 a", "7 b", "7 c"]).first_items(max_examples)
}
