// Each row is counted as one of four things, or else is refused.

import tablediff { Counts, OutOfOrder, Report, WrongWidth }
import ./helpers { exact_columns, refusal_of, rows }

fn compare(left: [Str], right: [Str]) -> Report<Int> {
  tablediff.compare_lists(exact_columns(["name"]), rows(left), rows(right))
}

test "each row is equal, changed, unmatched or a duplicate" {
  report = compare(
    ["1 Ann", "2 Bob", "3 Cy", "5 Eve", "5 Eve"],
    ["1 Ann", "2 Rob", "4 Di", "5 Eve", "6 Flo"],
  )

  expect report.left == Counts { rows: 5, equal: 1, changed: 1, unmatched: 1, duplicate: 2 }
  expect report.right == Counts { rows: 5, equal: 1, changed: 1, unmatched: 2, duplicate: 1 }
  expect not report.is_intact()
}

test "a faithful copy is intact, even of nothing" {
  expect compare(["1 Ann", "2 -"], ["1 Ann", "2 -"]).is_intact()
  expect compare([], []).is_intact()
}

test "a copy that lost or gained a row isn't intact" {
  expect not compare(["1 Ann", "2 Bob"], ["1 Ann"]).is_intact()
  expect not compare([], ["1 Ann"]).is_intact()
}

test "duplicates aren't paired, even if both sources have the same ones" {
  report = compare(["1 Ann", "1 Bob"], ["1 Ann", "1 Bob"])
  expect report.left == Counts { rows: 2, duplicate: 2 } and report.right == report.left
  expect not report.is_intact()
}

test "a repeated key is a duplicate, even if the other source lacks it" {
  report = compare([], ["1 Ann", "1 Ann"])
  expect report.left == Counts {} and report.right == Counts { rows: 2, duplicate: 2 }
}

test "with no columns, only the keys are compared" {
  report = tablediff.compare_lists([], rows(["1", "2"]), rows(["2"]))
  expect report.left == Counts { rows: 2, equal: 1, unmatched: 1 }
}

test "a key that's out of order is named, even after the other source has ended" {
  expect compare(["1 Ann"], ["1 Ann", "8 Hal", "9 Ida", "2 Bob"]) fails OutOfOrder {
    side: :right,
    row_number: 4,
    key: 2,
    previous_key: 9,
  }
}

test "a key that comes back after another is out of order" {
  expect compare(["1 Ann", "2 Bob", "1 Ann"], ["1 Ann", "2 Bob"]) fails OutOfOrder {
    side: :left,
    row_number: 3,
    key: 1,
    previous_key: 2,
  }
}

test "a row of the wrong width is refused, even if it has no counterpart" {
  expect compare(["1 Ann", "2 Bob Lee"], ["1 Ann"]) fails WrongWidth {
    side: :left,
    row_number: 2,
    key: 2,
    cell_count: 2,
    column_count: 1,
  }
}

test "if both sources are out of order, the fault that's read first is named" {
  right = rows(["2", "1"])
  expect refusal_of(rows(["1", "5", "4"]), right)
    == "key 1 is out of order: it follows 2, in row 2 of the right source"
  expect refusal_of(rows(["2", "1"]), right)
    == "key 1 is out of order: it follows 2, in row 2 of the left source"
}

test "if both first rows have the wrong width, the left's is named, though its key is higher" {
  expect refusal_of(rows(["9 a"]), rows(["1 a"]))
    == "key 9 has 1 cell for 0 columns, in row 1 of the left source"
}
