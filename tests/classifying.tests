import tablediff { Counts, OutOfOrder, Report, Row, WrongWidth }
import time { Date }
import ./helpers { exact_columns, rows }

fn compare(left: [Str], right: [Str]) -> Report<Int> {
  tablediff.compare_lists(exact_columns(["name"]), rows(left), rows(right))
}

test "each row is equal, changed, unmatched or a duplicate" {
  report = compare(
    ["1 Ann", "2 Bob", "3 Cy", "5 Eve", "5 Eve"],
    ["1 Ann", "2 Rob", "4 Di", "5 Eve", "6 Flo"],
  )

  expect report.left == Counts { rows: 5, equal: 1, changed: 1, unmatched: 1, duplicate: 2 }
  expect report.right == Counts { rows: 5, equal: 1, changed: 1, unmatched: 2, duplicate: 1 }
  expect not report.is_intact()
}

test "a faithful copy is intact, even of nothing" {
  expect compare(["1 Ann", "2 -"], ["1 Ann", "2 -"]).is_intact()
  expect compare([], []).is_intact()
}

test "a copy that lost or gained a row isn't intact" {
  expect not compare(["1 Ann", "2 Bob"], ["1 Ann"]).is_intact()
  expect not compare([], ["1 Ann"]).is_intact()
}

test "duplicates aren't paired, even if both sources have the same ones" {
  report = compare(["1 Ann", "1 Bob"], ["1 Ann", "1 Bob"])
  expect report.left == Counts { rows: 2, duplicate: 2 } and report.right == report.left
  expect not report.is_intact()
}

test "a repeated key is a duplicate, even if the other source lacks it" {
  report = compare([], ["1 Ann", "1 Ann"])
  expect report.left == Counts {} and report.right == Counts { rows: 2, duplicate: 2 }
}

test "with no columns, only the keys are compared" {
  report = tablediff.compare_lists([], rows(["1", "2"]), rows(["2"]))
  expect report.left == Counts { rows: 2, equal: 1, unmatched: 1 }
}

test "a key that's out of order is named, even after the other source has ended" {
  expect compare(["1 Ann"], ["1 Ann", "8 Hal", "9 Ida", "2 Bob"]) fails OutOfOrder {
    side: :right,
    row_number: 4,
    key: 2,
    previous_key: 9,
  }
}

test "a key that comes back after another is out of order" {
  expect compare(["1 Ann", "2 Bob", "1 Ann"], ["1 Ann", "2 Bob"]) fails OutOfOrder {
    side: :left,
    row_number: 3,
    key: 1,
    previous_key: 2,
  }
}

test "a row of the wrong width is refused, even if it has no counterpart" {
  expect compare(["1 Ann", "2 Bob Lee"], ["1 Ann"]) fails WrongWidth {
    side: :left,
    row_number: 2,
    key: 2,
    cell_count: 2,
    column_count: 1,
  }
}

fn keyed<K: Copy + Owned>(keys: [K]) -> List<Row<K>> { keys.map(key => Row { key, cells: [] }) }

test "a key of several parts is ordered by each in turn" {
  sorted = keyed<(Text, Int)>([("east", 9), ("east", 10), ("west", 1)])
  expect tablediff.compare_lists([], sorted, sorted).is_intact()

  _ = tablediff.compare_lists([], sorted.reversed(), sorted) catch e {
    expect "{e}"
      == `key ("east", 10) is out of order: it follows ("west", 1), in row 2 of the left source`
    return
  }

  panic("the reversed rows were accepted")
}

test "text keys are ordered by their bytes, and not as numbers" {
  expect tablediff.compare_lists([], keyed<Text>(["9", "10"]), []) fails OutOfOrder {
    key: "10",
    ..,
  }
}

fn dates(texts: [Str]) -> List<Date> {
  texts.map(text => Date.parse(text) else panic("not a date: {text}"))
}

test "date keys are paired in the calendar's order, across the end of a month and a year" {
  report = tablediff.compare_lists(
    [],
    keyed(dates(["2026-11-30", "2026-12-01", "2026-12-31", "2027-01-01"])),
    keyed(dates(["2026-12-01", "2026-12-31", "2026-12-31", "2027-01-01", "9999-01-01"])),
  )

  expect report.left == Counts { rows: 4, equal: 2, unmatched: 1, duplicate: 1 }
  expect report.right == Counts { rows: 5, equal: 2, unmatched: 1, duplicate: 2 }
  expect "{report}".contains("Only on the left:\n  key 2026-11-30:\n")
}

test "a date that's out of order is named, though its month and day are later" {
  _ = tablediff.compare_lists([], [], keyed(dates(["2027-01-01", "2026-12-31"]))) catch e {
    expect "{e}"
      == "key 2026-12-31 is out of order: it follows 2027-01-01, in row 2 of the right source"
    return
  }

  panic("the rows were accepted")
}

test "keys of several parts are only the same if every part is" {
  [first, second] = dates(["2027-01-05", "2027-01-06"]) else panic("there are two")
  report = tablediff.compare_lists(
    [],
    keyed<(Text, Date, Int)>([("east", first, 1), ("east", first, 2), ("east", second, 1)]),
    keyed<(Text, Date, Int)>([("east", first, 2), ("east", second, 2), ("west", first, 1)]),
  )

  expect report.left == Counts { rows: 3, equal: 1, unmatched: 2 } and report.right == report.left
}

test "keys of raw bytes are compared, and a refusal that's caught has the key" {
  low = Row<[u8; 2]> { key: [0, 255], cells: [] }
  high = Row<[u8; 2]> { key: [1, 0], cells: [] }
  report = tablediff.compare_lists([], [low, high], [high])
  expect report.left.equal == 1 and report.unmatched_left_examples == [low]
  expect tablediff.compare_lists([], [high, low], []) fails OutOfOrder { key: [0, 255], .. }
}

test "if both sources are out of order, the fault that's read first is named" {
  (left, side) = each((["1", "5", "4"][..], "right"), (["2", "1"][..], "left"))
  refusal = ("{tablediff.compare_lists([], rows(left), rows(["2", "1"]))}") catch e { "{e}" }
  expect refusal == "key 1 is out of order: it follows 2, in row 2 of the {side} source"
}

test "if both first rows have the wrong width, the left's is named, though its key is higher" {
  refusal = ("{tablediff.compare_lists([], rows(["9 a"]), rows(["1 a"]))}") catch e { "{e}" }
  expect refusal == "key 9 has 1 cell for 0 columns, in row 1 of the left source"
}
