// Each type of key is paired and ordered in its own way.

import tablediff { Counts, OutOfOrder, Row }
import time { Date }
import ./helpers { date, keyed, refusal_of }

test "text keys are ordered by their bytes, and not as numbers" {
  expect tablediff.compare_lists([], keyed<Text>(["9", "10"]), []) fails OutOfOrder {
    key: "10",
    ..,
  }
}

fn dates(texts: [Str]) -> List<Date> { texts.map(text => date(text)) }

test "date keys are paired in the calendar's order, across the end of a month and a year" {
  report = tablediff.compare_lists(
    [],
    keyed(dates(["2026-11-30", "2026-12-01", "2026-12-31", "2027-01-01"])),
    keyed(dates(["2026-12-01", "2026-12-31", "2026-12-31", "2027-01-01", "9999-01-01"])),
  )

  expect report.left == Counts { rows: 4, equal: 2, unmatched: 1, duplicate: 1 }
  expect report.right == Counts { rows: 5, equal: 2, unmatched: 1, duplicate: 2 }
  expect "{report}".contains("Only on the left:\n  key 2026-11-30:\n")
}

test "a date that's out of order is named, though its month and day are later" {
  expect refusal_of([], keyed(dates(["2027-01-01", "2026-12-31"])))
    == "key 2026-12-31 is out of order: it follows 2027-01-01, in row 2 of the right source"
}

test "a key of several parts is ordered by each in turn" {
  sorted = keyed<(Text, Int)>([("east", 9), ("east", 10), ("west", 1)])
  expect tablediff.compare_lists([], sorted, sorted).is_intact()
  expect refusal_of(sorted.reversed(), sorted)
    == `key ("east", 10) is out of order: it follows ("west", 1), in row 2 of the left source`
}

test "keys of several parts are only the same if every part is" {
  [first, second] = dates(["2027-01-05", "2027-01-06"]) else panic("there are two")
  report = tablediff.compare_lists(
    [],
    keyed<(Text, Date, Int)>([("east", first, 1), ("east", first, 2), ("east", second, 1)]),
    keyed<(Text, Date, Int)>([("east", first, 2), ("east", second, 2), ("west", first, 1)]),
  )

  expect report.left == Counts { rows: 3, equal: 1, unmatched: 2 } and report.right == report.left
}

test "keys of raw bytes are compared, and a refusal that's caught has the key" {
  low = Row<[u8; 2]> { key: [0, 255], cells: [] }
  high = Row<[u8; 2]> { key: [1, 0], cells: [] }
  report = tablediff.compare_lists([], [low, high], [high])
  expect report.left.equal == 1 and report.unmatched_left_examples == [low]
  expect tablediff.compare_lists([], [high, low], []) fails OutOfOrder { key: [0, 255], .. }
}
