import tablediff { Counts, OutOfOrder, Report, Row, WrongWidth }
import time { Date }
import ./helpers { exact_columns, row, rows }

fn compare(left: [Str], right: [Str]) -> Report<Int> {
  tablediff.compare_lists(exact_columns(["name"]), rows(left), rows(right))
}

test "each row is equal, changed, unmatched or a duplicate" {
  report = compare(
    ["1 Ann", "2 Bob", "3 Cy", "5 Eve", "5 Eve"],
    ["1 Ann", "2 Rob", "4 Di", "5 Eve", "6 Flo"],
  )

  expect report.left == Counts { rows: 5, equal: 1, changed: 1, unmatched: 1, duplicate: 2 }
  expect report.right == Counts { rows: 5, equal: 1, changed: 1, unmatched: 2, duplicate: 1 }
  expect not report.is_intact()
}

test "a faithful copy is intact, even of nothing" {
  expect compare(["1 Ann", "2 -"], ["1 Ann", "2 -"]).is_intact()
  expect compare([], []).is_intact()
}

test "a copy that lost or gained a row isn't intact" {
  expect not compare(["1 Ann", "2 Bob"], ["1 Ann"]).is_intact()
  expect not compare([], ["1 Ann"]).is_intact()
}

test "duplicates aren't paired, even if both sources have the same ones" {
  report = compare(["1 Ann", "1 Bob"], ["1 Ann", "1 Bob"])
  expect report.left == Counts { rows: 2, duplicate: 2 } and report.right == report.left
  expect not report.is_intact()
}

test "a repeated key is a duplicate, even if the other source lacks it" {
  report = compare([], ["1 Ann", "1 Ann"])
  expect report.left == Counts {} and report.right == Counts { rows: 2, duplicate: 2 }
}

test "with no columns, only the keys are compared" {
  report = tablediff.compare_lists([], rows(["1", "2"]), rows(["2"]))
  expect report.left == Counts { rows: 2, equal: 1, unmatched: 1 }
}

test "a key that's out of order is named, even after the other source has ended" {
  expect compare(["1 Ann"], ["1 Ann", "8 Hal", "9 Ida", "2 Bob"]) fails OutOfOrder {
    side: :right,
    row_number: 4,
    key: 2,
    previous_key: 9,
  }
}

test "a key that comes back after another is out of order" {
  expect compare(["1 Ann", "2 Bob", "1 Ann"], ["1 Ann", "2 Bob"]) fails OutOfOrder {
    side: :left,
    row_number: 3,
    key: 1,
    previous_key: 2,
  }
}

test "a row of the wrong width is refused, even if it has no counterpart" {
  expect compare(["1 Ann", "2 Bob Lee"], ["1 Ann"]) fails WrongWidth {
    side: :left,
    row_number: 2,
    key: 2,
    cell_count: 2,
    column_count: 1,
  }
}

fn keyed<K: Copy + Owned>(keys: [K]) -> List<Row<K>> { keys.map(key => Row { key, cells: [] }) }

test "a key of several parts is ordered by each in turn" {
  sorted = keyed<(Text, Int)>([("east", 9), ("east", 10), ("west", 1)])
  expect tablediff.compare_lists([], sorted, sorted).is_intact()

  _ = tablediff.compare_lists([], sorted.reversed(), sorted) catch e {
    expect "{e}"
      == `key ("east", 10) is out of order: it follows ("west", 1), in row 2 of the left source`
    return
  }

  panic("the reversed rows were accepted")
}

test "text keys are ordered by their bytes, and not as numbers" {
  expect tablediff.compare_lists([], keyed<Text>(["9", "10"]), []) fails OutOfOrder {
    key: "10",
    ..,
  }
}

fn dates(texts: [Str]) -> List<Date> {
  texts.map(text => Date.parse(text) else panic("not a date: {text}"))
}

test "date keys are paired in the calendar's order, across the end of a month and a year" {
  report = tablediff.compare_lists(
    [],
    keyed(dates(["2026-11-30", "2026-12-01", "2026-12-31", "2027-01-01"])),
    keyed(dates(["2026-12-01", "2026-12-31", "2026-12-31", "2027-01-01", "9999-01-01"])),
  )

  expect report.left == Counts { rows: 4, equal: 2, unmatched: 1, duplicate: 1 }
  expect report.right == Counts { rows: 5, equal: 2, unmatched: 1, duplicate: 2 }
  expect "{report}".contains("Only on the left:\n  key 2026-11-30:\n")
}

test "a date that's out of order is named, though its month and day are later" {
  _ = tablediff.compare_lists([], [], keyed(dates(["2027-01-01", "2026-12-31"]))) catch e {
    expect "{e}"
      == "key 2026-12-31 is out of order: it follows 2027-01-01, in row 2 of the right source"
    return
  }

  panic("the rows were accepted")
}

test "keys of several parts are only the same if every part is" {
  [first, second] = dates(["2027-01-05", "2027-01-06"]) else panic("there are two")
  report = tablediff.compare_lists(
    [],
    keyed<(Text, Date, Int)>([("east", first, 1), ("east", first, 2), ("east", second, 1)]),
    keyed<(Text, Date, Int)>([("east", first, 2), ("east", second, 2), ("west", first, 1)]),
  )

  expect report.left == Counts { rows: 3, equal: 1, unmatched: 2 } and report.right == report.left
}

// Returns the rows with the keys 1 to `size`, and counts how often it's asked.
fn next_counted(edit calls: Int, size: Int) -> Row<Int>? {
  calls += 1
  if calls <= size { row("{calls}") } else { none }
}

test "each source is read once, and isn't called after its end" {
  left_size = each(0..4)
  right_size = each(0..4)
  var left_calls = 0, right_calls = 0
  _ = tablediff.compare(
    [],
    () => next_counted(edit left_calls, left_size),
    () => next_counted(edit right_calls, right_size),
  )

  expect left_calls == left_size + 1 and right_calls == right_size + 1
}

data ConnectionLost {}

test "a source that fails isn't taken to have ended" {
  var left_calls = 0, right_calls = 0
  expect tablediff.compare(
    [],
    () => next_counted(edit left_calls, 3),
    () => some(next_counted(edit right_calls, 3) else fail ConnectionLost {}),
  ) fails ConnectionLost {}
}

type Fault = lost | out_of_order | wrong_width

// Like `next_counted`, but one call goes wrong, if `faulty_call` isn't 0.
type FaultySource { size: Int, fault: Fault, faulty_call: Int = 0, calls: Int = 0 }

fn FaultySource.next(edit self) -> Row<Int>? {
  next = next_counted(edit @calls, @size)
  Watcher.saw_call(@calls == @faulty_call)
  if @calls != @faulty_call { return next }

  match @fault {
    :lost => fail ConnectionLost {}
    :out_of_order => row("0")
    :wrong_width => row("{@calls} extra")
  }
}

// Its calls are those of both sources, in the order that they were made.
port Watcher {
  saw_call(is_faulty: Bool)
}

test "a fault anywhere in either source is passed on, and nothing is read after it" {
  fault = each(Fault.all)
  faulty_call = each(1..=4)
  if fault == :out_of_order and faulty_call == 1 { return }  // A first row follows nothing.

  var left = FaultySource { size: 3, fault, faulty_call }
  var right = FaultySource { size: each(0, 2, 5), fault }
  if each(false, true) { swap(edit left, edit right) }

  _ = tablediff.compare([], () => left.next(), () => right.next()) catch e {
    expect fault == match e {
      ConnectionLost(_) => Fault.lost
      OutOfOrder(_) => Fault.out_of_order
      WrongWidth(_) => Fault.wrong_width
    }

    expect Watcher.saw_call.calls.last() is some(call) and call.args.is_faulty
    return
  }

  panic("there was a report")
}

test "keys of raw bytes are compared, and a refusal that's caught has the key" {
  low = Row<[u8; 2]> { key: [0, 255], cells: [] }
  high = Row<[u8; 2]> { key: [1, 0], cells: [] }
  report = tablediff.compare_lists([], [low, high], [high])
  expect report.left.equal == 1 and report.unmatched_left_examples == [low]
  expect tablediff.compare_lists([], [high, low], []) fails OutOfOrder { key: [0, 255], .. }
}

test "if both sources are out of order, the fault that's read first is named" {
  (left, side) = each((["1", "5", "4"][..], "right"), (["2", "1"][..], "left"))
  refusal = ("{tablediff.compare_lists([], rows(left), rows(["2", "1"]))}") catch e { "{e}" }
  expect refusal == "key 1 is out of order: it follows 2, in row 2 of the {side} source"
}

test "if both first rows have the wrong width, the left's is named, though its key is higher" {
  refusal = ("{tablediff.compare_lists([], rows(["9 a"]), rows(["1 a"]))}") catch e { "{e}" }
  expect refusal == "key 9 has 1 cell for 0 columns, in row 1 of the left source"
}
