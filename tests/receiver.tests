import tablediff { Column, Counts, Difference, Options, Pair, PairedRows, Report, Row }
import ./helpers { exact_columns, row, rows }

data Outcome { report: Report<Int>, handed: List<Difference<Int>> }

// Runs a comparison of lists and one of streams, which have to agree.
fn receive_all(
  columns: [Column],
  left: [Str],
  right: [Str],
  options: Options = Options {},
  with_tolerated: Bool = false,
) -> Outcome {
  var handed = List<Difference<Int>>()
  report = tablediff.compare_lists_with_receiver(
    columns,
    rows(left),
    rows(right),
    it => handed.push(it),
    options,
    with_tolerated,
  )
  expect report == tablediff.compare_lists(columns, rows(left), rows(right), options)

  var lefts = rows(left).reversed(), rights = rows(right).reversed()
  var streamed = List<Difference<Int>>()
  expect report == tablediff.compare_with_receiver(
    columns,
    () => lefts.pop(),
    () => rights.pop(),
    it => streamed.push(it),
    options,
    with_tolerated,
  )
  expect streamed == handed

  Outcome { report, handed }
}

fn pair(left: Str, right: Str) -> Pair<Int> {
  Frozen.of(PairedRows { key: row(left).key, left: row(left).cells, right: row(right).cells })
}

fn account_columns() -> List<Column> {
  [Column.exact("zip"), Column.case_blind("email"), Column.within("balance", 0.01)]
}

const before: [Str] = ["1 0150 Ann@x 10.00", "2 5003 - 7.50", "3 7010 c@x 1", "5 9008 e@x 3"]
const after: [Str] = ["1 150 ann@x 10.02", "2 5003 - 7.5", "4 8001 d@x 2", "5 9008 e@x 3"]

test "changed and unmatched rows are handed over whole, in the order of their keys" {
  Outcome { report, handed } = receive_all(account_columns(), before, after)
  expect handed == [
    :changed(pair("1 0150 Ann@x 10.00", "1 150 ann@x 10.02"), [0, 2], [1]),
    :unmatched(:left, row("3 7010 c@x 1")),
    :unmatched(:right, row("4 8001 d@x 2")),
  ]

  expect handed.map(it => it.key()) == [1, 3, 4]
  expect report.left == Counts { rows: 4, equal: 2, changed: 1, unmatched: 1 }
  expect report.right == report.left
}

test "tolerated pairs come if they're asked for, and still count as equal" {
  Outcome { report, handed } = receive_all(account_columns(), before, after, with_tolerated: true)
  expect handed == [
    :changed(pair("1 0150 Ann@x 10.00", "1 150 ann@x 10.02"), [0, 2], [1]),
    :tolerated(pair("2 5003 - 7.50", "2 5003 - 7.5"), [2]),
    :unmatched(:left, row("3 7010 c@x 1")),
    :unmatched(:right, row("4 8001 d@x 2")),
  ]

  expect handed.map(it => it.key()) == [1, 2, 3, 4]
  expect report.left == Counts { rows: 4, equal: 2, changed: 1, unmatched: 1 }
  expect report.right == report.left
}

test "tolerated pairs don't come by default" {
  var lefts = rows(before[1..2]), rights = rows(after[1..2]), calls = 0
  _ = tablediff.compare_lists_with_receiver(account_columns(), lefts, rights, _ => calls += 1)
  _ = tablediff.compare_with_receiver(
    account_columns(),
    () => lefts.pop(),
    () => rights.pop(),
    _ => calls += 1,
  )
  expect calls == 0
}

test "each row of a duplicate key is handed over, the left's first, whatever the limits" {
  outcome = receive_all(
    exact_columns(["name"]),
    ["1 a", "2 b", "2 c", "3 d"],
    ["1 a", "1 a", "2 b", "4 f", "4 e"],
    each(Options {}, Options { max_examples: 0, max_combinations: 0 }),
  )

  expect outcome.handed == [
    :duplicate(:left, row("1 a")),
    :duplicate(:right, row("1 a")),
    :duplicate(:right, row("1 a")),
    :duplicate(:left, row("2 b")),
    :duplicate(:left, row("2 c")),
    :duplicate(:right, row("2 b")),
    :unmatched(:left, row("3 d")),
    :duplicate(:right, row("4 f")),
    :duplicate(:right, row("4 e")),
  ]
}

data DiskFull {}

test "a receiver that fails stops the comparison" {
  var given = 0, calls = 0
  expect tablediff.compare_with_receiver(
    [],
    () => {
      if given == 1000 { return none }
      given += 1
      row("{given}")
    },
    () => none,
    _ => {
      calls += 1
      if calls == 3 { fail DiskFull {} }
    },
  ) fails DiskFull {}

  expect calls == 3 and given <= 4
}

test "with a receiver, a key that's out of order is still named" {
  _ = receive_all([], ["1", "2", "3"], ["1", "3", "2"]) catch e {
    expect "{e}" == "key 2 is out of order: it follows 3, in row 3 of the right source"
    return
  }

  panic("the rows were accepted")
}
