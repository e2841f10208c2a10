import tablediff { Column, Options, Report, Row }
import ./helpers { exact_columns, rows }

// Each pattern is a row's new cells, which were all "0" before. The keys count from 1.
fn compare(patterns: [Str], options: Options = Options {}) -> Report<Int> {
  var left = List<Text>(), right = List<Text>()
  for at, pattern in patterns {
    left.push("{at + 1} 0 0 0")
    right.push("{at + 1} {pattern}")
  }

  tablediff.compare_lists(
    exact_columns(["city", "zip", "phone"]),
    rows(left.map(line => line[..])),
    rows(right.map(line => line[..])),
    options,
  )
}

fn summary(report: Report<Int>) -> List<Text> {
  report.combinations.map(it => "{it.columns.join("+")} {it.count} {it.examples.map(p => p.key)}")
}

test "the commonest combination comes first, with its first few rows" {
  report = compare(["0 0 1", "1 1 0", "0 0 0", "2 2 0", "1 1 0", "1 1 0"])
  expect summary(report) == ["city+zip 4 [2, 4, 5]", "phone 1 [1]"]
}

test "a row counts toward its whole combination, and not toward the parts" {
  expect summary(compare(["1 1 1", "1 1 1", "1 0 0"])) == ["city+zip+phone 2 [1, 2]", "city 1 [3]"]
}

test "of two equally common combinations, the one that was seen first comes first" {
  expect summary(compare(["0 0 1", "1 0 0", "1 0 0", "0 0 1"]))
    == ["phone 2 [1, 4]", "city 2 [2, 3]"]
}

test "combinations that aren't listed are still counted" {
  report = compare(["1 0 0", "0 1 0", "0 0 1", "0 0 1"], Options { max_combinations: 1 })
  expect summary(report) == ["phone 2 [3, 4]"]
  expect report.combination_count == 3 and report.left.changed == 4
}

test "equal rows have no combination" {
  report = compare(["0 0 0"])
  expect report.combinations.is_empty() and report.combination_count == 0
}

// Row n has its only change in column n / 4, so that twelve combinations have four rows each.
fn with_one_change(key: Int) -> Row<Int> {
  Row { key, cells: List.filled_by(12, at => some(if at == key / 4 { "new" } else { "old" })) }
}

test "without options, a report lists 10 combinations with 3 examples each" {
  columns = List.filled_by(12, at => Column.exact("{at}"))
  left = List.filled_by(48, key => Row<Int> { key, cells: List.filled_by(12, _ => some("old")) })
  right = List.filled_by(48, key => with_one_change(key))
  report = tablediff.compare_lists(columns, left, right)
  expect report.combination_count == 12
  expect report.combinations.map(it => it.examples.size) == List.filled(10, 3)

  // `compare` has a default of its own.
  var lefts = left.reversed(), rights = right.reversed()
  expect tablediff.compare(columns, () => lefts.pop(), () => rights.pop()) == report
}

test "two columns with the same name are counted apart" {
  report = tablediff.compare_lists(
    exact_columns(["x", "x"]),
    rows(["1 a b", "2 a b"]),
    rows(["1 A b", "2 a B"]),
  )

  expect report.columns.map(column => column.changed) == [1, 1]
  expect report.combinations.map(it => "{it.positions} {it.count}") == ["[0] 1", "[1] 1"]
  expect "{report}".contains("""
    Columns that changed together:
      x: 1 row
        key 1: x "a" -> "A"
      x: 1 row
        key 2: x "b" -> "B"

    """)
}
