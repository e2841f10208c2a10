// Compares sources that are made up as they're read, at sizes that the other tests don't reach. It
// checks the answers, and the figures that README.md gives for memory.

import tablediff { Column, Counts, Row }
import ./checks { check, check_memory, megabyte, next_below }

fn customer(id: Int) -> Row<Int> {
  Row { key: id, cells: ["Name {id}", "User{id}@example.com", "{id}.50"] }
}

// One name in 1,000 is lost, and one balance in 100 is wrong.
fn moved_customer(id: Int) -> Row<Int> {
  name: Text? = if id % 1000 == 0 { none } else { "Name {id}" }
  balance = if id % 100 == 0 { "{id}.52" } else { "{id}.5" }
  Row { key: id, cells: [name, "user{id}@example.com", balance] }
}

fn long_table() {
  var left_at = 0, right_at = 0
  report = tablediff.compare(
    [Column.exact("name"), Column.case_blind("email"), Column.within("balance", 0.01)],
    () => next_below(edit left_at, 2_000_005).map(id => customer(id)),
    () => next_below(edit right_at, 2_000_000).map(id => moved_customer(id)),
  )

  expected = Counts { rows: 2_000_005, equal: 1_980_000, changed: 20_000, unmatched: 5 }
  check(report.left == expected, "the counts of a long table")
  check(report.combinations.map(it => it.count) == [18_000, 2000], "its combinations")
}

fn one_key_throughout() {
  var left_at = 0, right_at = 0
  report = tablediff.compare(
    [Column.exact("name"), Column.exact("email"), Column.exact("balance")],
    () => next_below(edit left_at, 2_000_000).map(_ => customer(7)),
    () => next_below(edit right_at, 1).map(_ => customer(7)),
  )

  check(report.left.duplicate == 2_000_000 and report.right.duplicate == 1, "one repeated key")
  check(report.duplicate_key_count == 1, "that it counts once")
}

// Every row is a finding, so each list of examples would grow if it had no limit. Of every three
// keys, one is only on the left, one is only on the right, and one has changed.
fn nothing_equal() {
  var left_at = 0, right_at = 0
  report = tablediff.compare(
    [Column.exact("name"), Column.exact("email"), Column.exact("balance")],
    () => next_below(edit left_at, 1_000_000).map(at => customer(at / 2 * 3 + at % 2 * 2)),
    () => next_below(edit right_at, 1_000_000).map(at => moved_customer(at / 2 * 3 + at % 2 + 1)),
  )

  expected = Counts { rows: 1_000_000, changed: 500_000, unmatched: 500_000 }
  check(report.left == expected and report.right == expected, "a table with nothing equal")
}

fn every_key_repeated() {
  var left_at = 0, right_at = 0
  report = tablediff.compare(
    [Column.exact("name"), Column.exact("email"), Column.exact("balance")],
    () => next_below(edit left_at, 500_000).map(at => customer(at)),
    () => next_below(edit right_at, 1_000_000).map(at => customer(at / 2)),
  )

  check(report.left.duplicate == 500_000 and report.right.duplicate == 1_000_000, "repeated keys")
  check(report.duplicate_key_count == 500_000, "how many there are")
  check("{report}".ends_with("\n  and 499,997 more keys"), "how many aren't listed")
}

// Column n has changed if bit n of the pattern is set.
fn wide_row(key: Int, pattern: Int) -> Row<Int> {
  Row { key, cells: List.filled_by(40, bit => some("value {(pattern >> bit) & 1}")) }
}

fn a_combination_for_each_row() {
  var left_at = 0, right_at = 0
  report = tablediff.compare(
    List.filled_by(40, bit => Column.exact("column {bit}")),
    () => next_below(edit left_at, 500_000).map(key => wide_row(key, 0)),
    () => next_below(edit right_at, 500_000).map(key => wide_row(key, min(key + 1, 499_999))),
  )

  check(report.combination_count == 499_999, "the number of combinations")
  check(report.combinations[0].examples.map(pair => pair.key) == [499_998, 499_999], "the last one")
}

fn long_numbers() {
  column = Column.within("amount", 0.01)
  nines = "9".repeat(200_000)
  check(column.matches("{nines}.99", "1e200000"), "a long number that's within the tolerance")
  check(not column.matches("{nines}.98", "1e200000"), "a long number that isn't")
}

fn main() {
  check_memory("tables with few combinations", 1 * megabyte, () => {
    long_table()
    one_key_throughout()
    nothing_equal()
    every_key_repeated()
  })

  check_memory("half a million combinations", 90 * megabyte, () => a_combination_for_each_row())
  long_numbers()
}
