// Checks the memory that a few large rows take. It's apart from large.stet so that it has a peak of
// its own.

import tablediff { Column, Row }
import ./checks { check, check_memory, megabyte }

// Postgres allows a table this many columns. The two sources have under 100 KB of text.
fn every_column_changed() {
  report = tablediff.compare_lists(
    List.filled_by(1600, at => Column.exact("column {at}")),
    List.filled_by(3, key => Row<Int> { key, cells: List.filled(1600, some("old")) }),
    List.filled_by(3, key => Row<Int> { key, cells: List.filled(1600, some("new")) }),
  )

  check(report.columns.all(column => column.examples.size == 3), "the examples of a wide table")
}

fn main() {
  check_memory("three rows of 1,600 columns", 4 * megabyte, () => every_column_changed())
}
