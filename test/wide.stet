// Checks the memory that a few large rows take. It's apart from large.stet so that it has a peak of
// its own.

import tablediff { Column, Options, Row }
import ./checks { check, check_memory, megabyte }

// Postgres allows a table this many columns. The two sources have under 100 KB of text.
fn every_column_changed() {
  report = tablediff.compare_lists(
    List.filled_by(1600, at => Column.exact("column {at}")),
    List.filled_by(3, at => Row<Text> { key: "{at}", cells: List.filled(1600, some("old")) }),
    List.filled_by(3, at => Row<Text> { key: "{at}", cells: List.filled(1600, some("new")) }),
  )

  check(report.columns.all(column => column.examples.size == 3), "the examples of a wide table")
}

// Where most of a row's text is.
type Bulk = in_key | in_equal_cell | in_changed_cell | spread

data Shape { rows: Size, columns: Size, bulk: Bulk }

// A source of about a megabyte. Two with different letters differ in every column but the first.
fn source(shape: Shape, letter: Str) -> List<Row<Text>> {
  row_bytes = megabyte / shape.rows
  List.filled_by(shape.rows, number => Row {
    key: number.zero_pad(2) + "k".repeat(if shape.bulk == :in_key { row_bytes } else { 0 }),
    cells: List.filled_by(shape.columns, at => {
      size = match (shape.bulk, at) {
        (:in_equal_cell, 0) | (:in_changed_cell, 1) => row_bytes
        (:spread, _) => row_bytes / shape.columns
        else => 1
      }

      some((if at == 0 { "=" } else { letter }).repeat(size))
    }),
  })
}

// Every row is an example, in many lists at once. However it's shaped, it may only be held once.
fn every_row_shown(shape: Shape) {
  report = tablediff.compare_lists(
    List.filled_by(shape.columns, at => Column.exact("column {at}")),
    source(shape, "a"),
    source(shape, "b"),
    Options { max_examples: shape.rows },
  )

  check(report.columns[1..].all(column => column.examples.size == shape.rows), "{shape}")
}

fn every_shape() {
  for rows in [1, 3, 20] {
    for columns in [2, 20, 200] {
      for bulk in Bulk.all { every_row_shown(Shape { rows, columns, bulk }) }
    }
  }
}

fn main() {
  check_memory("three rows of 1,600 columns", 4 * megabyte, () => every_column_changed())

  // The sources and the report take 2 MB each. The rest allows for what the allocator keeps.
  check_memory("2 MB of rows, in any shape", 16 * megabyte, () => every_shape())
}
