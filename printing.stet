// Lays a report out as text, for a person to read.

part of tablediff

import unicode
import ./escaping { label, literal }

Report<K: Shown + Copy + Owned> is Shown {
  fn text(self) -> Text {
    sections = [
      if @is_intact() { "The data is intact." } else { "The data differs." },
      counts_table(@left, @right),
      columns_table(@columns),
      combinations_section(self),
      section("Changes in each column:", column_examples(@columns)),
      section("Only on the left:", unmatched_lines(@unmatched_left_examples, @left.unmatched)),
      section("Runs only on the left:", run_lines(@left_runs, @left_run_count)),
      section("Only on the right:", unmatched_lines(@unmatched_right_examples, @right.unmatched)),
      section("Runs only on the right:", run_lines(@right_runs, @right_run_count)),
      section("Duplicate keys:", duplicate_key_lines(@duplicate_examples, @duplicate_key_count)),
    ]

    sections.filter(text => not text.is_empty()).join("\n\n")
  }
}

fn counts_table(left: Counts, right: Counts) -> Text {
  table_of(
    ["rows", "left", "right"],
    [
      ("equal", left.equal, right.equal),
      ("changed", left.changed, right.changed),
      ("unmatched", left.unmatched, right.unmatched),
      ("duplicate", left.duplicate, right.duplicate),
      ("total", left.rows, right.rows),
    ],
  )
}

fn columns_table<K: Owned>(columns: [ColumnSummary<K>]) -> Text {
  if columns.is_empty() { return "" }
  table_of(
    ["column", "changed", "tolerated"],
    columns.map(column => (column.name, column.changed, column.tolerated)),
  )
}

// `format_table` makes the names safe to print by itself.
fn table_of(take heading: List<Text>, rows: [(Text, Size, Size)]) -> Text {
  var lines: List<List<Text>> = [heading]
  for (name, first, second) in rows {
    lines.push([name, first.with_commas(), second.with_commas()])
  }

  unicode.format_table(lines, [:left, :right, :right]).trim_end()
}

fn combinations_section<K: Shown + Copy + Owned>(report: Report<K>) -> Text {
  names = report.columns.map(column => label(column.name))
  var lines = List<Text>()
  for combination in report.combinations {
    lines.push("{label(combination.columns.join(" + "))}: {rows_phrase(combination.count)}")
    for pair in combination.examples {
      changes = combination.positions.map(at => "{names[at]} {change(pair, at)}")
      lines.push("  key {literal(pair.key)}: {changes.join(", ")}")
    }
  }

  unlisted = report.combination_count - report.combinations.size
  if unlisted > 0 {
    row_count = report.left.changed - report.combinations.sum(combination => combination.count)
    lines.push(
      "{unlisted.with_noun("other combination", "other combinations")}: {rows_phrase(row_count)}"
    )
  }

  section("Columns that changed together:", lines)
}

fn column_examples<K: Shown + Copy + Owned>(columns: [ColumnSummary<K>]) -> List<Text> {
  var lines = List<Text>()
  for at, column in columns {
    if not column.examples.is_empty() {
      lines.push("{label(column.name)}: {rows_phrase(column.changed)}")
    }

    for pair in column.examples { lines.push("  key {literal(pair.key)}: {change(pair, at)}") }
  }

  lines
}

fn unmatched_lines<K: Shown + Copy>(rows: [Row<K>], count: Size) -> List<Text> {
  rows.map(row => "key {literal(row.key)}: {cells_text(row.cells)}")
    + unlisted_line(rows.size, count, "more", "more")
}

fn run_lines<K: Shown + Copy>(runs: [Run<K>], count: Size) -> List<Text> {
  runs.map(run => run_line(run)) + unlisted_line(runs.size, count, "more run", "more runs")
}

fn run_line<K: Shown + Copy>(run: Run<K>) -> Text {
  "keys {literal(run.first_key)} to {literal(run.last_key)}: {rows_phrase(run.row_count)}"
}

fn duplicate_key_lines<K: Shown + Copy>(duplicates: [Duplicate<K>], count: Size) -> List<Text> {
  duplicates.flat_map(duplicate => duplicate_lines(duplicate))
    + unlisted_line(duplicates.size, count, "more key", "more keys")
}

fn duplicate_lines<K: Shown + Copy>(duplicate: Duplicate<K>) -> List<Text> {
  var lines: List<Text> = [
    "key {literal(duplicate.key)}: {rows_phrase(duplicate.left.count)} on the left, "
      + "{duplicate.right.count.with_commas()} on the right",
  ]

  for row in duplicate.left.first_rows { lines.push("  left:  {cells_text(row.cells)}") }
  for row in duplicate.right.first_rows { lines.push("  right: {cells_text(row.cells)}") }
  lines
}

// The line that ends a list that's cut short. There's none for a list that's whole or empty.
fn unlisted_line(listed: Size, count: Size, singular: Str, plural: Str) -> List<Text> {
  if 0 < listed < count { ["and {(count - listed).with_noun(singular, plural)}"] } else { [] }
}

// A section with no lines is left out. A line is trimmed since a row may have no cells to follow
// its key.
fn section(heading: Str, lines: [Text]) -> Text {
  if lines.is_empty() { return "" }
  heading + lines.map(line => "\n  {line.trim_end()}").join("")
}

fn rows_phrase(count: Int) -> Text { count.with_noun("row", "rows") }

fn change<K: Owned>(pair: Pair<K>, at: Int) -> Text {
  "{cell_text(pair.left[at])} -> {cell_text(pair.right[at])}"
}

fn cells_text(cells: [Cell]) -> Text { cells.map(cell => cell_text(cell)).join(", ") }

fn cell_text(cell: Cell) -> Text {
  if cell is some(text) { literal(text) } else { "null" }
}
