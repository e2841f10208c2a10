// A report as text, for a person to read.

part of tablediff

import printf
import unicode

Report<K: Shown + Copy + Owned> is Shown {
  fn text(self) -> Text {
    sections = [
      if @is_intact() { "The data is intact." } else { "The data differs." },
      counts_table(@left, @right),
      columns_table(@columns),
      combinations_section(self),
      section("Changes in each column:", column_examples(@columns)),
      section("Only on the left:", unmatched_lines(@unmatched_left_examples, @left.unmatched)),
      section("Runs only on the left:", run_lines(@left_runs, @left_run_count)),
      section("Only on the right:", unmatched_lines(@unmatched_right_examples, @right.unmatched)),
      section("Runs only on the right:", run_lines(@right_runs, @right_run_count)),
      duplicates_section(@duplicate_examples, @duplicate_key_count),
    ]

    sections.filter(text => not text.is_empty()).join("\n\n")
  }
}

fn counts_table(left: Counts, right: Counts) -> Text {
  table_of(
    ["rows", "left", "right"],
    [
      ("equal", left.equal, right.equal),
      ("changed", left.changed, right.changed),
      ("unmatched", left.unmatched, right.unmatched),
      ("duplicate", left.duplicate, right.duplicate),
      ("total", left.rows, right.rows),
    ],
  )
}

fn columns_table<K: Owned>(columns: [ColumnSummary<K>]) -> Text {
  if columns.is_empty() { return "" }
  table_of(
    ["column", "changed", "tolerated"],
    columns.map(column => (column.name, column.changed, column.tolerated)),
  )
}

fn table_of(take heading: List<Text>, rows: [(Text, Size, Size)]) -> Text {
  var lines: List<List<Text>> = [heading]
  for (name, first, second) in rows {
    lines.push([name, first.with_commas(), second.with_commas()])
  }

  unicode.format_table(lines, [:left, :right, :right]).trim_end()
}

fn combinations_section<K: Shown + Copy + Owned>(report: Report<K>) -> Text {
  var lines = List<Text>()
  for combination in report.combinations {
    lines.push("{combination.columns.join(" + ")}: {rows_phrase(combination.count)}")
    for pair in combination.examples {
      changes = combination.positions.map(at => "{report.columns[at].name} {change(pair, at)}")
      lines.push("  key {literal(pair.key)}: {changes.join(", ")}")
    }
  }

  unlisted = report.combination_count - report.combinations.size
  if unlisted > 0 {
    row_count = report.left.changed - report.combinations.sum(combination => combination.count)
    lines.push(
      "{unlisted.with_noun("other combination", "other combinations")}: {rows_phrase(row_count)}"
    )
  }

  section("Columns that changed together:", lines)
}

fn column_examples<K: Shown + Copy + Owned>(columns: [ColumnSummary<K>]) -> List<Text> {
  var lines = List<Text>()
  for at, column in columns {
    if not column.examples.is_empty() { lines.push("{column.name}: {rows_phrase(column.changed)}") }
    for pair in column.examples { lines.push("  key {literal(pair.key)}: {change(pair, at)}") }
  }

  lines
}

fn unmatched_lines<K: Shown + Copy>(rows: [Row<K>], count: Size) -> List<Text> {
  var lines = rows.map(row => "key {literal(row.key)}: {cells_text(row.cells)}")
  if 0 < rows.size < count { lines.push("and {(count - rows.size).with_commas()} more") }
  lines
}

fn run_lines<K: Shown + Copy>(runs: [Run<K>], count: Size) -> List<Text> {
  var lines = runs.map(run => {
    "keys {literal(run.first_key)} to {literal(run.last_key)}: {rows_phrase(run.row_count)}"
  })

  if 0 < runs.size < count {
    lines.push("and {(count - runs.size).with_noun("more run", "more runs")}")
  }

  lines
}

fn duplicates_section<K: Shown + Copy>(duplicates: [Duplicate<K>], key_count: Size) -> Text {
  var lines = duplicates.flat_map(duplicate => duplicate_lines(duplicate))
  if 0 < duplicates.size < key_count {
    lines.push("and {(key_count - duplicates.size).with_noun("more key", "more keys")}")
  }

  section("Duplicate keys:", lines)
}

fn duplicate_lines<K: Shown + Copy>(duplicate: Duplicate<K>) -> List<Text> {
  var lines: List<Text> = [
    "key {literal(duplicate.key)}: {rows_phrase(duplicate.left.count)} on the left, "
      + "{duplicate.right.count.with_commas()} on the right",
  ]

  for row in duplicate.left.first_rows { lines.push("  left:  {cells_text(row.cells)}") }
  for row in duplicate.right.first_rows { lines.push("  right: {cells_text(row.cells)}") }
  lines
}

// A section with no lines is left out.
fn section(heading: Str, lines: [Text]) -> Text {
  if lines.is_empty() { return "" }
  heading + lines.map(line => "\n  {printf.replace_control_chars(line.trim_end())}").join("")
}

fn rows_phrase(count: Int) -> Text { count.with_noun("row", "rows") }

fn change<K: Owned>(pair: Pair<K>, at: Int) -> Text {
  "{cell_text(pair.left[at])} -> {cell_text(pair.right[at])}"
}

fn cells_text(cells: [Cell]) -> Text { cells.map(cell => cell_text(cell)).join(", ") }

fn cell_text(cell: Cell) -> Text {
  if cell is some(text) { literal(text) } else { "null" }
}

// Prints a value as it would be inside a tuple, where text is quoted and escaped. That shows a
// stray space, and keeps a cell from being taken for a null or from sending commands to a terminal.
fn literal<T: Shown + Copy>(value: T) -> Text {
  in_tuple = "{(0, value)}"  // A list won't do, since a list of Ascii prints as bare text.
  escape_unclear(in_tuple["(0, ".size..in_tuple.size - 1])
}

// Escapes what a reader would miss or take for something else, since a move often damages just
// that. A letter that isn't in its composed form (NFC) looks the same as the one that is, and a
// mark that follows an escape would sit on it.
fn escape_unclear(text: Str) -> Text {
  var escaped = "", is_after_escape = false
  for letter in unicode.graphemes(text) {
    is_composed = letter.is_ascii() or unicode.nfc(letter) == letter
    for c in letter.chars {
      is_stray_mark = is_mark(c) and (is_after_escape or ends_with_quoted_control(escaped))
      is_clear = is_visible(c) and (is_composed or Int(c) < 0x80) and not is_stray_mark
      if is_clear { escaped.push_char(c) } else { escaped.add("\\u\{{Int(c).hex(1)}\}") }
      is_after_escape = not is_clear
    }
  }

  escaped
}

fn is_mark(c: Char) -> Bool {
  unicode.category(c) is :nonspacing_mark | :spacing_mark | :enclosing_mark
}

// Quoting turns a control character into `\n` or the likes of `\x09`, and doubles a real backslash.
fn ends_with_quoted_control(text: Str) -> Bool {
  (_, some(code)) = text.last_bytes(`\x09`.size).cut_last('\\') else return false
  is_hex = code.size == 3 and code.strip_prefix("x")?.parse_digits(16) is not none
  if code != "n" and not is_hex { return false }

  (_, backslashes) = unicode.split_suffix_where(text.trim_suffix(code), c => c == '\\')
  backslashes.size % 2 == 1
}

fn is_visible(c: Char) -> Bool {
  unicode.is_printable(c) and not unicode.is_default_ignorable(c) and not is_blank(c)
}

// Unicode counts these as letters, marks or symbols, but they're drawn as nothing.
fn is_blank(c: Char) -> Bool {
  c is '\u{2800}' | '\u{13441}' | '\u{13442}' | '\u{16fe4}' | '\u{1d159}'
}
