// Reads a table that was exported as CSV, a line at a time, as a source of rows. Its key is the
// column `id`.

import csv
import io
import streams
import tablediff { Column, Row, Side }

pub type Export {
  side: Side,
  path: Path,
  // The columns that are compared, in the order of a row's cells.
  names: List<Text>,
  file: io.File,
  lines: streams.LineReader,
  rows: csv.LineReader,
}

pub data BadExport { file: Text, line: Int, problem: Text }

BadExport is Shown {
  fn text(self) -> Text { "{@file}, line {@line}: {@problem}" }
}

// Nothing is read until the first row is asked for.
pub fn Export.open(side: Side, path: Path, columns: [Column]) -> Export {
  rows = csv.named_line_reader(',')

  // No line can be longer than a row, so there's no need to find the end of one that is.
  lines = streams.LineReader.new_fail_fast(rows.max_row_bytes)
  Export { side, path, names: columns.map(column => column.name), file: io.open(path), lines, rows }
}

pub fn Export.next_row(edit self) -> Row<Int>? {
  if not @has_header() { @read_header() }

  loop {
    match @read_line() {
      :row => return @current_row()
      :no_row => {}
      :end => return none
    }
  }
}

fn Export.has_header(self) -> Bool { not @rows.names.is_empty() }

// An export that failed may end with no header. That lacks every column, so it isn't taken for a
// table with no rows.
fn Export.read_header(edit self) {
  while not @has_header() {
    if @read_line() is :end { break }
  }

  compared = ["id"] + @names
  var problems = List<Text>()
  if compared.first_where(it => not @rows.names.has(it)) is some(name) {
    problems.push("there's no column called {name}")
  }

  // Any other column on the left could be lost unnoticed. One that's only on the right is no loss.
  if @side is :left and @rows.names.first_where(it => not compared.has(it)) is some(name) {
    problems.push("the demo doesn't compare the column '{name}'")
  }

  if not problems.is_empty() { fail @problem_at(1, problems.join(", and ")) }
}

// A line gives no row if it's blank, is the header, or ends inside quotes.
type LineRead = row | no_row | end

fn Export.read_line(edit self) -> LineRead {
  has_line = @file.next_line(edit @lines) catch io.Error { reason: :too_large, line_number, .. } {
    line = if @rows.is_mid_row() { @rows.line } else { line_number }
    fail @problem_at(line, "{csv.ErrorKind.row_too_long.message()}")
  }

  outcome = if has_line { @rows.add_line(@lines.line_with_ending()) } else { @rows.end() }
  match outcome {
    :row => :row
    :need_input => if has_line { :no_row } else { :end }
    :invalid(reason) => fail @problem_at(@rows.line, "{reason.message()}")
  }
}

// Cells are found by name, so the two files may have their columns in different orders.
fn Export.current_row(self) -> Row<Int> {
  Row {
    // As a number, 9 comes before 10. A Text key would need the files sorted the other way.
    key: @cell("id").to_int() else fail @problem_at(@rows.line, "the id isn't a whole number"),
    cells: @names.map(name => some(@cell(name))),
  }
}

fn Export.cell(self, name: Str) -> Text { @rows.get(name) else panic("the header was checked") }

fn Export.problem_at(self, line: Int, problem: Text) -> BadExport {
  BadExport { file: "{@path}", line, problem }
}
