// A program that uses the package. It checks a customer table that was exported as CSV before and
// after a move, reading both files a line at a time. Try it on before.csv and after.csv, which are
// beside this file. It exits with 0 if the data is intact, 1 if it differs and 2 if it can't tell.
// A third argument names a new CSV file, which gets every difference.

import csv
import io
import streams
import system { Setting }
import tablediff { Cell, Column, Report, Row, Side }
import ./differences
import ./new_file

fn customer_columns() -> List<Column> {
  [
    Column.exact("name"),
    Column.case_blind("email"),
    Column.exact("city"),
    Column.exact("postcode"),
    Column.within("balance", 0.01),
    Column.custom("phone", same_phone),
  ]
}

fn same_phone(left: Cell, right: Cell) -> Bool {
  phone = unpunctuated(left else "")
  phone.any(byte => byte.is_digit()) and phone == unpunctuated(right else "")
}

fn unpunctuated(phone: Str) -> List<u8> {
  phone.bytes.filter(byte => byte is not ' ' | '+' | '-' | '.' | '/' | '(' | ')')
}

type Export {
  side: Side,
  path: Path,
  file: io.File,
  lines: streams.LineReader,
  rows: csv.LineReader,
  is_header_checked: Bool = false,
}

pub data BadExport { file: Text, line: Int, problem: Text }

BadExport is Shown {
  fn text(self) -> Text { "{@file}, line {@line}: {@problem}" }
}

fn Export.open(side: Side, path: Path) -> Export {
  rows = csv.named_line_reader(',')

  // No line can be longer than a row, so there's no need to find the end of one that is.
  lines = streams.LineReader.new_fail_fast(rows.max_row_bytes)
  Export { side, path, file: io.open(path), lines, rows }
}

fn Export.next_line(edit self) -> Bool {
  @file.next_line(edit @lines) catch io.Error { reason: :too_large, line_number, .. } {
    line = if @rows.is_mid_row() { @rows.line } else { line_number }
    fail BadExport { file: "{@path}", line, problem: "{csv.ErrorKind.row_too_long.message()}" }
  }
}

fn Export.next_row(edit self, columns: [Column]) -> Row<Int>? {
  loop {
    has_line = @next_line()
    outcome = if has_line { @rows.add_line(@lines.line_with_ending()) } else { @rows.end() }
    match outcome {
      :row => return @current_row(columns)
      :invalid(reason) => fail @problem("{reason.message()}")
      :need_input => {
        // An export that failed may end with no header. That isn't a table with no rows.
        is_past_header = not @rows.names.is_empty() or not has_line
        if is_past_header and not @is_header_checked { @check_header(columns) }
        if not has_line { return none }
      }
    }
  }
}

// Any other column on the left could be lost unnoticed. One that's only on the right is no loss.
fn Export.check_header(edit self, columns: [Column]) {
  compared = ["id"] + columns.map(column => column.name)
  var problems = List<Text>()
  if compared.first_where(it => not @rows.names.has(it)) is some(name) {
    problems.push("there's no column called {name}")
  }

  if @side is :left and @rows.names.first_where(it => not compared.has(it)) is some(name) {
    problems.push("the demo doesn't compare the column '{name}'")
  }

  if not problems.is_empty() {
    fail BadExport { file: "{@path}", line: 1, problem: problems.join(", and ") }
  }

  @is_header_checked = true
}

// Cells are found by name, so the two files may have their columns in different orders.
fn Export.current_row(self, columns: [Column]) -> Row<Int> {
  Row {
    // As a number, 9 comes before 10. A Text key would need the files sorted the other way.
    key: @cell("id").to_int() else fail @problem("the id isn't a whole number"),
    cells: columns.map(column => some(@cell(column.name))),
  }
}

fn Export.cell(self, name: Str) -> Text { @rows.get(name) else panic("the header was checked") }

fn Export.problem(self, problem: Text) -> BadExport {
  BadExport { file: "{@path}", line: @rows.line, problem }
}

pub fn compare_files(before_path: Path, after_path: Path) -> Report<Int> {
  columns = customer_columns()
  var before = Export.open(:left, before_path), after = Export.open(:right, after_path)
  tablediff.compare(columns, () => before.next_row(columns), () => after.next_row(columns))
}

// The file only gets its name once the report has come, since until then its records may be wrong.
fn compare_and_save(before_path: Path, after_path: Path, name: Setting) -> Report<Int> {
  columns = customer_columns()
  var before = Export.open(:left, before_path), after = Export.open(:right, after_path)
  var report: Report<Int>? = none
  new_file.save(name, (edit out) => {
    out.add(differences.header(columns))
    report = tablediff.compare_with_receiver(
      columns,
      () => before.next_row(columns),
      () => after.next_row(columns),
      difference => out.add(differences.records(difference, columns)),
    )
  })

  report else panic("the file is only saved after a comparison")
}

// A reader such as `head` has stopped on purpose. This is how a shell shows a program that it
// ended.
const closed_pipe_code: u8 = 141

fn main() -> u8 {
  // There's only a verdict once a write has succeeded. A print that's buffered may still be lost.
  claim if result <= 1 { io.write_stdout returned _ }
  claim if result == 2 { Log.line called }

  report = match Env.args() {
    [before, after] => compare_files("{before}", "{after}")
    [before, after, name] => compare_and_save("{before}", "{after}", name)
    else => {
      Log.line("usage: demo BEFORE.csv AFTER.csv [DIFFERENCES.csv]")
      return 2
    }
  } catch e {
    Log.line("can't compare them: {e}")
    return 2
  }

  // The report comes after the file, so that none is printed if the file can't be saved.
  io.write_stdout("{report}\n") catch e {
    if e.reason is :closed { return closed_pipe_code }
    Log.line("couldn't write the report: {e}")
    if Env.args() is [_, _, name] { new_file.discard("{name}") }
    return 2
  }

  if report.is_intact() { 0 } else { 1 }
}
