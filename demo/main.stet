// A program that uses the package. It checks a customer table that was exported as CSV before and
// after a move, reading both files a line at a time. Try it on before.csv and after.csv, which are
// beside this file. It exits with 0 if the data is intact, 1 if it differs and 2 if it can't tell.
// A third argument names a new CSV file, which gets every difference.

import io
import system { Setting }
import tablediff { Cell, Column, Report }
import ./differences
import ./exports { Export }
import ./new_file

fn customer_columns() -> List<Column> {
  [
    Column.exact("name"),
    Column.case_blind("email"),
    Column.exact("city"),
    Column.exact("postcode"),
    Column.within("balance", 0.01),
    Column.custom("phone", same_phone),
  ]
}

fn same_phone(left: Cell, right: Cell) -> Bool {
  phone = unpunctuated(left else "")
  phone.any(byte => byte.is_digit()) and phone == unpunctuated(right else "")
}

fn unpunctuated(phone: Str) -> List<u8> {
  phone.bytes.filter(byte => byte is not ' ' | '+' | '-' | '.' | '/' | '(' | ')')
}

// What `compare_files` fails with if it can't read an export as the customer table.
pub type BadExport = exports.BadExport

pub fn compare_files(before_path: Path, after_path: Path) -> Report<Int> {
  columns = customer_columns()
  var before = Export.open(:left, before_path, columns)
  var after = Export.open(:right, after_path, columns)
  tablediff.compare(columns, () => before.next_row(), () => after.next_row())
}

// The file only gets its name once the report has come, since until then its records may be wrong.
fn compare_and_save(before_path: Path, after_path: Path, name: Setting) -> Report<Int> {
  columns = customer_columns()
  var before = Export.open(:left, before_path, columns)
  var after = Export.open(:right, after_path, columns)
  var report: Report<Int>? = none
  new_file.save(name, (edit out) => {
    out.add(differences.header(columns))
    report = tablediff.compare_with_receiver(
      columns,
      () => before.next_row(),
      () => after.next_row(),
      difference => out.add(differences.records(difference, columns)),
    )
  })

  report else panic("the file is only saved after a comparison")
}

// A reader such as `head` has stopped on purpose. This is how a shell shows a program that it
// ended.
const closed_pipe_code: u8 = 141

fn main() -> u8 {
  // There's only a verdict once a write has succeeded. A print that's buffered may still be lost.
  claim if result <= 1 { io.write_stdout returned _ }
  claim if result == 2 { Log.line called }

  report = match Env.args() {
    [before, after] => compare_files("{before}", "{after}")
    [before, after, name] => compare_and_save("{before}", "{after}", name)
    else => {
      Log.line("usage: demo BEFORE.csv AFTER.csv [DIFFERENCES.csv]")
      return 2
    }
  } catch e {
    Log.line("can't compare them: {e}")
    return 2
  }

  // The report comes after the file, so that none is printed if the file can't be saved.
  io.write_stdout("{report}\n") catch e {
    if e.reason is :closed { return closed_pipe_code }
    Log.line("couldn't write the report: {e}")
    if Env.args() is [_, _, name] { new_file.discard("{name}") }
    return 2
  }

  if report.is_intact() { 0 } else { 1 }
}
