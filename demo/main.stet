// A program that uses the package. It checks a customer table that was exported as CSV before and
// after a move, reading both files a line at a time. Try it on before.csv and after.csv, which are
// beside this file. It exits with 0 if the data is intact, 1 if it differs and 2 if it can't tell.
// A third argument names a new CSV file, which gets every difference.

import io
import system { Setting }
import tablediff { Column, Report }
import ./differences
import ./exports { Export }
import ./new_file
import ./phones { same_phone }

pub fn customer_columns() -> List<Column> {
  [
    Column.exact("name"),
    Column.case_blind("email"),
    Column.exact("city"),
    Column.exact("postcode"),
    Column.within("balance", 0.01),
    Column.custom("phone", same_phone),
  ]
}

// What `compare_files` fails with if it can't read an export as the customer table.
pub type BadExport = exports.BadExport

// With `differences_name`, it also saves every difference in a new file. That only gets its name
// once the report has come, since until then its records may be wrong.
pub fn compare_files(
  before_path: Path,
  after_path: Path,
  differences_name: Setting? = none,
) -> Report<Int> {
  columns = customer_columns()
  var before = Export.open(:left, before_path, columns)
  var after = Export.open(:right, after_path, columns)

  name = differences_name
    else return tablediff.compare(columns, () => before.next_row(), () => after.next_row())

  new_file.save(name, (edit out) => {
    out.add(differences.header(columns))
    tablediff.compare_with_receiver(
      columns,
      () => before.next_row(),
      () => after.next_row(),
      difference => out.add(differences.records(difference, columns)),
    )
  })
}

// A shell reports this code (128 + SIGPIPE) for most programs that write to a closed pipe.
const closed_pipe_code: u8 = 141

fn main() -> u8 {
  // There's only a verdict once a write has succeeded. A print that's buffered may still be lost.
  claim if result <= 1 { io.write_stdout returned _ }
  claim if result == 2 { Log.line called }

  (before, after, differences_name): (Setting, Setting, Setting?) = match Env.args() {
    [before, after] => (before, after, none)
    [before, after, name] => (before, after, name)
    else => {
      Log.line("usage: demo BEFORE.csv AFTER.csv [DIFFERENCES.csv]")
      return 2
    }
  }

  report = compare_files("{before}", "{after}", differences_name) catch e {
    Log.line("can't compare them: {e}")
    return 2
  }

  // The report comes after the file, so that none is printed if the file can't be saved.
  io.write_stdout("{report}\n") catch e {
    // A reader such as `head` closes the pipe on purpose, so that isn't an error.
    if e.reason is :closed { return closed_pipe_code }

    Log.line("couldn't write the report: {e}")
    if differences_name is some(name) { new_file.discard("{name}") }
    return 2
  }

  if report.is_intact() { 0 } else { 1 }
}
