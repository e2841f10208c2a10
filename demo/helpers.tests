// What the tests of the whole demo share. Their disk is that of the machine in `with_samples`.

import io
import tablediff { Report }
import server/scenarios { read_file, run_command, write_file }
import ./exports { BadExport }
import ./main { compare_files }

const before_csv: [u8] = embed "before.csv"
const after_csv: [u8] = embed "after.csv"
pub const header = "id,name,email,city,postcode,balance,phone\n"

pub const differences_header =
  "kind,side,id,changed_columns,name,email,city,postcode,balance,phone\n"

// Runs `scene` on a machine that has the demo, and the samples as before.csv and after.csv.
pub fn with_samples(scene: fn()) {
  scenarios.run(
    main.main,
    autostart: false,
    files: [("before.csv", before_csv), ("after.csv", after_csv)],
    scene,
  )
}

// Puts these contents in the samples' place, and compares them.
pub fn compare_exports(before: [u8], after: [u8]) -> Report<Int> {
  write_file("before.csv", before)
  write_file("after.csv", after)
  compare_files("before.csv", "after.csv")
}

pub fn is_called_intact(before: [u8], after: [u8]) -> Bool {
  compare_exports(before, after).is_intact() catch BadExport(_) { false }
}

// Every file in the folder, hidden or not, with its contents.
fn all_files() -> List<(Text, Text?)> { io.list_names(".").map(name => (name, read_file(name))) }

pub fn expect_to_change_nothing(arguments: Str, reason: Str) {
  files = all_files()
  run = run_command(arguments)
  expect run.exit_code == 2 and run.stdout == "" and run.stderr.contains(reason)
  expect all_files() == files
}
