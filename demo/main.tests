import csv
import system { FakeDisk, FakeEnv, FakeLog, FakeStdout, FsError }
import tasks
import server/scenarios { main_host, read_file, run_command, write_file }

const before_csv: [u8] = embed "before.csv"
const after_csv: [u8] = embed "after.csv"
const header = "id,name,email,city,postcode,balance,phone\n"

fn compare_exports(before: [u8], after: [u8]) -> Report<Int> {
  var disk = FakeDisk.new()
  disk.files["before.csv"] = copy before
  disk.files["after.csv"] = copy after
  with Fs, Disk, FileInfo, FileControl = take disk { compare_files("before.csv", "after.csv") }
}

test "the sample shows that garbled names and cities go together" {
  report = compare_exports(before_csv, after_csv)
  expect report.combinations.map(it => "{it.columns.join("+")} {it.count}")
    == ["name+city 3", "postcode 2"]
  expect report.left.equal == 2 and report.left.unmatched == 1 and report.right.duplicate == 2
}

test "the last row counts, with or without a line ending" {
  report = compare_exports(header + "1,a,b,c,d,0,5", header + "1,a,b,c,d,0,5\r\n")
  expect report.is_intact() and report.left.rows == 1
}

test "a row that can't be read stops the comparison" {
  bad_row = each("x,a,b,c,d,0,5\n", "1,a,b\n", "1,a,b,c,d,0,\"5\n")
  expect compare_exports(header, header + bad_row) fails BadExport {
    file: "after.csv",
    line: 2,
    ..,
  }
}

test "a phone number may be punctuated differently, but not lost" {
  expect same_phone("555-0101", "5550101")
  expect not same_phone("555-0101", "5550102") and not same_phone("ask Ann", "")
}

test "two exports that failed aren't called intact" {
  contents = each("", "ERROR: permission denied for table customers\n")
  expect compare_exports(contents, contents) fails BadExport { file: "before.csv", .. }
}

test "there's a report exactly when a file has every column, however many rows it has" {
  names = header.trim().split(',').list()
  for subset in 0..1 << names.size {
    present = List.filled_by(names.size, at => at).filter(at => (subset >> at) & 1 == 1)
    heading = present.map(at => names[at]).join(",") + "\n"
    row = present.map(_ => "1").join(",") + "\n"
    for row_count in 0..3 {
      contents = heading + row.repeat(row_count)
      expect is_compared(contents, header) == (present.size == names.size)
      expect is_compared(header, contents) == (present.size == names.size)
    }
  }
}

fn is_compared(before: [u8], after: [u8]) -> Bool {
  _ = compare_exports(before, after) catch BadExport(_) { return false }
  true
}

const differences_header = "kind,side,id,changed_columns,name,email,city,postcode,balance,phone\n"

fn with_samples(scene: fn()) {
  scenarios.run(
    main,
    autostart: false,
    files: [("before.csv", before_csv), ("after.csv", after_csv)],
    scene,
  )
}

// Every file in the folder, hidden or not, with its contents.
fn all_files() -> List<(Text, Text?)> { io.list_names(".").map(name => (name, read_file(name))) }

fn expect_to_change_nothing(arguments: Str, reason: Str) {
  files = all_files()
  run = run_command(arguments)
  expect run.exit_code == 2 and run.stdout == "" and run.stderr.contains(reason)
  expect all_files() == files
}

test "the samples' one unmatched row isn't printed as a run" with scenarios {
  with_samples(() => {
    expect run_command("before.csv after.csv").stdout == """
      The data differs.

      rows       left  right
      equal         2      2
      changed       5      5
      unmatched     1      0
      duplicate     1      2
      total         9      9

      column    changed  tolerated
      name            3          0
      email           0          1
      city            3          0
      postcode        2          0
      balance         0          6
      phone           0          7

      Columns that changed together:
        name + city: 3 rows
          key 2: name "Émile Roux" -> "Ã‰mile Roux", city "Orléans" -> "OrlÃ©ans"
          key 4: name "Zoë Kraus" -> "ZoÃ« Kraus", city "Köln" -> "KÃ¶ln"
          key 10: name "José Peña" -> "JosÃ© PeÃ±a", city "Málaga" -> "MÃ¡laga"
        postcode: 2 rows
          key 1: postcode "0150" -> "150"
          key 3: postcode "02108" -> "2108"

      Changes in each column:
        name: 3 rows
          key 2: "Émile Roux" -> "Ã‰mile Roux"
          key 4: "Zoë Kraus" -> "ZoÃ« Kraus"
          key 10: "José Peña" -> "JosÃ© PeÃ±a"
        city: 3 rows
          key 2: "Orléans" -> "OrlÃ©ans"
          key 4: "Köln" -> "KÃ¶ln"
          key 10: "Málaga" -> "MÃ¡laga"
        postcode: 2 rows
          key 1: "0150" -> "150"
          key 3: "02108" -> "2108"

      Only on the left:
        key 7: "Gray, Sam", "sam@example.com", "Denver", "80202", "88.00", "555-0107"

      Duplicate keys:
        key 9: 1 row on the left, 2 on the right
          left:  "Ida Lund", "ida@example.com", "Bergen", "5003", "12.00", "555-0109"
          right: "Ida Lund", "ida@example.com", "Bergen", "5003", "12", "5550109"
          right: "Ida Lund", "ida@example.com", "Bergen", "5003", "12", "5550109"

      """
  })
}

test "the samples' differences are written, and the report stays the same" with scenarios {
  with_samples(() => {
    run = run_command("before.csv after.csv out.csv")
    expect run.exit_code == 1 and run == run_command("before.csv after.csv")

    written = read_file("out.csv") else panic("there's no file")
    expect written.starts_with(differences_header) and written.ends_with("\n")
    expect not written.contains("\r")

    records = csv.rows(written, ',').split_off(1)
    expect records.map(it => it[2]).join(" ") == "1 1 2 2 3 3 4 4 7 9 9 9 10 10"
    expect records.filter(it => it[3] == "name+city").map(it => it[2]).join(" ") == "2 2 4 4 10 10"

    lines = written.lines()
    expect lines[1]
      == "changed,left,1,postcode,Ann Berg,Ann.Berg@example.com,Oslo,0150,120.50,555-0101"
    expect lines[2]
      == "changed,right,1,postcode,Ann Berg,ann.berg@example.com,Oslo,150,120.5,5550101"
    expect lines[9] == `unmatched,left,7,,"Gray, Sam",sam@example.com,Denver,80202,88.00,555-0107`
    expect lines[10] == "duplicate,left,9,,Ida Lund,ida@example.com,Bergen,5003,12.00,555-0109"
  })
}

test "cells are written in the usual order, whatever order an export has" with scenarios {
  with_samples(() => {
    write_file("left.csv", header + "1,Ann,a@x,Oslo,0150,1,555\n")
    write_file("right.csv", "phone,balance,postcode,city,email,name,id\n555,1,150,Oslo,a@x,Ann,1\n")
    expect run_command("left.csv right.csv out.csv").exit_code == 1
    expect read_file("out.csv") == differences_header + """
      changed,left,1,postcode,Ann,a@x,Oslo,0150,1,555
      changed,right,1,postcode,Ann,a@x,Oslo,150,1,555

      """
  })
}

test "an id may have a sign" with scenarios {
  with_samples(() => {
    write_file("left.csv", header + "-5,a,b,c,d,0,5\n+3,a,b,c,d,0,5\n")
    write_file("right.csv", header + "3,a,b,c,d,0,5\n")
    run = run_command("left.csv right.csv out.csv")
    expect run.exit_code == 1 and run.stdout.contains("\nequal         1      1\n")
    expect read_file("out.csv") == differences_header + "unmatched,left,-5,,a,b,c,d,0,5\n"
  })
}

test "with too few or too many arguments, the demo prints its usage" with scenarios {
  with_samples(() => {
    expect_to_change_nothing(
      each("", "before.csv", "before.csv after.csv out.csv more.csv"),
      "usage: demo BEFORE.csv AFTER.csv [DIFFERENCES.csv]",
    )
  })
}

test "an export that doesn't exist is named" with scenarios {
  with_samples(() => {
    expect_to_change_nothing(
      "before.csv gone.csv {each("", "out.csv")}",
      `"gone.csv": no such file or folder`,
    )
  })
}

test "a header that has a name twice is refused, in either export" with scenarios {
  with_samples(() => {
    write_file("twice.csv", header.trim() + ",name\n")
    expect_to_change_nothing(
      "{each("twice.csv after.csv", "before.csv twice.csv")} {each("", "out.csv")}",
      "twice.csv, line 1: two columns have the same name",
    )
  })
}

test "of several faults, the demo names the first that it comes to" with scenarios {
  with_samples(() => {
    write_file("no_header.csv", "")
    write_file("bad_row.csv", header + "x,a,b,c,d,0,5\n")
    (arguments, reason) = each(
      ("no_header.csv gone.csv after.csv", `"gone.csv": no such file`),
      ("no_header.csv before.csv after.csv", "exists"),
      ("bad_row.csv no_header.csv", "bad_row.csv, line 2: the id isn't a whole number"),
    )

    expect_to_change_nothing(arguments, reason)
  })
}

test "an intact copy gives only the header, and no file is ever replaced" with scenarios {
  with_samples(() => {
    expect run_command("before.csv before.csv out.csv").exit_code == 0
    expect read_file("out.csv") == differences_header

    name = each("out.csv", "before.csv", "after.csv")
    expect_to_change_nothing("before.csv before.csv {name}", "exists")
  })
}

test "a comparison that's refused leaves no file" with scenarios {
  with_samples(() => {
    write_file("left.csv", header + "1,a,b,c,d,0,5\n2,a,b,c,d,0,5\n3,a,b,c,d,0,5\n")
    write_file("right.csv", header + "1,a,b,c,d,0,5\n3,a,b,c,d,0,5\n2,a,b,c,d,0,5\n")
    expect_to_change_nothing(
      "left.csv right.csv out.csv",
      "key 2 is out of order: it follows 3, in row 3 of the right source",
    )
  })
}

test "if the file can't be written, there's no report and no file" with scenarios {
  with_samples(() => {
    expect_to_change_nothing("before.csv after.csv nowhere/out.csv", "no such file")

    room = each(0, 100, 1000)
    main_host().edit_disk(disk => disk.free_bytes = room)
    expect_to_change_nothing("before.csv after.csv out.csv", "full")
  })
}

test "a cell is written exactly as the export had it" with scenarios {
  with_samples(() => {
    line_end = each("\n", "\r\n")
    write_file("left.csv", header + "1,\"a\"\"b{line_end}e\u{301}\",b,c,d,-4.20,5\n")
    write_file("right.csv", header)
    expect run_command("left.csv right.csv out.csv").exit_code == 1

    [_, record] = csv.rows(read_file("out.csv") else "", ',') else panic("one row was lost")
    expect record[4] == "a\"b{line_end}e\u{301}" and record[8] == "-4.20"
  })
}

test "of two runs that want the same name at once, just one gets it" with scenarios {
  with_samples(() => {
    names = io.list_names(".")
    commands = ["before.csv before.csv out.csv", "before.csv after.csv out.csv"]
    runs = simulate(only: [], () => tasks.map(commands, command => run_command(command)))
    is_header_only = read_file("out.csv") == differences_header
    expect runs.map(run => run.exit_code) == if is_header_only { [0, 2] } else { [2, 1] }
    expect io.list_names(".") == names + ["out.csv"]
  })
}

test "a column that isn't compared is refused on the left, and ignored on the right"
    with scenarios {
  with_samples(() => {
    wide_header = header.trim() + ",iban,notes\n"
    write_file("wide.csv", wide_header + "1,Ann,a@x,Oslo,0150,1,555,NO93,hi\n")
    write_file("copy.csv", wide_header + "1,Ann,a@x,Oslo,0150,1,555,NO93,hi\n")
    write_file("no_rows.csv", wide_header)
    write_file("usual.csv", header + "1,Ann,a@x,Oslo,0150,1,555\n")

    (left, right) = each(("wide", "usual"), ("wide", "copy"), ("no_rows", "usual"))
    expect_to_change_nothing(
      "{left}.csv {right}.csv out.csv",
      "{left}.csv, line 1: the demo doesn't compare the column 'iban'",
    )

    run = run_command("usual.csv wide.csv")
    expect run.exit_code == 0 and run.stdout.starts_with("The data is intact.\n")
  })
}

// An export of one row, in which every cell is 1 unless its column is the damaged one.
fn export_of(names: [Text], damaged: Text? = none) -> Text {
  var out = csv.Writer.for_programs(',')
  out.write_row(names)
  out.write_row(names.map(name => if damaged == name { "2" } else { "1" }))
  out.take_text()
}

// The usual columns, with others put in among them.
fn names_with(others: [(u8, Text)]) -> List<Text> {
  var names: List<Text> = header.trim().split(',').map(name => name)
  for (place, name) in others {
    if not names.has(name) { names.insert(Int(place) % (names.size + 1), name) }
  }

  names
}

fn is_called_intact(before: [u8], after: [u8]) -> Bool {
  compare_exports(before, after).is_intact() catch BadExport(_) { false }
}

test "whatever columns the left has, the loss of any of them is noticed" (others: [(u8, Text)]) {
  names = names_with(others)
  for name in names {
    expect not is_called_intact(export_of(names), export_of(names, name))
    expect not is_called_intact(export_of(names), export_of(names.filter(it => it != name)))
  }
}

test "columns that only the right has are no loss" (others: [(u8, Text)]) {
  expect is_called_intact(export_of(names_with([])), export_of(names_with(others)))
}

test "a column that was renamed on the left is named both ways" {
  expect compare_exports(header.replace("phone", "tel"), header) fails BadExport {
    file: "before.csv",
    line: 1,
    problem: "there's no column called phone, and the demo doesn't compare the column 'tel'",
  }
}

test "a header is checked wherever it begins and ends" {
  start = each("", "\u{feff}", "\n\r\n")
  end = each("", "\n", "\r\n")
  expect is_called_intact(start + header.trim() + end, header)
  expect not is_compared(start + header.trim() + each(",", ",iban", ",\"a\nb\"") + end, header)
}

fn export_of_phones(phones: [Str]) -> Text {
  var contents: Text = header
  for at, phone in phones { contents.add("{at + 1},a,b,c,d,0,{phone}\n") }
  contents
}

test "a phone that lost more than its punctuation has changed" with scenarios {
  with_samples(() => {
    left = ["1-800-FLOWERS", "+20 ١٢٣", "555-0101 x12", "+1 (555) 010.1/2", "1-800-FLOWERS"]
    right = ["1-800", "+20 ???", "555-0101 12", "155501012", "1 800 FLOWERS"]
    write_file("left.csv", export_of_phones(left))
    write_file("right.csv", export_of_phones(right))

    run = run_command("left.csv right.csv out.csv")
    expect run.exit_code == 1 and run.stdout.contains("\nphone           3          2\n")
    expect read_file("out.csv") == differences_header + """
      changed,left,1,phone,a,b,c,d,0,1-800-FLOWERS
      changed,right,1,phone,a,b,c,d,0,1-800
      changed,left,2,phone,a,b,c,d,0,+20 ١٢٣
      changed,right,2,phone,a,b,c,d,0,+20 ???
      changed,left,3,phone,a,b,c,d,0,555-0101 x12
      changed,right,3,phone,a,b,c,d,0,555-0101 12

      """
  })
}

test "phones with no digit from 0 to 9 only match if they're identical" {
  (left, right) = each(("-", ""), ("ask Ann", "askAnn"), ("١٢ ٣", "١٢٣"))
  expect not is_called_intact(export_of_phones([left]), export_of_phones([right]))
  expect is_called_intact(export_of_phones([left]), export_of_phones([left]))
}

const harmless: List<Char> = " +-./()".char_list()

fn phones_match(left: Text, right: Text) -> Bool {
  phone = customer_columns().first_where(it => it.name == "phone") else panic("there's no phone")
  phone.matches(left, right)
}

test "of all characters, a phone may only lose or gain a space or one of the six marks" {
  for code in u32(0)..0x110000 {
    c = Char.of(code) else continue
    expect phones_match("5{c}5", "55") == harmless.has(c)
    expect phones_match("55", "55{c}") == harmless.has(c)
  }
}

// Puts each mark at its place among the characters.
fn punctuated(chars: [Char], marks: [(u8, u8)]) -> Text {
  var phone = copy chars
  for (place, pick) in marks {
    phone.insert(Int(place) % (phone.size + 1), harmless[Int(pick) % harmless.size])
  }

  phone.map(c => "{c}").join("")
}

test "punctuation neither makes a change in a phone nor hides one" (
  text: Text,
  digit: u8,
  left_marks: [(u8, u8)],
  right_marks: [(u8, u8)],
) {
  chars = "{text}{digit}".char_list().filter(c => not harmless.has(c))
  left = punctuated(chars, left_marks)
  expect phones_match(left, punctuated(chars, right_marks))

  for at in 0..chars.size {
    var shorter = copy chars, swapped = copy chars
    _ = shorter.remove(at)
    swapped.swap(at, 0)
    expect not phones_match(left, punctuated(shorter, right_marks))
    expect phones_match(left, punctuated(swapped, right_marks)) == (swapped == chars)
  }
}

// Runs main on the samples, with a standard output that gives this answer. Returns the exit code,
// the messages and the new files.
fn run_with_output(
  answer: Stdout.write_unbuffered,
  arguments: Str,
) -> (u8, List<Text>, List<Text>) {
  var disk = FakeDisk.new()
  disk.files["before.csv"] = copy before_csv
  disk.files["after.csv"] = copy after_csv
  env = FakeEnv { arguments: arguments.words().map(word => word), trusts_arguments: true }
  with Fs, Disk, FileInfo, FileControl = take disk, Env = take env, Log = FakeLog.new() {
    with Stdout, Console = FakeStdout.new() {
      names = io.list_names(".")
      Stdout.write_unbuffered.answer_next(answer)
      (main(), Log.lines, io.list_names(".").filter(name => not names.has(name)))
    }
  }
}

test "however the report is lost, the demo says so, exits with 2 and leaves no file" {
  reason = each(FsError.all.filter(it => it != :closed))
  (code, messages, new_files) = run_with_output(
    each(:failed(reason), :torn(10), :timed_out, :canceled),
    "before.csv {each("before.csv", "after.csv")} {each("", "out.csv")}",
  )

  expect code == 2 and new_files.is_empty()
  expect messages is [message] and message.starts_with("couldn't write the report")
}

test "a reader that closes its pipe ends the demo quietly, and the file stays" {
  expect run_with_output(:failed(:closed), "before.csv after.csv out.csv") == (141, [], ["out.csv"])
}

// The row takes this many bytes, with its line ending.
fn row_of_size(size: Int, line_end: Str) -> Text {
  rest = ",b,c,d,0,5{line_end}"
  "1," + "a".repeat(size - 2 - rest.size) + rest
}

test "a row may take 1 MiB with its line ending, and no more" {
  line_end = each("\n", "\r\n", "")
  longest = header + row_of_size(1_048_576, line_end)
  expect is_called_intact(longest, longest)

  too_long = header + row_of_size(1_048_577, line_end)
  expect compare_exports(too_long, too_long) fails BadExport {
    file: "before.csv",
    line: 2,
    problem: "a row is too long",
  }
}

test "an id is a number, and an empty cell is the same quoted or not" {
  expect is_called_intact(header + "007,a,,c,d,0,5\n", header + "7,a,\"\",c,d,0,5\n")
}
