import server/scenarios { read_file, run_command, write_file }
import ./helpers {
  compare_exports, differences_header, expect_to_change_nothing, header, is_called_intact,
  with_samples,
}

// Headers.

test "two exports that failed aren't called intact" with scenarios {
  with_samples(() => {
    contents = each("", "ERROR: permission denied for table customers\n")
    expect compare_exports(contents, contents) fails BadExport { file: "before.csv", .. }
  })
}

test "there's a report exactly when a file has every column, however many rows it has"
    with scenarios {
  with_samples(() => {
    names = header.trim().split(',').list()
    for subset in 0..1 << names.size {
      present = List.filled_by(names.size, at => at).filter(at => (subset >> at) & 1 == 1)
      heading = present.map(at => names[at]).join(",") + "\n"
      row = present.map(_ => "1").join(",") + "\n"
      for row_count in 0..3 {
        contents = heading + row.repeat(row_count)
        expect is_compared(contents, header) == (present.size == names.size)
        expect is_compared(header, contents) == (present.size == names.size)
      }
    }
  })
}

fn is_compared(before: [u8], after: [u8]) -> Bool {
  _ = compare_exports(before, after) catch BadExport(_) { return false }
  true
}

test "a header is checked wherever it begins and ends" with scenarios {
  with_samples(() => {
    start = each("", "\u{feff}", "\n\r\n")
    end = each("", "\n", "\r\n")
    expect is_called_intact(start + header.trim() + end, header)
    expect not is_compared(start + header.trim() + each(",", ",iban", ",\"a\nb\"") + end, header)
  })
}

test "a header that has a name twice is refused, in either export" with scenarios {
  with_samples(() => {
    write_file("twice.csv", header.trim() + ",name\n")
    expect_to_change_nothing(
      "{each("twice.csv after.csv", "before.csv twice.csv")} {each("", "out.csv")}",
      "twice.csv, line 1: two columns have the same name",
    )
  })
}

test "a column that isn't compared is refused on the left, and ignored on the right"
    with scenarios {
  with_samples(() => {
    wide_header = header.trim() + ",iban,notes\n"
    write_file("wide.csv", wide_header + "1,Ann,a@x,Oslo,0150,1,555,NO93,hi\n")
    write_file("copy.csv", wide_header + "1,Ann,a@x,Oslo,0150,1,555,NO93,hi\n")
    write_file("no_rows.csv", wide_header)
    write_file("usual.csv", header + "1,Ann,a@x,Oslo,0150,1,555\n")

    (left, right) = each(("wide", "usual"), ("wide", "copy"), ("no_rows", "usual"))
    expect_to_change_nothing(
      "{left}.csv {right}.csv out.csv",
      "{left}.csv, line 1: the demo doesn't compare the column 'iban'",
    )

    run = run_command("usual.csv wide.csv")
    expect run.exit_code == 0 and run.stdout.starts_with("The data is intact.\n")
  })
}

test "a column that was renamed on the left is named both ways" with scenarios {
  with_samples(() => {
    expect compare_exports(header.replace("phone", "tel"), header) fails BadExport {
      file: "before.csv",
      line: 1,
      problem: "there's no column called phone, and the demo doesn't compare the column 'tel'",
    }
  })
}

// An export of one row, in which every cell is 1 unless its column is the damaged one.
fn export_of(names: [Text], damaged: Text? = none) -> Text {
  var out = csv.Writer.for_programs(',')
  out.write_row(names)
  out.write_row(names.map(name => if damaged == name { "2" } else { "1" }))
  out.take_text()
}

// The usual columns, with others put in among them.
fn names_with(others: [(u8, Text)]) -> List<Text> {
  var names: List<Text> = header.trim().split(',').map(name => name)
  for (place, name) in others {
    if not names.has(name) { names.insert(Int(place) % (names.size + 1), name) }
  }

  names
}

test "whatever columns the left has, the loss of any of them is noticed" (others: [(u8, Text)])
    with scenarios {
  with_samples(() => {
    names = names_with(others)
    for name in names {
      expect not is_called_intact(export_of(names), export_of(names, name))
      expect not is_called_intact(export_of(names), export_of(names.filter(it => it != name)))
    }
  })
}

test "columns that only the right has are no loss" (others: [(u8, Text)]) with scenarios {
  with_samples(() => {
    expect is_called_intact(export_of(names_with([])), export_of(names_with(others)))
  })
}

// Rows.

test "the last row counts, with or without a line ending" with scenarios {
  with_samples(() => {
    report = compare_exports(header + "1,a,b,c,d,0,5", header + "1,a,b,c,d,0,5\r\n")
    expect report.is_intact() and report.left.rows == 1
  })
}

test "a row that can't be read stops the comparison" with scenarios {
  with_samples(() => {
    bad_row = each("x,a,b,c,d,0,5\n", "1,a,b\n", "1,a,b,c,d,0,\"5\n")
    expect compare_exports(header, header + bad_row) fails BadExport {
      file: "after.csv",
      line: 2,
      ..,
    }
  })
}

// The row takes this many bytes, with its line ending.
fn row_of_size(size: Int, line_end: Str) -> Text {
  rest = ",b,c,d,0,5{line_end}"
  "1," + "a".repeat(size - 2 - rest.size) + rest
}

test "a row may take 1 MiB with its line ending, and no more" with scenarios {
  with_samples(() => {
    line_end = each("\n", "\r\n", "")
    longest = header + row_of_size(1_048_576, line_end)
    expect is_called_intact(longest, longest)

    too_long = header + row_of_size(1_048_577, line_end)
    expect compare_exports(too_long, too_long) fails BadExport {
      file: "before.csv",
      line: 2,
      problem: "a row is too long",
    }
  })
}

test "an id is a number, and an empty cell is the same quoted or not" with scenarios {
  with_samples(() => {
    expect is_called_intact(header + "007,a,,c,d,0,5\n", header + "7,a,\"\",c,d,0,5\n")
  })
}

test "an id may have a sign" with scenarios {
  with_samples(() => {
    write_file("left.csv", header + "-5,a,b,c,d,0,5\n+3,a,b,c,d,0,5\n")
    write_file("right.csv", header + "3,a,b,c,d,0,5\n")
    run = run_command("left.csv right.csv out.csv")
    expect run.exit_code == 1 and run.stdout.contains("\nequal         1      1\n")
    expect read_file("out.csv") == differences_header + "unmatched,left,-5,,a,b,c,d,0,5\n"
  })
}
