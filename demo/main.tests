import system { FakeDisk }

const before_csv: [u8] = embed "before.csv"
const after_csv: [u8] = embed "after.csv"
const header = "id,name,email,city,postcode,balance,phone\n"

fn compare_exports(before: [u8], after: [u8]) -> Report<Int> {
  var disk = FakeDisk.new()
  disk.files["before.csv"] = copy before
  disk.files["after.csv"] = copy after
  with Fs, Disk, FileInfo, FileControl = take disk { compare_files("before.csv", "after.csv") }
}

test "the sample shows that garbled names and cities go together" {
  report = compare_exports(before_csv, after_csv)
  expect report.combinations.map(it => "{it.columns.join("+")} {it.count}")
    == ["name+city 3", "postcode 2"]
  expect report.left.equal == 2 and report.left.unmatched == 1 and report.right.duplicate == 2
}

test "the last row counts, with or without a line ending" {
  report = compare_exports(header + "1,a,b,c,d,0,5", header + "1,a,b,c,d,0,5\r\n")
  expect report.is_intact() and report.left.rows == 1
}

test "a row that can't be read stops the comparison" {
  bad_row = each("x,a,b,c,d,0,5\n", "1,a,b\n", "1,a,b,c,d,0,\"5\n")
  expect compare_exports(header, header + bad_row) fails BadExport {
    file: "after.csv",
    line: 2,
    ..,
  }
}

test "a phone number may be punctuated differently, but not lost" {
  expect same_digits("555-0101", "5550101")
  expect not same_digits("555-0101", "5550102") and not same_digits("ask Ann", "")
}

test "two exports that failed aren't called intact" {
  contents = each("", "ERROR: permission denied for table customers\n")
  expect compare_exports(contents, contents) fails BadExport { file: "before.csv", .. }
}

test "there's a report exactly when a file has every column, however many rows it has" {
  names = header.trim().split(',').list()
  for subset in 0..1 << names.size {
    present = List.filled_by(names.size, at => at).filter(at => (subset >> at) & 1 == 1)
    heading = present.map(at => names[at]).join(",") + "\n"
    row = present.map(_ => "1").join(",") + "\n"
    for row_count in 0..3 {
      contents = heading + row.repeat(row_count)
      expect is_compared(contents, header) == (present.size == names.size)
      expect is_compared(header, contents) == (present.size == names.size)
    }
  }
}

fn is_compared(before: [u8], after: [u8]) -> Bool {
  _ = compare_exports(before, after) catch BadExport(_) { return false }
  true
}
