import system { FakeEnv, FakeLog, FakeStdout, FsError }
import tasks
import server/scenarios { main_host, read_file, run_command, write_file }
import ./helpers { differences_header, expect_to_change_nothing, header, with_samples }

// The report.

test "the sample shows that garbled names and cities go together" with scenarios {
  with_samples(() => {
    report = compare_files("before.csv", "after.csv")
    expect report.combinations.map(it => "{it.columns.join("+")} {it.count}")
      == ["name+city 3", "postcode 2"]
    expect report.left.equal == 2 and report.left.unmatched == 1 and report.right.duplicate == 2
  })
}

test "the samples' report is printed in full, with no run for its one unmatched row"
    with scenarios {
  with_samples(() => {
    expect run_command("before.csv after.csv").stdout == """
      The data differs.

      rows       left  right
      equal         2      2
      changed       5      5
      unmatched     1      0
      duplicate     1      2
      total         9      9

      column    changed  tolerated
      name            3          0
      email           0          1
      city            3          0
      postcode        2          0
      balance         0          6
      phone           0          7

      Columns that changed together:
        name + city: 3 rows
          key 2: name "Émile Roux" -> "Ã‰mile Roux", city "Orléans" -> "OrlÃ©ans"
          key 4: name "Zoë Kraus" -> "ZoÃ« Kraus", city "Köln" -> "KÃ¶ln"
          key 10: name "José Peña" -> "JosÃ© PeÃ±a", city "Málaga" -> "MÃ¡laga"
        postcode: 2 rows
          key 1: postcode "0150" -> "150"
          key 3: postcode "02108" -> "2108"

      Changes in each column:
        name: 3 rows
          key 2: "Émile Roux" -> "Ã‰mile Roux"
          key 4: "Zoë Kraus" -> "ZoÃ« Kraus"
          key 10: "José Peña" -> "JosÃ© PeÃ±a"
        city: 3 rows
          key 2: "Orléans" -> "OrlÃ©ans"
          key 4: "Köln" -> "KÃ¶ln"
          key 10: "Málaga" -> "MÃ¡laga"
        postcode: 2 rows
          key 1: "0150" -> "150"
          key 3: "02108" -> "2108"

      Only on the left:
        key 7: "Gray, Sam", "sam@example.com", "Denver", "80202", "88.00", "555-0107"

      Duplicate keys:
        key 9: 1 row on the left, 2 on the right
          left:  "Ida Lund", "ida@example.com", "Bergen", "5003", "12.00", "555-0109"
          right: "Ida Lund", "ida@example.com", "Bergen", "5003", "12", "5550109"
          right: "Ida Lund", "ida@example.com", "Bergen", "5003", "12", "5550109"

      """
  })
}

// Refusals.

test "with too few or too many arguments, the demo prints its usage" with scenarios {
  with_samples(() => {
    expect_to_change_nothing(
      each("", "before.csv", "before.csv after.csv out.csv more.csv"),
      "usage: demo BEFORE.csv AFTER.csv [DIFFERENCES.csv]",
    )
  })
}

test "an export that doesn't exist is named" with scenarios {
  with_samples(() => {
    expect_to_change_nothing(
      "before.csv gone.csv {each("", "out.csv")}",
      `"gone.csv": no such file or folder`,
    )
  })
}

test "of several faults, the demo names the first that it comes to" with scenarios {
  with_samples(() => {
    write_file("no_header.csv", "")
    write_file("bad_row.csv", header + "x,a,b,c,d,0,5\n")
    (arguments, reason) = each(
      ("no_header.csv gone.csv after.csv", `"gone.csv": no such file`),
      ("no_header.csv before.csv after.csv", "exists"),
      ("bad_row.csv no_header.csv", "bad_row.csv, line 2: the id isn't a whole number"),
    )

    expect_to_change_nothing(arguments, reason)
  })
}

test "a comparison that's refused leaves no file" with scenarios {
  with_samples(() => {
    write_file("left.csv", header + "1,a,b,c,d,0,5\n2,a,b,c,d,0,5\n3,a,b,c,d,0,5\n")
    write_file("right.csv", header + "1,a,b,c,d,0,5\n3,a,b,c,d,0,5\n2,a,b,c,d,0,5\n")
    expect_to_change_nothing(
      "left.csv right.csv out.csv",
      "key 2 is out of order: it follows 3, in row 3 of the right source",
    )
  })
}

// A file of differences that can't be saved.

test "an intact copy gives only the header, and no file is ever replaced" with scenarios {
  with_samples(() => {
    expect run_command("before.csv before.csv out.csv").exit_code == 0
    expect read_file("out.csv") == differences_header

    name = each("out.csv", "before.csv", "after.csv")
    expect_to_change_nothing("before.csv before.csv {name}", "exists")
  })
}

test "if the file can't be written, there's no report and no file" with scenarios {
  with_samples(() => {
    expect_to_change_nothing("before.csv after.csv nowhere/out.csv", "no such file")

    room = each(0, 100, 1000)
    main_host().edit_disk(disk => disk.free_bytes = room)
    expect_to_change_nothing("before.csv after.csv out.csv", "full")
  })
}

test "of two runs that want the same name at once, just one gets it" with scenarios {
  with_samples(() => {
    names = io.list_names(".")
    commands = ["before.csv before.csv out.csv", "before.csv after.csv out.csv"]
    runs = simulate(only: [], () => tasks.map(commands, command => run_command(command)))
    is_header_only = read_file("out.csv") == differences_header
    expect runs.map(run => run.exit_code) == if is_header_only { [0, 2] } else { [2, 1] }
    expect io.list_names(".") == names + ["out.csv"]
  })
}

// A report that can't be written.

// Runs main with a standard output that gives this answer. Returns the exit code, the messages and
// the new files.
fn run_with_output(
  answer: Stdout.write_unbuffered,
  arguments: Str,
) -> (u8, List<Text>, List<Text>) {
  env = FakeEnv { arguments: arguments.words().map(word => word), trusts_arguments: true }
  with Env = take env, Log = FakeLog.new(), Stdout, Console = FakeStdout.new() {
    names = io.list_names(".")
    Stdout.write_unbuffered.answer_next(answer)
    (main(), Log.lines, io.list_names(".").filter(name => not names.has(name)))
  }
}

test "however the report is lost, the demo says so, exits with 2 and leaves no file"
    with scenarios {
  with_samples(() => {
    reason = each(FsError.all.filter(it => it != :closed))
    (code, messages, new_files) = run_with_output(
      each(:failed(reason), :torn(10), :timed_out, :canceled),
      "before.csv {each("before.csv", "after.csv")} {each("", "out.csv")}",
    )

    expect code == 2 and new_files.is_empty()
    expect messages is [message] and message.starts_with("couldn't write the report")
  })
}

test "a reader that closes its pipe ends the demo quietly, and the file stays" with scenarios {
  with_samples(() => {
    expect run_with_output(:failed(:closed), "before.csv after.csv out.csv")
      == (141, [], ["out.csv"])
  })
}
