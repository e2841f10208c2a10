// A list that's cut short has to say so, or it would be taken for all that needs repair.

import tablediff { Options, Report }
import ./helpers { report_on }

// The lines under a heading, of which there are none if the section is left out.
fn section(heading: Str, report: Report<Int>) -> List<Text> {
  for text in "{report}".split_text("\n\n") {
    if text.starts_with(heading) { return text.lines()[1..].map(line => copy line) }
  }

  []
}

const five_keys: List<Int> = [1, 2, 3, 4, 5]

test "the list of duplicate keys says how many it leaves out" {
  expect section("Duplicate keys:", report_on(five_keys, five_keys + five_keys)) == [
    "  key 1: 1 row on the left, 2 on the right",
    `    left:  "a"`,
    `    right: "a"`,
    `    right: "a"`,
    "  key 2: 1 row on the left, 2 on the right",
    `    left:  "a"`,
    `    right: "a"`,
    `    right: "a"`,
    "  key 3: 1 row on the left, 2 on the right",
    `    left:  "a"`,
    `    right: "a"`,
    `    right: "a"`,
    "  and 2 more keys",
  ]
}

test "duplicate keys only end with a count if some are listed and others aren't" {
  (max_examples, last_line) = each(
    (0, "name          0          0"),
    (3, "  and 2 more keys"),
    (4, "  and 1 more key"),
    (5, `    right: "a"`),
  )

  report = report_on(five_keys, five_keys + five_keys, Options { max_examples })
  expect "{report}".lines().last() == last_line
  expect report.duplicate_key_count == 5
}

test "a duplicate key counts once, even if it's repeated in both sources" {
  report = report_on([1, 1, 1, 2, 2, 3], [1, 1, 3])
  expect report.duplicate_key_count == 2
  expect report.left.duplicate == 5 and report.right.duplicate == 2
  expect not "{report}".contains("more")
}

test "a count of thousands more keys has commas" {
  keys = List.filled_by(1503, at => at + 1)
  expect "{report_on([], keys + keys)}".ends_with("\n  and 1,500 more keys")
}

test "a list of runs says how many it leaves out, if it has any" {
  (max_examples, last_line) = each(
    (0, "name          0          0"),
    (3, "  and 1,500 more runs"),
    (1502, "  and 1 more run"),
    (1503, "  keys 4507 to 4508: 2 rows"),
  )

  keys = List.filled_by(3 * 1503, at => at + 1)
  thirds = keys.filter(key => key % 3 == 0)
  expect "{report_on(keys, thirds, Options { max_examples })}".lines().last() == last_line
  expect "{report_on(thirds, keys, Options { max_examples })}".lines().last() == last_line
}

// How many keys a reader would take there to be: those that are listed, and any "more".
fn apparent_count(heading: Str, report: Report<Int>) -> Int {
  section(heading, report).sum(line => match line.words().list() {
    ["key", ..] => 1
    ["and", count, "more", ..] => count.replace(",", "").to_int() else panic("not a count: {count}")
    else => 0
  })
}

type Copies = Int where 0 <= it <= 3
type Limit = Int where 1 <= it <= 5

test "in every list of keys, those that are listed and the rest add up to all that there are" (
  copies: [(Copies, Copies)],
  max_examples: Limit,
) {
  var left = List<Int>(), right = List<Int>()
  for key, (on_left, on_right) in copies {
    left.grow_by(on_left, key)
    right.grow_by(on_right, key)
  }

  report = report_on(left, right, Options { max_examples })
  expect apparent_count("Only on the left:", report) == copies.count(it => it.0 == 1 and it.1 == 0)
  expect apparent_count("Only on the right:", report) == copies.count(it => it.0 == 0 and it.1 == 1)
  expect apparent_count("Duplicate keys:", report) == copies.count(it => it.0 > 1 or it.1 > 1)
}
