import tablediff { Column, Counts, Options, Report, Row }
import ./helpers { exact_columns, rows }

test "a report prints its counts, and then its examples" {
  report = tablediff.compare_lists(
    [Column.exact("city"), Column.within("zip", 0.0)],
    rows([
      "1 Oslo 0150", "2 Rome 118", "3 Bern 3001", "4 Nice 6", "5 Graz 8", "6 Riga -", "7 Cork 1",
    ]),
    rows(["1 Oslo 150", "2 Roma -", "3 Berne -", "4 Nizza 6", "7 Cork 1", "7 Cobh 2", "8 Brno 6"]),
    Options { max_examples: 1, max_combinations: 1 },
  )

  expect "{report}" == """
    The data differs.

    rows       left  right
    equal         1      1
    changed       3      3
    unmatched     2      1
    duplicate     1      2
    total         7      7

    column  changed  tolerated
    city          3          0
    zip           2          1

    Columns that changed together:
      city + zip: 2 rows
        key 2: city "Rome" -> "Roma", zip "118" -> null
      1 other combination: 1 row

    Changes in each column:
      city: 3 rows
        key 2: "Rome" -> "Roma"
      zip: 2 rows
        key 2: "118" -> null

    Only on the left:
      key 5: "Graz", "8"
      and 1 more

    Runs only on the left:
      keys 5 to 6: 2 rows

    Only on the right:
      key 8: "Brno", "6"

    Duplicate keys:
      key 7: 1 row on the left, 2 on the right
        left:  "Cork", "1"
        right: "Cork", "1"
    """
}

test "every example is printed, with the cells of its own source" {
  report = tablediff.compare_lists(
    exact_columns(["x", "y"]),
    rows(["1 a a", "2 b b", "3 c c", "4 d d", "5 e e", "8 h h", "8 i i"]),
    rows(["1 A a", "2 B b", "3 c C", "6 F F", "7 G G", "8 H H", "9 J J", "9 K K"]),
  )

  expect "{report}".ends_with("""
    Columns that changed together:
      x: 2 rows
        key 1: x "a" -> "A"
        key 2: x "b" -> "B"
      y: 1 row
        key 3: y "c" -> "C"

    Changes in each column:
      x: 2 rows
        key 1: "a" -> "A"
        key 2: "b" -> "B"
      y: 1 row
        key 3: "c" -> "C"

    Only on the left:
      key 4: "d", "d"
      key 5: "e", "e"

    Runs only on the left:
      keys 4 to 5: 2 rows

    Only on the right:
      key 6: "F", "F"
      key 7: "G", "G"

    Runs only on the right:
      keys 6 to 7: 2 rows

    Duplicate keys:
      key 8: 2 rows on the left, 1 on the right
        left:  "h", "h"
        left:  "i", "i"
        right: "H", "H"
      key 9: 0 rows on the left, 2 on the right
        right: "J", "J"
        right: "K", "K"
    """)
}

test "each count is printed on its own line, under its own source" {
  report = Report<Int> {
    ..tablediff.compare_lists<Int>([], [], []),
    left: Counts { rows: 1010, equal: 1001, changed: 2, unmatched: 3, duplicate: 4 },
    right: Counts { rows: 2026, equal: 2005, changed: 6, unmatched: 7, duplicate: 8 },
  }

  expect "{report}" == """
    The data differs.

    rows        left  right
    equal      1,001  2,005
    changed        2      6
    unmatched      3      7
    duplicate      4      8
    total      1,010  2,026
    """
}

test "a copy that only gained rows is printed as differing, with how many aren't shown" {
  report = tablediff.compare_lists(
    exact_columns(["name"]),
    rows(["1 Ann"]),
    rows(["1 Ann", "2 Bob", "3 Cy", "4 Di"]),
    Options { max_examples: 1 },
  )

  expect "{report}" == """
    The data differs.

    rows       left  right
    equal         1      1
    changed       0      0
    unmatched     0      3
    duplicate     0      0
    total         1      4

    column  changed  tolerated
    name          0          0

    Only on the right:
      key 2: "Bob"
      and 2 more

    Runs only on the right:
      keys 2 to 4: 3 rows
    """
}

test "the combinations that aren't listed are printed with all of their rows" {
  report = tablediff.compare_lists(
    exact_columns(["a", "b"]),
    rows(["1 0 0", "2 0 0", "3 0 0", "4 0 0", "5 0 0", "6 0 0", "7 0 0"]),
    rows(["1 1 0", "2 1 0", "3 1 0", "4 1 0", "5 0 1", "6 0 1", "7 1 1"]),
    Options { max_examples: 0, max_combinations: 1 },
  )

  expect "{report}".ends_with("together:\n  a: 4 rows\n  2 other combinations: 3 rows")
}

test "an intact copy has no sections of examples" {
  report = tablediff.compare_lists([], rows(["1"]), rows(["1"]))
  expect "{report}".starts_with("The data is intact.\n")
    and "{report}".ends_with("total         1      1")
}

test "no key, cell or name can add a line or send a command to the terminal" {
  hostile = "a\n\u{1b}[2J\u{9b}\u{202e}"
  report = tablediff.compare_lists(
    exact_columns([hostile]),
    [Row<Text> { key: hostile, cells: [some(hostile)] }],
    [Row<Text> { key: hostile, cells: [none] }],
  )

  expect "{report}".lines().size == 19
  expect "{report}".chars.all(c => c == '\n' or not c.is_unsafe_to_print())
}

test "a control character in a column's name is replaced wherever the name is printed" {
  report = tablediff.compare_lists(exact_columns(["a\tb\u{1b}"]), rows(["1 x"]), rows(["1 y"]))
  name = "a\u{fffd}b\u{fffd}"
  expect "{report}".ends_with("""
    column  changed  tolerated
    {name}          1          0

    Columns that changed together:
      {name}: 1 row
        key 1: {name} "x" -> "y"

    Changes in each column:
      {name}: 1 row
        key 1: "x" -> "y"
    """)
}

test "a refusal quotes a text key, so that its spaces show" {
  refusal = tablediff.OutOfOrder<Text> { side: :left, row_number: 2, key: "", previous_key: "a " }
  expect "{refusal}" == `key "" is out of order: it follows "a ", in row 2 of the left source`
}

// "É" and "È" become these when UTF-8 is read as Latin-1.
test "garbled keys that differ are named differently" {
  refusal = tablediff.OutOfOrder<Text> {
    side: :left,
    row_number: 2,
    key: "Ã\u{88}",
    previous_key: "Ã\u{89}",
  }

  expect "{refusal}".starts_with(`key "Ã\u{88}" is out of order: it follows "Ã\u{89}"`)
}

test "a change shows, even in a character that can't be seen" {
  (after, printed) = each(
    ("a\u{a0}b", `"a\u{a0}b"`),
    ("\u{feff}a b", `"\u{feff}a b"`),
    ("a b\u{200b}", `"a b\u{200b}"`),
    ("a b\u{9d}", `"a b\u{9d}"`),
  )

  report = tablediff.compare_lists(
    exact_columns(["name"]),
    [Row<Int> { key: 1, cells: ["a b"] }],
    [Row<Int> { key: 1, cells: [some(after)] }],
  )

  expect "{report}".lines().last() == "    key 1: \"a b\" -> {printed}"
}

test "a key that's one ASCII character can be printed" {
  report = tablediff.compare_lists([], [Row<Ascii> { key: 'A', cells: [] }], [])
  expect "{report}".ends_with("Only on the left:\n  key 65:")
}

test "a change shows, even if it's only in how a letter is composed" {
  (before, after, printed) = each(
    ("Zo\u{eb} Jos\u{e9}", "Zo\u{eb} Jose\u{301}", `"Zoë José" -> "Zoë Jose\u{301}"`),
    ("\u{d55c}", "\u{1112}\u{1161}\u{11ab}", `"한" -> "\u{1112}\u{1161}\u{11ab}"`),
    ("\u{c5}", "\u{212b}", `"Å" -> "\u{212b}"`),
    ("a\u{323}\u{302}", "a\u{302}\u{323}", `"a\u{323}\u{302}" -> "a\u{302}\u{323}"`),
    ("\u{1ec7}", "\u{ea}\u{323}", `"ệ" -> "\u{ea}\u{323}"`),
  )

  report = tablediff.compare_lists(
    exact_columns(["name"]),
    [Row<Int> { key: 1, cells: [some(before)] }],
    [Row<Int> { key: 1, cells: [some(after)] }],
  )

  expect report.left.changed == 1
  expect "{report}".ends_with("""
    Columns that changed together:
      name: 1 row
        key 1: name {printed}

    Changes in each column:
      name: 1 row
        key 1: {printed}
    """)
}

test "keys that differ only in how a letter is composed are named differently" {
  composed = Row<Text> { key: "Jos\u{e9}", cells: [] }
  decomposed = Row<Text> { key: "Jose\u{301}", cells: [] }
  report = tablediff.compare_lists([], [composed], [decomposed])
  expect "{report}".lines().last_items(5)
    == ["Only on the left:", `  key "José":`, "", "Only on the right:", `  key "Jose\u{301}":`]

  refusal = ("{tablediff.compare_lists([], [composed, decomposed], [])}") catch e { "{e}" }
  expect refusal
    == `key "Jose\u{301}" is out of order: it follows "José", in row 2 of the left source`
}

test "so are such keys of several parts" {
  refusal = tablediff.OutOfOrder<(Int, Text)> {
    side: :left,
    row_number: 2,
    key: (7, "Jose\u{301}"),
    previous_key: (7, "Jos\u{e9}"),
  }

  expect "{refusal}".starts_with(`key (7, "Jose\u{301}") is out of order: it follows (7, "José"),`)
}

test "composed text has no escapes, even if it has combining marks" {
  text: Text = each("नमस्ते", "น้ำ", "Vi\u{1ec7}t")
  report =
    tablediff.compare_lists(exact_columns(["name"]), [Row<Int> { key: 1, cells: [some(text)] }], [])

  expect "{report}".ends_with("Only on the left:\n  key 1: \"{text}\"")
}

test "a blank character is an escape, in a cell, a key and a refusal" {
  (text, printed): (Text, Text) = each(
    ("a\u{2800}b", `"a\u{2800}b"`),
    ("a\u{13441}", `"a\u{13441}"`),
    ("a\u{13442}", `"a\u{13442}"`),
    ("a\u{16fe4}", `"a\u{16fe4}"`),
    ("a\u{1d159}", `"a\u{1d159}"`),
  )

  expect_printed_as(text, printed)
}

test "a Braille letter isn't" { expect_printed_as("a\u{2801}b", "\"a\u{2801}b\"") }

fn expect_printed_as(text: Text, printed: Text) {
  report = tablediff.compare_lists(
    exact_columns(["name"]),
    [Row<Text> { key: text, cells: ["a b"] }],
    [Row<Text> { key: text, cells: [some(text)] }],
  )

  expect "{report}".lines().last() == "    key {printed}: \"a b\" -> {printed}"

  disorder = tablediff.OutOfOrder { side: :left, row_number: 2, key: text, previous_key: text }
  expect "{disorder}".starts_with("key {printed} is out of order: it follows {printed},")

  width = tablediff.WrongWidth {
    side: :left,
    row_number: 1,
    key: text,
    cell_count: 1,
    column_count: 2,
  }

  expect "{width}".starts_with("key {printed} has")
}

test "an accent after a control character or a `\\u` escape is an escape too" {
  (text, printed): (Text, Text) = each(
    ("x\t\u{301}\u{302}", `"x\x09\u{301}\u{302}"`),
    ("x\n\u{308}", `"x\n\u{308}"`),
    ("x\u{7f}\u{301}", `"x\u{7f}\u{301}"`),
    ("x\u{a0}\u{301}", `"x\u{a0}\u{301}"`),
  )

  expect_printed_as(text, printed)
}

test "an accent on a digit isn't" { expect_printed_as("x9\u{301}", "\"x9\u{301}\"") }
