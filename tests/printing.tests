import tablediff { Column, Options, Row }
import ./helpers { exact_columns, rows }

test "a report prints its counts, and then its examples" {
  report = tablediff.compare_lists(
    [Column.exact("city"), Column.within("zip", 0.0)],
    rows([
      "1 Oslo 0150", "2 Rome 118", "3 Bern 3001", "4 Nice 6", "5 Graz 8", "6 Riga -", "7 Cork 1",
    ]),
    rows(["1 Oslo 150", "2 Roma -", "3 Berne -", "4 Nizza 6", "7 Cork 1", "7 Cobh 2", "8 Brno 6"]),
    Options { max_examples: 1, max_combinations: 1 },
  )

  expect "{report}" == """
    The data differs.

    rows       left  right
    equal         1      1
    changed       3      3
    unmatched     2      1
    duplicate     1      2
    total         7      7

    column  changed  tolerated
    city          3          0
    zip           2          1

    Columns that changed together:
      city + zip: 2 rows
        key 2: city "Rome" -> "Roma", zip "118" -> null
      1 other combination: 1 row

    Changes in each column:
      city: 3 rows
        key 2: "Rome" -> "Roma"
      zip: 2 rows
        key 2: "118" -> null

    Only on the left:
      key 5: "Graz", "8"
      and 1 more

    Only on the right:
      key 8: "Brno", "6"

    Duplicate keys:
      key 7: 1 row on the left, 2 on the right
        left:  "Cork", "1"
        right: "Cork", "1"
    """
}

test "an intact copy has no sections of examples" {
  report = tablediff.compare_lists([], rows(["1"]), rows(["1"]))
  expect "{report}".starts_with("The data is intact.\n")
    and "{report}".ends_with("total         1      1")
}

test "no key, cell or name can add a line or send a command to the terminal" {
  hostile = "a\n\u{1b}[2J\u{9b}\u{202e}"
  report = tablediff.compare_lists(
    exact_columns([hostile]),
    [Row<Text> { key: hostile, cells: [some(hostile)] }],
    [Row<Text> { key: hostile, cells: [none] }],
  )

  expect "{report}".lines().size == 19
  expect "{report}".chars.all(c => c == '\n' or not c.is_unsafe_to_print())
}

test "a refusal quotes a text key, so that its spaces show" {
  refusal = tablediff.OutOfOrder<Text> { side: :left, row_number: 2, key: "", previous_key: "a " }
  expect "{refusal}" == `key "" is out of order: it follows "a ", in row 2 of the left source`
}
