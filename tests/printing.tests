// How a report is laid out. escapes.tests has how its keys, cells and names are spelled.

import tablediff { Column, Counts, Options, Report }
import ./helpers { exact_columns, rows }

test "a report prints its counts, and then its examples" {
  report = tablediff.compare_lists(
    [Column.exact("city"), Column.within("zip", 0.0)],
    rows([
      "1 Oslo 0150", "2 Rome 118", "3 Bern 3001", "4 Nice 6", "5 Graz 8", "6 Riga -", "7 Cork 1",
    ]),
    rows(["1 Oslo 150", "2 Roma -", "3 Berne -", "4 Nizza 6", "7 Cork 1", "7 Cobh 2", "8 Brno 6"]),
    Options { max_examples: 1, max_combinations: 1 },
  )

  expect "{report}" == """
    The data differs.

    rows       left  right
    equal         1      1
    changed       3      3
    unmatched     2      1
    duplicate     1      2
    total         7      7

    column  changed  tolerated
    city          3          0
    zip           2          1

    Columns that changed together:
      city + zip: 2 rows
        key 2: city "Rome" -> "Roma", zip "118" -> null
      1 other combination: 1 row

    Changes in each column:
      city: 3 rows
        key 2: "Rome" -> "Roma"
      zip: 2 rows
        key 2: "118" -> null

    Only on the left:
      key 5: "Graz", "8"
      and 1 more

    Runs only on the left:
      keys 5 to 6: 2 rows

    Only on the right:
      key 8: "Brno", "6"

    Duplicate keys:
      key 7: 1 row on the left, 2 on the right
        left:  "Cork", "1"
        right: "Cork", "1"
    """
}

test "every example is printed, with the cells of its own source" {
  report = tablediff.compare_lists(
    exact_columns(["x", "y"]),
    rows(["1 a a", "2 b b", "3 c c", "4 d d", "5 e e", "8 h h", "8 i i"]),
    rows(["1 A a", "2 B b", "3 c C", "6 F F", "7 G G", "8 H H", "9 J J", "9 K K"]),
  )

  expect "{report}".ends_with("""
    Columns that changed together:
      x: 2 rows
        key 1: x "a" -> "A"
        key 2: x "b" -> "B"
      y: 1 row
        key 3: y "c" -> "C"

    Changes in each column:
      x: 2 rows
        key 1: "a" -> "A"
        key 2: "b" -> "B"
      y: 1 row
        key 3: "c" -> "C"

    Only on the left:
      key 4: "d", "d"
      key 5: "e", "e"

    Runs only on the left:
      keys 4 to 5: 2 rows

    Only on the right:
      key 6: "F", "F"
      key 7: "G", "G"

    Runs only on the right:
      keys 6 to 7: 2 rows

    Duplicate keys:
      key 8: 2 rows on the left, 1 on the right
        left:  "h", "h"
        left:  "i", "i"
        right: "H", "H"
      key 9: 0 rows on the left, 2 on the right
        right: "J", "J"
        right: "K", "K"
    """)
}

test "each count is printed on its own line, under its own source" {
  report = Report<Int> {
    ..tablediff.compare_lists<Int>([], [], []),
    left: Counts { rows: 1010, equal: 1001, changed: 2, unmatched: 3, duplicate: 4 },
    right: Counts { rows: 2026, equal: 2005, changed: 6, unmatched: 7, duplicate: 8 },
  }

  expect "{report}" == """
    The data differs.

    rows        left  right
    equal      1,001  2,005
    changed        2      6
    unmatched      3      7
    duplicate      4      8
    total      1,010  2,026
    """
}

test "a copy that only gained rows is printed as differing, with how many aren't shown" {
  report = tablediff.compare_lists(
    exact_columns(["name"]),
    rows(["1 Ann"]),
    rows(["1 Ann", "2 Bob", "3 Cy", "4 Di"]),
    Options { max_examples: 1 },
  )

  expect "{report}" == """
    The data differs.

    rows       left  right
    equal         1      1
    changed       0      0
    unmatched     0      3
    duplicate     0      0
    total         1      4

    column  changed  tolerated
    name          0          0

    Only on the right:
      key 2: "Bob"
      and 2 more

    Runs only on the right:
      keys 2 to 4: 3 rows
    """
}

test "the combinations that aren't listed are printed with all of their rows" {
  report = tablediff.compare_lists(
    exact_columns(["a", "b"]),
    rows(["1 0 0", "2 0 0", "3 0 0", "4 0 0", "5 0 0", "6 0 0", "7 0 0"]),
    rows(["1 1 0", "2 1 0", "3 1 0", "4 1 0", "5 0 1", "6 0 1", "7 1 1"]),
    Options { max_examples: 0, max_combinations: 1 },
  )

  expect "{report}".ends_with("together:\n  a: 4 rows\n  2 other combinations: 3 rows")
}

test "an intact copy has no sections of examples" {
  report = tablediff.compare_lists([], rows(["1"]), rows(["1"]))
  expect "{report}".starts_with("The data is intact.\n")
    and "{report}".ends_with("total         1      1")
}
