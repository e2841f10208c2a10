# tablediff

Did the data arrive intact? This Stet package compares two streams of rows sorted by key, with a rule
for each column. It reads each source once, classifies every row, and reports which columns tend to
change together, with a few example rows.

Add it with `stet add DIR local/tablediff`, where DIR is this folder. Then:

```stet
import local/tablediff { Column, Row }

fn main() {
  columns = [Column.exact("zip"), Column.case_blind("email"), Column.within("balance", 0.01)]
  before: List<Row<Int>> = [
    Row { key: 1, cells: ["0150", "Ann@example.com", "10.00"] },
    Row { key: 2, cells: ["5003", none, "7.50"] },
  ]
  after: List<Row<Int>> = [
    Row { key: 1, cells: ["150", "ann@example.com", "10.01"] },
    Row { key: 2, cells: ["5003", none, "7.5"] },
  ]

  report = tablediff.compare_lists(columns, before, after)
  Console.print("{report}")
}
```
```text
The data differs.

rows       left  right
equal         1      1
changed       1      1
unmatched     0      0
duplicate     0      0
total         2      2

column   changed  tolerated
zip            1          0
email          0          1
balance        0          2

Columns that changed together:
  zip: 1 row
    key 1: zip "0150" -> "150"

Changes in each column:
  zip: 1 row
    key 1: "0150" -> "150"
```

For a file or a query, call `tablediff.compare(columns, next_left, next_right)` with two closures that
each return their source's next row, or none at its end. [demo/main.stet](demo/main.stet) does that
for two CSV files:

    stet build demo/main.stet -o tmp/demo
    tmp/demo demo/before.csv demo/after.csv

## Rows and rules
A row has a key, and one cell for each column. A cell is text, or none for a null. A key can be an
Int, a Text, a date, a tuple of those, or any other ordered type but a float. Both sources have to
ascend in that type's order. Text is ordered by its bytes, so in SQL sort it with `COLLATE "C"`.

| Column | Besides identical cells, it accepts |
|-|-|
| `Column.exact(name)` | Nothing. A null isn't an empty text. |
| `Column.case_blind(name)` | Another case, by Unicode's rules. Accents and spaces still count. |
| `Column.within(name, 0.01)` | Numbers up to that far apart. The arithmetic is exact, at any size. |
| `Column.within_fraction(name, 1e-9)` | Numbers apart by up to that fraction of the one further from zero. |
| `Column.custom(name, matches)` | Whatever your `fn(Cell, Cell) -> Bool` does, nulls included. |

## The report
| In a `Report` | What it says |
|-|-|
| `is_intact()` | Whether every row of both sources is equal. |
| `left`, `right` | How many of that source's rows are `equal`, `changed`, `unmatched` or `duplicate`. |
| `columns` | For each column, the cells that `changed`, those that its rule `tolerated`, and examples. |
| `combinations` | The commonest sets of columns that changed together, with counts and examples. |
| `unmatched_left_examples`, `unmatched_right_examples`, `duplicate_examples` | The first few of each. |

If a key is repeated in either source, all of its rows in both are duplicates, and none is compared.
A last argument such as `tablediff.Options { max_examples: 5, max_combinations: 20 }` replaces the
defaults of 3 and 10. [report.stet](report.stet) has every field.

There's no partial report. The call fails with `OutOfOrder` if a key is less than the one before it,
or with `WrongWidth` if a row has too many or too few cells. Both name the source, the row and the
key. A failure of your own source is passed on.

Two million pairs of three-column rows take about a second, and under 1 MB. Memory doesn't grow with
the rows, but does with the number of different combinations, since each is counted exactly: half a
million of them took 73 MB.

## What's proved
For whatever rows the sources return, with keys that are Ints or Texts:
- Each source's four counts add up to the number of rows that it returned.
- Each of those counts, and each column's count of changes, is what you'd get by looking every row's
  key up in both sources. So two rows are only paired if no other row has their key.
- There's only a report if both sources were read to their ends, and were in order.
- `OutOfOrder` and `WrongWidth` name the last row read from a source, and that row is at fault.
- `is_intact()` is only true if the sources line up row for row, with no key repeated, and every cell
  passes its column's rule.
- Identical cells always match, an exact column accepts nothing else, and only a custom rule can match
  a null with a value.

Those proofs are about calls that end without a panic, and take the other rules' answers as given.

These are only tested: the case-blind, tolerance and custom rules, the `tolerated` counts, the
combinations, the examples, the printed text, how `compare_lists` feeds its lists in, and that a
source isn't called after its end. Whole reports are compared with a slow model on generated rows.
Indexes and sums that aren't proved safe are checked at run time, and so is a tolerance: one that's
negative or not finite panics, so pass one from outside through `Tolerance.of` first.
