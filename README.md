# tablediff

After you move a table from one system to another, this Stet package tells you whether it arrived
intact. You give it the rows from before and after the move, both sorted by key, and a rule for each
column. It reads each source once, and counts every row as equal, changed, unmatched or a duplicate.
Its report also says which columns tend to change together, and shows a few example rows.

## Compare two tables
In your own project, run `stet add DIR local/tablediff`, where DIR is this folder. Save this program as
compare.stet, and run it with `stet run compare.stet`. The rows from before the move are called the
left source, and those from after it the right.

```stet
import local/tablediff { Column, Row }

fn main() {
  columns = [Column.exact("zip"), Column.case_blind("email"), Column.within("balance", 0.01)]
  before: List<Row<Int>> = [
    Row { key: 1, cells: ["0150", "Ann@example.com", "10.00"] },
    Row { key: 2, cells: ["5003", none, "7.50"] },
  ]
  after: List<Row<Int>> = [
    Row { key: 1, cells: ["150", "ann@example.com", "10.01"] },
    Row { key: 2, cells: ["5003", none, "7.5"] },
  ]

  report = tablediff.compare_lists(columns, before, after)
  Console.print("{report}")
}
```
```text
The data differs.

rows       left  right
equal         1      1
changed       1      1
unmatched     0      0
duplicate     0      0
total         2      2

column   changed  tolerated
zip            1          0
email          0          1
balance        0          2

Columns that changed together:
  zip: 1 row
    key 1: zip "0150" -> "150"

Changes in each column:
  zip: 1 row
    key 1: "0150" -> "150"
```

The rows don't have to be in memory. For a file or a query, call
`tablediff.compare(columns, next_left, next_right)` with two closures that each return their source's
next row, or none at its end. [The demo](#the-demo) does that for two CSV files.

## Rows and rules
A row has a key, and one cell for each column. A cell is text, or none for a null. A key can be an
Int, a Text, a date, a tuple of those, or any other ordered type but a float. Both sources have to
ascend in that type's order. Text is ordered by its bytes, so in SQL sort it with `COLLATE "C"`.

A key that can't be printed, such as raw bytes, can be compared too. But its report can't be printed,
and your program has to catch a refusal to learn the key. You can still read the fields of both.

| Column | Besides identical cells, it accepts |
|-|-|
| `Column.exact(name)` | Nothing. A null isn't an empty text. |
| `Column.case_blind(name)` | Another case, by Unicode's rules, so ß matches SS. Accents and spaces still count. |
| `Column.within(name, 0.01)` | Numbers up to that far apart. The arithmetic is exact, at any size. |
| `Column.within_fraction(name, 1e-9)` | Numbers apart by up to that fraction of the one further from zero. |
| `Column.custom(name, matches)` | Whatever your `fn(Cell, Cell) -> Bool` does, nulls included. It isn't asked about identical cells. |

A number is spelled like `12`, `-0.50`, `.5` or `1.5E+3`, in ASCII digits, with nothing around it and an
exponent that fits in 32 bits. Under a tolerance, anything else, such as `1,000` or `NaN`, only matches
itself. A tolerance is the decimal that its float prints as, and a difference of exactly that is allowed.

## The report
| In a `Report` | What it says |
|-|-|
| `is_intact()` | Whether every row of both sources is equal. Two empty sources are intact, and sources with a duplicate key never are. |
| `left`, `right` | How many of that source's rows are `equal`, `changed`, `unmatched` or `duplicate`. |
| `columns` | For each column, the cells that `changed`, those that its rule `tolerated`, and examples. |
| `combinations` | The commonest sets of columns that changed together, with counts and examples. |
| `unmatched_left_examples`, `unmatched_right_examples`, `duplicate_examples` | The first few of each. |
| `left_runs`, `right_runs` | That source's longest [runs](#runs) of unmatched rows. |
| `left_run_count`, `right_run_count` | How many runs it has, listed or not. |
| `duplicate_key_count` | How many different keys are duplicates, listed or not. One that's repeated in both sources counts once. |

If a key is repeated in either source, all of its rows in both are duplicates, and none is compared.
A last argument such as `tablediff.Options { max_examples: 5, max_combinations: 20 }` replaces the
defaults of 3 and 10. [report.stet](report.stet) has every field.

There's no partial report. The call fails with `OutOfOrder` if a key is less than the one before it,
or with `WrongWidth` if a row has too many or too few cells. Both name the source, the row and the
key. A failure of your own source is passed on. Stet doesn't let one function pass on these failures
for two types of key, so if you compare such tables side by side, catch them.

The log cuts a line at about 1,000 bytes, so with very long keys a logged refusal loses its source and
row, which come last. Two keys of 600 bytes are enough. Catch the refusal to read all of its fields.

### Runs
A run is two or more rows that follow one another in their source and are all unmatched, taken as far
as it goes in both directions. So a batch that never loaded shows as one range of keys:

```text
Runs only on the left:
  keys 400001 to 405000: 5,000 rows
```

- A `Run` has a `first_key`, a `last_key` and a `row_count`. Its keys needn't be consecutive, or numbers.
- An equal, changed or duplicate row of that source ends a run. Rows that only the other source has
  don't, so the other source may have rows of its own within the range.
- The longest comes first. Of two that are equally long, the one with the lower keys does.
- Each side lists up to `max_examples` runs. If it has more, the printed list ends with a line such as
  `and 2 more runs`, and a higher limit shows them.

### Keys and cells in print
In a report or a refusal, text is quoted, and what you couldn't otherwise see is an escape.
- A character that can't be seen is one, such as `\u{a0}` for a no-break space, or `\u{2800}` for a
  blank Braille character.
- If a letter with its accents (a grapheme) isn't in Unicode's composed form (NFC), each of its
  characters outside ASCII is one, as in `"Zoë José" -> "Zoë Jose\u{301}"`. Other letters print as they
  are. Nothing is normalized for comparing or ordering.
- An accent (any combining mark) is one if it comes straight after a control character, or after any
  character that's printed as `\u{…}`. So `x`, a tab and U+0301 read `"x\x09\u{301}"`.

Different letters that merely resemble each other, such as a Latin a and a Cyrillic а, print as they
are, so a change from one to the other can still look like no change.

## Every difference
A report only shows a few rows. To get them all, call `compare_with_receiver` or
`compare_lists_with_receiver`. They take a receiver after the two sources, hand it each difference as
it's found, and return the same report.

**Act on the differences only once the report has come.** What was handed over before a refusal may be
wrong, since a row that seemed lost may only have been out of place. So put them aside until then, in
a file if there may be many.

```stet
import local/tablediff { Column, Row }

fn main() {
  columns = [Column.exact("zip"), Column.within("balance", 0.01)]
  before: List<Row<Int>> = [
    Row { key: 1, cells: ["0150", "10.00"] },
    Row { key: 2, cells: ["5003", "7.50"] },
    Row { key: 3, cells: ["7010", "1.00"] },
  ]
  after: List<Row<Int>> = [
    Row { key: 1, cells: ["150", "10.00"] },
    Row { key: 2, cells: ["5003", "7.49"] },
  ]

  var notes = List<Text>()
  report = tablediff.compare_lists_with_receiver(
    columns,
    before,
    after,
    difference => notes.push(match difference {
      :changed(pair, changed, _) => "key {pair.key} changed in {changed}"
      :unmatched(side, row) => "key {row.key} is only on the {side}"
      :duplicate(side, row) => "key {row.key} is a duplicate, with a row on the {side}"
      :tolerated(pair, tolerated) => "key {pair.key} was tolerated in {tolerated}"
    }),
    with_tolerated: true,
  )

  // The report has come, so the notes can be trusted.
  for note in notes { Console.print(note) }
  Console.print("equal rows: {report.left.equal}")
}
```
```text
key 1 changed in [0]
key 2 was tolerated in [1]
key 3 is only on the left
equal rows: 1
```

| A `Difference` | What it is |
|-|-|
| `:changed(pair, changed_positions, tolerated_positions)` | Two paired rows, read as `pair.key`, `pair.left` and `pair.right`. |
| `:unmatched(side, row)` | A row whose key no other row has. |
| `:duplicate(side, row)` | One row of a key that's repeated in either source. |
| `:tolerated(pair, tolerated_positions)` | An equal pair that isn't identical. These only come with `with_tolerated: true`, and still count as equal. |

- Rows are whole, and exactly as their sources gave them. Positions count from 0, and ascend.
- Differences come in ascending order of `key()`. Within a duplicate key the left rows come first, and
  each side's keep their order. The limits in `Options` don't affect them.
- When one is handed over, neither source has given more than one row with a higher key.
- If the receiver fails, the comparison stops with that failure. After any failure or refusal, nothing
  more is read or handed over.

## The demo
The folder demo/ has a whole program that you can copy, and [demo/main.stet](demo/main.stet) is the part
that uses the package. It compares two CSV exports of a customer table, and prints the report. If you
name a third file, it also writes every difference there. To try it on the samples, run these commands
in this folder:

    stet build demo/main.stet -o tmp/demo
    tmp/demo demo/before.csv demo/after.csv
    tmp/demo demo/before.csv demo/after.csv tmp/differences.csv

It matches rows by `id`, and compares the columns `name`, `email`, `city`, `postcode`, `balance` and
`phone`, which may be in any order.
- If the left export has any other column, the demo refuses, and names the file and the first such
  column. One that only the right has is ignored, since nothing was lost.
- Two phones that aren't identical only match if they have a digit from 0 to 9, and are the same once
  spaces and the six marks `+ - . / ( )` are left out.
- It reads an id as a number, so `007` and `7` are one key, which it prints and writes as `7`. An id that
  isn't a whole number, or doesn't fit in an Int, is refused.
- It has no nulls, so an empty cell is the same whether it's quoted or not.
- A row may take up to 1 MiB, with its line ending, which is LF or CR LF. A longer one is refused, naming
  the file and the line, however much of it is still to come.

In the file of differences, each changed, unmatched or duplicate row is a record of
`kind,side,id,changed_columns` and its exact cells, so a changed pair has two, left first. Tolerated
pairs aren't written. The file only appears once it's complete, and never replaces another. It has whole
customer rows and gets its permissions from your umask, so it can be more public than the exports, even
if only their owner can read them.

The exit code says how it went.
- It's 0 if the data is intact and 1 if it differs, once the whole report has been written.
- It's 2 if the demo refuses an export, finds the file's name taken, or can't finish the file or the
  report. It then says why and leaves no new file. It prints no report, though one that failed partway
  may have been partly written.
- It's 141 if a reader such as `head` closes its pipe before the report is written. The demo then ends
  quietly, and its file of differences stays and is complete.

## Memory
Two million pairs of three-column rows take about a second, and under 1 MB. Memory grows with the
number of different combinations, so it only grows with the rows if their changes are scattered.
- Each combination is counted exactly, in about 60 bytes, and 10 more for each of its columns. Half a
  million take 75 MB if they have 9 columns each, and 500 MB if they have 100.
- An example holds whole rows, once however many lists show it. During a comparison, up to about 2,000
  combinations keep theirs, in case they become common. With rows of 100 KB, that can be 1.2 GB. A
  lower `max_examples` takes less.
- Each side keeps about twice `max_examples` runs at most, however many it has, and none of their cells.
- Handing differences over adds nothing, even if one key has millions of rows.

## What's proved
These hold for both `compare` and `compare_lists`, with a receiver or without, whatever rows the
sources have. They're proved for [five types of key](#where-the-proofs-stop), and are about the `Report`
that your program gets. Its printed text is only tested. [meaning.stet](meaning.stet) and
[receiving.stet](receiving.stet) have the exact terms.

**Counts**
- Each source's four counts add up to its number of rows.
- Each of those counts, and each column's `changed` and `tolerated`, is what you'd get by looking
  every row's key up in both sources. So two rows are only paired if no other row has their key.
- `duplicate_key_count` is exactly the number of different keys that are repeated in either source.
  `duplicate_examples` has that many, or `max_examples` if that's fewer.
- `is_intact()` is true exactly when no row is changed, unmatched or a duplicate. The sources then
  line up row for row, with no key repeated, and every cell passes its column's rule.

**Combinations and examples**
- Each listed combination has its exact count, and `combination_count` is exact too.
- Each is listed once, the commonest first. One is only left out if the list is full, and it's no
  commoner than any that's listed.
- A combination's examples are real pairs that changed in just those columns. It has no more than
  `max_examples`, and at least one unless that's 0.
- The examples of each column, of unmatched rows and of duplicate keys are those with the lowest keys,
  up to `max_examples`.

**Runs**
- Each listed run is a run of its source as defined above, with the right keys and number of rows.
- Its source has exactly `row_count` rows with keys from `first_key` to `last_key`. They're all
  unmatched, and the rows just before and after them aren't.
- Each is listed once, the longest first and then the lowest. One is only left out if the list is full,
  and it would come after all that are listed. So the first is as long as any that its source has.
- The number of runs is exact, and that many are listed, or `max_examples` if that's fewer.

**Reading and refusing**
- There's only a report if both sources were read to their ends, were in order, and had one cell for
  each column in every row.
- `compare` never calls a source that has ended.
- An `OutOfOrder` or a `WrongWidth` names a source and its first row with that fault, and all its
  fields are right. So sorted rows of the right width are never refused.

**Handing over**
- If there's a report, the receiver was handed every changed, unmatched or duplicate row exactly once,
  as what it is, with its whole row and the right positions. It was handed nothing else, except every
  tolerated pair if it asked for those.
- Those differences came in order of key, with a duplicate key's left rows first, and add up to the
  report's counts.
- Once the receiver has failed, no source is read and there's no report. Once it or a source has
  failed, nothing more is handed over.

**Column rules**
- Identical cells always match, an exact column accepts nothing else, and only a custom rule can match
  a null with a value. On other cells, a custom column gives its function's answer.
- In a case-blind column, two texts match exactly when Unicode's full case folding makes them equal.
- A cell is read as a number exactly when it's spelled [as above](#rows-and-rules), and has exactly the
  value that's written. [numeral.stet](numeral.stet) has the spelling in full.
- Under either tolerance, cells that aren't identical match exactly when both are numbers, and are
  within it by exact arithmetic. The tolerance is the decimal that its float prints as.

**Exit codes**
- The demo only exits with 0 or 1 after a write to standard output has succeeded, and with 2 after it
  has logged a message. What those say, and that no file is left, is only tested.

### Where the proofs stop
- They cover keys of the types Int, Text, `time.Date`, `(Int, Int)` and `(Text, time.Date, Int)`.
  Other keys run the same code. To have it proved for one, add a line to [proved.stet](proved.stet) and
  run `stet prove`.
- They're about calls that end without a panic, and rely on the claims of Stet's own libraries.
- They don't see the calls to your own closures. They see two one-line functions that make those calls:
  `ask_source` for a source, and `call_receiver` for a receiver. It's only tested that each calls the
  right closure once and passes everything on unchanged, and that nothing else calls your closures.

## What's only tested
Whole reports from all four calls, and the differences that they hand over, are compared with a slow
model, on generated rows and with a column of each kind. The rules below have tests, and no proof.

- **Printing.** Tests check a report's printed verdict, counts and escapes. They check that a key or a
  cell can be read back from print, and that the keys or runs in a list and its "more" add up.
- **Combinations.** Tests check which of two equally common combinations comes first. They also check
  which of a combination's rows are its examples, how many it gets beyond the first, and that none is
  shown twice.
- **Options and tolerances.** Tests check the default options, and which decimal a float prints as.
- **Faults.** Tests check that neither source is read after a fault, and which source is named if both
  have one.
- **The receiver.** Tests check that adding one changes nothing at all in the report or the refusal, and
  that when it fails, the comparison ends with that same failure. They check that a difference is handed
  over before either source gives a second row with a higher key, and that none is handed over after a
  refusal.
- **The demo.** Apart from the rule on exit codes above, all that it does is only tested. That includes
  its columns and phones, and its report and its file of differences on a disk that's full or fails.
- **Memory.** The scripts in test/ measure it, on Linux. [test/large.stet](test/large.stet) fails if
  millions of rows with few combinations add over 1 MB, or half a million combinations add over 90 MB.
  [test/wide.stet](test/wide.stet) fails if 2 MB of examples add over 16 MB.
  [test/receiver.stet](test/receiver.stet) and [test/runs.stet](test/runs.stet) fail if millions of
  differences, or a million runs, add over 1 MB. [test/damaged.stet](test/damaged.stet) fails if the demo
  adds over 12 MB to refuse damaged exports of up to 1 GiB.

No test checks speed.

## What's checked at run time
Indexes and sums that aren't proved safe are checked as they run, and so is a tolerance: one that's
negative or not finite panics, so pass one from outside through `Tolerance.of` first.

## Changing the package
[tablediff.stet](tablediff.stet) has the four calls, and all of them run [walk.stet](walk.stet), which
is the place to start reading. [difference.stet](difference.stet) decides what a receiver is handed and
when. The files that end in `_lemmas.stet` are only for the proofs. [NOTES.md](NOTES.md) has the rules
that any change has to keep. Run `stet test` as you work. Before you finish, run `stet prove --thorough`
and `stet test --thorough --scripts`, which take several minutes.
