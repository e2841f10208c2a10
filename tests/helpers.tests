import tablediff { Column, Options, Report, Row }
import time { Date }

// Makes rows from lines such as "7 Ann -", which have a key and then cells. A "-" is a null.
pub fn rows(lines: [Str]) -> List<Row<Int>> { lines.map(line => row(line)) }

pub fn row(line: Str) -> Row<Int> {
  words = line.words().list()
  Row {
    key: words[0].to_int() else panic("a line begins with its key"),
    cells: words[1..].map(word => cell(word)),
  }
}

fn cell(word: Str) -> Text? {
  if word == "-" { none } else { word }
}

pub fn exact_columns(names: [Str]) -> List<Column> { names.map(name => Column.exact(name)) }

// Rows with no cells.
pub fn keyed<K: Copy + Owned>(keys: [K]) -> List<Row<K>> { keys.map(key => Row { key, cells: [] }) }

pub fn date(text: Str) -> Date { Date.parse(text) else panic("not a date: {text}") }

// Rows in the order of these keys, each with the one cell "a".
pub fn rows_of(keys: [Int]) -> List<Row<Int>> {
  keys.sorted().map(key => Row { key, cells: ["a"] })
}

pub fn report_on(left: [Int], right: [Int], options: Options = Options {}) -> Report<Int> {
  tablediff.compare_lists(exact_columns(["name"]), rows_of(left), rows_of(right), options)
}

// The message of the refusal that a comparison of just the keys has to end with.
pub fn refusal_of<K: Ordered + Key + Copy + Owned + Shown>(
  left: [Row<K>],
  right: [Row<K>],
) -> Text {
  _ = tablediff.compare_lists([], left, right) catch e { return "{e}" }
  panic("the rows were accepted")
}
