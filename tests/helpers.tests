import tablediff { Column, Row }

// Makes rows from lines such as "7 Ann -", which have a key and then cells. A "-" is a null.
pub fn rows(lines: [Str]) -> List<Row<Int>> { lines.map(line => row(line)) }

pub fn row(line: Str) -> Row<Int> {
  words = line.words().list()
  Row {
    key: words[0].to_int() else panic("a line begins with its key"),
    cells: words[1..].map(word => cell(word)),
  }
}

fn cell(word: Str) -> Text? {
  if word == "-" { none } else { word }
}

pub fn exact_columns(names: [Str]) -> List<Column> { names.map(name => Column.exact(name)) }
