import csv
import tablediff { Row }

test quoted_if_needed {
  ""                => ""
  " =1+1 "          => " =1+1 "
  "\u{feff}Ann\t\\" => "\u{feff}Ann\t\\"
  "Gray, Sam"       => `"Gray, Sam"`
  `5" disk`         => `"5"" disk"`
  "a\nb"            => "\"a\nb\""
  "a\rb"            => "\"a\rb\""
}

test "any cells can be read back from their record" (id: Int, cells: [Text]) {
  row = Row { key: id, cells: cells.map(cell => some(cell)) }
  fields: List<Text> = ["duplicate", "right", "{id}", ""]
  expect csv.rows(records(:duplicate(:right, row), []), ',') == [fields + cells]
}
