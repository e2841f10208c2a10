// The CSV records for the differences that a comparison hands over.

import tablediff { Cell, Column, Difference, Side }

pub fn header(columns: [Column]) -> Text {
  record(["kind", "side", "id", "changed_columns"] + columns.map(column => column.name))
}

// There's one record for each row, so a changed pair has two.
pub fn records(difference: Difference<Int>, columns: [Column]) -> Text {
  match difference {
    :changed(pair, positions, _) => {
      names = positions.map(at => columns[at].name).join("+")
      row_record("changed", :left, pair.key, names, pair.left)
        + row_record("changed", :right, pair.key, names, pair.right)
    }
    :unmatched(side, row) => row_record("unmatched", side, row.key, "", row.cells)
    :duplicate(side, row) => row_record("duplicate", side, row.key, "", row.cells)
    :tolerated(_, _) => panic("the demo doesn't ask for tolerated pairs")
  }
}

fn row_record(kind: Str, side: Side, id: Int, changed_columns: Str, cells: [Cell]) -> Text {
  fields: List<Text> = [kind, side.name, "{id}", changed_columns]
  record(fields + cells.map(cell => cell else panic("an export has no nulls")))
}

fn record(fields: [Text]) -> Text {
  fields.map(field => quoted_if_needed(field)).join(",") + "\n"
}

const needs_quotes = ascii_set(",\"\r\n")

// The csv package would also quote a cell that starts with U+FEFF, which only the first in a file
// needs.
fn quoted_if_needed(field: Str) -> Text {
  if field.find_in(needs_quotes) is none { field } else { "\"{field.replace("\"", "\"\"")}\"" }
}
