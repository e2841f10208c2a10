test "an exact column notices case, spaces and nulls" {
  column = Column.exact("code")
  expect column.matches("ab", "ab") and column.matches(none, none)
  expect not column.matches("ab", each("AB", "ab ", ""))
  expect not column.matches("", none) and not column.matches(none, "")
}

test "a case-blind column ignores case, in any script" {
  (left, right) = each(
    ("ann@example.com", "Ann@EXAMPLE.com"),
    ("émile", "ÉMILE"),
    ("Straße", "STRASSE"),
    ("οδός", "ΟΔΌΣ"),
  )

  column = Column.case_blind("name")
  expect column.matches(left, right) and column.matches(right, left)
}

test "a case-blind column ignores nothing else" {
  column = Column.case_blind("name")
  expect not column.matches("émile", each("emile", "émile ", "Ã©mile", "e\u{301}mile"))
  expect not column.matches("a[", "A\{")
  expect not column.matches("", none) and not column.matches(none, "")
}

fn null_became_blank(left: Cell, right: Cell) -> Bool { left is none and right == "" }

test "a custom rule sees nulls, and knows left from right" {
  column = Column.custom("note", null_became_blank)
  expect column.matches(none, "") and not column.matches("", none)
}

test "a custom rule isn't asked about identical cells" (cell: Cell) {
  expect Column.custom("note", null_became_blank).matches(cell, cell)
}
