test "an exact column notices case, spaces and nulls" {
  column = Column.exact("code")
  expect column.matches("ab", "ab") and column.matches(none, none)
  expect not column.matches("ab", each("AB", "ab ", ""))
  expect not column.matches("", none) and not column.matches(none, "")
}

test "a case-blind column ignores case, in any script" {
  (left, right) = each(
    ("ann@example.com", "Ann@EXAMPLE.com"),
    ("émile", "ÉMILE"),
    ("Straße", "STRASSE"),
    ("οδός", "ΟΔΌΣ"),
  )

  column = Column.case_blind("name")
  expect column.matches(left, right) and column.matches(right, left)
}

test "a case-blind column ignores nothing but case" {
  column = Column.case_blind("name")
  expect not column.matches("émile", each("emile", "émile ", "Ã©mile", "e\u{301}mile"))
  expect not column.matches("a[", "A\{")
  expect not column.matches("", none) and not column.matches(none, "")
}

// A cell with an é in it can't take the shortcut.
test "the shortcut for ASCII agrees with case folding, on every two characters" {
  column = Column.case_blind("name")
  for a in u8(0)..128 {
    for b in u8(0)..128 {
      is_same = a == b or (a.is_letter() and (a ^ 32) == b)
      expect column.matches("{Char(a)}", "{Char(b)}") == is_same
      expect column.matches("é{Char(a)}", "É{Char(b)}") == is_same
    }
  }
}

test "in a case-blind column, an ASCII cell can match one that isn't ASCII" {
  column = Column.case_blind("unit")
  expect column.matches("k", "\u{212a}") and column.matches("\u{212a}", "K")  // The Kelvin sign.
}

test "a tolerance allows a difference up to itself, either way" {
  column = Column.within("price", 0.01)
  expect column.matches("1.00", each("1.01", "0.99", "1", "1.005"))
  expect not column.matches("1.00", each("1.0101", "0.9899", "-1.00"))
}

test "a tolerance of 0 only allows another spelling" {
  column = Column.within("id", 0.0)
  expect column.matches("1.50", "1.5")
  expect not column.matches("9007199254740993", "9007199254740992")
}

test "a fraction is of the number that's further from zero" {
  column = Column.within_fraction("weight", 0.01)
  (far, near, too_near) = each(("100", "99", "98.999"), ("-1e-30", "-0.99e-30", "-0.989e-30"))
  expect column.matches(far, near) and column.matches(near, far)
  expect not column.matches(far, too_near) and not column.matches(too_near, far)
  expect not column.matches("0", far)
}

type Thousandths = Int where -3000 <= it <= 3000
type Percent = Int where 0 <= it <= 250

// The model is in whole numbers. Each number is then scaled by the same power of ten, which mustn't
// matter.
test "a fraction agrees with whole numbers, at any scale" (
  a: Thousandths,
  b: Thousandths,
  percent: Percent,
) {
  power = each(-2_000_000_000, -3, 0, 2_000_000_000)
  column = Column.within_fraction("weight", F64(percent) / 100.0)
  expect column.matches("{a}e{power}", "{b}e{power}")
    == (100 * (a - b).abs() <= percent * max(a.abs(), b.abs()))
}

// Generated numbers are seldom near the limit, where a mistake would show.
test "a fraction allows exactly itself, and not a hair more" (far: Thousandths, percent: Percent) {
  if far == 0 or percent >= 200 { return }

  column = Column.within_fraction("weight", F64(percent) / 100.0)
  near = far * (100 - percent) * 1_000_000
  too_near = near - far.sign()
  expect column.matches("{far}", "{near}e-8") and column.matches("{near}e-8", "{far}")
  expect not column.matches("{far}", "{too_near}e-8")
  expect not column.matches("{too_near}e-8", "{far}")
}

// A tolerance is read from what its float prints as, and no proof covers that.
test "a tolerance is the decimal that was written, however small or large" {
  (tolerance, written, above) = each(
    (0.1, "0.1", "0.10000000000000000001"),
    (0.3, "0.3", "0.30000000000000000001"),
    (1e-9, "1e-9", "1.00000000000000000001e-9"),
    (5e-324, "5e-324", "5.00000000000000000001e-324"),
    (1e23, "1e23", "100000000000000000000001"),
    (0.123456789012345, "0.123456789012345", "0.1234567890123450001"),
    (-0.0, "0.0", "1e-999"),
  )

  column = Column.within("price", tolerance)
  expect column.matches("0", written) and not column.matches("0", above)
}

test "no tolerance lets a number match a null or a word" {
  column = each(Column.within("price", 1e300), Column.within_fraction("price", 5.0))
  expect not column.matches("0", each("", "NaN", "n/a", " 0")) and not column.matches("0", none)
  expect not column.matches("NaN", "nan") and not column.matches(none, "0")
  expect column.matches("NaN", "NaN") and column.matches(none, none)
}

test "every tolerance can be used" (tolerance: Tolerance) {
  expect Column.within("price", tolerance).matches("0", "{tolerance}")
}

test "a tolerance can't be negative, infinite or NaN" {
  expect Tolerance.of(each(-0.01, F64.infinity(), 0.0 / 0.0)) is none
}

fn null_became_blank(left: Cell, right: Cell) -> Bool { left is none and right == "" }

test "a custom rule sees nulls, and knows left from right" {
  column = Column.custom("note", null_became_blank)
  expect column.matches(none, "") and not column.matches("", none)
}

test "a custom rule isn't asked about identical cells" (cell: Cell) {
  expect Column.custom("note", null_became_blank).matches(cell, cell)
}
