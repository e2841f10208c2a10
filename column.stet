// A column's name, and the rule that says whether its value has changed.

part of tablediff

import unicode
import ./number { Number }

// Under every rule, identical cells match. Only a custom rule can match a null with anything else.
pub type Column { pub readonly name: Text, rule: Rule }

type Rule =
  | exact
  | case_blind
  | within(Number)
  | within_fraction(Number)
  | custom(fn(Cell, Cell) -> Bool)

// It stands for the decimal that it prints as, so 0.01 is exactly a hundredth.
pub type Tolerance = F64 where it.is_finite() and it >= 0.0

// The cells have to be the same, byte for byte.
pub fn Column.exact(take name: Text) -> Column {
  claim result.name == old name and result.rule is :exact

  Column { name, rule: :exact }
}

// The cells may differ in case, by Unicode's full case folding, so "Straße" matches "STRASSE".
// Accents and spaces still count.
pub fn Column.case_blind(take name: Text) -> Column {
  claim result.name == old name and result.rule is :case_blind

  Column { name, rule: :case_blind }
}

// The cells are numbers, such as -0.50 or 1.5e3, that may be up to `tolerance` apart. With 0, they
// may only differ in spelling. A cell that isn't a number only matches an identical one.
pub fn Column.within(take name: Text, tolerance: Tolerance) -> Column {
  claim result.name == old name
  claim result.rule is :within(limit) and number.parse("{tolerance}") == limit

  Column { name, rule: :within(as_decimal(tolerance)) }
}

// Like `within`, but the numbers may differ by a fraction of the one that's further from zero.
pub fn Column.within_fraction(take name: Text, fraction: Tolerance) -> Column {
  claim result.name == old name
  claim result.rule is :within_fraction(limit) and number.parse("{fraction}") == limit

  Column { name, rule: :within_fraction(as_decimal(fraction)) }
}

// `matches` is given the left and the right cell whenever they aren't identical.
pub fn Column.custom(take name: Text, take matches: fn(Cell, Cell) -> Bool) -> Column {
  claim result.name == old name and identical(result.rule, :custom(old matches))

  Column { name, rule: :custom(matches) }
}

// Whether the column's rule takes two cells for the same value.
pub fn Column.matches(self, left: Cell, right: Cell) -> Bool {
  claim if left == right { result }
  claim if @rule is :exact { result == (left == right) }
  claim if @rule is not :custom(_) and (left is none) != (right is none) { not result }

  claim if @rule is :case_blind and left is some(a) and right is some(b) {
    result == fold_alike(a, b)
  }

  // Under a tolerance, cells that aren't identical only match if both are numbers, and are near.
  claim if @rule is :within(limit) and left != right {
    result
      == (left is some(x)
        and number.parse(x) is some(a)
        and right is some(y)
        and number.parse(y) is some(b)
        and number.differ_by_at_most(a, b, limit))
  }

  claim if @rule is :within_fraction(fraction) and left != right {
    result
      == (left is some(x)
        and number.parse(x) is some(a)
        and right is some(y)
        and number.parse(y) is some(b)
        and number.differ_by_at_most_fraction(a, b, fraction))
  }

  claim if @rule is :custom(rule) and left != right { result == rule(left, right) }

  if left == right { return true }

  match @rule {
    :exact => false
    :case_blind => left is some(a) and right is some(b) and differ_only_in_case(a, b)
    :within(limit) => as_numbers(left, right) is some((a, b)) and number.are_within(a, b, limit)
    :within_fraction(fraction) =>
      as_numbers(left, right) is some((a, b)) and number.are_within_fraction(a, b, fraction)
    :custom(matches) => matches(left, right)
  }
}

fn differ_only_in_case(a: Str, b: Str) -> Bool {
  claim result == fold_alike(a, b)

  if a.is_ascii() and b.is_ascii() {
    proof folding_lowers_ascii(a.bytes)
    proof folding_lowers_ascii(b.bytes)
    return a.equals_no_case_ascii(b)
  }

  unicode.fold_full(a) == unicode.fold_full(b)
}

spec fn fold_alike(a: Str, b: Str) -> Bool {
  unicode.fold_full_spec(utf8_chars(a)) == unicode.fold_full_spec(utf8_chars(b))
}

proof fn folding_lowers_ascii(text: [u8]) {
  require every byte in text { byte < 128 }
  claim unicode.fold_full_spec(utf8_chars(text)) == text.lower_ascii()

  if text.size > 0 { folding_lowers_ascii(text[1..]) }
}

fn as_numbers(left: Cell, right: Cell) -> (Number, Number)? {
  (try number.parse(try left), try number.parse(try right))
}

fn as_decimal(tolerance: Tolerance) -> Number {
  number.parse("{tolerance}") else panic("a finite float prints as a decimal number")
}
