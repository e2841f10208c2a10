// A column's name, and the rule that says whether its value has changed.

part of tablediff

import unicode

// Under every rule, identical cells match. Only a custom rule can match a null with anything else.
pub type Column { pub readonly name: Text, rule: Rule }

type Rule = exact | case_blind | custom(fn(Cell, Cell) -> Bool)

// The cells have to be the same, byte for byte.
pub fn Column.exact(take name: Text) -> Column { Column { name, rule: :exact } }

// The cells may differ in case, by Unicode's full case folding, so "Straße" matches "STRASSE".
// Accents and spaces still count.
pub fn Column.case_blind(take name: Text) -> Column { Column { name, rule: :case_blind } }

// `matches` is given the left and the right cell whenever they aren't identical.
pub fn Column.custom(take name: Text, take matches: fn(Cell, Cell) -> Bool) -> Column {
  Column { name, rule: :custom(matches) }
}

// Whether the column's rule takes two cells for the same value.
pub fn Column.matches(self, left: Cell, right: Cell) -> Bool {
  if left == right { return true }

  match @rule {
    :exact => false
    :case_blind => left is some(a) and right is some(b) and differ_only_in_case(a, b)
    :custom(matches) => matches(left, right)
  }
}

fn differ_only_in_case(a: Str, b: Str) -> Bool {
  if a.is_ascii() and b.is_ascii() { return a.equals_no_case_ascii(b) }
  unicode.fold_full(a) == unicode.fold_full(b)
}
