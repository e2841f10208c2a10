// A column's name, and the rule that says whether its value has changed.

part of tablediff

pub type Column { pub readonly name: Text, rule: Rule }

type Rule = exact

// The cells have to be the same, byte for byte.
pub fn Column.exact(take name: Text) -> Column { Column { name, rule: :exact } }

// Whether the column's rule takes two cells for the same value.
pub fn Column.matches(self, left: Cell, right: Cell) -> Bool {
  match @rule {
    :exact => left == right
  }
}
