// A rule of the demo's own, for `Column.custom`.

import tablediff { Cell }

// Two phones match if they have a digit, and differ only in their punctuation.
pub fn same_phone(left: Cell, right: Cell) -> Bool {
  phone = unpunctuated(left else "")
  phone.any(byte => byte.is_digit()) and phone == unpunctuated(right else "")
}

fn unpunctuated(phone: Str) -> List<u8> {
  phone.bytes.filter(byte => byte is not ' ' | '+' | '-' | '.' | '/' | '(' | ')')
}
