// Decides how outside text is printed, so that a person can tell just what it was and it can't send
// commands to a terminal.

import printf
import unicode

// Prints a key or a cell as it would be inside a tuple, where text is quoted and escaped. That
// shows a stray space, and keeps a cell from being taken for a null.
pub fn literal<T: Shown + Copy>(value: T) -> Text {
  in_tuple = "{(0, value)}"  // A list won't do, since a list of Ascii prints as bare text.
  escape_unclear(in_tuple["(0, ".size..in_tuple.size - 1])
}

// Prints a column's name. That's only a label, so it has no quotes or escapes, and a character that
// could break the line or command a terminal becomes U+FFFD.
pub fn label(name: Str) -> Text { printf.replace_control_chars(name) }

// Escapes what a reader would miss or take for something else, since a move often damages just
// that. A letter that isn't in its composed form (NFC) looks the same as the one that is, and a
// mark that follows an escape would sit on it.
fn escape_unclear(quoted: Str) -> Text {
  var printed = "", ending = Ending.plain
  for letter in unicode.graphemes(quoted) {
    is_composed = letter.is_ascii() or unicode.nfc(letter) == letter
    for c in letter.chars {
      is_stray_mark = ending is :escape and is_mark(c)
      if is_visible(c) and (is_composed or Int(c) < 0x80) and not is_stray_mark {
        printed.push_char(c)
        ending = ending.after(c)
      } else {
        printed.add("\\u\{{Int(c).hex(1)}\}")
        ending = :escape
      }
    }
  }

  printed
}

// What the printed text ends with so far. The middle three are the beginnings of an escape.
type Ending = plain | backslash | backslash_x | backslash_x_digit | escape

// Quoting has already turned each control character into `\n` or the likes of `\x09`, and doubled
// each real backslash. This follows those escapes as they pass.
fn Ending.after(self, c: Char) -> Ending {
  match (self, c) {
    (:backslash, '\\') => :plain
    (_, '\\') => :backslash
    (:backslash, 'n') => :escape
    (:backslash, 'x') => :backslash_x
    (:backslash_x, _) if is_hex_digit(c) => :backslash_x_digit
    (:backslash_x_digit, _) if is_hex_digit(c) => :escape
    else => :plain
  }
}

fn is_hex_digit(c: Char) -> Bool { c.to_digit(16) is not none }

fn is_mark(c: Char) -> Bool {
  unicode.category(c) is :nonspacing_mark | :spacing_mark | :enclosing_mark
}

fn is_visible(c: Char) -> Bool {
  unicode.is_printable(c) and not unicode.is_default_ignorable(c) and not is_blank(c)
}

// Unicode counts these as letters, marks or symbols, but they're drawn as nothing.
fn is_blank(c: Char) -> Bool {
  c is '\u{2800}' | '\u{13441}' | '\u{13442}' | '\u{16fe4}' | '\u{1d159}'
}
