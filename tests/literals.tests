// A key or a cell has to be printed so that a person can tell just what it was.

import tablediff { Column, OutOfOrder, Row, WrongWidth }
import time { Date }
import unicode

// Reads the quoted text after a label, as a person would. So it misses what takes up no room, and
// takes any blank for a space.
fn read_after(label: Str, printed: Str) -> Text {
  (_, after_label) = printed.cut_text("{label}\"")
  var rest = (after_label else panic("there's no {label}")).char_list().reversed(), text = ""
  loop {
    c = next(edit rest)
    match c {
      '"' => return text
      '\\' => text.push_char(read_escape(edit rest))
      _ if unicode.is_default_ignorable(c) or c.is_unsafe_to_print() => {}
      _ if unicode.trim("{c}").is_empty() => text.push(' ')
      else => text.push_char(c)
    }
  }
}

fn next(edit rest: List<Char>) -> Char { rest.pop() else panic("a quote isn't closed") }

fn read_escape(edit rest: List<Char>) -> Char {
  var digits = ""
  match next(edit rest) {
    'n' => return '\n'
    'x' => digits = "{next(edit rest)}{next(edit rest)}"
    'u' => {
      while not digits.ends_with("}") { digits.push_char(next(edit rest)) }
      digits = digits[1..digits.size - 1]
    }
    other => return other
  }

  code = digits.parse_digits(16) else panic("not hexadecimal: {digits}")
  Char.of(u32(code)) else panic("not a character: {digits}")
}

fn printed_change(key: Text, cell: Text) -> Text {
  report = tablediff.compare_lists(
    [Column.exact("name")],
    [Row<Text> { key, cells: [none] }],
    [Row<Text> { key, cells: [some(cell)] }],
  )

  "{report}"
}

fn printed_disorder(key: Text, previous: Text) -> Text {
  refusal = OutOfOrder { side: :left, row_number: 2, key: (key, 1), previous_key: (previous, 2) }
  "{refusal}"
}

// The text goes in one place at a time, since it may itself contain a label.
fn expect_readable(text: Text) {
  expect read_after("key ", printed_change(text, "")) == text
  expect read_after("null -> ", printed_change("", text)) == text
  expect read_after("key (", printed_disorder(text, "")) == text
  expect read_after("follows (", printed_disorder("", text)) == text

  width = WrongWidth { side: :left, row_number: 1, key: text, cell_count: 1, column_count: 2 }
  expect read_after("key ", "{width}") == text
}

test "any key or cell can be read back from what's printed" (text: Text) { expect_readable(text) }

test "so can each character of 16 bits" {
  var text = ""
  for code in u32(0)..0x10000 {
    if Char.of(code) is some(c) { text.push_char(c) }
  }

  expect_readable(text)
}

test "so can text that looks like an escape, or has rarer characters" {
  expect_readable(each(`\u{a0}`, `\x00`, "\\\u{a0}", "\u{e0041}\u{1d173}\u{10ffff}"))
}

test "what can be seen is printed as it is, in any script" {
  key: Text = each("Zoë O'Neil", "οδός", "東京", "हिन्दी", "القاهرة", "€5 🙂")
  refusal = WrongWidth { side: :left, row_number: 1, key, cell_count: 1, column_count: 2 }
  expect "{refusal}".starts_with("key \"{key}\" has")
}

fn expect_named<K: Ordered + Key + Copy + Owned + Shown>(key: K) {
  report = tablediff.compare_lists([], [Row { key, cells: [] }], [])
  expect "{report}".ends_with("\n  key {key}:")
}

type Grade = Ascii where 'A' <= it <= 'F'
type AccountId = distinct Int
type Usd = Decimal(2)

data Version { major: Int, tag: Text }

Version is Ordered

test "a number of any type is named as it prints" (
  byte: u8,
  ascii: Ascii,
  grade: Grade,
  wide: i128,
  account: AccountId,
  price: Usd,
) {
  expect_named(byte)
  expect_named<Ascii>(ascii)
  expect_named<Grade>(grade)
  expect_named(wide)
  expect_named(account)
  expect_named(price)
}

test "so is any other key that isn't text" (flag: Bool, moment: Moment, path: List<Int>) {
  expect_named(flag)
  expect_named(moment)
  expect_named(path)
  expect_named((flag, path))
  expect_named(Date.parse("2027-01-06") else panic("that's a date"))
  expect_named(Version { major: 2, tag: "beta" })
}
