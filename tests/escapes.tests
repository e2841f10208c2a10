// A key or a cell has to be printed so that a person can tell just what it was.

import tablediff { Cell, Column, OutOfOrder, Report, Row, WrongWidth }
import unicode
import ./helpers { date, exact_columns, keyed, refusal_of }

// The places where a key or a cell is printed.

// A comparison of one row with one column.
fn one_change<K: Ordered + Key + Copy + Owned>(
  key: K,
  before: Cell,
  after: Cell,
  name: Str = "name",
) -> Report<K> {
  tablediff.compare_lists(
    [Column.exact(name)],
    [Row { key, cells: [before] }],
    [Row { key, cells: [after] }],
  )
}

// The report on a null that became this cell.
fn printed_change(key: Text, cell: Text) -> Text { "{one_change(key, none, some(cell))}" }

fn printed_cell(text: Text) -> Text {
  printed = printed_change("", text)
  (_, cell) = (printed.lines().last() else "").cut_text("null -> ")
  cell else panic("there's no change")
}

// One copy of the row is unmatched, and two are duplicates.
fn printed_copies(count: Size, key: Text, cell: Text) -> Text {
  rows = List.filled(count, Row<Text> { key, cells: [none, some(cell)] })
  "{tablediff.compare_lists(exact_columns(["id", "name"]), rows, [])}"
}

fn printed_disorder<K: Shown + Copy + Owned>(key: K, previous_key: K) -> Text {
  "{OutOfOrder { side: :left, row_number: 2, key, previous_key }}"
}

fn printed_width(key: Text) -> Text {
  "{WrongWidth { side: :left, row_number: 1, key, cell_count: 1, column_count: 2 }}"
}

fn expect_printed_as(text: Text, printed: Text) {
  expect "{one_change(text, "a b", some(text))}".lines().last()
    == "    key {printed}: \"a b\" -> {printed}"
  expect printed_disorder(text, text)
    .starts_with("key {printed} is out of order: it follows {printed},")
  expect printed_width(text).starts_with("key {printed} has")
}

// Reading text back from print.

// These are drawn as nothing, though Unicode doesn't call them spaces. Only their names say so.
const blanks: List<Char> = [
  '\u{2800}',   // BRAILLE PATTERN BLANK
  '\u{13441}',  // EGYPTIAN HIEROGLYPH FULL BLANK
  '\u{13442}',  // EGYPTIAN HIEROGLYPH HALF BLANK
  '\u{16fe4}',  // KHITAN SMALL SCRIPT FILLER
  '\u{1d159}',  // MUSICAL SYMBOL NULL NOTEHEAD
]

// Reads the quoted text after a label, as a person would. So it misses what takes up no room, takes
// any blank for a space, and can't tell how a letter is composed.
fn read_after(label: Str, printed: Str) -> Text {
  (_, after_label) = unicode.nfc(printed).cut_text("{label}\"")
  var rest = (after_label else panic("there's no {label}")).char_list().reversed(), text = ""
  loop {
    c = next(edit rest)
    match c {
      '"' => return text
      '\\' => text.push_char(read_escape(edit rest))
      _ if unicode.is_default_ignorable(c) or c.is_unsafe_to_print() => {}
      _ if unicode.trim("{c}").is_empty() or blanks.has(c) => text.push(' ')
      else => text.push_char(c)
    }
  }
}

fn next(edit rest: List<Char>) -> Char { rest.pop() else panic("a quote isn't closed") }

fn read_escape(edit rest: List<Char>) -> Char {
  var digits = ""
  match next(edit rest) {
    'n' => return '\n'
    'x' => digits = "{next(edit rest)}{next(edit rest)}"
    'u' => {
      while not digits.ends_with("}") { digits.push_char(next(edit rest)) }
      digits = digits[1..digits.size - 1]
    }
    other => return other
  }

  code = digits.parse_digits(16) else panic("not hexadecimal: {digits}")
  Char.of(u32(code)) else panic("not a character: {digits}")
}

// The text goes in one place at a time, since it may itself contain a label.
fn expect_readable(text: Text) {
  expect read_after("key ", printed_change(text, "")) == text
  expect read_after("null -> ", printed_change("", text)) == text
  expect read_after("key (", printed_disorder<(Text, Int)>((text, 1), ("", 2))) == text
  expect read_after("follows (", printed_disorder<(Text, Int)>(("", 1), (text, 2))) == text
  for count in 1..=2 {
    expect read_after("key ", printed_copies(count, text, "")) == text
    expect read_after("null, ", printed_copies(count, "", text)) == text
  }

  expect read_after("key ", printed_width(text)) == text
}

test "any key or cell can be read back from what's printed" (text: Text) { expect_readable(text) }

test "each character of 16 bits can be read back from print" {
  var text = ""
  for code in u32(0)..0x10000 {
    if Char.of(code) is some(c) { text.push_char(c) }
  }

  expect_readable(text)
}

test "each character beyond 16 bits can be read back from a printed cell" {
  plane = each(u32(1)..=16)
  var text = ""
  for code in plane << 16..(plane + 1) << 16 {
    if Char.of(code) is some(c) { text.push_char(c) }
  }

  expect read_after("null -> ", printed_change("", text)) == text
}

test "text that looks like an escape, or has rarer characters, can be read back from print" {
  expect_readable(each(`\u{a0}`, `\x00`, "\\\u{a0}", "\u{e0041}\u{1d173}\u{10ffff}"))
}

test "every character that has parts can be read back from print, whole or taken apart" {
  var text = ""
  for code in u32(0)..0x110000 {
    c = Char.of(code) else continue
    parts = unicode.nfd("{c}")
    if parts != "{c}" { text.add("{c} {parts} ") }
  }

  expect_readable(text)
}

// Characters that combine, change places or join their neighbors, and some that quoting escapes.
const pieces: List<Char> = (
  "aen= \"\\\n\u{e}\u{ea}\u{301}\u{302}\u{323}\u{338}\u{344}\u{600}"
    + "\u{915}\u{93c}\u{94d}\u{1112}\u{1161}\u{11ab}\u{200d}\u{212b}\u{d558}"
).char_list()

test "the parts of letters can be read back from print, in any order" (picks: [u8]) {
  expect_readable(picks.map(pick => "{pieces[Int(pick) % pieces.size]}").join(""))
}

// What can and can't be seen.

test "a refusal quotes a text key, so that its spaces show" {
  expect printed_disorder<Text>("", "a ")
    == `key "" is out of order: it follows "a ", in row 2 of the left source`
}

// "É" and "È" become these when UTF-8 is read as Latin-1.
test "garbled keys that differ are named differently" {
  expect printed_disorder<Text>("Ã\u{88}", "Ã\u{89}")
    .starts_with(`key "Ã\u{88}" is out of order: it follows "Ã\u{89}"`)
}

test "a change shows, even in a character that can't be seen" {
  (text, printed): (Text, Text) = each(
    ("a\u{a0}b", `"a\u{a0}b"`),
    ("\u{feff}a b", `"\u{feff}a b"`),
    ("a b\u{200b}", `"a b\u{200b}"`),
    ("a b\u{9d}", `"a b\u{9d}"`),
  )

  expect_printed_as(text, printed)
}

test "a blank character is an escape, in a cell, a key and a refusal" {
  (text, printed): (Text, Text) = each(
    ("a\u{2800}b", `"a\u{2800}b"`),
    ("a\u{13441}", `"a\u{13441}"`),
    ("a\u{13442}", `"a\u{13442}"`),
    ("a\u{16fe4}", `"a\u{16fe4}"`),
    ("a\u{1d159}", `"a\u{1d159}"`),
  )

  expect_printed_as(text, printed)
}

test "a Braille letter that has dots is printed as it is" {
  expect_printed_as("a\u{2801}b", "\"a\u{2801}b\"")
}

test "what can be seen is printed as it is, in any script" {
  text: Text = each("Zoë O'Neil", "οδός", "東京", "हिन्दी", "القاهرة", "€5 🙂")
  expect_printed_as(text, "\"{text}\"")
}

test "no key, cell or name can add a line or send a command to the terminal" {
  hostile = "a\n\u{1b}[2J\u{9b}\u{202e}"
  printed = "{one_change<Text>(hostile, some(hostile), none, name: hostile)}"
  expect printed.lines().size == 19
  expect printed.chars.all(c => c == '\n' or not c.is_unsafe_to_print())
}

test "a control character in a column's name is replaced wherever the name is printed" {
  report = one_change(1, "x", "y", name: "a\tb\u{1b}")
  name = "a\u{fffd}b\u{fffd}"
  expect "{report}".ends_with("""
    column  changed  tolerated
    {name}          1          0

    Columns that changed together:
      {name}: 1 row
        key 1: {name} "x" -> "y"

    Changes in each column:
      {name}: 1 row
        key 1: "x" -> "y"
    """)
}

// How letters are composed.

test "a change shows, even if it's only in how a letter is composed" {
  (before, after, printed) = each(
    ("Zo\u{eb} Jos\u{e9}", "Zo\u{eb} Jose\u{301}", `"Zoë José" -> "Zoë Jose\u{301}"`),
    ("\u{d55c}", "\u{1112}\u{1161}\u{11ab}", `"한" -> "\u{1112}\u{1161}\u{11ab}"`),
    ("\u{c5}", "\u{212b}", `"Å" -> "\u{212b}"`),
    ("a\u{323}\u{302}", "a\u{302}\u{323}", `"a\u{323}\u{302}" -> "a\u{302}\u{323}"`),
    ("\u{1ec7}", "\u{ea}\u{323}", `"ệ" -> "\u{ea}\u{323}"`),
  )

  report = one_change(1, some(before), some(after))
  expect report.left.changed == 1
  expect "{report}".ends_with("""
    Columns that changed together:
      name: 1 row
        key 1: name {printed}

    Changes in each column:
      name: 1 row
        key 1: {printed}
    """)
}

test "keys that differ only in how a letter is composed are named differently" {
  both = keyed<Text>(["Jos\u{e9}", "Jose\u{301}"])
  expect "{tablediff.compare_lists([], both[..1], both[1..])}".lines().last_items(5)
    == ["Only on the left:", `  key "José":`, "", "Only on the right:", `  key "Jose\u{301}":`]
  expect refusal_of(both, [])
    == `key "Jose\u{301}" is out of order: it follows "José", in row 2 of the left source`
}

test "keys of several parts that differ only in how a letter is composed are named differently" {
  expect printed_disorder<(Int, Text)>((7, "Jose\u{301}"), (7, "Jos\u{e9}"))
    .starts_with(`key (7, "Jose\u{301}") is out of order: it follows (7, "José"),`)
}

test "a run's keys are escaped like any others" {
  names = keyed<Text>(["Jose\u{301}", "Jos\u{e9}\n"])
  expect "{tablediff.compare_lists([], names, [])}".lines().last()
    == `  keys "Jose\u{301}" to "José\n": 2 rows`
}

test "composed text has no escapes, even if it has combining marks" {
  text: Text = each("नमस्ते", "น้ำ", "Vi\u{1ec7}t")
  expect printed_copies(1, "", text).ends_with("Only on the left:\n  key \"\": null, \"{text}\"")
}

// Each is a whole letter, with how it's printed.
const letters: List<(Text, Text)> = [
  ("e", "e"),
  ("\"", `\"`),
  ("\u{a0}", `\u{a0}`),
  ("\u{e9}", "é"),
  ("e\u{301}", `e\u{301}`),
  ("q\u{301}", "q\u{301}"),  // No one character stands for this, so it's already composed.
  ("q\u{301}\u{323}", `q\u{301}\u{323}`),
  ("\u{ea}\u{323}", `\u{ea}\u{323}`),
  ("\u{915}\u{93c}", "\u{915}\u{93c}"),
  ("\u{958}", `\u{958}`),  // Its composed form is the two characters above.
  ("\u{d55c}", "한"),
  ("\u{d558}\u{11ab}", `\u{d558}\u{11ab}`),
  ("\u{2f800}", `\u{2f800}`),
]

test "a letter is printed the same way whatever is beside it" (picks: [u8]) {
  chosen = picks.map(pick => letters[Int(pick) % letters.size])
  text = chosen.map(letter => letter.0).join("")
  printed = chosen.map(letter => letter.1).join("")
  expect printed_change(text, text).lines().last() == "    key \"{printed}\": null -> \"{printed}\""
}

// A mark after an escape.

test "an accent never merges with the escape before it" {
  expect printed_change("", "\n\u{301}").ends_with(`"\n\u{301}"`)
  expect printed_change("", "\u{e}\u{301}").ends_with(`"\x0e\u{301}"`)
}

test "an accent after a control character or a `\\u` escape is an escape too" {
  (text, printed): (Text, Text) = each(
    ("x\t\u{301}\u{302}", `"x\x09\u{301}\u{302}"`),
    ("x\n\u{308}", `"x\n\u{308}"`),
    ("x\u{7f}\u{301}", `"x\u{7f}\u{301}"`),
    ("x\u{a0}\u{301}", `"x\u{a0}\u{301}"`),
  )

  expect_printed_as(text, printed)
}

test "an accent on a digit is printed as it is" { expect_printed_as("x9\u{301}", "\"x9\u{301}\"") }

fn is_mark(c: Char) -> Bool { unicode.category(c).label.starts_with("M") }

test "no mark of any script sits on an escape" {
  before =
    each("\u{0}", "\t", "\n", "\r", "\u{1f}", "\u{7f}", "\u{85}", "\u{a0}", "\u{2800}", "\u{958}")
  var text = ""
  for code in u32(0)..0x110000 {
    if Char.of(code) is some(c) and is_mark(c) { text.add("{before}{c}") }
  }

  expect printed_cell(text).is_ascii()
}

// Each is how some text is printed, and whether that ends with an escape that a mark can't sit on.
// Some only look as if they do.
const bases: List<(Text, Text, Bool)> = [
  ("\t", `\x09`, true),
  ("\n", `\n`, true),
  ("\u{1b}", `\x1b`, true),
  ("\u{7f}", `\u{7f}`, true),
  ("\u{200d}", `\u{200d}`, true),
  ("\u{16fe4}", `\u{16fe4}`, true),
  ("e\u{301}", `e\u{301}`, true),
  ("\\", `\\`, false),
  ("\"", `\"`, false),
  ("n", "n", false),
  ("x09", "x09", false),
  (`u{a0}`, `u{a0}`, false),
  ("9", "9", false),
  ("\u{915}", "\u{915}", false),
]

// There's one of each category, and none composes with anything.
const marks: List<Char> = ['\u{20d7}', '\u{93e}', '\u{20dd}']

fn expect_marks_right(picks: [Int]) {
  var text = "", printed = "", is_after_escape = false
  for pick in picks {
    if bases.get(pick) is some((base, printed_base, is_escape)) {
      text.add(base)
      printed.add(printed_base)
      is_after_escape = is_escape
    } else {
      mark = marks[pick - bases.size]
      text.push_char(mark)
      printed.add(if is_after_escape { "\\u\{{Int(mark).hex(1)}\}" } else { "{mark}" })
    }
  }

  expect printed_cell(text) == "\"{printed}\""
}

test "a mark that can be seen is an escape just when it follows one" (picks: [u8]) {
  expect_marks_right(picks.map(pick => Int(pick) % (bases.size + marks.size)))
}

test "a mark is an escape just when it follows one, however many backslashes come first" {
  backslash = bases.find_where(base => base.0 == "\\") else panic("there's no backslash")
  expect_marks_right(List.filled(each(0..4), backslash) + [each(0..bases.size), bases.size])
}

// Keys that aren't text.

// This prints without quotes, so its backslash doesn't begin an escape.
data Login { name: Text }

Login is Shown {
  fn text(self) -> Text { "CORP\\{@name}" }
}

test "letters are escaped in a key that prints itself" {
  expect printed_disorder(Login { name: "n\u{303}u" }, Login { name: "\u{f1}u" })
    .starts_with(`key CORP\n\u{303}u is out of order: it follows CORP\ñu,`)
}

fn expect_named<K: Ordered + Key + Copy + Owned + Shown>(key: K) {
  report = tablediff.compare_lists([], [Row { key, cells: [] }], [])
  expect "{report}".ends_with("\n  key {key}:")
}

type Grade = Ascii where 'A' <= it <= 'F'
type AccountId = distinct Int
type Usd = Decimal(2)

data Version { major: Int, tag: Text }

Version is Ordered

test "a key that's a number of any type is named as it prints" (
  byte: u8,
  ascii: Ascii,
  grade: Grade,
  wide: i128,
  account: AccountId,
  price: Usd,
) {
  expect_named(byte)
  expect_named<Ascii>(ascii)
  expect_named<Grade>(grade)
  expect_named(wide)
  expect_named(account)
  expect_named(price)
}

test "a key that's one ASCII character is named by its number" {
  report = tablediff.compare_lists([], keyed<Ascii>(['A']), [])
  expect "{report}".ends_with("Only on the left:\n  key 65:")
}

test "a key that's neither a number nor text is named as it prints" (
  flag: Bool,
  moment: Moment,
  path: List<Int>,
) {
  expect_named(flag)
  expect_named(moment)
  expect_named(path)
  expect_named((flag, path))
  expect_named(date("2027-01-06"))
  expect_named(Version { major: 2, tag: "beta" })
}
