import server/scenarios { read_file, run_command, write_file }
import ./helpers { differences_header, header, is_called_intact, with_samples }
import ./main { customer_columns }

test "a phone number may be punctuated differently, but not lost" {
  expect same_phone("555-0101", "5550101")
  expect not same_phone("555-0101", "5550102") and not same_phone("ask Ann", "")
}

fn export_of_phones(phones: [Str]) -> Text {
  var contents: Text = header
  for at, phone in phones { contents.add("{at + 1},a,b,c,d,0,{phone}\n") }
  contents
}

test "a phone that lost more than its punctuation has changed" with scenarios {
  with_samples(() => {
    left = ["1-800-FLOWERS", "+20 ١٢٣", "555-0101 x12", "+1 (555) 010.1/2", "1-800-FLOWERS"]
    right = ["1-800", "+20 ???", "555-0101 12", "155501012", "1 800 FLOWERS"]
    write_file("left.csv", export_of_phones(left))
    write_file("right.csv", export_of_phones(right))

    run = run_command("left.csv right.csv out.csv")
    expect run.exit_code == 1 and run.stdout.contains("\nphone           3          2\n")
    expect read_file("out.csv") == differences_header + """
      changed,left,1,phone,a,b,c,d,0,1-800-FLOWERS
      changed,right,1,phone,a,b,c,d,0,1-800
      changed,left,2,phone,a,b,c,d,0,+20 ١٢٣
      changed,right,2,phone,a,b,c,d,0,+20 ???
      changed,left,3,phone,a,b,c,d,0,555-0101 x12
      changed,right,3,phone,a,b,c,d,0,555-0101 12

      """
  })
}

test "phones with no digit from 0 to 9 only match if they're identical" with scenarios {
  with_samples(() => {
    (left, right) = each(("-", ""), ("ask Ann", "askAnn"), ("١٢ ٣", "١٢٣"))
    expect not is_called_intact(export_of_phones([left]), export_of_phones([right]))
    expect is_called_intact(export_of_phones([left]), export_of_phones([left]))
  })
}

const harmless: List<Char> = " +-./()".char_list()

fn phones_match(left: Text, right: Text) -> Bool {
  phone = customer_columns().first_where(it => it.name == "phone") else panic("there's no phone")
  phone.matches(left, right)
}

test "of all characters, a phone may only lose or gain a space or one of the six marks" {
  for code in u32(0)..0x110000 {
    c = Char.of(code) else continue
    expect phones_match("5{c}5", "55") == harmless.has(c)
    expect phones_match("55", "55{c}") == harmless.has(c)
  }
}

// Puts each mark at its place among the characters.
fn punctuated(chars: [Char], marks: [(u8, u8)]) -> Text {
  var phone = copy chars
  for (place, pick) in marks {
    phone.insert(Int(place) % (phone.size + 1), harmless[Int(pick) % harmless.size])
  }

  phone.map(c => "{c}").join("")
}

test "punctuation neither makes a change in a phone nor hides one" (
  text: Text,
  digit: u8,
  left_marks: [(u8, u8)],
  right_marks: [(u8, u8)],
) {
  chars = "{text}{digit}".char_list().filter(c => not harmless.has(c))
  left = punctuated(chars, left_marks)
  expect phones_match(left, punctuated(chars, right_marks))

  for at in 0..chars.size {
    var shorter = copy chars, swapped = copy chars
    _ = shorter.remove(at)
    swapped.swap(at, 0)
    expect not phones_match(left, punctuated(shorter, right_marks))
    expect phones_match(left, punctuated(swapped, right_marks)) == (swapped == chars)
  }
}
