fn number(text: Str) -> Number { parse(text) else panic("not a number: {text}") }

fn within(a: Str, b: Str, limit: Str) -> Bool { are_within(number(a), number(b), number(limit)) }

test "a number can be spelled in several ways" {
  expect within("1500", each("1500.00", "+1500", "01500", "1500.", "1.5e3", "15E+2", ".15e4"), "0")
  expect within("0", each("-0", "0.000", "0e999999999"), "0")
}

test "text that lacks digits, or has a misplaced sign, point or exponent, isn't a number" {
  expect parse(each("", "-", ".", "e5", "1e", "1e+", "1e1.5", "1E2e3", "1.2.3", "--1", "+-1"))
    is none
}

test "text with spaces, separators, symbols or other digits isn't a number" {
  expect parse(each(" 1", "1 ", "1,000", "1_000", "$1", "0x1f", "NaN", "Infinity", ".-5", "١"))
    is none
}

test "an exponent has to fit in 32 bits" {
  expect parse("1e2147483647") is not none
  expect parse(each("1e2147483648", "1e-2147483649", "1e99999999999999999999")) is none
}

test "two numbers may be apart by the limit itself, and nothing more" {
  expect within("1.01", "1.00", "0.01") and within("-0.005", "0.005", "0.01")
  expect not within("1.010000000000000000000000000001", "1.00", "0.01")
  expect not within("9007199254740993", "9007199254740992", "0.5")
}

test "a huge exponent is compared exactly, without being spelled out" {
  expect not within("1e999999999", "1", "0.01")
  expect within("1e999999999", "10e999999998", "0")
  expect within("0.01", "1e-999999999", "0.01") and not within("0.01", "-1e-999999999", "0.01")
}

test "a number may have any number of digits" {
  nines = "9".repeat(10_000)
  expect within("{nines}.99", "1e10000", "0.01") and not within("{nines}.98", "1e10000", "0.01")
}

type Digits = Int where -1100 <= it <= 1100
type Power = Int where -6 <= it <= 6

// The same number as text, with its point anywhere, and as a count of millionths.
fn spelled(digits: Digits, power: Power, places: Int) -> (Text, Int) {
  padded = digits.abs().zero_pad(places)
  point = padded.size - places
  sign = if digits < 0 { "-" } else { "" }
  ("{sign}{padded[..point]}.{padded[point..]}e{power + places}", digits * 10.pow(power + 6))
}

test "a distance and its limit compare as whole numbers of millionths do" (
  terms: [(Digits, Power, u8); 3],
) {
  [a, b, limit] = terms.map(((digits, power, places)) => spelled(digits, power, Int(places) % 6))
    else panic("there are three")

  expect within(a.0, b.0, limit.0) == ((a.1 - b.1).abs() <= limit.1)

  // A generated limit is seldom close to the distance, where a mistake would show.
  distance = (a.1 - b.1).abs()
  expect within(a.0, b.0, "{distance}e-6") and not within(a.0, b.0, "{distance - 1}e-6")
}

test "two small terms can outweigh a larger one" {
  expect within("1", "0.9", "0.9") and within("10", "9", "1") and not within("10", ".9", ".9")
  expect within("1e1", "9", "9")
}

test "no text makes reading or comparing numbers panic" (a: Text, b: Text) {
  if parse(a) is some(x) and parse(b) is some(y) {
    expect are_within(x, y, number("1")) == are_within(y, x, number("1"))
  }
}
