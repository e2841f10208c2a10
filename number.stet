// Exact decimal numbers of any size, for tolerances.
//
// Floats won't do. With them, 1.01 is more than 0.01 from 1.00, and 9007199254740993 is the same as
// 9007199254740992.

import big

// The value is coefficient * 10^exponent, and its magnitude is less than 10^ceiling.
pub type Number { coefficient: big.Integer, exponent: Int, ceiling: Int }

// Reads a number such as 12, -0.50, .5 or 1.5E+3, with nothing around it.
pub fn parse(text: Str) -> Number? {
  (mantissa, power_text) = if text.has('E') { text.cut('E') } else { text.cut('e') }
  power = if power_text is some(written) { try i32.of(try written.to_int()) } else { 0 }

  is_negative = mantissa.starts_with("-")
  unsigned = if is_negative or mantissa.starts_with("+") { mantissa[1..] } else { mantissa }
  (whole, after_point) = unsigned.cut('.')
  fraction = after_point else ""

  digits = whole + fraction
  magnitude = try big.Nat.parse_decimal(digits, max_digits: digits.size)
  Number {
    coefficient: big.Integer.from_sign_and_magnitude(is_negative, magnitude),
    exponent: Int(power) - fraction.size,
    ceiling: Int(power) + whole.size,
  }
}

// Whether a and b are at most `limit` apart.
pub fn are_within(a: Number, b: Number, limit: Number) -> Bool {
  sign_of_sum([a, b.negated(), limit.negated()]) <= 0
    and sign_of_sum([b, a.negated(), limit.negated()]) <= 0
}

// Returns |self| * factor.
pub fn Number.magnitude_times(self, factor: Number) -> Number {
  Number {
    coefficient: @coefficient.abs().mul(factor.coefficient),
    exponent: @exponent + factor.exponent,
    ceiling: @ceiling + factor.ceiling,
  }
}

fn Number.negated(self) -> Number { Number { ..self, coefficient: @coefficient.neg() } }

// Adds the largest terms first, and stops when the rest are too small to change the sign. So the
// work depends on the digits that were written, and 1e999999999 + 1 is never spelled out.
fn sign_of_sum(take terms: [Number; 3]) -> Int {
  terms.sort_by(term => -term.ceiling)

  var sum = big.Integer.from_int(0), exponent = 0
  for term in terms {
    if sum.is_zero() {
      exponent = term.exponent
    } else if term.ceiling < exponent {
      break  // The sum is at least 10^exponent, and each term that's left is under a tenth of that.
    } else if term.exponent < exponent {
      sum = shifted(sum, exponent - term.exponent)
      exponent = term.exponent
    }

    sum = sum.add(shifted(term.coefficient, term.exponent - exponent))
  }

  sum.sign()
}

fn shifted(n: big.Integer, places: Size) -> big.Integer {
  if places == 0 { n } else { n.mul(big.Integer.from_int(10).pow(places)) }
}
