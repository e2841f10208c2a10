// Exact decimal numbers of any size, for tolerances.
//
// Floats won't do. With them, 1.01 is more than 0.01 from 1.00, and 9007199254740993 is the same as
// 9007199254740992.

part number_lemmas, numeral

import big

// The value is coefficient * 10^exponent, and its magnitude is less than 10^ceiling.
pub type Number { coefficient: big.Integer, exponent: Int, ceiling: Int }
  claim @exponent <= @ceiling and magnitude_of(@coefficient.value()) < pow10(@ceiling - @exponent)

// The value, as a count of 10^place. That's exact if `place` is at most the exponent, so claims can
// compare numbers as whole numbers.
pub spec fn Number.in_units(self, place: Int) -> Int {
  @coefficient.value() * pow10(@exponent - place)
}

spec fn magnitude_of(n: Int) -> Int { max(n, -n) }

// Reads a number such as 12, -0.50, .5 or 1.5E+3, with nothing around it.
pub fn parse(text: Str) -> Number? {
  // It accepts every numeral, with exactly its value, and nothing else.
  claim every numeral: Numeral {
    if numeral.spells(text.bytes) { result is some(number) and numeral.stands_for(number) }
  } by {
    spelling_is_unique(numeral, text.bytes)
  }

  claim if result is not none {
    any numeral: Numeral { numeral.spells(text.bytes) }
  } by {
    prove pieces_of(text.bytes).spells(text.bytes)
  }

  (mantissa, power_text) = if text.has('E') { text.cut('E') } else { text.cut('e') }
  power = if power_text is some(written) { try i32.of(try written.to_int()) } else { 0 }

  is_negative = mantissa.starts_with("-")
  unsigned = if is_negative or mantissa.starts_with("+") { mantissa[1..] } else { mantissa }
  (whole, after_point) = unsigned.cut('.')
  fraction = after_point else ""

  digits = whole + fraction
  magnitude = try big.Nat.parse_decimal(digits, max_digits: digits.size)
  proof digits_are_bounded(digits.bytes)
  Number {
    coefficient: big.Integer.from_sign_and_magnitude(is_negative, magnitude),
    exponent: Int(power) - fraction.size,
    ceiling: Int(power) + whole.size,
  }
}

// Whether a and b are at most `limit` apart.
pub fn are_within(a: Number, b: Number, limit: Number) -> Bool {
  claim result == differ_by_at_most(a, b, limit)

  sign_of_sum([a, b.negated(), limit.negated()]) <= 0
    and sign_of_sum([b, a.negated(), limit.negated()]) <= 0
}

// |a - b| <= limit
pub spec fn differ_by_at_most(a: Number, b: Number, limit: Number) -> Bool {
  place = min(min(a.exponent, b.exponent), limit.exponent)
  magnitude_of(a.in_units(place) - b.in_units(place)) <= limit.in_units(place)
}

// Whether a and b are apart by at most that fraction of the one that's further from zero.
pub fn are_within_fraction(a: Number, b: Number, fraction: Number) -> Bool {
  claim result == differ_by_at_most_fraction(a, b, fraction)

  fraction_of_a = a.magnitude_times(fraction)
  proof limit_is_fraction_of(a, a, b, fraction, fraction_of_a)
  if are_within(a, b, fraction_of_a) { return true }

  fraction_of_b = b.magnitude_times(fraction)
  proof limit_is_fraction_of(b, a, b, fraction, fraction_of_b)
  are_within(a, b, fraction_of_b)
}

// |a - b| <= max(fraction * |a|, fraction * |b|)
pub spec fn differ_by_at_most_fraction(a: Number, b: Number, fraction: Number) -> Bool {
  place = min(a.exponent, b.exponent)
  (x, y) = (a.in_units(place), b.in_units(place))
  fraction_place = min(fraction.exponent, 0)
  (numerator, denominator) = (fraction.in_units(fraction_place), pow10(-fraction_place))
  magnitude_of(x - y) * denominator <= max(numerator * magnitude_of(x), numerator * magnitude_of(y))
}

// Returns |self| * factor.
fn Number.magnitude_times(self, factor: Number) -> Number {
  claim result.coefficient.value()
    == magnitude_of(@coefficient.value()) * factor.coefficient.value()
  claim result.exponent == @exponent + factor.exponent

  proof product_is_bounded(
    @coefficient.value(),
    @ceiling - @exponent,
    factor.coefficient.value(),
    factor.ceiling - factor.exponent,
  )
  Number {
    coefficient: @coefficient.abs().mul(factor.coefficient),
    exponent: @exponent + factor.exponent,
    ceiling: @ceiling + factor.ceiling,
  }
}

fn Number.negated(self) -> Number {
  claim result.coefficient.value() == -@coefficient.value() and result.exponent == @exponent

  Number { ..self, coefficient: @coefficient.neg() }
}

// Adds the largest terms first, and stops when the rest are too small to change the sign. So the
// work depends on the digits that were written, and 1e999999999 + 1 is never spelled out.
fn sign_of_sum(take terms: [Number; 3]) -> Int {
  spec place = min(min((old terms)[0].exponent, (old terms)[1].exponent), (old terms)[2].exponent)
  spec total = (old terms).sum(term => term.in_units(place))
  claim result == if total < 0 { -1 } else { Int(total > 0) }

  terms.sort_by(term => -term.ceiling)
  prove total == terms.sum(term => term.in_units(place))
  prove total == terms[0].in_units(place) + terms[1].in_units(place) + terms[2].in_units(place)
  prove every term in terms { place <= term.exponent }
  prove terms[0].ceiling >= terms[1].ceiling >= terms[2].ceiling

  var sum = big.Integer.from_int(0), exponent = 0
  for at, term in terms {
    invariant sum.value() == 0 or (place <= exponent and at > 0)
    invariant sum.value() * pow10(exponent - place) == terms[..at].sum(done => done.in_units(place))

    if sum.is_zero() {
      exponent = term.exponent
    } else if term.ceiling < exponent {
      // The sum is at least 10^exponent, and each term that's left is under a tenth of that.
      proof is_under_a_tenth(term, exponent, place)
      proof is_under_a_tenth(terms[2], exponent, place)
      proof is_at_least_a_unit(sum.value(), pow10(exponent - place))
      prove terms[..at].sum(done => done.in_units(place))
        == terms[0].in_units(place) + if at == 2 { terms[1].in_units(place) } else { 0 }
      prove (total < 0) == (sum.value() < 0) and (total > 0) == (sum.value() > 0)
      break
    } else if term.exponent < exponent {
      proof shift_keeps_value(sum.value(), exponent, term.exponent, place)
      sum = shifted(sum, exponent - term.exponent)
      exponent = term.exponent
    }

    prove sum.value() * pow10(exponent - place) == terms[..at].sum(done => done.in_units(place))
    proof shift_keeps_value(term.coefficient.value(), term.exponent, exponent, place)
    sum = sum.add(shifted(term.coefficient, term.exponent - exponent))
    prove sum.value() * pow10(exponent - place)
      == terms[..at].sum(done => done.in_units(place)) + term.in_units(place)
  }

  proof is_at_least_a_unit(sum.value(), pow10(exponent - place))
  sum.sign()
}

fn shifted(n: big.Integer, places: Size) -> big.Integer {
  claim result.value() == n.value() * pow10(places)

  proof pow10_is_power(places)
  if places == 0 { n } else { n.mul(big.Integer.from_int(10).pow(places)) }
}
