// The facts about powers of ten that number.stet's proofs use.

part of number

proof fn digits_are_bounded(digits: [u8]) {
  require every c in digits { '0' <= c <= '9' }
  claim value_of_digits(digits, 10) < pow10(digits.size)

  if digits.size > 0 { digits_are_bounded(digits[..digits.size - 1]) }
}

proof fn product_is_bounded(a: Int, a_digits: Int, b: Int, b_digits: Int) {
  require 0 <= a_digits,
    magnitude_of(a) < pow10(a_digits),
    0 <= b_digits,
    magnitude_of(b) < pow10(b_digits)
  claim magnitude_of(magnitude_of(a) * b) < pow10(a_digits + b_digits)

  pow10_of_sum(a_digits, b_digits)
}

// Writing a number with a lower exponent doesn't change it.
proof fn shift_keeps_value(coefficient: Int, exponent: Int, lower: Int, place: Int) {
  require place <= lower <= exponent
  claim coefficient * pow10(exponent - lower) * pow10(lower - place)
    == coefficient * pow10(exponent - place)

  pow10_of_sum(exponent - lower, lower - place)
}

proof fn is_under_a_tenth(term: Number, exponent: Int, place: Int) {
  require place <= term.exponent, term.ceiling < exponent
  claim 10 * magnitude_of(term.in_units(place)) < pow10(exponent - place)

  pow10_of_sum(term.ceiling - term.exponent, term.exponent - place)
  prove magnitude_of(term.in_units(place)) < pow10(term.ceiling - place)
}

proof fn is_at_least_a_unit(count: Int, unit: Int) {
  require unit > 0
  claim if count > 0 {
    count * unit >= unit
  } else if count < 0 {
    count * unit <= -unit
  } else {
    count * unit == 0
  }
}

proof fn pow10_is_power(n: Int) {
  claim pow10(n) == big.power(10, n)

  if n > 0 { pow10_is_power(n - 1) }
}

// Counting in a smaller unit multiplies the count.
proof fn in_smaller_units(number: Number, place: Int, lower: Int) {
  require lower <= place <= number.exponent
  claim number.in_units(lower) == number.in_units(place) * pow10(place - lower)

  shift_keeps_value(number.coefficient.value(), number.exponent, place, lower)
}

proof fn scaling_keeps_distance(x: Int, y: Int, limit: Int, scale: Int) {
  require scale > 0
  claim magnitude_of(x * scale - y * scale) == magnitude_of(x - y) * scale
  claim (magnitude_of(x - y) * scale <= limit * scale) == (magnitude_of(x - y) <= limit)
}

// The unit in which numbers are compared doesn't matter, so long as it's small enough.
proof fn any_unit_will_do(a: Number, b: Number, limit: Number, lower: Int) {
  require lower <= a.exponent, lower <= b.exponent, lower <= limit.exponent
  claim differ_by_at_most(a, b, limit)
    == (magnitude_of(a.in_units(lower) - b.in_units(lower)) <= limit.in_units(lower))

  place = min(min(a.exponent, b.exponent), limit.exponent)
  in_smaller_units(a, place, lower)
  in_smaller_units(b, place, lower)
  in_smaller_units(limit, place, lower)
}

// What it means to be within a limit that's |base| * fraction.
proof fn limit_is_fraction_of(base: Number, a: Number, b: Number, fraction: Number, limit: Number) {
  spec place = min(a.exponent, b.exponent)
  spec fraction_place = min(fraction.exponent, 0)

  require place <= base.exponent, limit.exponent == base.exponent + fraction.exponent
  require limit.coefficient.value()
    == magnitude_of(base.coefficient.value()) * fraction.coefficient.value()

  claim differ_by_at_most(a, b, limit)
    == (magnitude_of(a.in_units(place) - b.in_units(place)) * pow10(-fraction_place)
      <= fraction.in_units(fraction_place) * magnitude_of(base.in_units(place)))

  lower = place + fraction_place
  any_unit_will_do(a, b, limit, lower)
  in_smaller_units(a, place, lower)
  in_smaller_units(b, place, lower)
  scaling_keeps_distance(a.in_units(place), b.in_units(place), 0, pow10(-fraction_place))
  pow10_of_sum(base.exponent - place, fraction.exponent - fraction_place)
  prove magnitude_of(base.in_units(place))
    == magnitude_of(base.coefficient.value()) * pow10(base.exponent - place)
  prove limit.in_units(lower)
    == fraction.in_units(fraction_place) * magnitude_of(base.in_units(place))
}
