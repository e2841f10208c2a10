// What it means for a text to be a number. This is only for claims. It says how a number is put
// together, and not how to take one apart, so that it can't share a mistake with `parse`.

part of number

// The pieces of a text such as -1.50e+3. Any that's absent is empty.
pub spec data Numeral {
  sign: List<u8>,
  whole: List<u8>,
  point: List<u8>,
  fraction: List<u8>,
  marker: List<u8>,
  power: List<u8>,
}

pub spec fn Numeral.spells(self, text: [u8]) -> Bool {
  text == @sign + @whole + @point + @fraction + @marker + @power
    and (@sign == "" or @sign == "+" or @sign == "-")
    and are_digits(@whole)
    and are_digits(@fraction)
    and @whole.size + @fraction.size > 0
    and (@point == "." or (@point == "" and @fraction == ""))
    and if @marker == "" {
      @power == ""
    } else {
      (@marker == "e" or @marker == "E")
        and parsed_int(@power) is some(n)
        and -(1 << 31) <= n < 1 << 31
    }
}

spec fn are_digits(bytes: [u8]) -> Bool {
  every byte in bytes { '0' <= byte <= '9' }
}

// The number has exactly the value that's written.
pub spec fn Numeral.stands_for(self, number: Number) -> Bool {
  digits = value_of_digits(@whole + @fraction, 10)
  number.coefficient.value() == (if @sign == "-" { -digits } else { digits })
    and number.exponent == (parsed_int(@power) else 0) - @fraction.size
}

// The pieces that `parse` finds.
spec fn pieces_of(text: [u8]) -> Numeral {
  marker: u8 = if text.has('E') { 'E' } else { 'e' }
  (mantissa, power) = text.cut(marker)
  sign_size = Int(mantissa.starts_with("-") or mantissa.starts_with("+"))
  (whole, fraction) = mantissa[sign_size..].cut('.')
  Numeral {
    sign: mantissa[..sign_size],
    whole,
    point: if fraction is none { [] } else { ['.'] },
    fraction: fraction else [],
    marker: if power is none { [] } else { [marker] },
    power: power else [],
  }
}

// A text can only be spelled in one way.
proof fn spelling_is_unique(numeral: Numeral, text: [u8]) {
  require numeral.spells(text)
  claim pieces_of(text) == numeral

  unsigned = numeral.whole + numeral.point + numeral.fraction
  mantissa = numeral.sign + unsigned
  prove every byte in unsigned { byte == '.' or '0' <= byte <= '9' }
  prove not mantissa.has('E') and not mantissa.has('e')
  prove not numeral.power.has('E')
  prove text == mantissa + numeral.marker + numeral.power
  prove mantissa[numeral.sign.size..] == unsigned and mantissa[..numeral.sign.size] == numeral.sign
}
