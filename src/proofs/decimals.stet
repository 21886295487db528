part of decimals

spec fn signed(is_negative: Bool, magnitude: Int) -> Int {
  if is_negative { -magnitude } else { magnitude }
}

// Cutting at a capital E, if there is one, finds the same number as cutting at the first of either.
proof fn exponent_comes_last(text: [u8], mantissa: [u8], exponent_text: [u8]?) {
  require (mantissa, exponent_text) == if text.has('E') { text.cut('E') } else { text.cut('e') }
  claim if parsed_int(exponent_text else "0") is some(exponent)
      and -9999 <= exponent <= 9999
      and written_plainly(mantissa) is some(plain) {
    written(text) == Exact { units: plain.units, places: plain.places - exponent }
  } else {
    written(text) is none
  }

  unfold written(text)
  prove parsed_int("0") == 0
}

// Taking off the sign before the point gives the same digits as doing it afterward.
proof fn sign_comes_first(text: [u8], unsigned: [u8], digits: [u8]) {
  spec fraction = unsigned.cut('.').1 else []

  require unsigned == text[Int(text.starts_with("-") or text.starts_with("+"))..]
  require digits == unsigned.cut('.').0 + fraction

  claim if digits.size > 0 and are_digits(digits) {
    written_plainly(text) == Exact {
      units: signed(text.starts_with("-"), value_of_digits(digits, 10)),
      places: fraction.size,
    }
  } else {
    written_plainly(text) is none
  }
}

proof fn whole_number(sign: [u8], digits: [u8]) {
  require sign == "-" or sign == "+" or sign == ""
  require if sign.size == 0 and digits.size > 0 { digits[0] != '-' and digits[0] != '+' }
  claim if digits.size > 0 and are_digits(digits) {
    parsed_int(sign + digits) == signed(sign == "-", value_of_digits(digits, 10))
  } else {
    parsed_int(sign + digits) is none
  }
}

proof fn trailing_zeros_scale(digits: [u8], size: Int) {
  require 0 <= size <= digits.size, every i in size..digits.size { digits[i] == '0' }
  decreases digits.size
  claim value_of_digits(digits, 10)
    == value_of_digits(digits[..size], 10) * big.power(10, digits.size - size)
  claim are_digits(digits) == are_digits(digits[..size])

  if size < digits.size { trailing_zeros_scale(digits[..digits.size - 1], size) }
}

proof fn powers_cancel(units: Int, zeros: Int, places: Int) {
  require 0 <= zeros, places < zeros
  claim is_same(
    Exact { units: units * big.power(10, zeros), places },
    Exact { units: units * big.power(10, zeros - places), places: 0 },
  )
}

proof fn padding_keeps_value(n: Int, width: Int) {
  require n >= 0
  claim value_of_digits(decimal(n).pad_start(width, '0'), 10) == n
  claim are_digits(decimal(n).pad_start(width, '0'))
}

proof fn reads_back(sign: [u8], digits: [u8], point: Int) {
  spec text = if point == digits.size {
    sign + digits
  } else {
    sign + digits[..point] + "." + digits[point..]
  }

  require sign == "-" or sign == "", are_digits(digits), 0 < point <= digits.size

  claim written(text) == Exact {
    units: signed(sign == "-", value_of_digits(digits, 10)),
    places: digits.size - point,
  }

  unfold written_plainly(text)
  whole_number(sign, digits)
}

// These pin the definition of `written` to what a reader expects.
pub proof fn examples() {
  claim written("-0.25") == Exact { units: -25, places: 2 }
  claim written("+.5") == Exact { units: 5, places: 1 }
  claim written("2.5E-01") == Exact { units: 25, places: 2 }
  claim written("12e3") == Exact { units: 12, places: -3 }
  claim written("") is none and written("0,5") is none and written(".-5") is none
}

pub proof fn is_below_power_of_ten(n: Int, digits: Int) {
  require n >= 0, decimal(n).size <= digits
  decreases n
  claim n < big.power(10, digits)

  if n >= 10 { is_below_power_of_ten(n / 10, digits - 1) }
}

// Two numbers can be compared at any count of places that holds both.
pub proof fn compare_at(a: Exact, b: Exact, places: Int) {
  require a.places <= places, b.places <= places
  claim is_same(a, b)
    == (a.units * big.power(10, places - a.places) == b.units * big.power(10, places - b.places))

  if a.places <= b.places {
    big.exponents_add(10, b.places - a.places, places - b.places)
  } else {
    big.exponents_add(10, a.places - b.places, places - a.places)
  }
}

pub proof fn same_is_transitive(a: Exact, b: Exact, c: Exact) {
  require is_same(a, b), is_same(b, c)
  claim is_same(a, c)

  places = max(a.places, max(b.places, c.places))
  compare_at(a, b, places)
  compare_at(b, c, places)
  compare_at(a, c, places)
}

// So `==` tells whether two texts spell the same number.
pub proof fn same_when_equal(a: Exact, x: Number, b: Exact, y: Number) {
  require is_same(a, x.exact()), x.is_shortest(), is_same(b, y.exact()), y.is_shortest()
  claim is_same(a, b) == (x == y)

  if x == y {
    same_is_transitive(a, x.exact(), b)
  } else if is_same(a, b) {
    same_is_transitive(x.exact(), a, b)
    same_is_transitive(x.exact(), b, y.exact())
    if x.places == y.places { x.units.equals_by_value(y.units) }
  }
}
