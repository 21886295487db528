// Reads and writes decimal numbers of any length, without rounding.
import big { Integer }
import system

part proofs/decimals

// A larger exponent would let a few bytes of input stand for a number that fills the memory.
// Every floating-point format in common use stays within this one.
pub const max_exponent = 9999

// The number `units / 10^places`.
pub data Number { units: Integer, places: Size }

pub fn Number.one() -> Number { Number { units: Integer.from_int(1), places: 0 } }

// The same, for claims. Here `places` may be negative, as it is for 1e3.
pub spec data Exact { units: Int, places: Int }

pub spec fn Number.exact(self) -> Exact { Exact { units: @units.value(), places: @places } }

// Whether it has the fewest places that hold it.
pub spec fn Number.is_shortest(self) -> Bool { @places == 0 or @units.value() % 10 != 0 }

// Whether the two are the same number. The one with fewer places is scaled up to match the other.
pub spec fn is_same(a: Exact, b: Exact) -> Bool {
  if a.places <= b.places {
    a.units * big.power(10, b.places - a.places) == b.units
  } else {
    a.units == b.units * big.power(10, a.places - b.places)
  }
}

// The number that a text stands for, if any. That's digits, with an optional sign, point and
// exponent. std's `parsed_int` gives the value of an optional sign and one or more digits.
pub spec fn written(text: [u8]) -> Exact? {
  opaque

  e = text.find_where(c => c == 'e' or c == 'E') else text.size
  exponent = if e == text.size { 0 } else { try parsed_int(text[e + 1..]) }
  if not (-9999 <= exponent <= 9999) { return none }
  plain = try written_plainly(text[..e])
  Exact { units: plain.units, places: plain.places - exponent }
}

// The same, for a number with no exponent.
pub spec fn written_plainly(text: [u8]) -> Exact? {
  opaque

  (whole, after_point) = text.cut('.')
  fraction = after_point else []
  if not are_digits(fraction) { return none }
  Exact { units: try parsed_int(whole + fraction), places: fraction.size }
}

pub spec fn are_digits(text: [u8]) -> Bool {
  every c in text { '0' <= c <= '9' }
}

// Whether the text has only digits, minus signs and points.
pub spec fn is_plain(text: [u8]) -> Bool {
  text.size > 0 and every c in text { '0' <= c <= '9' or c == '-' or c == '.' }
}

// Whether the text stands for exactly this number.
pub spec fn spells(text: [u8], number: Exact) -> Bool {
  written(text) is some(exact) and is_same(exact, number)
}

pub fn power_of_ten(exponent: Size) -> Integer {
  claim result.value() == big.power(10, exponent)

  Integer.from_int(10).pow(exponent)
}

// Reads a number such as -0.25, .5 or 1.5e-03, and gives it the fewest places that hold it.
pub fn parse(text: Str) -> Number? {
  // Every number is read, exactly, and nothing else is.
  claim (result is not none) == (written(text) is not none)
  claim if result is some(number) { spells(text, number.exact()) and number.is_shortest() }
  claim never panics except ["deep recursion"]

  (mantissa, exponent_text) = if text.has('E') { text.cut('E') } else { text.cut('e') }
  proof exponent_comes_last(text, mantissa, exponent_text)
  exponent = try (exponent_text else "0").to_int()
  if not (-max_exponent <= exponent <= max_exponent) { return none }

  is_negative = mantissa.starts_with("-")
  unsigned = if is_negative { mantissa[1..] } else { mantissa.trim_prefix("+") }
  (whole, fraction) = unsigned.cut('.')
  digits = "{whole}{fraction else ""}"
  proof sign_comes_first(mantissa, unsigned, digits)
  if digits.is_empty() { return none }
  of_digits(is_negative, digits, (fraction else "").size - exponent)
}

// The same number, with the fewest places that hold it.
pub fn Number.shortest(self) -> Number {
  claim is_same(@exact(), result.exact()) and result.is_shortest()

  of_digits(@units.negative, @units.magnitude.decimal(), @places)
    else panic("a number is written in digits")
}

// The same number, with these places, or as many more as it needs.
pub fn Number.with_at_least(self, places: Size) -> Number {
  claim is_same(@exact(), result.exact()) and has_at_least(result.exact(), places)

  short = @shortest()
  if short.places >= places { return short }
  padded = Number { units: short.units.mul(power_of_ten(places - short.places)), places }
  proof same_is_transitive(@exact(), short.exact(), padded.exact())
  padded
}

// Whether it has just these places, or needs all of those that it has.
pub spec fn has_at_least(number: Exact, places: Int) -> Bool {
  number.places == places or number.places > places and number.units % 10 != 0
}

// The number `digits / 10^places`, with the fewest places that hold it.
fn of_digits(is_negative: Bool, all_digits: Str, all_places: Int) -> Number? {
  spec units = signed(is_negative, value_of_digits(all_digits, 10))
  claim (result is not none) == are_digits(all_digits)
  claim if result is some(number) { number.is_shortest() }
  claim if result is some(number) { is_same(Exact { units, places: all_places }, number.exact()) }

  var size = all_digits.size
  while size > 0 and all_digits[size - 1] == '0' { size -= 1 }
  proof trailing_zeros_scale(all_digits, size)
  if size == 0 { return Number { units: Integer.from_int(0), places: 0 } }

  magnitude = try big.Nat.parse_decimal(all_digits[..size], system.no_limit)
  short = Integer.from_sign_and_magnitude(is_negative, magnitude)
  places = all_places - (all_digits.size - size)
  if places >= 0 { return Number { units: short, places } }
  proof powers_cancel(short.value(), all_digits.size - size, all_places)
  Number { units: short.mul(power_of_ten(-places)), places: 0 }
}

// Writes every place, including any zeros at the end.
pub Number is Shown {
  fn text(self) -> Text {
    claim written(result) == @exact() and is_plain(result)

    sign = if @units.negative { "-" } else { "" }
    digits = @units.magnitude.decimal().pad_start(@places + 1, '0')
    point = digits.size - @places
    proof {
      padding_keeps_value(@units.magnitude.value(), @places + 1)
      reads_back(sign, digits, point)
    }

    if @places == 0 { "{sign}{digits}" } else { "{sign}{digits[..point]}.{digits[point..]}" }
  }
}
