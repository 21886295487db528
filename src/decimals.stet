// Reads and writes decimal numbers of any length, without rounding.
import big { Integer }
import system

// A larger exponent would let a few bytes of input stand for a number that fills the memory.
// Every floating-point format in common use stays within this one.
pub const max_exponent = 9999

// The number `units / 10^places`.
pub data Number { units: Integer, places: Size }

pub fn Number.one() -> Number { Number { units: Integer.from_int(1), places: 0 } }

pub fn power_of_ten(exponent: Size) -> Integer {
  claim result.value() == big.power(10, exponent)

  Integer.from_int(10).pow(exponent)
}

// Reads a number such as -0.25, .5 or 1.5e-03, and gives it the fewest places that hold it.
pub fn parse(text: Str) -> Number? {
  (mantissa, exponent_text) = if text.has('E') { text.cut('E') } else { text.cut('e') }
  exponent = try (exponent_text else "0").to_int()
  if not (-max_exponent <= exponent <= max_exponent) { return none }

  is_negative = mantissa.starts_with("-")
  unsigned = if is_negative { mantissa[1..] } else { mantissa.trim_prefix("+") }
  (whole, fraction) = unsigned.cut('.')
  var digits = "{whole}{fraction else ""}"
  if digits.is_empty() { return none }

  var places = (fraction else "").size - exponent
  while digits.ends_with("0") {
    _ = digits.pop()
    places -= 1
  }

  if digits.is_empty() { return Number { units: Integer.from_int(0), places: 0 } }
  magnitude = try big.Nat.parse_decimal(digits, system.no_limit)
  units = Integer.from_sign_and_magnitude(is_negative, magnitude)
  if places >= 0 { return Number { units, places } }
  Number { units: units.mul(power_of_ten(-places)), places: 0 }
}

// Writes every place, including any zeros at the end.
pub Number is Shown {
  fn text(self) -> Text {
    sign = if @units.negative { "-" } else { "" }
    digits = @units.magnitude.decimal().pad_start(@places + 1, '0')
    point = digits.size - @places
    if @places == 0 { "{sign}{digits}" } else { "{sign}{digits[..point]}.{digits[point..]}" }
  }
}
