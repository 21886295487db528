// What it means to write a whole number in balanced digits, for the claims in blocks.stet. Nothing
// here is compiled.
import big

// Digits are in base 2^28, with the lowest first, and run from -2^27 to 2^27 - 1.
pub const base = 1 << 28

pub spec fn is_digit(digit: Int) -> Bool { -base <= 2 * digit < base }

pub spec fn are_digits(digits: [Int]) -> Bool {
  every x in digits { is_digit(x) }
}

pub spec fn value_of(digits: [Int]) -> Int {
  if digits.size == 0 { 0 } else { digits[0] + base * value_of(digits[1..]) }
}

// The weight of digit d.
pub spec fn place(d: Int) -> Int {
  claim result > 0

  if d <= 0 { 1 } else { base * place(d - 1) }
}

// What's left of x once its lowest `count` digits are dropped.
pub spec fn upper(x: Int, count: Int) -> Int {
  if count <= 0 { x } else { (upper(x, count - 1) + base / 2) >> 28 }
}

// Digit d of x.
pub spec fn digit(x: Int, d: Int) -> Int {
  claim d < 0 or is_digit(result)

  upper(x, d) - base * upper(x, d + 1)
}

// Whether these are the lowest digits of x.
pub spec fn are_lowest(digits: [Int], x: Int) -> Bool {
  every d in 0..digits.size { digits[d] == digit(x, d) }
}

// The number that's written with just the digits `from..to` of x.
pub spec fn middle(x: Int, from: Int, to: Int) -> Int {
  opaque

  upper(x, from) - place(to - from) * upper(x, to)
}

// Whether |x| < 2^bits. If `bits` isn't positive, only 0 is.
pub spec fn is_below(x: Int, bits: Int) -> Bool { -big.power(2, bits) < x < big.power(2, bits) }

pub proof fn place_is_power(d: Int) {
  require d >= 0
  claim place(d) == big.power(2, 28 * d)

  if d > 0 {
    place_is_power(d - 1)
    big.exponents_add(2, 28, 28 * (d - 1))
  }
}

// A list of digits is the only way to write its value.
pub proof fn digits_of_value(digits: [Int], d: Int) {
  require d >= 0, are_digits(digits)
  claim upper(value_of(digits), d) == value_of(digits[min(d, digits.size)..])
  claim digit(value_of(digits), d) == (digits.get(d) else 0)

  if d > 0 { digits_of_value(digits, d - 1) }
}

// A number is its lowest digits plus the rest, moved up past them.
pub proof fn value_of_lowest(digits: [Int], x: Int, from: Int) {
  require are_lowest(digits, x), 0 <= from <= digits.size
  decreases digits.size - from
  claim upper(x, from)
    == value_of(digits[from..]) + place(digits.size - from) * upper(x, digits.size)

  if from < digits.size { value_of_lowest(digits, x, from + 1) }
}

pub proof fn are_lowest_of_value(digits: [Int], lowest: [Int]) {
  require are_digits(digits), every d in 0..lowest.size { lowest[d] == (digits.get(d) else 0) }
  claim are_lowest(lowest, value_of(digits))

  prove every d in 0..lowest.size { lowest[d] == digit(value_of(digits), d) } by {
    digits_of_value(digits, d)
  }
}

pub proof fn value_of_middle(digits: [Int], x: Int, from: Int) {
  require from >= 0, every d in 0..digits.size { digits[d] == digit(x, from + d) }
  claim value_of(digits) == middle(x, from, from + digits.size)

  if digits.size > 0 { value_of_middle(digits[1..], x, from + 1) }
}

// Adding a multiple of the weight of digit `count` changes no digit below that one.
pub proof fn multiple_leaves_lowest(x: Int, times: Int, count: Int, d: Int) {
  require 0 <= d <= count
  claim upper(x + place(count) * times, d) == upper(x, d) + place(count - d) * times
  claim d == count or digit(x + place(count) * times, d) == digit(x, d)

  if d > 0 { multiple_leaves_lowest(x, times, count, d - 1) }
}

// Multiplying by the weight of digit `count` moves every digit up by that many.
pub proof fn digits_move_up(x: Int, count: Int, d: Int) {
  require 0 <= count, 0 <= d
  claim upper(place(count) * x, count + d) == upper(x, d)

  if d > 0 { digits_move_up(x, count, d - 1) } else { multiple_leaves_lowest(0, x, count, count) }
}

// Any digits are worth less than the weight of the next one.
pub proof fn value_is_small(digits: [Int]) {
  require are_digits(digits)
  claim -place(digits.size) < value_of(digits) < place(digits.size)

  if digits.size > 0 { value_is_small(digits[1..]) }
}

pub proof fn value_with_top(digits: [Int], top: Int) {
  claim value_of(digits + [top]) == value_of(digits) + place(digits.size) * top

  if digits.size > 0 { value_with_top(digits[1..], top) }
}

// Zeros at the top don't change a number.
pub proof fn value_without_zeros(digits: [Int], size: Int) {
  require 0 <= size <= digits.size, every d in size..digits.size { digits[d] == 0 }
  decreases digits.size
  claim value_of(digits) == value_of(digits[..size])

  if digits.size > 0 { value_without_zeros(digits[1..], max(size - 1, 0)) }
}

// With two bits to spare, a number fits in `count` digits.
pub proof fn fits(x: Int, bits: Int, count: Int) {
  require is_below(x, bits), count >= 0, bits + 2 <= 28 * count
  claim upper(x, count) == 0

  if bits > 0 {
    place_is_power(count)
    big.power_of_two_is_monotonic(bits + 2, 28 * count)
    upper_shrinks(x, count, count - 1)
  }
}

proof fn upper_shrinks(x: Int, count: Int, d: Int) {
  require 0 <= d < count, -place(count) <= 4 * x <= place(count)
  claim -place(count - d) <= 4 * upper(x, d) <= place(count - d)

  if d > 0 { upper_shrinks(x, count, d - 1) }
}
