// Long integers, sixteen side by side, so that vector instructions can work on all of them at once.
//
// A number is a list of digits in base 2^28, with the lowest first. The digits are balanced: each
// is from -2^27 to 2^27 - 1. So a number needs no separate sign, padding with zeros doesn't change
// it, and hundreds of products of digits can be added up in 64 bits before anything has to be
// carried.
import big { Integer }

pub const lanes = 16
pub const digit_bits = 28
const half_base = 1 << (digit_bits - 1)
const digit_mask = (1 << digit_bits) - 1

// Each term is two products of at most 2^54, so this many terms come to at most 2^62.
const terms_between_carries = 128

pub type Lane = Int where 0 <= it < lanes

// `digits[d][lane]` is digit d of that lane's number. The last digits aren't zero in every lane.
pub type Block { digits: List<[i32; lanes]> }

// How many digits are enough for any number whose magnitude is below 2^bits. The largest number
// with n digits is a little under half of 2^(28 n), so it takes two spare bits.
pub fn digits_for(bits: Int) -> Size { max(bits + 2, 0).ceil_div(digit_bits) }

// The lowest digits of a number, which give its value modulo 2^(28 count).
pub fn low_digits(number: Integer, count: Size) -> List<i32> {
  limbs = number.magnitude.low_limbs(count * digit_bits / 64 + 2)
  sign = number.sign()
  var digits = List.filled(count, i32(0)), carry = 0
  for d in 0..count {
    (at, shift) = (d * digit_bits / 64, d * digit_bits % 64)
    window = (limbs[at] >> shift) | ((limbs[at + 1] <<% 1) <<% (63 - shift))
    value = sign * Int(window & digit_mask) + carry
    carry = (value + half_base) >> digit_bits
    digits[d] = i32(value - (carry << digit_bits))
  }

  digits
}

// Any lanes that are left over hold zero.
pub fn Block.of(numbers: [Integer]) -> Block {
  require numbers.size <= lanes

  size = digits_for(numbers.map(number => number.magnitude.bit_length()).max() else 0)
  var block = Block { digits: List.filled(size, [i32(0); lanes]) }
  for lane, number in numbers {
    for d, digit in low_digits(number, size) { block.digits[d][lane] = digit }
  }

  block.trim()
  block
}

pub fn Block.get(self, lane: Lane) -> Integer {
  is_negative = @is_negative(lane)
  var limbs = List.filled(@digits.size * digit_bits / 64 + 2, u64(0)), carry = 0
  for d, digits in @digits {
    value = Int(digits[lane]) * (if is_negative { -1 } else { 1 }) + carry
    carry = value >> digit_bits
    digit = u64(value & digit_mask)
    (at, shift) = (d * digit_bits / 64, d * digit_bits % 64)
    limbs[at] |= digit <<% shift
    limbs[at + 1] |= (digit >> 1) >> (63 - shift)
  }

  Integer.from_sign_and_magnitude(is_negative, big.Nat.from_limbs(limbs))
}

// A number has the sign of its highest digit that isn't zero.
pub fn Block.is_negative(self, lane: Lane) -> Bool {
  @digits.last_where(digits => digits[lane] != 0) is some(top) and top[lane] < 0
}

// Every lane's magnitude is below 2 to this power.
pub fn Block.bit_bound(self) -> Size {
  top = @digits.last() else return 0
  var largest = 0
  for digit in top { largest = max(largest, Int(digit).abs()) }
  (@digits.size - 1) * digit_bits + u64(largest).bit_width()
}

// Sets every lane after `last` to zero.
pub fn Block.clear_after(edit self, last: Lane) {
  for edit digits in @digits { digits[last + 1..].fill(0) }
  @trim()
}

fn Block.trim(edit self) {
  while @digits.last() is some(top) and top == [i32(0); lanes] { _ = @digits.pop() }
}

// A block that's ready to be multiplied. Its digits are as wide as their products, which makes the
// inner loop half as fast again as widening them there would.
pub type Operand { digits: List<[Int; lanes]> }

pub fn Operand.new(size: Size) -> Operand { Operand { digits: List.filled(size, [0; lanes]) } }

// Takes as many of the block's lowest digits as the operand has room for.
pub simd fn Operand.load(edit self, block: Block) {
  shared = min(@digits.size, block.digits.size)
  for d in 0..shared {
    for lane in 0..lanes { @digits[d][lane] = Int(block.digits[d][lane]) }
  }

  @digits[shared..].fill([0; lanes])
}

// Sets each lane to the lowest digits of `p * a + q * b`, less the very lowest `dropped` of them.
// The factors p and q are the same for every lane. No higher digit is ever worked out.
pub fn Block.set_to_products(edit self, p: [i32], a: Operand, q: [i32], b: Operand, dropped: Size) {
  require dropped <= p.size

  @digits.truncate(p.size - dropped)
  @digits.grow_to(p.size - dropped, [i32(0); lanes])
  add_products(p, a.digits, q, b.digits, dropped, edit @digits)
  @trim()
}

// Nearly all of the program's time is spent here. Nothing overflows (see `terms_between_carries`),
// and the wrapping operators only keep tests for it out of the loop. `i32.wrap` changes no digit,
// but lets the compiler use a 32-bit multiplication.
simd fn add_products(
  p: [i32],
  a: [[Int; lanes]],
  q: [i32],
  b: [[Int; lanes]],
  dropped: Size,
  edit out: [[i32; lanes]],
) {
  require a.size == p.size, q.size == p.size, b.size == p.size, dropped + out.size == p.size

  var carry = [0; lanes]
  for column in 0..p.size {
    var sum = copy carry
    carry = [0; lanes]
    for start in 0..column + 1 by terms_between_carries {
      for d in start..min(start + terms_between_carries, column + 1) {
        (p_digit, q_digit) = (Int(p[column - d]), Int(q[column - d]))
        for lane in 0..lanes {
          sum[lane] =
            sum[lane] +% p_digit * Int(i32.wrap(a[d][lane])) +% q_digit * Int(i32.wrap(b[d][lane]))
        }
      }

      for lane in 0..lanes {
        excess = (sum[lane] +% half_base) >> digit_bits
        carry[lane] = carry[lane] +% excess
        sum[lane] = sum[lane] -% (excess <<% digit_bits)
      }
    }

    if column >= dropped {
      for lane in 0..lanes { out[column - dropped][lane] = i32.wrap(sum[lane]) }
    }
  }
}
