// Long integers, sixteen side by side, so that vector instructions can work on all of them at once.
//
// A number is a list of digits in base 2^28, with the lowest first. The digits are balanced: each
// is from -2^27 to 2^27 - 1. So a number needs no separate sign, padding with zeros doesn't change
// it, and hundreds of products of digits can be added up in 64 bits before anything has to be
// carried.
import big { Integer }
import ./balanced { are_lowest, base, digit, is_below, is_digit, place, upper, value_of }

part proofs/blocks, proofs/products

pub const lanes = 16
pub const digit_bits = 28
const half_base = 1 << (digit_bits - 1)
const digit_mask = (1 << digit_bits) - 1

// Each term is two products of at most 2^54, so this many terms come to at most 2^62.
const terms_between_carries = 128

// A column's carry grows with its length, and is only proved to fit up to here. An operand this
// long would take 512 GB.
pub const max_product_digits = 1 << 32

pub type Lane = Int where 0 <= it < lanes

// `digits[d][lane]` is digit d of that lane's number. The last digits aren't zero in every lane.
pub type Block { digits: List<[i32; lanes]> }
  claim are_balanced(@digits)

// The number that a lane holds.
pub spec fn Block.value(self, lane: Lane) -> Int { value_of(in_lane(@digits, lane)) }

spec fn in_lane(digits: [[i32; lanes]], lane: Lane) -> [Int] { digits.map(row => Int(row[lane])) }

spec fn are_balanced(digits: [[i32; lanes]]) -> Bool {
  every d in 0..digits.size {
    every lane in 0..lanes { is_digit(digits[d][lane]) }
  }
}

pub spec fn widened(digits: [i32]) -> [Int] { digits.map(x => Int(x)) }

// How many digits are enough for any number whose magnitude is below 2^bits. The largest number
// with n digits is a little under half of 2^(28 n), so it takes two spare bits.
pub fn digits_for(bits: Int) -> Size {
  proved require bits <= 1 << 58
  claim bits + 2 <= result * digit_bits

  max(bits + 2, 0).ceil_div(digit_bits)
}

// The lowest digits of a number, which give its value modulo 2^(28 count).
pub fn low_digits(number: Integer, count: Size) -> List<i32> {
  claim result.size == count and are_lowest(widened(result), number.value())

  limbs = number.magnitude.low_limbs(count * digit_bits / 64 + 2)
  sign = number.sign()
  spec kept = sign * big.limbs_value(limbs)
  var digits = List.filled(count, i32(0)), carry = 0
  for d in 0..count {
    invariant upper(kept, d) == sign * from_digit(limbs, d) + carry
    invariant every e in 0..d { digits[e] == digit(kept, e) }

    value = sign * read_digit(limbs, d) + carry
    carry = (value + half_base) >> digit_bits
    digits[d] = i32(value - (carry << digit_bits))
  }

  prove every d in 0..count { digit(kept, d) == digit(number.value(), d) } by {
    low_limbs_keep_digits(number.magnitude.value(), sign, limbs, count, d)
  }

  digits
}

// The 28 bits of some limbs that make up digit d, before it's balanced.
inline fn read_digit(limbs: [u64], d: Size) -> Int {
  claim 0 <= result < base and from_digit(limbs, d) == result + base * from_digit(limbs, d + 1)

  (at, shift) = (d * digit_bits / 64, d * digit_bits % 64)
  window = (limbs[at] >> shift) | ((limbs[at + 1] <<% 1) <<% (63 - shift))
  proof window_holds_digit(limbs, d, window)
  Int(window & digit_mask)
}

// Any lanes that are left over hold zero.
pub fn Block.of(numbers: [Integer]) -> Block {
  require numbers.size <= lanes
  claim every lane in 0..numbers.size { result.value(lane) == numbers[lane].value() }

  bits = numbers.map(number => number.magnitude.bit_length()).max() else 0
  size = digits_for(bits)
  var digits = List.filled(size, [i32(0); lanes])
  for lane, number in numbers {
    invariant are_balanced(digits)
    invariant every done in 0..lane { are_lowest(in_lane(digits, done), numbers[done].value()) }

    set_lane(edit digits, lane, low_digits(number, size))
  }

  prove every lane in 0..numbers.size {
    value_of(in_lane(digits, lane)) == numbers[lane].value()
  } by {
    big.power_of_two_is_monotonic(numbers[lane].magnitude.bit_length(), bits)
    balanced.fits(numbers[lane].value(), bits, size)
    balanced.value_of_lowest(in_lane(digits, lane), numbers[lane].value(), 0)
  }

  var block = Block { digits }
  block.trim()
  block
}

fn set_lane(edit digits: [[i32; lanes]], lane: Lane, new_digits: [i32]) {
  require new_digits.size == digits.size
  claim every d in 0..digits.size {
    every l in 0..lanes {
      digits[d][l] == if l == lane { new_digits[d] } else { (old digits)[d][l] }
    }
  }

  for d, new_digit in new_digits { digits[d][lane] = new_digit }
}

pub fn Block.get(self, lane: Lane) -> Integer {
  claim result.value() == @value(lane)

  is_negative = @is_negative(lane)
  sign = if is_negative { -1 } else { 1 }
  var limbs = List.filled(@digits.size * digit_bits / 64 + 2, u64(0)), carry = 0
  spec all = in_lane(@digits, lane)
  for d, digits in @digits {
    invariant is_clear_from(limbs, d) and big.limbs_value(limbs) < place(d)
    invariant big.limbs_value(limbs) + place(d) * carry == sign * value_of(all[..d])

    value = Int(digits[lane]) * sign + carry
    carry = value >> digit_bits
    proof balanced.value_with_top(all[..d], all[d])
    prove all[..d + 1] == all[..d] + [all[d]]
    write_digit(edit limbs, d, u64(value & digit_mask))
  }

  prove carry == 0
  Integer.from_sign_and_magnitude(is_negative, big.Nat.from_limbs(limbs))
}

// Puts 28 bits into some limbs as their digit d.
inline fn write_digit(edit limbs: [u64], d: Size, bits: u64) {
  proved require bits < base, is_clear_from(limbs, d)
  claim is_clear_from(limbs, d + 1)
  claim big.limbs_value(limbs) == big.limbs_value(old limbs) + place(d) * bits

  (at, shift) = (d * digit_bits / 64, d * digit_bits % 64)
  limbs[at] |= bits <<% shift
  limbs[at + 1] |= (bits >> 1) >> (63 - shift)
  proof digit_is_written(old limbs, limbs, d, bits)
}

// A number has the sign of its highest digit that isn't zero.
pub fn Block.is_negative(self, lane: Lane) -> Bool {
  claim result == (@value(lane) < 0)

  top = @digits.find_last_where(digits => digits[lane] != 0)
  proof top_digit_gives_sign(in_lane(@digits, lane), top else -1)
  top is some(d) and @digits[d][lane] < 0
}

// Every lane's magnitude is below 2 to this power.
pub fn Block.bit_bound(self) -> Size {
  claim every lane in 0..lanes { is_below(@value(lane), result) }

  top = @digits.last() else return 0
  var largest = 0
  for top_digit in top { largest = max(largest, Int(top_digit).abs()) }
  width = u64(largest).bit_width()
  prove every lane in 0..lanes {
    is_below(@value(lane), (@digits.size - 1) * digit_bits + width)
  } by {
    top_digit_gives_bound(in_lane(@digits, lane), width)
  }

  (@digits.size - 1) * digit_bits + width
}

// Sets every lane after `last` to zero.
pub fn Block.clear_after(edit self, last: Lane) {
  claim every lane in 0..=last { @value(lane) == (old self).value(lane) }

  for edit digits in @digits { digits[last + 1..].fill(0) }
  @trim()
}

fn Block.trim(edit self) {
  claim every lane in 0..lanes { @value(lane) == (old self).value(lane) }

  var size = @digits.size
  while size > 0 and @digits[size - 1] == [i32(0); lanes] { size -= 1 }
  @digits.truncate(size)
  prove every lane in 0..lanes { @value(lane) == (old self).value(lane) } by {
    balanced.value_without_zeros(in_lane(old @digits, lane), size)
    prove in_lane(@digits, lane) == in_lane(old @digits, lane)[..size]
  }
}

// A block that's ready to be multiplied. Its digits are as wide as their products, which makes the
// inner loop half as fast again as widening them there would.
pub type Operand { digits: List<[Int; lanes]> }
  claim are_wide_balanced(@digits)

pub spec fn Operand.size(self) -> Int { @digits.size }

// The digits that a lane holds.
pub spec fn Operand.lane(self, lane: Lane) -> [Int] { in_wide_lane(@digits, lane) }

// Whether each lane has the lowest `size` digits of the block's.
pub spec fn Operand.is_low_part_of(self, block: Block, size: Int) -> Bool {
  @size() == size and every lane in 0..lanes { are_lowest(@lane(lane), block.value(lane)) }
}

spec fn in_wide_lane(digits: [[Int; lanes]], lane: Lane) -> [Int] { digits.map(row => row[lane]) }

spec fn are_wide_balanced(digits: [[Int; lanes]]) -> Bool {
  every d in 0..digits.size {
    every lane in 0..lanes { is_digit(digits[d][lane]) }
  }
}

pub fn Operand.new(size: Size) -> Operand {
  claim result.size() == size

  Operand { digits: List.filled(size, [0; lanes]) }
}

pub fn Operand.of(block: Block, size: Size) -> Operand {
  claim result.is_low_part_of(block, size)

  var operand = Operand.new(size)
  operand.load(block)
  operand
}

// Takes as many of the block's lowest digits as the operand has room for.
pub simd fn Operand.load(edit self, block: Block) {
  claim @is_low_part_of(block, (old self).size())

  shared = min(@digits.size, block.digits.size)
  for d in 0..shared {
    for lane in 0..lanes { @digits[d][lane] = Int(block.digits[d][lane]) }
  }

  @digits[shared..].fill([0; lanes])
  prove every lane in 0..lanes { are_lowest(@lane(lane), block.value(lane)) } by {
    balanced.are_lowest_of_value(in_lane(block.digits, lane), in_wide_lane(@digits, lane))
  }
}

// `p * a + q * b`, for four lists of digits.
pub spec fn products(p: [Int], a: [Int], q: [Int], b: [Int]) -> Int {
  value_of(p) * value_of(a) + value_of(q) * value_of(b)
}

// Sets each lane to the lowest digits of `p * a + q * b`, less the very lowest `dropped` of them.
// The factors p and q are the same for every lane. No higher digit is ever worked out.
pub fn Block.set_to_products(edit self, p: [i32], a: Operand, q: [i32], b: Operand, dropped: Size) {
  require a.digits.size == p.size, q.size == p.size, b.digits.size == p.size, dropped <= p.size
  proved require balanced.are_digits(widened(p)), balanced.are_digits(widened(q))
  claim every lane in 0..lanes {
    @value(lane) == balanced.middle(
      products(widened(p), a.lane(lane), widened(q), b.lane(lane)),
      dropped,
      p.size,
    )
  }

  @digits.truncate(p.size - dropped)
  @digits.grow_to(p.size - dropped, [i32(0); lanes])
  add_products(p, a.digits, q, b.digits, dropped, edit @digits)
  prove every lane in 0..lanes {
    value_of(in_lane(@digits, lane)) == balanced.middle(
      products(widened(p), a.lane(lane), widened(q), b.lane(lane)),
      dropped,
      p.size,
    )
  } by {
    balanced.value_of_middle(
      in_lane(@digits, lane),
      products(widened(p), a.lane(lane), widened(q), b.lane(lane)),
      dropped,
    )
  }

  @trim()
}

// Nearly all of the program's time is spent here. It's long multiplication, a column at a time.
simd fn add_products(
  p: [i32],
  a: [[Int; lanes]],
  q: [i32],
  b: [[Int; lanes]],
  dropped: Size,
  edit out: [[i32; lanes]],
) {
  spec inputs = Inputs { p, a, q, b }
  require a.size == p.size, q.size == p.size, b.size == p.size, dropped + out.size == p.size
  require p.size <= max_product_digits
  proved require inputs.are_valid()
  claim every d in 0..out.size {
    every lane in 0..lanes { out[d][lane] == digit(inputs.total(lane), dropped + d) }
  }

  var carry = [0; lanes]
  prove every lane in 0..lanes { inputs.pending(lane, 0) == inputs.total(lane) }

  for column in 0..p.size {
    // The digits that are still to come are those of the carry plus the remaining columns.
    invariant every lane in 0..lanes {
      upper(inputs.total(lane), column) == carry[lane] + inputs.pending(lane, column)
    }

    spec carried_in = carry
    sum = add_column(p, a, q, b, column, edit carry)
    prove every lane in 0..lanes {
      sum[lane] == digit(inputs.total(lane), column)
        and upper(inputs.total(lane), column + 1) == carry[lane] + inputs.pending(lane, column + 1)
    } by {
      column_gives_digit(inputs, lane, column, carried_in[lane], sum[lane], carry[lane])
    }

    if column >= dropped {
      for lane in 0..lanes { out[column - dropped][lane] = i32.wrap(sum[lane]) }
    }
  }
}

// Adds a column's terms to the carry, and splits the sum into a digit and the next carry.
inline fn add_column(
  p: [i32],
  a: [[Int; lanes]],
  q: [i32],
  b: [[Int; lanes]],
  column: Size,
  edit carry: [Int; lanes],
) -> [Int; lanes] {
  spec inputs = Inputs { p, a, q, b }
  proved require inputs.are_valid(), column < p.size <= max_product_digits
  proved require every lane in 0..lanes { carry[lane].abs() <= 1 << 61 }
  claim every lane in 0..lanes { is_digit(result[lane]) and carry[lane].abs() <= 1 << 61 }
  claim every lane in 0..lanes {
    result[lane] + base * carry[lane] == (old carry)[lane] + inputs.terms(lane, column, column + 1)
  }

  var sum = copy carry
  carry = [0; lanes]
  var start = 0
  while start <= column {
    invariant every lane in 0..lanes {
      sum[lane].abs() <= 1 << 61
        and (start == 0 or is_digit(sum[lane]))
        and carry[lane].abs() <= start * base
    }

    // Between them, the sum and the carry hold all the terms so far.
    invariant every lane in 0..lanes {
      sum[lane] + base * carry[lane]
        == (old carry)[lane] + inputs.terms(lane, column, min(start, column + 1))
    }

    for d in start..min(start + terms_between_carries, column + 1) {
      invariant every lane in 0..lanes { sum[lane].abs() <= (1 << 61) + (d - start) * (1 << 55) }
      invariant every lane in 0..lanes {
        sum[lane] + base * carry[lane] == (old carry)[lane] + inputs.terms(lane, column, d)
      }

      add_terms(edit sum, Int(p[column - d]), a[d], Int(q[column - d]), b[d])
    }

    carry_out(edit sum, edit carry)
    start += terms_between_carries
  }

  sum
}

// The claims here and below show that nothing overflows, so the wrapping operators only keep tests
// for it out of the loop. `i32.wrap` changes no digit, but lets the compiler use a 32-bit
// multiplication.
inline fn add_terms(edit sum: [Int; lanes], p: Int, a: [Int; lanes], q: Int, b: [Int; lanes]) {
  proved require is_digit(p), is_digit(q)
  proved require every lane in 0..lanes {
    is_digit(a[lane]) and is_digit(b[lane]) and sum[lane].abs() <= 3 << 61
  }

  claim every lane in 0..lanes { sum[lane] == (old sum)[lane] + p * a[lane] + q * b[lane] }
  claim every lane in 0..lanes { (sum[lane] - (old sum)[lane]).abs() <= 1 << 55 }

  for lane in 0..lanes {
    sum[lane] = sum[lane] +% p *% Int(i32.wrap(a[lane])) +% q *% Int(i32.wrap(b[lane]))
  }
}

// Moves all but a digit of each sum into its carry.
inline fn carry_out(edit sum: [Int; lanes], edit carry: [Int; lanes]) {
  proved require every lane in 0..lanes {
    sum[lane].abs() <= 3 << 61 and carry[lane].abs() <= 1 << 61
  }

  claim every lane in 0..lanes {
    is_digit(sum[lane])
      and sum[lane] + base * carry[lane] == (old sum)[lane] + base * (old carry)[lane]
      and (carry[lane] - (old carry)[lane]).abs() <= 1 << 35
  }

  for lane in 0..lanes {
    excess = (sum[lane] +% half_base) >> digit_bits
    carry[lane] = carry[lane] +% excess
    sum[lane] = sum[lane] -% (excess <<% digit_bits)
  }
}
