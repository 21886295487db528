part of blocks

// The value of some limbs, without the bits that make up their lowest d digits.
spec fn from_digit(limbs: [u64], d: Int) -> Int {
  require d >= 0

  big.limbs_value(limbs[min(28 * d / 64, limbs.size)..]) / (1 << (28 * d % 64))
}

proof fn window_holds_digit(limbs: [u64], d: Int, window: u64) {
  spec at = 28 * d / 64
  spec shift = 28 * d % 64

  require d >= 0, at + 1 < limbs.size
  require window == (limbs[at] >> shift) | ((limbs[at + 1] <<% 1) <<% (63 - shift))

  claim from_digit(limbs, d) == (window & digit_mask) + base * from_digit(limbs, d + 1)

  window_of_two_limbs(limbs[at], limbs[at + 1], shift, window)
  digit_comes_off(
    limbs[at],
    big.limbs_value(limbs[at + 1..]),
    limbs[at + 1],
    big.limbs_value(limbs[at + 2..]),
    shift,
  )
}

proof fn window_of_two_limbs(low: u64, high: u64, shift: Int, window: u64) {
  require 0 <= shift < 64, window == (low >> shift) | ((high <<% 1) <<% (63 - shift))
  claim window & digit_mask == (Int(low) + (1 << 64) * Int(high)) / (1 << shift) % base
}

proof fn digit_comes_off(low: Int, from_high: Int, high: Int, rest: Int, shift: Int) {
  spec from_low = low + (1 << 64) * from_high
  spec next = if shift < 36 {
    from_low / (1 << (shift + 28))
  } else {
    from_high / (1 << (shift - 36))
  }

  require 0 <= shift < 64, 0 <= low < 1 << 64, high >= 0, rest >= 0
  require from_high == high + (1 << 64) * rest

  claim from_low / (1 << shift) == (low + (1 << 64) * high) / (1 << shift) % base + base * next

  multiple_leaves_digit(low + (1 << 64) * high, 1 << shift, (1 << (100 - shift)) * rest, from_low)
  big.division_by_product(from_low, 1 << shift, base)
}

proof fn multiple_leaves_digit(x: Int, divisor: Int, times: Int, sum: Int) {
  require x >= 0, divisor > 0, times >= 0, sum == x + divisor * base * times
  claim sum / divisor % base == x / divisor % base

  big.division_is_unique(sum, divisor, x / divisor + base * times, x % divisor)
}

// The limbs that `low_digits` leaves out don't reach the digits that it works out.
proof fn low_limbs_keep_digits(magnitude: Int, sign: Int, limbs: [u64], count: Int, d: Int) {
  require magnitude >= 0, 0 <= d < count, 28 * count <= 64 * limbs.size
  require big.limbs_value(limbs) == magnitude % pow256(8 * limbs.size)
  claim digit(sign * big.limbs_value(limbs), d) == digit(sign * magnitude, d)

  spare = 64 * limbs.size - 28 * count
  big.pow256_is_power_of_two(8 * limbs.size)
  big.exponents_add(2, 28 * count, spare)
  balanced.place_is_power(count)
  times = sign * big.power(2, spare) * (magnitude / pow256(8 * limbs.size))
  balanced.multiple_leaves_lowest(sign * big.limbs_value(limbs), times, count, d)
}

// Whether no bit is set from digit d on.
spec fn is_clear_from(limbs: [u64], d: Int) -> Bool {
  d >= 0
    and 28 * d / 64 < limbs.size
    and limbs[28 * d / 64] < 1 << (28 * d % 64)
    and every i in 28 * d / 64 + 1..limbs.size { limbs[i] == 0 }
}

proof fn digit_is_written(before: [u64], limbs: [u64], d: Int, bits: u64) {
  spec at = 28 * d / 64
  spec shift = 28 * d % 64

  require bits < base, is_clear_from(before, d), at + 1 < before.size
  require limbs == before
    .with_item_at(at, before[at] | (bits <<% shift))
    .with_item_at(at + 1, before[at + 1] | ((bits >> 1) >> (63 - shift)))

  claim is_clear_from(limbs, d + 1)
  claim big.limbs_value(limbs) == big.limbs_value(before) + place(d) * bits

  digit_spans_two_limbs(before[at], bits, shift, limbs[at], limbs[at + 1])
  big.value_after_store(before, at, limbs[at])
  big.value_after_store(before.with_item_at(at, limbs[at]), at + 1, limbs[at + 1])
  big.limb_place_value(at)
  big.exponents_add(2, 64 * at, shift)
  big.power_of_two_is_shift(shift)
  balanced.place_is_power(d)
  prove place(d) == big.place_value(2 * at) * (1 << shift)
  big.multiply_both_sides(
    big.place_value(2 * at),
    limbs[at] + (1 << 64) * limbs[at + 1],
    before[at] + (1 << shift) * bits,
  )
}

proof fn digit_spans_two_limbs(before: u64, bits: u64, shift: Int, low: u64, high: u64) {
  require 0 <= shift < 64, bits < base, before < 1 << shift
  require low == before | (bits <<% shift), high == (bits >> 1) >> (63 - shift)
  claim low + (1 << 64) * high == before + (1 << shift) * bits
  claim if shift < 36 { low < 1 << (shift + 28) and high == 0 } else { high < 1 << (shift - 36) }
}

// `top` is the position of the highest digit that isn't zero, or -1 if there's none.
proof fn top_digit_gives_sign(digits: [Int], top: Int) {
  require -1 <= top < digits.size, balanced.are_digits(digits)
  require top == -1 or digits[top] != 0, every d in top + 1..digits.size { digits[d] == 0 }
  claim (value_of(digits) < 0) == (top >= 0 and digits[top] < 0)

  balanced.value_without_zeros(digits, top + 1)
  if top >= 0 {
    balanced.value_with_top(digits[..top], digits[top])
    balanced.value_is_small(digits[..top])
  }
}

proof fn top_digit_gives_bound(digits: [Int], width: Int) {
  spec top = digits.size - 1

  require top >= 0, balanced.are_digits(digits)
  require 0 <= width <= 64, -(1 << width) < digits[top] < 1 << width

  claim is_below(value_of(digits), 28 * top + width)

  balanced.value_with_top(digits[..top], digits[top])
  balanced.value_is_small(digits[..top])
  balanced.place_is_power(top)
  big.exponents_add(2, 28 * top, width)
  big.power_of_two_is_shift(width)
}
