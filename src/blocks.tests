import random

// Powers of two and their neighbors are where a carry or a spare bit goes wrong.
fn awkward_number(edit rng: random.Rng, max_bits: Size) -> Integer {
  bits = rng.below(max_bits + 1)
  number = if rng.chance(0.5) {
    Integer.from_int(1).shl(bits).add_int(rng.between(-1, 1))
  } else {
    big.Nat.from_bytes(rng.bytes(bits / 8)).to_integer()
  }

  if rng.chance(0.5) { number } else { number.neg() }
}

fn repeated_digit(digit: Int, count: Size) -> Integer {
  var number = Integer.from_int(0)
  for _ in 0..count { number = number.shl(digit_bits).add_int(digit) }
  number
}

fn operand_of(numbers: [Integer], size: Size) -> Operand {
  var operand = Operand.new(size)
  operand.load(Block.of([repeated_digit(-1, size)]))  // Loading has to replace what was there.
  operand.load(Block.of(numbers))
  operand
}

fn expect_block_holds(numbers: [Integer]) {
  block = Block.of(numbers)
  for lane in 0..lanes {
    number = numbers.get(lane) else Integer.from_int(0)
    expect block.get(lane) == number
    expect block.is_negative(lane) == number.negative
    expect number.magnitude.bit_length() <= block.bit_bound()
  }
}

fn expect_products(p: Integer, a: [Integer], q: Integer, b: [Integer], dropped: Size) {
  sums = List.filled_by(a.size, lane => p.mul(a[lane]).add(q.mul(b[lane])))
  size = dropped + digits_for(sums.map(sum => sum.magnitude.bit_length()).max() else 0)
  shift = dropped * digit_bits
  var block = Block.of(a)
  block.set_to_products(
    low_digits(p.shl(shift), size),
    operand_of(a, size),
    low_digits(q.shl(shift), size),
    operand_of(b, size),
    dropped,
  )

  expect block == Block.of(sums)
}

test "a block gives back its numbers" (seed: Int, count: Lane, bits: u8) {
  var rng = random.new(seed)
  expect_block_holds(List.filled_by(count + 1, _ => awkward_number(edit rng, bits)))
}

test "a block holds the numbers next to each power of two" {
  for bits in 0..500 {
    for offset in -1..=1 {
      number = Integer.from_int(1).shl(bits).add_int(offset)
      expect_block_holds([number])
      expect_block_holds([number.neg()])
    }
  }
}

test "cleared lanes are zero, and take no digits" {
  var block = Block.of([Integer.from_int(-7), repeated_digit(5, 9)])
  block.clear_after(0)
  expect block == Block.of([Integer.from_int(-7)])
}

test "products match the library's" (seed: Int, bits: u16, dropped: u8) {
  var rng = random.new(seed)
  numbers = List.filled_by(2 * lanes + 2, _ => awkward_number(edit rng, bits % 3000))
  expect_products(numbers[0], numbers[2..][..lanes], numbers[1], numbers[2..][lanes..], dropped % 4)
}

test "a thousand of the largest digits don't overflow" {
  factor = repeated_digit(-half_base, 1000)
  numbers = [factor, repeated_digit(half_base - 1, 1000)]
  expect_products(factor, numbers, factor, numbers, 0)
}
