// Why multiplying by an inverse, in just the lowest digits, divides exactly.
part of triangles

// `Step.gives`, for one block.
spec fn Step.gives_block(self, block: Block, before: Block, at: Int, in_pivot_row: Int) -> Bool {
  0 <= at < @pivot_row.size and every lane in 0..lanes {
    @reciprocal.divides(
      block.value(lane),
      @pivot.value() * before.value(lane) - in_pivot_row * @pivot_row[at].value(lane),
    )
  }
}

proof fn block_is_divided(
  step: Step,
  block: Block,
  before: Block,
  at: Int,
  in_pivot_row: Int,
  entries: Operand,
  row_factor: [i32],
) {
  spec reciprocal = step.reciprocal
  spec p = widened(step.pivot_factor)
  spec q = widened(row_factor)

  require 0 <= at < step.pivot_row.size, entries.is_low_part_of(before, reciprocal.size)
  require reciprocal.gives(row_factor, -in_pivot_row)
  require every lane in 0..lanes {
    block.value(lane) == balanced.middle(
      blocks.products(p, entries.lane(lane), q, step.pivot_operands[at].lane(lane)),
      reciprocal.dropped,
      reciprocal.size,
    )
  }

  claim step.gives_block(block, before, at, in_pivot_row)

  prove every lane in 0..lanes {
    reciprocal.divides(
      block.value(lane),
      step.pivot.value() * before.value(lane) - in_pivot_row * step.pivot_row[at].value(lane),
    )
  } by {
    (a, b) = (entries.lane(lane), step.pivot_operands[at].lane(lane))
    (entry, other) = (before.value(lane), step.pivot_row[at].value(lane))
    factor = reciprocal.factor.value()
    low_product(p, step.pivot.value() * factor, a, entry)
    low_product(q, -in_pivot_row * factor, b, other)
    numerator = step.pivot.value() * entry - in_pivot_row * other

    middle_is_quotient(reciprocal, blocks.products(p, a, q, b), numerator)
  }
}

// The lowest digits of a product only depend on the lowest digits of its factors.
proof fn low_product(p: [Int], x: Int, a: [Int], y: Int) {
  require are_lowest(p, x), are_lowest(a, y), a.size == p.size
  claim big.is_congruent(value_of(p) * value_of(a), x * y, place(p.size))

  balanced.value_of_lowest(p, x, 0)
  balanced.value_of_lowest(a, y, 0)
}

proof fn middle_is_quotient(reciprocal: Reciprocal, product: Int, numerator: Int) {
  spec dropped = reciprocal.dropped
  spec size = reciprocal.size

  require big.is_congruent(product, numerator * reciprocal.factor.value(), place(size))

  claim reciprocal.divides(balanced.middle(product, dropped, size), numerator)

  divisor = reciprocal.divisor.value()
  if is_below(numerator, reciprocal.numerator_bits) and numerator % divisor == 0 {
    quotient = numerator / divisor
    quotient_is_below(quotient, divisor, reciprocal.numerator_bits)
    balanced.fits(quotient, reciprocal.numerator_bits - (big.bit_size(divisor) - 1), size - dropped)
    middle_of_shifted(product, quotient, dropped, size)
  }
}

proof fn middle_of_shifted(product: Int, quotient: Int, dropped: Int, size: Int) {
  require 0 <= dropped <= size, upper(quotient, size - dropped) == 0
  require big.is_congruent(product, quotient * place(dropped), place(size))
  claim balanced.middle(product, dropped, size) == quotient

  shifted = place(dropped) * quotient
  times = (product - shifted) / place(size)
  balanced.multiple_leaves_lowest(shifted, times, size, dropped)
  balanced.multiple_leaves_lowest(shifted, times, size, size)
  balanced.digits_move_up(quotient, dropped, 0)
  balanced.digits_move_up(quotient, dropped, size - dropped)
}

proof fn quotient_is_below(quotient: Int, divisor: Int, bits: Int) {
  require divisor > 0, is_below(quotient * divisor, bits)
  claim is_below(quotient, bits - (big.bit_size(divisor) - 1))

  least = big.bit_size(divisor) - 1
  magnitude = max(quotient, -quotient)
  big.bit_size_lower_bound(divisor)
  prove big.power(2, least) * magnitude < big.power(2, bits)
}

proof fn product_is_below(x: Int, x_bits: Int, y: Int, y_bits: Int, bits: Int) {
  require x_bits >= 0,
    y_bits >= 0,
    x_bits + y_bits <= bits,
    is_below(x, x_bits),
    is_below(y, y_bits)
  claim is_below(x * y, bits)

  big.exponents_add(2, x_bits, y_bits)
}

proof fn inverse_leaves_zeros(
  divisor: Int,
  twos: Int,
  odd: Int,
  inverse: Int,
  dropped: Int,
  size: Int,
) {
  require 0 <= twos <= 28 * dropped, size >= 0, divisor == odd * big.power(2, twos)
  require big.is_congruent(odd * inverse, 1, big.power(2, 28 * size))
  claim big.is_congruent(
    divisor * (inverse * big.power(2, 28 * dropped - twos)),
    place(dropped),
    place(size),
  )

  balanced.place_is_power(dropped)
  big.exponents_add(2, twos, 28 * dropped - twos)
}

proof fn fewer_bits_agree(x: Int, y: Int, bits: Int, fewer: Int) {
  require 0 <= fewer <= bits, big.is_congruent(x, y, big.power(2, bits))
  claim big.is_congruent(x, y, big.power(2, fewer))
}

// If `odd * inverse` is 1 + e, then `odd * next` is 1 - e².
proof fn newton_step(odd: Int, short: Int, inverse: Int, next: Int, bits: Int, next_bits: Int) {
  spec m = big.power(2, next_bits)

  require 0 <= next_bits <= 2 * bits, big.is_congruent(odd * inverse, 1, big.power(2, bits))
  require big.is_congruent(short, odd, m),
    big.is_congruent(next, inverse * (2 - short * inverse), m)

  claim big.is_congruent(odd * next, 1, m)

  exact = inverse * (2 - odd * inverse)
  prove big.is_congruent(odd * exact, 1, m) by {
    big.exponents_add(2, bits, bits)
    fewer_bits_agree(odd * exact, 1, 2 * bits, next_bits)
  }
}
