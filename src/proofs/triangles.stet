// Why multiplying by an inverse, in just the lowest digits, divides exactly.
part of triangles

// `Step.gives`, for one block.
spec fn Step.gives_block(self, block: Block, before: Block, at: Int, in_pivot_row: Int) -> Bool {
  0 <= at < @pivot_row.size and every lane in 0..lanes {
    @reciprocal.divides(
      block.value(lane),
      @pivot.value() * before.value(lane) - in_pivot_row * @pivot_row[at].value(lane),
    )
  }
}

proof fn block_is_divided(
  step: Step,
  block: Block,
  before: Block,
  at: Int,
  in_pivot_row: Int,
  entries: Operand,
  row_factor: [i32],
) {
  spec reciprocal = step.reciprocal
  spec p = widened(step.pivot_factor)
  spec q = widened(row_factor)

  require 0 <= at < step.pivot_row.size, entries.is_low_part_of(before, reciprocal.size)
  require reciprocal.gives(row_factor, -in_pivot_row)
  require every lane in 0..lanes {
    block.value(lane) == balanced.middle(
      blocks.products(p, entries.lane(lane), q, step.pivot_operands[at].lane(lane)),
      reciprocal.dropped,
      reciprocal.size,
    )
  }

  claim step.gives_block(block, before, at, in_pivot_row)

  prove every lane in 0..lanes {
    reciprocal.divides(
      block.value(lane),
      step.pivot.value() * before.value(lane) - in_pivot_row * step.pivot_row[at].value(lane),
    )
  } by {
    (a, b) = (entries.lane(lane), step.pivot_operands[at].lane(lane))
    (entry, other) = (before.value(lane), step.pivot_row[at].value(lane))
    factor = reciprocal.factor.value()
    low_product(p, step.pivot.value() * factor, a, entry)
    low_product(q, -in_pivot_row * factor, b, other)
    numerator = step.pivot.value() * entry - in_pivot_row * other
    congruent_sums(
      value_of(p) * value_of(a),
      step.pivot.value() * factor * entry,
      value_of(q) * value_of(b),
      -in_pivot_row * factor * other,
      place(reciprocal.size),
    )

    prove step.pivot.value() * factor * entry + -in_pivot_row * factor * other == numerator * factor
    middle_is_quotient(reciprocal, blocks.products(p, a, q, b), numerator)
  }
}

// The lowest digits of a product only depend on the lowest digits of its factors.
proof fn low_product(p: [Int], x: Int, a: [Int], y: Int) {
  require are_lowest(p, x), are_lowest(a, y), a.size == p.size
  claim big.is_congruent(value_of(p) * value_of(a), x * y, place(p.size))

  balanced.value_of_lowest(p, x, 0)
  balanced.value_of_lowest(a, y, 0)
  big.congruent_by_multiple(value_of(p), x, -upper(x, p.size), place(p.size))
  big.congruent_by_multiple(value_of(a), y, -upper(y, p.size), place(p.size))
  big.congruent_products(value_of(p), x, value_of(a), y, place(p.size))
}

proof fn congruent_sums(x: Int, y: Int, u: Int, v: Int, m: Int) {
  require big.is_congruent(x, y, m), big.is_congruent(u, v, m)
  claim big.is_congruent(x + u, y + v, m)

  big.difference_is_multiple(x, y, m)
  big.difference_is_multiple(u, v, m)
  big.congruent_by_multiple(x + u, y + v, (x - y) / m + (u - v) / m, m)
}

proof fn middle_is_quotient(reciprocal: Reciprocal, product: Int, numerator: Int) {
  spec dropped = reciprocal.dropped
  spec size = reciprocal.size

  require big.is_congruent(product, numerator * reciprocal.factor.value(), place(size))

  claim reciprocal.divides(balanced.middle(product, dropped, size), numerator)

  unfold reciprocal.divides(balanced.middle(product, dropped, size), numerator)
  divisor = reciprocal.divisor.value()
  if is_below(numerator, reciprocal.numerator_bits) and numerator % divisor == 0 {
    quotient = numerator / divisor
    prove numerator == quotient * divisor
    quotient_is_below(quotient, divisor, reciprocal.numerator_bits)
    balanced.fits(quotient, reciprocal.numerator_bits - (big.bit_size(divisor) - 1), size - dropped)
    divisor_cancels(
      product,
      quotient,
      divisor,
      reciprocal.factor.value(),
      place(dropped),
      place(size),
    )
    middle_of_shifted(product, quotient, dropped, size)
  }
}

proof fn divisor_cancels(
  product: Int,
  quotient: Int,
  divisor: Int,
  factor: Int,
  unit: Int,
  m: Int,
) {
  require big.is_congruent(product, quotient * divisor * factor, m)
  require big.is_congruent(divisor * factor, unit, m)
  claim big.is_congruent(product, quotient * unit, m)

  big.congruent_products(quotient, quotient, divisor * factor, unit, m)
  big.congruence_is_transitive(product, quotient * divisor * factor, quotient * unit, m)
}

proof fn middle_of_shifted(product: Int, quotient: Int, dropped: Int, size: Int) {
  require 0 <= dropped <= size, upper(quotient, size - dropped) == 0
  require big.is_congruent(product, quotient * place(dropped), place(size))
  claim balanced.middle(product, dropped, size) == quotient

  shifted = place(dropped) * quotient
  big.difference_is_multiple(product, shifted, place(size))
  times = (product - shifted) / place(size)
  prove product == shifted + place(size) * times
  balanced.multiple_leaves_lowest(shifted, times, size, dropped)
  balanced.multiple_leaves_lowest(shifted, times, size, size)
  balanced.digits_move_up(quotient, dropped, 0)
  balanced.digits_move_up(quotient, dropped, size - dropped)
  unfold balanced.middle(product, dropped, size)
}

proof fn quotient_is_below(quotient: Int, divisor: Int, bits: Int) {
  require divisor > 0, is_below(quotient * divisor, bits)
  claim is_below(quotient, bits - (big.bit_size(divisor) - 1))

  least = big.bit_size(divisor) - 1
  magnitude = max(quotient, -quotient)
  big.bit_size_lower_bound(divisor)
  mul_monotonic(big.power(2, least), divisor, magnitude)
  prove big.power(2, least) * magnitude < big.power(2, bits)
  if bits >= least {
    big.exponents_add(2, least, bits - least)
  } else {
    big.power_of_two_is_monotonic(bits, least)
  }
}

proof fn product_is_below(x: Int, x_bits: Int, y: Int, y_bits: Int, bits: Int) {
  require x_bits >= 0,
    y_bits >= 0,
    x_bits + y_bits <= bits,
    is_below(x, x_bits),
    is_below(y, y_bits)
  claim is_below(x * y, bits)

  big.exponents_add(2, x_bits, y_bits)
  big.power_of_two_is_monotonic(x_bits + y_bits, bits)
  mul_monotonic(max(x, -x), big.power(2, x_bits), max(y, -y))
  mul_monotonic(max(y, -y) + 1, big.power(2, y_bits), big.power(2, x_bits))
}

proof fn inverse_leaves_zeros(
  divisor: Int,
  twos: Int,
  odd: Int,
  inverse: Int,
  dropped: Int,
  size: Int,
) {
  require 0 <= twos <= 28 * dropped, size >= 0, divisor == odd * big.power(2, twos)
  require big.is_congruent(odd * inverse, 1, big.power(2, 28 * size))
  claim big.is_congruent(
    divisor * (inverse * big.power(2, 28 * dropped - twos)),
    place(dropped),
    place(size),
  )

  balanced.place_is_power(dropped)
  balanced.place_is_power(size)
  big.exponents_add(2, twos, 28 * dropped - twos)
  prove divisor * (inverse * big.power(2, 28 * dropped - twos)) == odd * inverse * place(dropped)
  big.congruent_products(odd * inverse, 1, place(dropped), place(dropped), place(size))
}

proof fn one_more_two(n: Int, power: Int) {
  require n >= 0, power > 0, n % power == 0, n / power % 2 == 0
  claim n % (2 * power) == 0

  big.division_is_unique(n, 2 * power, n / power / 2, 0)
}

proof fn remainder_is_congruent(n: Int, m: Int) {
  require n >= 0, m > 0
  claim big.is_congruent(n % m, n, m) and big.is_congruent(-(n % m), -n, m)

  big.congruent_by_multiple(n % m, n, -(n / m), m)
  big.congruent_by_multiple(-(n % m), -n, n / m, m)
}

proof fn fewer_bits_agree(x: Int, y: Int, bits: Int, fewer: Int) {
  require 0 <= fewer <= bits, big.is_congruent(x, y, big.power(2, bits))
  claim big.is_congruent(x, y, big.power(2, fewer))

  big.difference_is_multiple(x, y, big.power(2, bits))
  big.exponents_add(2, bits - fewer, fewer)
  times = (x - y) / big.power(2, bits) * big.power(2, bits - fewer)
  big.congruent_by_multiple(x, y, times, big.power(2, fewer))
}

// If `odd * inverse` is 1 + e, then `odd * next` is 1 - e².
proof fn newton_step(odd: Int, short: Int, inverse: Int, next: Int, bits: Int, next_bits: Int) {
  spec m = big.power(2, next_bits)

  require 0 <= next_bits <= 2 * bits, big.is_congruent(odd * inverse, 1, big.power(2, bits))
  require big.is_congruent(short, odd, m),
    big.is_congruent(next, inverse * (2 - short * inverse), m)

  claim big.is_congruent(odd * next, 1, m)

  exact = inverse * (2 - odd * inverse)
  prove big.is_congruent(odd * exact, 1, m) by {
    big.difference_is_multiple(odd * inverse, 1, big.power(2, bits))
    times = (odd * inverse - 1) / big.power(2, bits)
    big.exponents_add(2, bits, bits)
    error = times * big.power(2, bits)
    prove odd * exact - 1 == -(error * error)
    big.congruent_by_multiple(odd * exact, 1, -times * times, big.power(2, 2 * bits))
    fewer_bits_agree(odd * exact, 1, 2 * bits, next_bits)
  }

  prove big.is_congruent(next, exact, m) by {
    big.difference_is_multiple(short, odd, m)
    times = -inverse * inverse * ((short - odd) / m)
    big.congruent_by_multiple(inverse * (2 - short * inverse), exact, times, m)
    big.congruence_is_transitive(next, inverse * (2 - short * inverse), exact, m)
  }

  big.congruent_products(odd, odd, next, exact, m)
  big.congruence_is_transitive(odd * next, odd * exact, 1, m)
}
