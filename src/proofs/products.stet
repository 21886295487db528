// Why adding up columns of digits gives the digits of a product.
part of blocks

// What `add_products` multiplies.
spec data Inputs { p: List<i32>, a: List<[Int; lanes]>, q: List<i32>, b: List<[Int; lanes]> }

spec fn Inputs.are_valid(self) -> Bool {
  @a.size == @p.size
    and @q.size == @p.size
    and @b.size == @p.size
    and are_wide_balanced(@a)
    and are_wide_balanced(@b)
    and every d in 0..@p.size { is_digit(@p[d]) and is_digit(@q[d]) }
}

spec fn Inputs.total(self, lane: Lane) -> Int {
  products(widened(@p), in_wide_lane(@a, lane), widened(@q), in_wide_lane(@b, lane))
}

// The sum of the first `count` terms of a column.
spec fn Inputs.terms(self, lane: Lane, column: Int, count: Int) -> Int {
  d = count - 1
  if not (0 <= d <= column < min(min(@p.size, @a.size), min(@q.size, @b.size))) { return 0 }
  @terms(lane, column, d) + Int(@p[column - d]) * @a[d][lane] + Int(@q[column - d]) * @b[d][lane]
}

// What this column and all the higher ones add up to, in units of this one.
spec fn Inputs.pending(self, lane: Lane, column: Int) -> Int {
  opaque

  from_column(value_of(widened(@p)), value_of(in_wide_lane(@a, lane)), column)
    + from_column(value_of(widened(@q)), value_of(in_wide_lane(@b, lane)), column)
}

// The same, for one product.
spec fn from_column(p: Int, a: Int, column: Int) -> Int {
  from_low_digits(p, a, column, column) + p * upper(a, column)
}

// The part of that which comes from the lowest `count` digits of a.
spec fn from_low_digits(p: Int, a: Int, column: Int, count: Int) -> Int {
  if count <= 0 { return 0 }
  from_low_digits(p, a, column, count - 1) + digit(a, count - 1) * upper(p, column - (count - 1))
}

proof fn terms_of_column(inputs: Inputs, lane: Lane, column: Int, count: Int) {
  spec p = value_of(widened(inputs.p))
  spec a = value_of(in_wide_lane(inputs.a, lane))
  spec q = value_of(widened(inputs.q))
  spec b = value_of(in_wide_lane(inputs.b, lane))

  require inputs.are_valid(), 0 <= column < inputs.p.size, 0 <= count <= column + 1

  claim from_low_digits(p, a, column, count) + from_low_digits(q, b, column, count)
    == inputs.terms(lane, column, count)
      + base * (from_low_digits(p, a, column + 1, count) + from_low_digits(q, b, column + 1, count))

  if count > 0 {
    d = count - 1
    terms_of_column(inputs, lane, column, d)
    balanced.digits_of_value(widened(inputs.p), column - d)
    balanced.digits_of_value(widened(inputs.q), column - d)
    balanced.digits_of_value(in_wide_lane(inputs.a, lane), d)
    balanced.digits_of_value(in_wide_lane(inputs.b, lane), d)
    one_more_digit(p, a, column, d, inputs.p[column - d], inputs.a[d][lane])
    one_more_digit(q, b, column, d, inputs.q[column - d], inputs.b[d][lane])
  }
}

proof fn one_more_digit(p: Int, a: Int, column: Int, d: Int, p_digit: Int, a_digit: Int) {
  require 0 <= d <= column, p_digit == digit(p, column - d), a_digit == digit(a, d)
  claim from_low_digits(p, a, column, d + 1) - base * from_low_digits(p, a, column + 1, d + 1)
    == from_low_digits(p, a, column, d)
      - base * from_low_digits(p, a, column + 1, d)
      + p_digit * a_digit
}

proof fn column_gives_digit(
  inputs: Inputs,
  lane: Lane,
  column: Int,
  carried_in: Int,
  sum: Int,
  carry: Int,
) {
  require inputs.are_valid(), 0 <= column < inputs.p.size
  require upper(inputs.total(lane), column) == carried_in + inputs.pending(lane, column)
  require is_digit(sum), sum + base * carry == carried_in + inputs.terms(lane, column, column + 1)
  claim upper(inputs.total(lane), column + 1) == carry + inputs.pending(lane, column + 1)
  claim sum == digit(inputs.total(lane), column)

  prove inputs.pending(lane, column)
      == inputs.terms(lane, column, column + 1) + base * inputs.pending(lane, column + 1) by {
    terms_of_column(inputs, lane, column, column + 1)
  }
}
