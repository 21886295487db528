// Why a table that fails has whole-number weights with a negative variance.
part of elimination

// Only variables i and j have weights. If i is -1, only j has.
spec fn is_pair(weights: [Int], i: Int, j: Int) -> Bool {
  -1 <= i < j and every c in 0..weights.size { c == i or c == j or weights[c] == 0 }
}

proof fn covariance_of_pair(
  table: Table,
  k: Int,
  weights: [Int],
  i: Int,
  j: Int,
  row: Int,
  count: Int,
) {
  require is_pair(weights, i, j), 0 <= count <= j
  claim covariance_at(table, k, weights, row, count)
    == if i < count { entry_at(table, k, row, i) * item(weights, i) } else { 0 }

  if count > 0 { covariance_of_pair(table, k, weights, i, j, row, count - 1) }
}

proof fn variance_of_pair(table: Table, k: Int, weights: [Int], i: Int, j: Int, count: Int) {
  spec x = if i < count { item(weights, i) } else { 0 }
  spec y = if j < count { item(weights, j) } else { 0 }

  require is_pair(weights, i, j), 0 <= count

  claim variance_at(table, k, weights, count)
    == entry_at(table, k, i, i) * x * x
      + 2 * entry_at(table, k, j, i) * x * y
      + entry_at(table, k, j, j) * y * y

  if count > 0 {
    variance_of_pair(table, k, weights, i, j, count - 1)
    if count - 1 == i or count - 1 == j {
      covariance_of_pair(table, k, weights, i, j, count - 1, count - 1)
    }
  }
}

proof fn zero_pivot_fails(table: Table, k: Int, weights: [Int], other: Int) {
  spec variance = entry_at(table, k + 1, other, other)
  spec covariance = entry_at(table, k + 1, k, other)

  require 0 <= other,
    is_pair(weights, other, k),
    pivot_of(table, k) == 0,
    variance >= 0,
    covariance != 0
  require item(weights, other) == covariance, item(weights, k) == -(variance + 1)

  claim variance_at(table, k + 1, weights, k + 1) < 0

  variance_of_pair(table, k + 1, weights, other, k, k + 1)
}

// The weights that `back_substitute` finds, as a sum of residuals. That shows that they're whole.
spec fn extended(table: Table, remaining: [Int]) -> [Int] {
  sum_of_residuals(table, remaining, remaining.size)
}

spec fn sum_of_residuals(table: Table, remaining: [Int], count: Int) -> [Int] {
  claim result.size == table.size()

  if count <= 0 { return range_list(0, table.size()).map(_ => 0) }
  plus(
    table.size(),
    sum_of_residuals(table, remaining, count - 1),
    item(remaining, count - 1),
    bareiss.residual(table, remaining.size, count - 1),
  )
}

spec fn plus(size: Int, x: [Int], times: Int, y: [Int]) -> [Int] {
  range_list(0, size).map(c => item(x, c) + times * item(y, c))
}

proof fn weight_in_sum(table: Table, remaining: [Int], count: Int, c: Int) {
  spec k = remaining.size

  require 0 <= count <= k <= table.size(), 0 <= c < table.size(), not eliminated(table, k).has(c)

  claim item(sum_of_residuals(table, remaining, count), c)
    == if c < count { remaining[c] * divisor_at(table, k) } else { 0 }

  if count > 0 {
    weight_in_sum(table, remaining, count - 1, c)
    bareiss.residual_weight(table, k, count - 1, c)
  }
}

proof fn extended_weight(table: Table, remaining: [Int], j: Int) {
  require 0 <= j < remaining.size <= table.size()
  claim item(extended(table, remaining), j) == remaining[j] * divisor_at(table, remaining.size)

  weight_in_sum(table, remaining, remaining.size, j)
}

proof fn covariance_is_linear(table: Table, x: [Int], times: Int, y: [Int], i: Int, count: Int) {
  spec sum = plus(table.size(), x, times, y)

  require 0 <= count <= table.size()

  claim plain_covariance(table, sum, i, count)
    == plain_covariance(table, x, i, count) + times * plain_covariance(table, y, i, count)

  if count > 0 {
    covariance_is_linear(table, x, times, y, i, count - 1)
    one_more_term(table, sum, i, count - 1)
    one_more_term(table, y, i, count - 1)
  }
}

proof fn sum_is_unexplained(table: Table, remaining: [Int], count: Int, s: Int) {
  spec k = remaining.size

  require eliminated(table, k).has(s)

  claim bareiss.covariance(table, sum_of_residuals(table, remaining, count), s) == 0

  if count > 0 {
    sum_is_unexplained(table, remaining, count - 1, s)
    bareiss.eliminated_entry_is_zero(table, k, s, count - 1)
    bareiss.entry_is_covariance(table, k, s, count - 1)
    covariance_is_linear(
      table,
      sum_of_residuals(table, remaining, count - 1),
      item(remaining, count - 1),
      bareiss.residual(table, k, count - 1),
      s,
      table.size(),
    )
  }
}

proof fn is_eliminated(table: Table, k: Int, s: Int) {
  require 0 <= k <= table.size()
  decreases table.size() - k
  claim eliminated(table, k).has(s) == (k <= s < table.size() and pivot_of(table, s) != 0)

  if k < table.size() { is_eliminated(table, k + 1, s) }
}

// Each later variable's weight cancels its covariance with the sum so far, or is 0 if it was
// skipped.
proof fn extended_cancels(table: Table, remaining: [Int], k: Int) {
  spec stage = remaining.size
  spec whole = extended(table, remaining)

  require stage <= k < table.size(), passes(table, k)

  claim covariance_at(table, k + 1, whole, k, k + 1) == 0
  claim pivot_of(table, k) != 0 or item(whole, k) == 0

  if pivot_of(table, k) == 0 {
    weight_in_sum(table, remaining, stage, k)
  } else {
    prove every s in eliminated(table, k + 1) { bareiss.covariance(table, whole, s) == 0 } by {
      is_eliminated(table, k + 1, s)
      is_eliminated(table, stage, s)
    }

    sum_is_unexplained(table, remaining, stage, k)
    bareiss.covariance_with_residual(table, k + 1, whole, k)
    later_terms_are_zero(table, remaining, k, table.size())
  }
}

proof fn later_terms_are_zero(table: Table, remaining: [Int], k: Int, count: Int) {
  spec whole = extended(table, remaining)

  require remaining.size <= k < table.size(), 0 <= count <= table.size()

  claim range_list(0, count).sum(c => item(whole, c) * entry_at(table, k + 1, c, k))
    == covariance_at(table, k + 1, whole, k, min(count, k + 1))

  if count > 0 {
    last = count - 1
    later_terms_are_zero(table, remaining, k, last)
    is_eliminated(table, k + 1, last)
    if last <= k {
      bareiss.entries_are_symmetric(table, k + 1, last, k)
    } else if pivot_of(table, last) == 0 {
      weight_in_sum(table, remaining, remaining.size, last)
    } else {
      bareiss.eliminated_entry_is_zero(table, k + 1, last, k)
    }
  }
}

proof fn rounding_is_exact(found: Int, quotient: Int, divisor: Int) {
  require divisor > 0, big.is_rounded_quotient(found, quotient * divisor, divisor, :down)
  claim found == quotient
}

proof fn covariance_scales(
  table: Table,
  k: Int,
  x: [Int],
  scaled: [Int],
  factor: Int,
  i: Int,
  count: Int,
) {
  require every j in 0..count { item(scaled, j) == item(x, j) * factor }
  claim covariance_at(table, k, scaled, i, count) == factor * covariance_at(table, k, x, i, count)

  if count > 0 { covariance_scales(table, k, x, scaled, factor, i, count - 1) }
}

proof fn variance_scales(table: Table, k: Int, x: [Int], scaled: [Int], factor: Int, count: Int) {
  require every j in 0..count { item(scaled, j) == item(x, j) * factor }
  claim variance_at(table, k, scaled, count) == factor * factor * variance_at(table, k, x, count)

  if count > 0 {
    variance_scales(table, k, x, scaled, factor, count - 1)
    covariance_scales(table, k, x, scaled, factor, count - 1, count - 1)
  }
}

proof fn extended_is_negative(table: Table, remaining: [Int], k: Int) {
  spec stage = remaining.size
  spec whole = extended(table, remaining)

  require stage <= k <= table.size(), passes_down_to(table, stage)
  require variance_at(table, stage, remaining, stage) < 0
  decreases k

  claim variance_at(table, k, whole, k) < 0

  if k == stage {
    divisor = divisor_at(table, stage)
    prove every j in 0..stage { item(whole, j) == item(remaining, j) * divisor } by {
      extended_weight(table, remaining, j)
    }

    variance_scales(table, stage, remaining, whole, divisor, stage)
    divisor_is_positive(table, stage)
  } else {
    extended_is_negative(table, remaining, k - 1)
    extended_cancels(table, remaining, k - 1)
    step_keeps_sign(table, k - 1, whole)
  }
}
