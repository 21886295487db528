// Why a table that passes is possible. Each step completes a square, so if no variance is negative
// after it, none was before.
part of elimination

spec fn values(weights: [Integer]) -> [Int] { weights.map(weight => weight.value()) }

// The covariance of variable i with the first `count` terms of a weighted sum, at stage k.
spec fn covariance_at(table: Table, k: Int, weights: [Int], i: Int, count: Int) -> Int {
  if count <= 0 { return 0 }
  j = count - 1
  covariance_at(table, k, weights, i, j) + entry_at(table, k, i, j) * item(weights, j)
}

// The variance of the first `count` terms of a weighted sum, at stage k.
spec fn variance_at(table: Table, k: Int, weights: [Int], count: Int) -> Int {
  if count <= 0 { return 0 }
  i = count - 1
  variance_at(table, k, weights, i) + item(weights, i) * (
    2 * covariance_at(table, k, weights, i, i) + entry_at(table, k, i, i) * item(weights, i)
  )
}

proof fn divisor_is_positive(table: Table, k: Int) {
  require 0 <= k <= table.size(), passes_down_to(table, k)
  decreases table.size() - k
  claim divisor_at(table, k) > 0

  if k < table.size() {
    divisor_is_positive(table, k + 1)
    bareiss.next_stage(table, k)
  }
}

proof fn covariance_after_step(table: Table, k: Int, weights: [Int], i: Int, count: Int) {
  require 0 <= count <= i < k < table.size(), pivot_of(table, k) != 0
  claim divisor_at(table, k + 1) * covariance_at(table, k, weights, i, count)
    == pivot_of(table, k) * covariance_at(table, k + 1, weights, i, count)
      - entry_at(table, k + 1, k, i) * covariance_at(table, k + 1, weights, k, count)

  if count > 0 {
    covariance_after_step(table, k, weights, i, count - 1)
    bareiss.step_is_exact(table, k, i, count - 1)
  }
}

proof fn variance_after_step(table: Table, k: Int, weights: [Int], count: Int) {
  spec with_pivot = covariance_at(table, k + 1, weights, k, count)

  require 0 <= count <= k < table.size(), pivot_of(table, k) != 0

  claim divisor_at(table, k + 1) * variance_at(table, k, weights, count)
    == pivot_of(table, k) * variance_at(table, k + 1, weights, count) - with_pivot * with_pivot

  if count > 0 {
    variance_after_step(table, k, weights, count - 1)
    covariance_after_step(table, k, weights, count - 1, count - 1)
    bareiss.step_is_exact(table, k, count - 1, count - 1)
  }
}

proof fn covariance_after_skip(table: Table, k: Int, weights: [Int], i: Int, count: Int) {
  require 0 <= k < table.size(), pivot_of(table, k) == 0, passes(table, k), count <= k + 1
  claim covariance_at(table, k, weights, i, count) == covariance_at(table, k + 1, weights, i, count)
  claim covariance_at(table, k + 1, weights, k, count) == 0

  if count > 0 {
    covariance_after_skip(table, k, weights, i, count - 1)
    bareiss.skipping_changes_nothing(table, k, i, count - 1)
  }
}

proof fn variance_after_skip(table: Table, k: Int, weights: [Int], count: Int) {
  require 0 <= k < table.size(), pivot_of(table, k) == 0, passes(table, k), count <= k
  claim variance_at(table, k, weights, count) == variance_at(table, k + 1, weights, count)

  if count > 0 {
    variance_after_skip(table, k, weights, count - 1)
    covariance_after_skip(table, k, weights, count - 1, count - 1)
    bareiss.skipping_changes_nothing(table, k, count - 1, count - 1)
  }
}

// The variance before a step is the one after it plus a square, apart from positive factors.
proof fn step_keeps_sign(table: Table, k: Int, weights: [Int]) {
  spec before = variance_at(table, k + 1, weights, k + 1)
  spec after = variance_at(table, k, weights, k)
  spec with_pivot = covariance_at(table, k + 1, weights, k, k + 1)

  require 0 <= k < table.size(), passes_down_to(table, k)

  claim after < 0 or before >= 0
  claim if with_pivot == 0 { after >= 0 or before < 0 }

  prove passes(table, k)
  if pivot_of(table, k) == 0 {
    variance_after_skip(table, k, weights, k)
    covariance_after_skip(table, k, weights, k, k)
  } else {
    variance_after_step(table, k, weights, k)
    divisor_is_positive(table, k + 1)
    prove pivot_of(table, k) * before == divisor_at(table, k + 1) * after + with_pivot * with_pivot
  }
}

proof fn no_variance_is_negative(table: Table, k: Int, weights: [Int]) {
  require 0 <= k <= table.size(), passes_down_to(table, 0)
  claim variance_at(table, k, weights, k) >= 0

  if k > 0 {
    no_variance_is_negative(table, k - 1, weights)
    step_keeps_sign(table, k - 1, weights)
  }
}

// ## The first stage's variance is the table's

spec fn plain_covariance(table: Table, weights: [Int], i: Int, count: Int) -> Int {
  range_list(0, count).sum(j => table.entry(i, j) * item(weights, j))
}

proof fn covariance_at_first_stage(table: Table, weights: [Int], i: Int, count: Int) {
  require 0 <= count <= table.size()
  claim covariance_at(table, table.size(), weights, i, count)
    == plain_covariance(table, weights, i, count)

  if count > 0 {
    covariance_at_first_stage(table, weights, i, count - 1)
    bareiss.first_stage(table, i, count - 1)
  }
}

// A square's first `rows` rows, with one more column.
proof fn one_more_column(table: Table, weights: [Int], column: Int, rows: Int) {
  require 0 <= column, 0 <= rows
  claim range_list(0, rows)
      .sum(i => item(weights, i) * plain_covariance(table, weights, i, column + 1))
    == range_list(0, rows).sum(i => item(weights, i) * plain_covariance(table, weights, i, column))
      + item(weights, column) * plain_covariance(table, weights, column, rows)

  if rows > 0 {
    one_more_column(table, weights, column, rows - 1)
    prove table.entry(rows - 1, column) == table.entry(column, rows - 1)
    one_more_term(table, weights, rows - 1, column)
    one_more_term(table, weights, column, rows - 1)
  }
}

proof fn one_more_term(table: Table, weights: [Int], i: Int, j: Int) {
  require j >= 0
  claim plain_covariance(table, weights, i, j + 1)
    == plain_covariance(table, weights, i, j) + table.entry(i, j) * item(weights, j)
}

proof fn variance_of_square(table: Table, weights: [Int], count: Int) {
  require 0 <= count <= table.size()
  claim variance_at(table, table.size(), weights, count)
    == range_list(0, count).sum(i => item(weights, i) * plain_covariance(table, weights, i, count))

  if count > 0 {
    last = count - 1
    variance_of_square(table, weights, last)
    one_more_column(table, weights, last, last)
    one_more_term(table, weights, last, last)
    covariance_at_first_stage(table, weights, last, last)
    bareiss.first_stage(table, last, last)
  }
}

proof fn variance_at_first_stage(table: Table, weights: [Integer]) {
  spec n = table.size()

  require weights.size == n

  claim variance_at(table, n, values(weights), n) == variance_of(table, weights)

  variance_of_square(table, values(weights), n)
  prove every i in 0..n {
    plain_covariance(table, values(weights), i, n) == correlations.covariance_of(table, weights, i)
  }
}
