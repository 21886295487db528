// What the elimination should hold at each stage, as determinants, and why its steps get there.
// Nothing here is compiled.
//
// At stage k, the variables 0 to k - 1 remain. Those from k on have been eliminated, or skipped for
// a zero pivot.
import ./correlations { Table }
import ./determinants { cofactor, item, minor, without }

// The variables that have been eliminated by stage k, with the latest first.
pub spec fn eliminated(table: Table, k: Int) -> [Int] {
  decreases table.size() - k
  claim every s in result { k <= s < table.size() }

  if k >= table.size() { return [] }
  earlier = eliminated(table, k + 1)
  if determinant(table, [k] + earlier) == 0 { earlier } else { [k] + earlier }
}

spec fn determinant(table: Table, variables: [Int]) -> Int {
  minor(table, variables, columns(table, variables))
}

spec fn columns(table: Table, variables: [Int]) -> [Int] {
  range_list(0, table.size()).map(c => if variables.has(c) { 1 } else { 0 })
}

// What the step after stage k divides by.
pub spec fn divisor_at(table: Table, k: Int) -> Int {
  opaque

  determinant(table, eliminated(table, k))
}

// The entry for variables i and j at stage k.
pub spec fn entry_at(table: Table, k: Int, i: Int, j: Int) -> Int {
  opaque

  minor(table, [i] + eliminated(table, k), columns(table, [j] + eliminated(table, k)))
}

// The pivot that variable k has when its turn comes.
pub spec fn pivot_of(table: Table, k: Int) -> Int { entry_at(table, k + 1, k, k) }

// Whole-number weights for what's left of variable j at stage k, once the eliminated variables have
// explained what they can of it.
pub spec fn residual(table: Table, k: Int, j: Int) -> [Int] {
  opaque

  claim result.size == table.size()

  range_list(0, table.size()).map(c => {
    cofactor(table, eliminated(table, k), columns(table, [j] + eliminated(table, k)), c)
  })
}

// The covariance of variable i with a weighted sum.
pub spec fn covariance(table: Table, weights: [Int], i: Int) -> Int {
  range_list(0, table.size()).sum(c => table.entry(i, c) * item(weights, c))
}

// Whether the weighted sum has no covariance with any variable that's been eliminated by stage k.
pub spec fn is_unexplained(table: Table, k: Int, weights: [Int]) -> Bool {
  every s in eliminated(table, k) { covariance(table, weights, s) == 0 }
}

pub proof fn first_stage(table: Table, i: Int, j: Int) {
  require 0 <= j < table.size()
  claim entry_at(table, table.size(), i, j) == table.entry(i, j)

  n = table.size()
  first_divisor(table)
  entry_is_covariance(table, n, i, j)
  prove every c in 0..n { c == j or item(residual(table, n, j), c) == 0 } by {
    residual_weight(table, n, j, c)
  }

  residual_weight(table, n, j, j)
  one_term(n, j, c => table.entry(i, c) * item(residual(table, n, j), c))
}

pub proof fn first_divisor(table: Table) { claim divisor_at(table, table.size()) == 1 }

pub proof fn next_stage(table: Table, k: Int) {
  require 0 <= k < table.size()
  claim if pivot_of(table, k) == 0 {
    eliminated(table, k) == eliminated(table, k + 1)
      and divisor_at(table, k) == divisor_at(table, k + 1)
  } else {
    eliminated(table, k) == [k] + eliminated(table, k + 1)
      and divisor_at(table, k) == pivot_of(table, k)
  }
}

proof fn divisor_is_not_zero(table: Table, k: Int) {
  require 0 <= k <= table.size()
  decreases table.size() - k
  claim divisor_at(table, k) != 0

  if k < table.size() { divisor_is_not_zero(table, k + 1) }
}

pub proof fn skipping_changes_nothing(table: Table, k: Int, i: Int, j: Int) {
  require 0 <= k < table.size(), pivot_of(table, k) == 0
  claim entry_at(table, k, i, j) == entry_at(table, k + 1, i, j)

  next_stage(table, k)
}

pub proof fn entry_is_covariance(table: Table, k: Int, i: Int, j: Int) {
  claim entry_at(table, k, i, j) == covariance(table, residual(table, k, j), i)

  signs = columns(table, [j] + eliminated(table, k))
  determinants.expand(table, i, eliminated(table, k), signs)
  sum_same(
    range_list(0, table.size()),
    c => table.entry(i, c) * cofactor(table, eliminated(table, k), signs, c),
    c => table.entry(i, c) * item(residual(table, k, j), c),
  )
}

pub proof fn eliminated_entry_is_zero(table: Table, k: Int, s: Int, j: Int) {
  require eliminated(table, k).has(s)
  claim entry_at(table, k, s, j) == 0

  determinants.repeated_row(
    table,
    s,
    eliminated(table, k),
    columns(table, [j] + eliminated(table, k)),
  )
}

// A residual only has weights for its own variable and the eliminated ones.
pub proof fn residual_weight(table: Table, k: Int, j: Int, c: Int) {
  require 0 <= j < k <= table.size()
  claim if c == j { item(residual(table, k, j), c) == divisor_at(table, k) }
  claim c == j or eliminated(table, k).has(c) or item(residual(table, k, j), c) == 0

  prove without(columns(table, [j] + eliminated(table, k)), j)
    == columns(table, eliminated(table, k))
}

proof fn residual_is_unexplained(table: Table, k: Int, earlier: Int, j: Int) {
  require every s in eliminated(table, earlier) { eliminated(table, k).has(s) }
  claim is_unexplained(table, earlier, residual(table, k, j))

  prove every s in eliminated(table, earlier) {
    covariance(table, residual(table, k, j), s) == 0
  } by {
    eliminated_entry_is_zero(table, k, s, j)
    entry_is_covariance(table, k, s, j)
  }
}

// The covariance of a weighted sum with residual j, worked out from each side.
pub proof fn covariance_with_residual(table: Table, k: Int, weights: [Int], j: Int) {
  require 0 <= j < k <= table.size(), is_unexplained(table, k, weights)
  claim range_list(0, table.size()).sum(c => item(weights, c) * entry_at(table, k, c, j))
    == divisor_at(table, k) * covariance(table, weights, j)

  all = range_list(0, table.size())
  other = residual(table, k, j)
  covariance_is_symmetric(table, weights, other)
  prove every c in all { entry_at(table, k, c, j) == covariance(table, other, c) } by {
    entry_is_covariance(table, k, c, j)
  }

  sum_same(
    all,
    c => item(weights, c) * entry_at(table, k, c, j),
    c => item(weights, c) * covariance(table, other, c),
  )

  prove every c in 0..table.size() {
    c == j or item(other, c) * covariance(table, weights, c) == 0
  } by {
    residual_weight(table, k, j, c)
  }

  residual_weight(table, k, j, j)
  one_term(table.size(), j, c => item(other, c) * covariance(table, weights, c))
}

proof fn covariance_is_symmetric(table: Table, x: [Int], y: [Int]) {
  spec all = range_list(0, table.size())
  claim all.sum(c => item(x, c) * covariance(table, y, c))
    == all.sum(c => item(y, c) * covariance(table, x, c))

  prove every i in all {
    item(x, i) * covariance(table, y, i)
      == all.sum(j => item(x, i) * (table.entry(i, j) * item(y, j)))
  } by {
    sum_scaled(
      all,
      item(x, i),
      j => table.entry(i, j) * item(y, j),
      j => item(x, i) * (table.entry(i, j) * item(y, j)),
    )
  }

  prove every j in all {
    item(y, j) * covariance(table, x, j)
      == all.sum(i => item(x, i) * (table.entry(i, j) * item(y, j)))
  } by {
    sum_scaled(
      all,
      item(y, j),
      i => table.entry(j, i) * item(x, i),
      i => item(x, i) * (table.entry(i, j) * item(y, j)),
    )
  }

  sum_by_rows_or_columns(
    all,
    all,
    (i, j) => item(x, i) * (table.entry(i, j) * item(y, j)),
    i => item(x, i) * covariance(table, y, i),
    j => item(y, j) * covariance(table, x, j),
  )
}

pub proof fn entries_are_symmetric(table: Table, k: Int, i: Int, j: Int) {
  require 0 <= i < k, 0 <= j < k, k <= table.size()
  claim entry_at(table, k, i, j) == entry_at(table, k, j, i)

  weights = residual(table, k, i)
  residual_is_unexplained(table, k, k, i)
  covariance_with_residual(table, k, weights, j)
  prove every c in 0..table.size() {
    c == i or item(weights, c) * entry_at(table, k, c, j) == 0
  } by {
    residual_weight(table, k, i, c)
    if eliminated(table, k).has(c) { eliminated_entry_is_zero(table, k, c, j) }
  }

  one_term(table.size(), i, c => item(weights, c) * entry_at(table, k, c, j))
  residual_weight(table, k, i, i)
  entry_is_covariance(table, k, j, i)
  divisor_is_not_zero(table, k)
}

// Bareiss's step gives the next stage's entry, which is a whole number. So its division is exact.
pub proof fn step_is_exact(table: Table, k: Int, i: Int, j: Int) {
  require 0 <= i < k, 0 <= j < k, k < table.size(), pivot_of(table, k) != 0
  claim entry_at(table, k, i, j) * divisor_at(table, k + 1)
    == pivot_of(table, k) * entry_at(table, k + 1, i, j)
      - entry_at(table, k + 1, k, i) * entry_at(table, k + 1, k, j)

  // Pairing the new residual with the pivot's old one shows what weight it gives to variable k.
  next_stage(table, k)
  old_residual_with_new(table, k, i, k)
  eliminated_entry_is_zero(table, k, k, i)
  entries_are_symmetric(table, k + 1, i, k)
  prove item(residual(table, k, i), k) == -entry_at(table, k + 1, k, i)

  old_residual_with_new(table, k, i, j)
}

proof fn old_residual_with_new(table: Table, k: Int, i: Int, j: Int) {
  spec weights = residual(table, k, i)

  require 0 <= i < k, 0 <= j <= k, k < table.size(), pivot_of(table, k) != 0

  claim pivot_of(table, k) * entry_at(table, k + 1, i, j)
      + item(weights, k) * entry_at(table, k + 1, k, j)
    == divisor_at(table, k + 1) * entry_at(table, k, j, i)

  next_stage(table, k)
  residual_is_unexplained(table, k, k + 1, i)
  covariance_with_residual(table, k + 1, weights, j)
  prove every c in 0..table.size() {
    c == i or c == k or item(weights, c) * entry_at(table, k + 1, c, j) == 0
  } by {
    residual_weight(table, k, i, c)
    if eliminated(table, k + 1).has(c) { eliminated_entry_is_zero(table, k + 1, c, j) }
  }

  two_terms(table.size(), i, k, c => item(weights, c) * entry_at(table, k + 1, c, j))
  residual_weight(table, k, i, i)
  entry_is_covariance(table, k, j, i)
}

pub proof fn one_term(count: Int, i: Int, f: fn(Int) -> Int) {
  require 0 <= i < count, every c in 0..count { c == i or f(c) == 0 }
  claim range_list(0, count).sum(f) == f(i)

  sum_differs_at(range_list(0, count), i, f, _ => 0)
}

pub proof fn two_terms(count: Int, i: Int, k: Int, f: fn(Int) -> Int) {
  require 0 <= i < k < count, every c in 0..count { c == i or c == k or f(c) == 0 }
  claim range_list(0, count).sum(f) == f(i) + f(k)

  sum_differs_at(range_list(0, count), k, f, c => if c == i { f(c) } else { 0 })
  one_term(count, i, c => if c == i { f(c) } else { 0 })
}
