// Why one boundary separates the shrinkages that are enough from those that aren't.
part of shrinking

// `is_enough_for` says just what its comment does.
pub proof fn enough_means_possible(smaller: Table, table: Table, kept: Kept, shrinkage: Int) {
  require is_shrunk(smaller, table, kept, shrinkage)
  claim is_semidefinite(smaller) == is_enough_for(table, kept, shrinkage)

  enough_at_any_places(smaller, table, kept, shrinkage, 1, 1)
}

// Whether each entry of `smaller` is the table's once that's shrunk, when each is multiplied by its
// own table's scale. The scales make up for the two tables' different places.
pub spec fn is_shrunk_at(
  smaller: Table,
  table: Table,
  kept: Kept,
  shrinkage: Int,
  smaller_scale: Int,
  table_scale: Int,
) -> Bool {
  smaller.size() == table.size() == kept.size() and every i in 0..table.size() {
    every j in 0..=i {
      smaller_scale * smaller.entry(i, j)
        == table_scale * table.entry(i, j)
          * (if kept.has(i, j) { 10_000 } else { 10_000 - shrinkage })
    }
  }
}

pub proof fn enough_at_any_places(
  smaller: Table,
  table: Table,
  kept: Kept,
  shrinkage: Int,
  smaller_scale: Int,
  table_scale: Int,
) {
  require is_shrunk_at(smaller, table, kept, shrinkage, smaller_scale, table_scale),
    smaller_scale > 0,
    table_scale > 0
  claim is_semidefinite(smaller) == is_enough_for(table, kept, shrinkage)

  prove every weights: List<Integer> {
    if weights.size == table.size() {
      (variance_of(smaller, weights) >= 0) == (blended(table, kept, weights, shrinkage) >= 0)
    }
  } by {
    variance_is_blended(
      smaller, table, kept, shrinkage, smaller_scale, table_scale, weights, weights.size,
    )
  }
}

proof fn variance_is_blended(
  smaller: Table,
  table: Table,
  kept: Kept,
  shrinkage: Int,
  smaller_scale: Int,
  table_scale: Int,
  weights: [Integer],
  count: Int,
) {
  require is_shrunk_at(smaller, table, kept, shrinkage, smaller_scale, table_scale),
    weights.size == table.size(),
    0 <= count <= weights.size
  claim smaller_scale * range_list(0, count)
      .sum(i => weights[i].value() * correlations.covariance_of(smaller, weights, i))
    == table_scale * (
      (10_000 - shrinkage) * range_list(0, count)
          .sum(i => weights[i].value() * correlations.covariance_of(table, weights, i))
        + shrinkage * range_list(0, count)
          .sum(i => weights[i].value() * kept.covariance(table, weights, i))
    )

  if count > 0 {
    variance_is_blended(
      smaller,
      table,
      kept,
      shrinkage,
      smaller_scale,
      table_scale,
      weights,
      count - 1,
    )
    covariance_is_blended(
      smaller,
      table,
      kept,
      shrinkage,
      smaller_scale,
      table_scale,
      weights,
      count - 1,
      weights.size,
    )
  }
}

proof fn covariance_is_blended(
  smaller: Table,
  table: Table,
  kept: Kept,
  shrinkage: Int,
  smaller_scale: Int,
  table_scale: Int,
  weights: [Integer],
  i: Int,
  count: Int,
) {
  require is_shrunk_at(smaller, table, kept, shrinkage, smaller_scale, table_scale),
    weights.size == table.size()
  require 0 <= i < weights.size, 0 <= count <= weights.size
  claim smaller_scale * range_list(0, count)
      .sum(j => smaller.rows[max(i, j)][min(i, j)].value() * weights[j].value())
    == table_scale * (
      (10_000 - shrinkage) * range_list(0, count)
          .sum(j => table.rows[max(i, j)][min(i, j)].value() * weights[j].value())
        + shrinkage * range_list(0, count).sum(j => kept.entry(table, i, j) * weights[j].value())
    )

  if count > 0 {
    j = count - 1
    covariance_is_blended(
      smaller, table, kept, shrinkage, smaller_scale, table_scale, weights, i, j,
    )
    (given, weight) = (table.rows[max(i, j)][min(i, j)].value(), weights[j].value())
    entry = smaller.rows[max(i, j)][min(i, j)].value()
    prove smaller_scale * entry
      == table_scale * given * (if kept.has(i, j) { 10_000 } else { 10_000 - shrinkage })
    one_more_term(
      smaller_scale,
      table_scale,
      shrinkage,
      weight,
      range_list(0, j).sum(k => smaller.rows[max(i, k)][min(i, k)].value() * weights[k].value()),
      entry,
      range_list(0, j).sum(k => table.rows[max(i, k)][min(i, k)].value() * weights[k].value()),
      given,
      range_list(0, j).sum(k => kept.entry(table, i, k) * weights[k].value()),
      kept.entry(table, i, j),
    )
  }
}

proof fn one_more_term(
  smaller_scale: Int,
  table_scale: Int,
  shrinkage: Int,
  weight: Int,
  sum: Int,
  term: Int,
  given_sum: Int,
  given: Int,
  kept_sum: Int,
  kept: Int,
) {
  require smaller_scale * sum
    == table_scale * ((10_000 - shrinkage) * given_sum + shrinkage * kept_sum)
  require smaller_scale * term == table_scale * ((10_000 - shrinkage) * given + shrinkage * kept)
  claim smaller_scale * (sum + term * weight)
    == table_scale * (
      (10_000 - shrinkage) * (given_sum + given * weight) + shrinkage * (kept_sum + kept * weight)
    )
}

proof fn more_is_enough(table: Table, kept: Kept, shrinkage: Int, more: Int) {
  require kept.size() == table.size(), kept.allows_repair(table), 0 <= shrinkage <= more <= 10_000
  require more == 10_000 or is_enough_for(table, kept, shrinkage)
  claim is_enough_for(table, kept, more)
}

proof fn boundary_is_least(table: Table, kept: Kept, needed: Int) {
  require kept.size() == table.size(), kept.allows_repair(table)
  require not is_semidefinite(table), 0 < needed <= 10_000
  require needed == 10_000 or is_enough_for(table, kept, needed)
  require needed == 1 or not is_enough_for(table, kept, needed - 1)
  claim is_least_for(table, kept, needed)

  prove every shrinkage in 0..=10_000 {
    is_enough_for(table, kept, shrinkage) == (shrinkage >= needed)
  } by {
    if shrinkage >= needed { more_is_enough(table, kept, needed, needed) }
  }
}

// The diagonal holds 10^places, so four more places can't overflow.
pub proof fn places_fit_in_memory(table: Table) {
  require table.size() > 0, table.has_unit_diagonal()
  claim table.places <= 1 << 54

  bits = table.rows[0][0].magnitude.bit_length()
  ten_outgrows_two(table.places)
  if bits <= table.places { big.power_of_two_is_monotonic(bits, table.places) }
}

proof fn ten_outgrows_two(n: Int) { claim big.power(2, n) <= big.power(10, n) }
