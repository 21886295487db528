// Why a rounded table's variance is the sum of two shares, each added up over just one triangle.
part of witnesses

// Which correlations a share is of: the kept ones, or the rest once they're shrunk and rounded.
spec type Pairs = kept | rest(Rule)

// A correlation if it's one of those, and otherwise 0.
spec fn entry_in(table: Table, kept: Kept, pairs: Pairs, i: Int, j: Int) -> Int {
  is_kept = kept.group_of.get(i) == kept.group_of.get(j)
  match pairs {
    :kept => if is_kept { table.entry(i, j) } else { 0 }
    :rest(rule) => if is_kept { 0 } else { rule.of(table.entry(i, j)) }
  }
}

// A share of variable i's covariance with the sum of the first `count` variables.
spec fn row_share(
  table: Table,
  kept: Kept,
  pairs: Pairs,
  weights: [Integer],
  i: Int,
  count: Int,
) -> Int {
  require count <= weights.size

  if count <= 0 { return 0 }
  row_share(table, kept, pairs, weights, i, count - 1)
    + entry_in(table, kept, pairs, i, count - 1) * weights[count - 1].value()
}

// A share of the variance of the sum of the first `count` variables.
spec fn share_of(table: Table, kept: Kept, pairs: Pairs, weights: [Integer], count: Int) -> Int {
  require count <= weights.size

  if count <= 0 { return 0 }
  (i, weight) = (count - 1, weights[count - 1].value())
  share_of(table, kept, pairs, weights, i) + weight * (
    2 * row_share(table, kept, pairs, weights, i, i) + entry_in(table, kept, pairs, i, i) * weight
  )
}

// Variable i's covariance with the sum of the first `count` variables.
spec fn covariance_up_to(table: Table, weights: [Integer], i: Int, count: Int) -> Int {
  require count <= weights.size

  range_list(0, count).sum(j => table.entry(i, j) * weights[j].value())
}

// The covariance of two such sums.
spec fn corner(table: Table, weights: [Integer], rows: Int, columns: Int) -> Int {
  require rows <= weights.size, columns <= weights.size

  range_list(0, rows).sum(i => weights[i].value() * covariance_up_to(table, weights, i, columns))
}

proof fn one_more_column(table: Table, weights: [Integer], rows: Int, j: Int) {
  require 0 <= rows <= weights.size, 0 <= j < weights.size
  claim corner(table, weights, rows, j + 1)
    == corner(table, weights, rows, j)
      + weights[j].value() * covariance_up_to(table, weights, j, rows)

  if rows > 0 {
    i = rows - 1
    one_more_column(table, weights, i, j)
    prove covariance_up_to(table, weights, i, j + 1)
      == covariance_up_to(table, weights, i, j) + table.entry(i, j) * weights[j].value()
    prove covariance_up_to(table, weights, j, rows)
      == covariance_up_to(table, weights, j, i) + table.entry(i, j) * weights[i].value()
  }
}

proof fn entry_is_shared(other: Table, table: Table, kept: Kept, rule: Rule, i: Int, j: Int) {
  spec old_unit = rule.old_unit
  spec new_unit = rule.new_unit

  require rule.gives(other, table, kept), 0 <= j <= i < table.size()

  claim old_unit * new_unit * other.entry(i, j)
    == big.power(10, other.places) * (
      new_unit * entry_in(table, kept, :kept, i, j)
        + old_unit * entry_in(table, kept, :rest(rule), i, j)
    )
}

proof fn row_is_shared(
  other: Table,
  table: Table,
  kept: Kept,
  rule: Rule,
  weights: [Integer],
  i: Int,
  count: Int,
) {
  spec old_unit = rule.old_unit
  spec new_unit = rule.new_unit

  require rule.gives(other, table, kept),
    weights.size == table.size(),
    0 <= count <= i < weights.size

  claim old_unit * new_unit * covariance_up_to(other, weights, i, count)
    == big.power(10, other.places) * (
      new_unit * row_share(table, kept, :kept, weights, i, count)
        + old_unit * row_share(table, kept, :rest(rule), weights, i, count)
    )

  if count > 0 {
    j = count - 1
    row_is_shared(other, table, kept, rule, weights, i, j)
    entry_is_shared(other, table, kept, rule, i, j)
    prove covariance_up_to(other, weights, i, count)
      == covariance_up_to(other, weights, i, j) + other.entry(i, j) * weights[j].value()
  }
}

proof fn variance_is_shared(
  other: Table,
  table: Table,
  kept: Kept,
  rule: Rule,
  weights: [Integer],
  count: Int,
) {
  spec old_unit = rule.old_unit
  spec new_unit = rule.new_unit

  require rule.gives(other, table, kept), weights.size == table.size(), 0 <= count <= weights.size

  claim old_unit * new_unit * corner(other, weights, count, count)
    == big.power(10, other.places) * (
      new_unit * share_of(table, kept, :kept, weights, count)
        + old_unit * share_of(table, kept, :rest(rule), weights, count)
    )

  if count > 0 {
    (i, weight) = (count - 1, weights[count - 1].value())
    variance_is_shared(other, table, kept, rule, weights, i)
    row_is_shared(other, table, kept, rule, weights, i, i)
    entry_is_shared(other, table, kept, rule, i, i)
    one_more_column(other, weights, i, i)
    prove covariance_up_to(other, weights, i, count)
      == covariance_up_to(other, weights, i, i) + other.entry(i, i) * weight
    prove corner(other, weights, count, count)
      == corner(other, weights, i, i)
        + weight * (2 * covariance_up_to(other, weights, i, i) + other.entry(i, i) * weight)
  }
}

proof fn whole_corner_is_variance(table: Table, weights: [Integer]) {
  require weights.size == table.size()
  claim corner(table, weights, weights.size, weights.size) == variance_of(table, weights)

  prove every i in 0..weights.size {
    covariance_up_to(table, weights, i, weights.size)
      == correlations.covariance_of(table, weights, i)
  }
}

proof fn shares_refute(
  table: Table,
  kept: Kept,
  rule: Rule,
  weights: [Integer],
  kept_share: Int,
  rest: Int,
) {
  require weights.size == table.size(), rule.new_unit * kept_share + rule.old_unit * rest < 0
  require kept_share == share_of(table, kept, :kept, weights, weights.size)
  require rest == share_of(table, kept, :rest(rule), weights, weights.size)
  claim is_impossible(table, kept, rule)

  prove every other: Table {
    if rule.gives(other, table, kept) { not is_semidefinite(other) }
  } by {
    variance_is_shared(other, table, kept, rule, weights, weights.size)
    whole_corner_is_variance(other, weights)

    // It's a positive multiple of the two shares' sum.
    prove variance_of(other, weights) < 0
  }
}

// Two tables that a rule gives differ only in the places that they're held at.
pub proof fn one_table_settles_it(given: Table, table: Table, kept: Kept, rule: Rule) {
  spec n = table.size()

  require rule.gives(given, table, kept), not is_semidefinite(given)

  claim is_impossible(table, kept, rule)

  prove every weights: List<Integer> {
    if correlations.are_against(weights, given) { is_impossible(table, kept, rule) }
  } by {
    variance_is_shared(given, table, kept, rule, weights, n)
    whole_corner_is_variance(given, weights)
    shares_refute(
      table,
      kept,
      rule,
      weights,
      share_of(table, kept, :kept, weights, n),
      share_of(table, kept, :rest(rule), weights, n),
    )
  }
}
