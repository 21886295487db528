// Why some repair passes just if each group is possible by itself. With only the kept correlations,
// a variance is a sum of one share for each group, which is a variance of that group's own table.
part of keeping

spec fn Kept.share(self, table: Table, weights: [Integer], group: Int) -> Int {
  require weights.size == @size()

  range_list(0, @size()).sum(i => {
    if @group_of[i] == group { weights[i].value() * @covariance(table, weights, i) } else { 0 }
  })
}

spec fn Kept.has_no_negative_share(self, table: Table, group: Int) -> Bool {
  opaque

  every weights: List<Integer> {
    weights.size != @size() or @share(table, weights, group) >= 0
  }
}

spec fn Kept.has_members(self, group: Int, members: [Size]) -> Bool {
  members == range_list(0, @size()).filter(i => @group_of[i] == group)
}

proof fn members_are_in_order(kept: Kept, group: Int, count: Int) {
  spec members = range_list(0, count).filter(i => kept.group_of[i] == group)

  require 0 <= count <= kept.size()

  claim every k in 0..members.size {
    0 <= members[k] < count
      and kept.group_of[members[k]] == group
      and every earlier in 0..k { members[earlier] < members[k] }
  }

  if count > 0 { members_are_in_order(kept, group, count - 1) }
}

// If x times each item of one list is y times the other's, the same goes for their sums.
proof fn sums_match(a: [Int], b: [Int], x: Int, y: Int) {
  require a.size == b.size, every k in 0..a.size { x * a[k] == y * b[k] }
  claim x * a.sum() == y * b.sum()

  if a.size > 0 { sums_match(a[..a.size - 1], b[..b.size - 1], x, y) }
}

// Whether `own` are the members' weights among `weights`.
spec fn are_picked(own: [Integer], weights: [Integer], members: [Size]) -> Bool {
  own.size == members.size and every k in 0..members.size {
    members[k] < weights.size and own[k].value() == weights[members[k]].value()
  }
}

proof fn share_is_own_variance(
  kept: Kept,
  table: Table,
  group: Int,
  members: [Size],
  own: Table,
  weights: [Integer],
  picked: [Integer],
) {
  spec unit = big.power(10, table.places)
  spec own_unit = big.power(10, own.places)

  require kept.has_members(group, members), is_part(own, table, members)
  require weights.size == kept.size(), are_picked(picked, weights, members)

  claim unit * variance_of(own, picked) == own_unit * kept.share(table, weights, group)

  ours = range_list(0, members.size).map(k => picked[k].value() * covariance_of(own, picked, k))
  theirs = members.map(i => weights[i].value() * kept.covariance(table, weights, i))
  prove every k in 0..members.size { unit * ours[k] == own_unit * theirs[k] } by {
    covariance_is_own(kept, table, group, members, own, weights, picked, k)
  }

  sums_match(ours, theirs, unit, own_unit)
  prove theirs.sum() == kept.share(table, weights, group)
}

proof fn covariance_is_own(
  kept: Kept,
  table: Table,
  group: Int,
  members: [Size],
  own: Table,
  weights: [Integer],
  picked: [Integer],
  k: Int,
) {
  spec unit = big.power(10, table.places)
  spec own_unit = big.power(10, own.places)

  require kept.has_members(group, members), is_part(own, table, members), 0 <= k < members.size
  require weights.size == kept.size(), are_picked(picked, weights, members)

  claim unit * covariance_of(own, picked, k)
    == own_unit * kept.covariance(table, weights, members[k])

  i = members[k]
  ours =
    range_list(0, members.size).map(l => own.rows[max(k, l)][min(k, l)].value() * picked[l].value())
  theirs = members.map(j => table.entry(i, j) * weights[j].value())
  prove every l in 0..members.size { unit * ours[l] == own_unit * theirs[l] } by {
    decimals.compare_at(table.exact(i, members[l]), own.exact(k, l), table.places + own.places)
  }

  sums_match(ours, theirs, unit, own_unit)
  prove ours.sum() == covariance_of(own, picked, k)
  prove kept.group_of[i] == group
  prove theirs.sum() == kept.covariance(table, weights, i)
}

proof fn possible_group_has_no_negative_share(
  kept: Kept,
  table: Table,
  group: Int,
  members: [Size],
  own: Table,
) {
  require kept.has_members(group, members), is_part(own, table, members), is_semidefinite(own)
  claim kept.has_no_negative_share(table, group)

  prove every weights: List<Integer> {
    weights.size != kept.size() or kept.share(table, weights, group) >= 0
  } by {
    if weights.size == kept.size() {
      picked = members.map(i => weights[i])
      share_is_own_variance(kept, table, group, members, own, weights, picked)
    }
  }
}

// What the first `count` variables add to the shares of the groups numbered below `groups`.
spec fn Kept.shares(self, table: Table, weights: [Integer], groups: Int, count: Int) -> Int {
  require weights.size == @size(), count <= @size()

  range_list(0, count).sum(i => {
    if @group_of[i] < groups { weights[i].value() * @covariance(table, weights, i) } else { 0 }
  })
}

proof fn one_more_share(kept: Kept, table: Table, weights: [Integer], group: Int, count: Int) {
  require weights.size == kept.size(), 0 <= count <= kept.size()
  claim kept.shares(table, weights, group + 1, count)
    == kept.shares(table, weights, group, count) + range_list(0, count).sum(i => {
      if kept.group_of[i] == group {
        weights[i].value() * kept.covariance(table, weights, i)
      } else {
        0
      }
    })

  if count > 0 { one_more_share(kept, table, weights, group, count - 1) }
}

proof fn shares_add_up(kept: Kept, table: Table, weights: [Integer], groups: Int) {
  require weights.size == kept.size(), groups >= 0
  require every group in 0..groups { kept.has_no_negative_share(table, group) }
  claim kept.shares(table, weights, groups, kept.size()) >= 0

  if groups > 0 {
    shares_add_up(kept, table, weights, groups - 1)
    one_more_share(kept, table, weights, groups - 1, kept.size())
    unfold kept.has_no_negative_share(table, groups - 1)
  }
}

proof fn possible_groups_allow_repair(kept: Kept, table: Table, groups: Int) {
  require groups >= 0, every group in kept.group_of { group < groups }
  require every group in 0..groups { kept.has_no_negative_share(table, group) }
  claim kept.allows_repair(table)

  prove every weights: List<Integer> {
    weights.size != kept.size() or kept.variance(table, weights) >= 0
  } by {
    if weights.size == kept.size() { shares_add_up(kept, table, weights, groups) }
  }
}

// The group's weights, with 0 for every other variable, have only that group's share.
proof fn conflict_allows_no_repair(kept: Kept, table: Table, group: Int, conflict: Conflict) {
  spec members = conflict.members

  require kept.has_members(group, members), is_part(conflict.table, table, members)
  require are_against(conflict.weights, conflict.table)

  claim not kept.allows_repair(table)

  members_are_in_order(kept, group, kept.size())
  zero = Integer.from_int(0)
  weights = range_list(0, kept.size()).map(i => {
    if members.find(i) is some(k) { conflict.weights[k] } else { zero }
  })

  share_is_own_variance(kept, table, group, members, conflict.table, weights, conflict.weights)
  prove every i in 0..kept.size() { kept.group_of[i] == group or weights[i].value() == 0 }
  prove kept.variance(table, weights) == kept.share(table, weights, group)
}

// Whether `other` has the table's kept correlations, and 0 for all the rest.
pub spec fn Kept.are_all_of(self, other: Table, table: Table) -> Bool {
  @are_in(other, table) and every i in 0..@size() {
    every j in 0..@size() { @has(i, j) or other.entry(i, j) == 0 }
  }
}

// `allows_repair` says just what its comment does.
pub proof fn repair_means_possible(kept: Kept, table: Table, other: Table) {
  spec n = kept.size()
  spec unit = big.power(10, table.places)
  spec other_unit = big.power(10, other.places)

  require kept.are_all_of(other, table)

  claim is_semidefinite(other) == kept.allows_repair(table)

  prove every weights: List<Integer> {
    weights.size != n or (variance_of(other, weights) >= 0) == (kept.variance(table, weights) >= 0)
  } by {
    if weights.size == n {
      ours = range_list(0, n).map(i => weights[i].value() * covariance_of(other, weights, i))
      theirs = range_list(0, n).map(i => weights[i].value() * kept.covariance(table, weights, i))
      prove every i in 0..n { unit * ours[i] == other_unit * theirs[i] } by {
        covariances_match(kept, table, other, weights, weights, i)
      }

      sums_match(ours, theirs, unit, other_unit)
      prove unit * variance_of(other, weights) == other_unit * kept.variance(table, weights)
    }
  }
}

// Variable i's row of `other` has its kept correlations. Each of the rest is 0, or has the
// weight 0.
proof fn covariances_match(
  kept: Kept,
  table: Table,
  other: Table,
  weights: [Integer],
  other_weights: [Integer],
  i: Int,
) {
  spec n = kept.size()
  spec unit = big.power(10, table.places)
  spec other_unit = big.power(10, other.places)

  require kept.are_in(other, table), weights.size == n, other_weights.size == n, 0 <= i < n
  require every j in 0..n {
    if kept.has(i, j) {
      other_weights[j].value() == weights[j].value()
    } else {
      other.entry(i, j) == 0 or other_weights[j].value() == 0
    }
  }

  claim unit * covariance_of(other, other_weights, i)
    == other_unit * kept.covariance(table, weights, i)

  ours =
    range_list(0, n).map(j => other.rows[max(i, j)][min(i, j)].value() * other_weights[j].value())
  theirs = range_list(0, n).map(j => kept.entry(table, i, j) * weights[j].value())
  prove every j in 0..n { unit * ours[j] == other_unit * theirs[j] } by {
    decimals.compare_at(table.exact(i, j), other.exact(i, j), table.places + other.places)
    if kept.has(i, j) {
      prove other.entry(i, j) * unit == table.entry(i, j) * other_unit
    }
  }

  sums_match(ours, theirs, unit, other_unit)
}

// If every correlation among the variables with a weight is kept, so is their negative variance.
pub proof fn kept_weights_allow_no_repair(kept: Kept, table: Table, weights: [Integer]) {
  spec n = kept.size()

  require are_against(weights, table), n == table.size()
  require every i in 0..n {
    every j in 0..n {
      kept.has(i, j) or weights[i].value() == 0 or weights[j].value() == 0
    }
  }

  claim not kept.allows_repair(table)

  prove every i in 0..n {
    weights[i].value() * covariance_of(table, weights, i)
      == weights[i].value() * kept.covariance(table, weights, i)
  } by {
    // A variable with a weight has only kept correlations with the others that have one.
    if weights[i].value() != 0 { covariances_match(kept, table, table, weights, weights, i) }
  }

  // So these weights are against the table even at a shrinkage of 100%.
  prove variance_of(table, weights) == kept.variance(table, weights)
}

// Giving up loses nothing. If any possible table at all has the kept correlations, however it
// changes the rest, then a repair is allowed.
pub proof fn no_repair_is_missed(kept: Kept, table: Table, other: Table) {
  require kept.are_in(other, table), is_semidefinite(other)
  claim kept.allows_repair(table)

  groups = (kept.group_of.max() else 0) + 1
  prove every group in 0..groups { kept.has_no_negative_share(table, group) } by {
    prove every weights: List<Integer> {
      weights.size != kept.size() or kept.share(table, weights, group) >= 0
    } by {
      if weights.size == kept.size() { share_is_other_variance(kept, table, other, weights, group) }
    }
  }

  possible_groups_allow_repair(kept, table, groups)
}

// Whether `other` has the table's kept correlations.
pub spec fn Kept.are_in(self, other: Table, table: Table) -> Bool {
  other.size() == @size() and every i in 0..@size() {
    every j in 0..@size() {
      not @has(i, j) or decimals.is_same(table.exact(i, j), other.exact(i, j))
    }
  }
}

// A group's share is the other table's variance for the same weights, with 0 outside the group.
proof fn share_is_other_variance(
  kept: Kept,
  table: Table,
  other: Table,
  weights: [Integer],
  group: Int,
) {
  spec n = kept.size()
  spec unit = big.power(10, table.places)
  spec other_unit = big.power(10, other.places)

  require kept.are_in(other, table), is_semidefinite(other), weights.size == n

  claim kept.share(table, weights, group) >= 0

  zero = Integer.from_int(0)
  inside = range_list(0, n).map(i => if kept.group_of[i] == group { weights[i] } else { zero })
  ours = range_list(0, n).map(i => inside[i].value() * covariance_of(other, inside, i))
  theirs = range_list(0, n).map(i => {
    if kept.group_of[i] == group {
      weights[i].value() * kept.covariance(table, weights, i)
    } else {
      0
    }
  })

  prove every i in 0..n { unit * ours[i] == other_unit * theirs[i] } by {
    if kept.group_of[i] == group { covariances_match(kept, table, other, weights, inside, i) }
  }

  sums_match(ours, theirs, unit, other_unit)
  prove unit * variance_of(other, inside) == other_unit * kept.share(table, weights, group)
}

pub proof fn count_of_zero_is_nothing(kept: Kept) {
  require kept.count_in_rows(kept.size()) == 0
  claim kept.is_nothing(kept.size())
}

pub proof fn diagonal_allows_repair(kept: Kept, table: Table) {
  spec n = table.size()

  require table.has_unit_diagonal(), kept.is_nothing(n)

  claim kept.allows_repair(table)

  prove every weights: List<Integer> {
    weights.size != n or kept.variance(table, weights) >= 0
  } by {
    if weights.size == n {
      prove every i in 0..n { weights[i].value() * kept.covariance(table, weights, i) >= 0 } by {
        covariance_with_itself(kept, table, weights, i, n)
      }
    }
  }
}

proof fn covariance_with_itself(kept: Kept, table: Table, weights: [Integer], i: Int, count: Int) {
  require kept.is_nothing(weights.size), 0 <= i < weights.size, 0 <= count <= weights.size
  claim range_list(0, count).sum(j => kept.entry(table, i, j) * weights[j].value())
    == if i < count { table.entry(i, i) * weights[i].value() } else { 0 }

  if count > 0 { covariance_with_itself(kept, table, weights, i, count - 1) }
}
