// Which correlations a repair has to leave as they are.
import big { Integer }
import ./correlations { Table, are_against, covariance_of, is_part, is_semidefinite, variance_of }
import ./decimals
import ./elimination

part proofs/keeping

// The correlations within a group are kept, and those between groups aren't. Each variable has the
// number of one group, which may hold only that variable.
pub data Kept { group_of: List<Size> }

// Keeps only the diagonal.
pub fn Kept.nothing(size: Size) -> Kept {
  claim result.is_nothing(size)

  Kept { group_of: List.filled_by(size, i => i) }
}

pub spec fn Kept.is_nothing(self, size: Int) -> Bool {
  @size() == size and every i in 0..size {
    every j in 0..size { @has(i, j) == (i == j) }
  }
}

// Keeps each correlation that involves no doubted variable.
pub fn Kept.all_but(size: Size, is_doubted: fn(Size) -> Bool) -> Kept {
  Kept { group_of: List.filled_by(size, i => if is_doubted(i) { i + 1 } else { 0 }) }
}

// The number of variables.
pub fn Kept.size(self) -> Size { @group_of.size }

// Whether the correlation of two variables is kept.
pub fn Kept.has(self, i: Size, j: Size) -> Bool {
  require i < @size(), j < @size()

  @group_of[i] == @group_of[j]
}

// How many correlations are kept, counting each pair once.
pub fn Kept.count(self) -> i128 {
  claim result == @count_in_rows(@size())

  var count: i128 = 0
  for i in 0..@size() {
    invariant count == @count_in_rows(i)

    for j in 0..i {
      invariant count == @count_in_rows(i) + range_list(0, j).count(other => @has(i, other))

      if @has(i, j) { count += 1 }
    }
  }

  count
}

spec fn Kept.count_in_rows(self, rows: Int) -> Int {
  require rows <= @size()

  range_list(0, rows).sum(i => range_list(0, i).count(j => @has(i, j)))
}

// The variance that the weights would have if every correlation that isn't kept were 0.
pub spec fn Kept.variance(self, table: Table, weights: [Integer]) -> Int {
  require weights.size == @size()

  range_list(0, weights.size).sum(i => weights[i].value() * @covariance(table, weights, i))
}

// The same, for the covariance of variable i with the weighted sum.
pub spec fn Kept.covariance(self, table: Table, weights: [Integer], i: Int) -> Int {
  require weights.size == @size(), 0 <= i < @size()

  range_list(0, weights.size).sum(j => @entry(table, i, j) * weights[j].value())
}

// The table's entry if it's kept, and otherwise 0.
pub spec fn Kept.entry(self, table: Table, i: Int, j: Int) -> Int {
  if @group_of.get(i) == @group_of.get(j) { table.entry(i, j) } else { 0 }
}

// Whether the table would be possible if every correlation that isn't kept were 0.
pub spec fn Kept.allows_repair(self, table: Table) -> Bool {
  opaque

  every weights: List<Integer> { weights.size != @size() or @variance(table, weights) >= 0 }
}

// The variables in a group, in the table's order.
pub fn Kept.members(self, group: Size) -> List<Size> {
  claim result == range_list(0, @size()).filter(i => @group_of[i] == group)

  List.filled_by(@size(), i => Size(i)).filter(i => @group_of[i] == group)
}

// A group that's impossible by itself: its variables, its own table, and weights against that.
pub data Conflict { members: List<Size>, table: Table, weights: List<Integer> }

pub fn Conflict.names(self, all_names: [Text]) -> List<Text> {
  require every i in @members { i < all_names.size }
  claim result.size == @members.size and every k, i in @members { result[k] == all_names[i] }

  @members.map(i => all_names[i])
}

// Whether the weights have a negative variance, which comes from kept correlations alone.
pub spec fn Conflict.is_among(self, table: Table, kept: Kept) -> Bool {
  is_part(@table, table, @members)
    and are_against(@weights, @table)
    and kept.size() == table.size()
    and every i in @members {
      every j in @members { kept.has(i, j) }
    }
}

// Finds the impossible group with the lowest number. If there's none, some repair will pass.
pub fn Kept.first_conflict(self, table: Table) -> Conflict? {
  proved require @size() == table.size()
  claim (result is none) == @allows_repair(table)
  claim if result is some(conflict) { conflict.is_among(table, self) }
  claim terminates

  groups = (@group_of.max() else 0) + 1
  for group in 0..groups {
    // A variance is the sum of the groups' shares, and none so far can be negative.
    invariant every done in 0..group { @has_no_negative_share(table, done) }

    members = @members(group)
    own = table.part(members)
    if elimination.decide(own) is :impossible(weights) {
      conflict = Conflict { members, table: own, weights }
      proof conflict_allows_no_repair(self, table, group, conflict)
      return conflict
    }

    proof possible_group_has_no_negative_share(self, table, group, members, own)
  }

  proof possible_groups_allow_repair(self, table, groups)
  none
}
