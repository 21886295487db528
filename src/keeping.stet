// Which correlations a repair has to leave as they are.
import big { Integer }
import ./correlations { Table }

// The correlations within a group are kept, and those between groups aren't. Each variable has the
// number of one group, which may hold only that variable.
pub data Kept { group_of: List<Size> }

// Keeps only the diagonal.
pub fn Kept.nothing(size: Size) -> Kept {
  claim result.size() == size and every i in 0..size {
    every j in 0..size { result.has(i, j) == (i == j) }
  }

  Kept { group_of: List.filled_by(size, i => i) }
}

// The number of variables.
pub fn Kept.size(self) -> Size { @group_of.size }

// Whether the correlation of two variables is kept.
pub fn Kept.has(self, i: Size, j: Size) -> Bool {
  require i < @size(), j < @size()

  @group_of[i] == @group_of[j]
}

// The variance that the weights would have if every correlation that isn't kept were 0.
pub spec fn Kept.variance(self, table: Table, weights: [Integer]) -> Int {
  require weights.size == @size()

  range_list(0, weights.size).sum(i => weights[i].value() * @covariance(table, weights, i))
}

// The same, for the covariance of variable i with the weighted sum.
pub spec fn Kept.covariance(self, table: Table, weights: [Integer], i: Int) -> Int {
  require weights.size == @size(), 0 <= i < @size()

  range_list(0, weights.size).sum(j => @entry(table, i, j) * weights[j].value())
}

// The table's entry if it's kept, and otherwise 0.
pub spec fn Kept.entry(self, table: Table, i: Int, j: Int) -> Int {
  if @group_of.get(i) == @group_of.get(j) { table.entry(i, j) } else { 0 }
}

// Whether the table would be possible if every correlation that isn't kept were 0.
pub spec fn Kept.allows_repair(self, table: Table) -> Bool {
  opaque

  every weights: List<Integer> { weights.size != @size() or @variance(table, weights) >= 0 }
}
